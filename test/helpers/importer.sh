# For scripts that release a program which imports this package. They start in the package's folder.
set -e
package=$PWD
scratch=$(mktemp -d)
trap 'rm -rf "$scratch"' EXIT
released=$scratch/app/out/main

# Makes standard input the program of a new project, as a user would, and releases it as $released.
# A user's machine has none of our proofs in its cache, so the release is a fresh one.
release() (
  cat > "$scratch/main.stet" &&
    cd "$scratch" && rm -rf app && stet new app tool > /dev/null &&
    cd app && rm -r src/rules.stet src/main.tests test &&
    stet add "$package" hospital/parityaudit &&
    mv ../main.stet src/main.stet &&
    stet check --fix &&
    stet release --fresh
)

# Runs the released program, and compares what it prints with standard input.
expect_output() {
  "$released" < /dev/null > "$scratch/output"
  diff - "$scratch/output"
}
