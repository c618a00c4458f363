#!/bin/sh
# README.md's commands take a new project to the output that it shows.
set -e
. test/helpers/readme.sh
scratch=$(mktemp -d)
trap 'rm -rf "$scratch"' EXIT

setup=$(readme_blocks sh 'stet new' | sed 's|\.\./parityaudit|"$package"|')
program=$(readme_blocks stet 'fn main(')
run=$(readme_blocks sh 'stet run')
expected=$(readme_blocks text)

package=$PWD
cd "$scratch"
eval "$setup"
printf '%s\n' "$program" > src/main.stet
eval "$run" > "$scratch/output"
printf '%s\n' "$expected" | diff - "$scratch/output"
