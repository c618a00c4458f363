# Prints each of README.md's code blocks in the language $1, or just those that contain $2.
readme_blocks() {
  awk -v language="$1" -v wanted="$2" '
    $0 == "```" language { inside = 1; block = ""; next }
    $0 == "```" && inside {
      inside = 0
      if (wanted == "" || index(block, wanted)) printf "%s", block
    }
    inside { block = block $0 "\n" }
  ' README.md
}
