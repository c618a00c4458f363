#!/bin/sh
# The loop that tests/retry.tests tests is the one that README.md shows.
set -e
loop_in() { sed -n '/^fn audit_with_retries(/,/^}/p' "$1"; }

if [ -z "$(loop_in README.md)" ] || [ "$(loop_in README.md)" != "$(loop_in tests/retry.tests)" ]; then
  echo "audit_with_retries differs between README.md and tests/retry.tests" >&2
  exit 1
fi
