#!/bin/sh
# Runs README.md's first case, and expects the statement that's shown under it.
set -eu
readme=$(dirname "$0")/../README.md

# Prints the block that's fenced as the given language.
block() {
  awk -v fence="\`\`\`$1" '$0 == "```" { inside = 0 } inside { print } $0 == fence { inside = 1 }' \
    "$readme"
}

block json > case.json
"$PROGRAM" case.json > out
block text | diff - out
