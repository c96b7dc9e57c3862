#!/bin/sh
# Runs each program in README.md, which has to print the block of text that follows it.
set -e
. test/shared/importer.sh

# Takes a language and a number, and prints that one of README.md's blocks in the language.
block() {
  awk -v fence="\`\`\`$1" -v wanted="$2" '
    /^```/ { is_inside = $0 == fence && ++seen == wanted; next }
    is_inside
  ' "$package/README.md"
}

count=$(grep -c '^```stet$' "$package/README.md")
for number in $(seq "$count"); do
  block stet "$number" > src/main.stet
  stet run src/main.stet > "$scratch/printed"
  block text "$number" | diff - "$scratch/printed"
done
