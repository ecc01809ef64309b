#!/bin/sh
# Runs each of README.md's examples in a new project, as a reader would, and checks that it prints
# the block of text that follows it.
set -e
package=$(pwd)
project=$(mktemp -d)
trap 'rm -rf "$project"' EXIT

# Prints the README's block of this kind, with this number.
block() {
  awk -v fence="\`\`\`$1" -v wanted="$2" '
    $0 == "```" { is_inside = 0 }
    is_inside { print }
    $0 == fence { is_inside = ++seen == wanted }
  ' "$package/README.md"
}

cd "$project"
cp "$package/package.stet" .
stet add "$package" me/provenance
for number in $(seq "$(grep -c '^```stet$' "$package/README.md")"); do
  block stet "$number" > main.stet
  stet run main.stet > printed
  block text "$number" | diff - printed
done
