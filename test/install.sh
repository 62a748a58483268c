#!/bin/sh
# Adds the package to a new project, as a user would, and runs the README's example there.
set -eu

package=$PWD
folder=$(mktemp -d)
trap 'rm -rf "$folder"' EXIT

readme_block() {
  awk -v fence="\`\`\`$1" '/^```/ { inside = $0 == fence; next } inside' "$package/README.md"
}

stet new "$folder/user" tool empty
cd "$folder/user"
stet add "$package" local/wordforms
rm -f src/main.tests
readme_block stet > src/main.stet
stet run src/main.stet > ../printed
readme_block text | diff - ../printed
