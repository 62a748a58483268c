#!/bin/sh
# Adds the package to a new project, as a user would, and runs the README's examples there.
set -eu

package=$PWD
folder=$(mktemp -d)
trap 'rm -rf "$folder"' EXIT

# Prints a block, given its language and its number among that language's blocks.
readme_block() {
  awk -v fence="\`\`\`$1" -v number="$2" \
    '/^```/ { inside = $0 == fence && ++seen == number; next } inside' "$package/README.md"
}

stet new "$folder/user" tool empty
cd "$folder/user"
stet add "$package" local/wordforms
rm -f src/main.tests
count=$(grep -c '^```stet$' "$package/README.md")
for number in $(seq "$count"); do
  readme_block stet "$number" > src/main.stet
  stet run src/main.stet > ../printed
  readme_block text "$number" | diff - ../printed
done
