#!/bin/sh
# Follows the README's first steps in a new project. Its example has to print just what's shown.
set -eu

package=$PWD
scratch=$(mktemp -d)
trap 'rm -rf "$scratch"' EXIT

# Prints the README's first block of the given kind.
first_block() {
  awk -v start="\`\`\`$1" 'inside && /^```/ { exit } inside; $0 == start { inside = 1 }' \
    "$package/README.md"
}

cd "$scratch"
stet new newcomer tool empty
cd newcomer
stet add "$package" local/bands

first_block stet > src/main.stet
first_block text > "$scratch/shown"
stet run src/main.stet > "$scratch/printed"
test -s "$scratch/shown"
diff "$scratch/shown" "$scratch/printed"
