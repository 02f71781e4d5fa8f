#!/bin/sh
# README.md's example of expiring sessions runs, and prints what README.md says.
set -eu

package=$(pwd)
app=$(mktemp -d)
trap 'rm -rf "$app"' EXIT
cd "$app"
cp "$package/package.stet" .
mkdir src

# Prints that section's block of code in the given language.
block() {
  sed -n '/^## Expiring keys/,/^## Keys/p' "$package/README.md" |
    sed -n "/^\`\`\`$1\$/,/^\`\`\`\$/p" | grep -v '^```'
}

block stet > src/main.stet
block text > expected
stet add "$package" local/overflow_map
stet build --dev -o example
./example > printed
diff expected printed
