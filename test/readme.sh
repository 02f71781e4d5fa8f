#!/bin/sh
# README.md's examples of turnover, renaming and expiring run, and print what README.md says.
set -eu
. test/support/builds.sh

# Prints a section's block of code, given the start of its title and the language.
block() {
  sed -n "/^## $1/,/^## /p" "$package/README.md" |
    sed -n "/^\`\`\`$2\$/,/^\`\`\`\$/p" | grep -v '^```'
}

enter_importer
for title in 'Adding and removing' 'Changing a session' 'Expiring keys'; do
  block "$title" stet > src/main.stet
  block "$title" text > expected
  stet build --dev -o example
  ./example > printed
  diff expected printed
done
