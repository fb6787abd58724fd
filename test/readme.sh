#!/bin/sh
# Runs README.md's example as it's shown there, in a copy of the package. It runs in the package's
# folder.
set -eu

# Prints what's inside README.md's code block of this language.
block() { sed -n "/^\`\`\`$1\$/,/^\`\`\`\$/p" README.md | sed '1d;$d'; }

copy=$(mktemp -d)
trap 'rm -rf "$copy"' EXIT
cp -R package.stet meshmend.stet src tests hosts "$copy"
block cpp > "$copy/app.cpp"
block sh > "$copy/build.sh"

(cd "$copy" && sh -e build.sh > printed)
test "$(tail -n 1 "$copy/printed")" = "$(block text)"
