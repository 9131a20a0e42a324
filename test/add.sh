#!/bin/sh
# Adds the package to a new program, as README.md says to, and runs README.md's example there.
set -eu

package=$PWD
program=$(mktemp -d)
trap 'rm -rf "$program"' EXIT

# Prints README.md's code block in this language.
block() { sed -n "/^\`\`\`$1\$/,/^\`\`\`\$/p" "$package/README.md" | sed '1d;$d'; }

cd "$program"
stet new . tool empty
stet add "$package" gallery/justified > added.txt 2>&1
cat added.txt
if grep -E 'terminate|guard|panic' added.txt; then
  echo "stet add warns users about the package" >&2
  exit 1
fi

block stet > src/main.stet
block text > expected.txt
stet run src/main.stet > printed.txt
diff expected.txt printed.txt
