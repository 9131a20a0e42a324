#!/bin/sh
# Adds the package to a new program, as README.md says to, and runs README.md's examples there.
set -eu

package=$PWD
program=$(mktemp -d)
trap 'rm -rf "$program"' EXIT

# Prints README.md's code block in this language that has this number, counting from 1.
block() {
  awk -v fence="\`\`\`$1" -v wanted="$2" '
    $0 == "```" { inside = 0 }
    inside { print }
    $0 == fence { inside = (++seen == wanted) }
  ' "$package/README.md"
}

cd "$program"
stet new . tool empty
stet add "$package" gallery/justified > added.txt 2>&1
cat added.txt
if grep -E 'terminate|guard|panic' added.txt; then
  echo "stet add warns users about the package" >&2
  exit 1
fi

for example in $(seq "$(grep -c '^```stet$' "$package/README.md")"); do
  block stet "$example" > src/main.stet
  block text "$example" > expected.txt
  stet run src/main.stet > printed.txt
  diff expected.txt printed.txt
  echo "example $example prints what's shown"
done
