#!/bin/sh
# Each program in README.md runs in a new project, and prints the text that's shown after it.
set -eu

package=$PWD
caller=$(mktemp -d)
trap 'rm -rf "$caller"' EXIT
cd "$caller"
stet new . tool empty
stet add "$package" local/episodes

# Prints the nth block in the given language.
block() {
  awk -v fence="\`\`\`$1" -v n="$2" '
    /^```/ { inside = $0 == fence && ++seen == n; next }
    inside
  ' "$package/README.md"
}

count=$(grep -c '^```stet$' "$package/README.md")
for n in $(seq "$count"); do
  block stet "$n" > src/main.stet
  stet run src/main.stet > printed
  block text "$n" | diff - printed
done
