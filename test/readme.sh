#!/bin/bash
# Follows README.md as a newcomer would, and checks that its two programs print what it shows.
set -eu
package=$PWD
work=$(mktemp -d)
trap 'rm -rf "$work"' EXIT

# Prints README.md's nth block of this language.
block() {
  awk -v opening='```'"$1" -v wanted="$2" '
    /^```/ { inside = ($0 == opening && ++seen == wanted); next }
    inside
  ' "$package/README.md"
}

cd "$work"
eval "$(block sh 1 | sed 's/DIR/"$package"/')" >/dev/null
block stet 1 >src/main.stet
stet run >"$work/out"
block text 1 | diff - "$work/out"

# The page leaves out the line with Stet's version, and the package's hash.
version=$(head -n 1 package.stet)
entry=$(grep '^package ' package.stet)
{ printf '%s\n\n' "$version"; block text 2 | sed "s|^package .*|$entry|"; } >package.stet
block stet 2 >src/main.stet
for _ in first again; do
  stet run </dev/null >"$work/out"
  block text 3 | diff - "$work/out"
done
