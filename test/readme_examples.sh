#!/bin/sh
# Tries README.md's first program and its test in a new project, as a newcomer would.
set -e
package=$PWD
project=$(mktemp -d)
trap 'rm -rf "$project"' EXIT

# Prints a block of README.md, given its language and its number among that language's blocks.
block() {
  awk -v fence='```'"$1" -v wanted="$2" '
    /^```/ { is_inside = $0 == fence && ++count == wanted; next }
    is_inside
  ' "$package/README.md"
}

stet new "$project" tool empty > /dev/null
cd "$project"
stet add "$package" debug/writehistory
block stet 1 > src/main.stet
stet run src/main.stet > printed
block text 1 | diff - printed

block stet 2 > src/initial.stet
grep -q '^test ' src/initial.stet
stet test src/initial.stet
