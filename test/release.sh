#!/bin/sh
# Adds the package to a new project, and proves and releases that, as a user would. The project
# doesn't get proofs/found. Its program is the file that's named, or else one that loads a history.
set -e
package=$PWD
project=$(mktemp -d)
trap 'rm -rf "$project"' EXIT
stet new "$project" tool empty > /dev/null
if [ $# -gt 0 ]; then
  sed 's|^import writehistory|import debug/writehistory|' "$1"
else
  echo 'import debug/writehistory { History }'
  echo
  echo 'fn main() { Console.print("{History.load(History.new().save()).store_count}") }'
fi > "$project/src/main.stet"

cd "$project"
stet add "$package" debug/writehistory
stet needs src/main.stet --fix  # This lets the program use its own files.
stet prove --thorough
stet release -o out/program
[ $# -gt 0 ] || [ "$(out/program)" = 0 ]
