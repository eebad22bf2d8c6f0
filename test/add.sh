#!/bin/sh
# Adds the library to a new project, which mustn't be warned of a panic or of a loop that may not end.
# It then proves README.md's example there. The library's own proofs cover neither: `stet add` looks at
# loops without their claims, and an importer proves lemmas under stricter rules.
set -eu

library=$(cd "$(dirname "$0")/.." && pwd)
project=$(mktemp -d)
trap 'rm -rf "$project"' EXIT
cd "$project"

stet new . tool empty > /dev/null
stet add "$library" acme/size_budget > report 2>&1 || { cat report; exit 1; }
if grep -E 'could panic|may not (terminate|end)' report; then exit 1; fi

rm -f src/main.tests
awk '/^```/ { inside = ($0 == "```stet"); next } inside' "$library/README.md" > src/main.stet
stet prove
[ "$(stet run)" = "maps pays 45
chat pays 45" ]
