#!/bin/sh
# Adds the library to a new project, which mustn't be warned of a panic or of a loop that may not end.
# `stet add` looks at loops without the library's claims, so `stet prove` doesn't cover this.
set -eu

library=$(cd "$(dirname "$0")/.." && pwd)
project=$(mktemp -d)
trap 'rm -rf "$project"' EXIT
cd "$project"

stet new . tool empty > /dev/null
stet add "$library" acme/size_budget > report 2>&1 || { cat report; exit 1; }
if grep -E 'could panic|may not (terminate|end)' report; then exit 1; fi
