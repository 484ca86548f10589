#!/bin/sh
# Uses the library as its callers do: from a project of their own, which adds it as a package.
set -eu

library=$(cd "$(dirname "$0")/.." && pwd)
caller=$(mktemp -d)
trap 'rm -rf "$caller"' EXIT
cd "$caller"

# Runs src/main.stet, and compares all that it prints.
expect_output() {
  printed=$(stet run src/main.stet)
  [ "$printed" = "$1" ] || { echo "expected '$1', but got '$printed'"; exit 1; }
}

mkdir src
head -n 1 "$library/package.stet" > package.stet
stet add "$library" streaming/shares

# README.md's example works as it's written.
sed -n '/^```stet$/,/^```$/p' "$library/README.md" | grep -v '^```' > src/main.stet
expect_output '7 at sd
3 at hd'
