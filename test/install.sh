#!/bin/sh
# Adds the package to a new project, as a user would, and runs the README's example there. An import
# that starts at the project's root compiles here, but not there.
set -eu

package=$PWD
project=$(mktemp -d)
trap 'rm -rf "$project"' EXIT
cd "$project"

stet new . tool empty
stet add "$package" charts/setbars

# The example is the README's block of Stet, and what it prints is the indented block after that.
awk '/^```/ { inside = ($0 == "```stet"); next } inside' "$package/README.md" > src/main.stet
awk '/^That prints:/ { inside = 1; next } /^[^ ]/ { inside = 0 } inside && sub(/^    /, "")' \
  "$package/README.md" > expected.txt
test -s expected.txt

stet build src/main.stet --dev -o tmp/example
tmp/example > printed.txt
diff expected.txt printed.txt
