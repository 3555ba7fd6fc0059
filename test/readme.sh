#!/bin/sh
# README.md's example has to run as shown, in a new project, and print what README.md says it does.
set -eu
package=$PWD
project=$(mktemp -d)
trap 'rm -rf "$project"' EXIT

stet new "$project/stack" tool empty > /dev/null
cd "$project/stack"
stet add "$package" acme/reclaim > /dev/null
sed -n '/^```stet$/,/^```$/p' "$package/README.md" | sed '1d;$d' > src/main.stet
printed=$(stet run src/main.stet)
grep -qF "prints \`$printed\`" "$package/README.md" || { echo "It printed: $printed"; exit 1; }
