#!/bin/sh
# README.md's example of a stored index runs as it's written, and finds its site the second time.
set -eu

package=$(pwd)
app=$(mktemp -d)
trap 'rm -rf "$app"' EXIT
cd "$app"
cp "$package/package.stet" .
stet add "$package" local/pathindex > /dev/null
echo "  may use files" >> package.stet
mkdir src
sed -n '/^import grants$/,/^}$/p' "$package/README.md" > src/main.stet

test "$(stet run src/main.stet)" = "nothing is live yet"
test "$(stet run src/main.stet)" = "the home page"
