#!/bin/sh
# Runs each example in README.md, and checks that it prints what its comments say.
set -eu

package=$(pwd)
project=$(mktemp -d)
trap 'rm -rf "$project"' EXIT
cd "$project"

stet new . tool empty > /dev/null
stet add "$package" shop/changeover > /dev/null
rm -f src/main.tests

awk '/^```/ { is_code = /stet/; count += is_code; next } is_code { print > ("example" count) }' \
  "$package/README.md"
for example in example*; do
  cp "$example" src/main.stet
  stet run src/main.stet > printed
  sed -n 's|.*Console\.print.*  // ||p' "$example" | diff - printed
done
