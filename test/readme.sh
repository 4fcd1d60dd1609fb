#!/bin/sh
# Runs each example in README.md as a user would, and compares what it prints with the text below it.
set -e

package=$PWD
project=$(mktemp -d)
trap 'rm -rf "$project"' EXIT
cd "$project"
mkdir src blocks
cp "$package/package.stet" .
stet add "$package" acme/scheduling

awk '
  /^```stet$/ { file = "blocks/" ++count ".code"; next }
  /^```text$/ { file = "blocks/" count ".text"; next }
  /^```$/ { file = "" }
  file { print > file }' "$package/README.md"

for code in blocks/*.code; do
  cp "$code" src/main.stet
  stet run src/main.stet > printed.txt
  diff "${code%.code}.text" printed.txt
done
