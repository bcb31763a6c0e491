#!/bin/sh
# Checks that README.md shows demo/settlement.stet as it is, and what it prints.
set -eu
folder=$(mktemp -d)
trap 'rm -rf "$folder"' EXIT
sed -n '/^\/\/ Agents need 17/,/^```/p' README.md | sed '$d; s/^import team\//import /' |
  diff - demo/settlement.stet

stet build demo/settlement.stet -o "$folder/settlement"
"$folder/settlement" > "$folder/answers"
sed -n '/&& tmp\/settlement$/,/^$/p' README.md | sed '1d; $d; s/^ *//' | diff - "$folder/answers"
