#!/bin/sh
# Checks that README.md shows the demos as they are, and what they print. So the host's tests are of
# what hosts copy.
set -eu
folder=$(mktemp -d)
trap 'rm -rf "$folder"' EXIT

# Compares demo/$1.stet with the listing that starts with the same line.
check_listing() {
  awk -v first="$(head -n 1 "demo/$1.stet")" '$0 == first { on = 1 } /^```/ { on = 0 } on' README.md |
    diff - "demo/$1.stet"
}

# Compares what demo/$1.stet prints with the lines after the command that builds it.
check_output() {
  stet build "demo/$1.stet" -o "$folder/$1"
  "$folder/$1" > "$folder/answers"
  sed -n "/^    . stet build demo\/$1.stet/,/^\$/p" README.md | sed '1d; $d; s/^    //' |
    diff - "$folder/answers"
}

for demo in agents host settlement; do check_listing $demo; done
for demo in agents main settlement; do check_output $demo; done
