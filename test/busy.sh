#!/bin/sh
# Runs the whole of bench/busy.stet as an optimized build, which uses the real vector instructions.
# The expected answers came from the package as it was before it was tuned, given the same
# `work_scale` as sources.stet has.
set -eu
folder=$(mktemp -d)
trap 'rm -rf "$folder"' EXIT
stet build bench/busy.stet -o "$folder/busy"
"$folder/busy" > "$folder/answers"
diff test/busy.expected "$folder/answers"
