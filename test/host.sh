#!/bin/sh
# Checks that README.md shows demo/host.stet as it is, so that its tests are of what hosts copy.
set -eu
sed -n '/^\/\/ A host that drives/,/^```/p' README.md | sed '$d; s/^import team\//import /' |
  diff - demo/host.stet
