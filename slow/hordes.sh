#!/bin/sh
# Times forgetting beside a firing that added a million facts. Run it in the package's folder.
set -eu

mkdir -p tmp
stet build test/large.stet -o tmp/large
tmp/large hordes
