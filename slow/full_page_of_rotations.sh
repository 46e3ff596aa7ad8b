#!/bin/sh
# Books twenty of the largest rotations and lists them, which takes too long for the gate.
set -e
top=$(cd "$(dirname "$0")/.." && pwd)
cd "$top" && stet build
scratch=$(mktemp -d) && trap 'rm -rf "$scratch"' EXIT && cd "$scratch"
ROTATIONS=20 PORT=${PORT:-18080} PROGRAM=$top/tmp/main \
  "$top/kit/bin/with-database" "$top/test/largest_rotation.py"
