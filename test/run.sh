#!/bin/sh
# Runs the built program, $PROGRAM, in an empty folder.
set -eu

"$PROGRAM" < /dev/null > out
for rider in Ada Bas Cor Dot Eli Fay; do grep -q "$rider●" out; done
