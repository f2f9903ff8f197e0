#!/bin/sh
# With no terminal to measure, the stand-in wraps at 80 columns.
set -eu

echo '10^100;' | "$PROGRAM" stand-in > out
grep -qx '10\{78\}\\' out
grep -qx '0\{22\}' out
