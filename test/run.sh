#!/bin/sh
# Runs the built program, $PROGRAM, on the example in the README.
set -e
here=$(dirname "$0")

"$PROGRAM" "$here/../examples/ward.json" --on 2026-04-30 --details > out
sed '1,/^\$ /d' "$here/examples/settlements/ward.out" | diff - out

code=0
echo '{}' | "$PROGRAM" - --on 2026-04-30 2> err || code=$?
test "$code" = 1
grep -q collectors err
