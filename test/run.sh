#!/bin/sh
set -eu
# Tests the output and exit codes of the built program, $PROGRAM. It runs in an empty folder.

printf '[sounds]\nai voiced front diphthong\n[words]\nI ai\neye ai\n' > lesson
"$PROGRAM" lesson > out
grep -qx '  I / eye' out

code=0
"$PROGRAM" missing 2> err || code=$?
[ "$code" = 2 ]
grep -q 'no such file or folder' err
