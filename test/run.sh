#!/bin/sh
set -eu
# Tests the output and exit codes of the built program, $PROGRAM. It runs in an empty folder.

printf '[sounds]\nai voiced front diphthong\n[words]\nI ai\neye ai\n' > lesson
"$PROGRAM" lesson > out
grep -qx '  I / eye' out

code=0
"$PROGRAM" missing 2> err || code=$?
[ "$code" = 2 ]
grep -q 'no such file or folder' err

code=0
"$PROGRAM" --effort much lesson 2> err || code=$?
[ "$code" = 2 ]

if [ -w /dev/full ]; then
  code=0
  "$PROGRAM" lesson > /dev/full 2> err || code=$?
  [ "$code" = 3 ]
  grep -q 'the output is incomplete' err
fi

# One word more than the table can number. Each is its own number, spelled in 17 binary sounds.
awk 'BEGIN {
  print "[sounds]\n0 voiceless velar stop\n1 voiced back open\n[words]"
  for (word = 0; word <= 65536; word++) {
    printf "w%d", word
    for (bit = 0; bit < 17; bit++) printf " %d", int(word / 2 ^ bit) % 2
    print ""
  }
}' > huge
code=0
"$PROGRAM" huge 2> err || code=$?
[ "$code" = 1 ]
grep -q 'more than 65,536 of the words sound different' err

# Without that word, the first guess tells all the others apart.
sed '$d' huge > largest
"$PROGRAM" largest > out
grep -qx 'Every secret is found within 2 guesses. The average over 65,536 secrets is 2.00.' out

# The last word can be guessed, be the secret, and be one mark away.
"$PROGRAM" --secret w65535 --guess w0 --guess w65535 largest > out
grep -qx '2. w65535  (right)' out
"$PROGRAM" --secret w0 --guess w65535 largest > out
grep -qx 'Go on with w0' out
marks='... ... ... ... ... ... ... ... ... ... ... ... ... ... ... ...'
code=0
"$PROGRAM" --guess "w0 $marks VP." largest > out || code=$?
[ "$code" = 1 ]
grep -qxF "  w65535: guess 1 would get $marks VPM" out

# It can be the start too, whether or not it's still possible.
"$PROGRAM" --start w65535 largest > out
grep -qx 'Start with w65535  (65536 left)' out
"$PROGRAM" --start w65535 --secret w0 --guess w65535 largest > out
grep -qx 'Go on with w65535  (1 left, just for the clue)' out
