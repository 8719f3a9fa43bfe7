#!/bin/sh
# Runs two frames of the largest size through $PROGRAM, in an empty folder. Nearly all of a frame's
# 4,294,836,225 pixels are in one tie. It takes about half a minute and 200 MB of memory.
set -eu

head -c 100000000 /dev/zero | tr '\0' '\3' > scan
truncate -s $((2 * 65535 * 65535)) scan

# The first frame's 3s become 2s, and the second, which was all black, gets as many 1s.
"$PROGRAM" scan - --width 65535 --height 65535 -r 1 --cut-threshold 100 | tr -d '\0' > lit
{
  head -c 100000000 /dev/zero | tr '\0' '\2'
  head -c 100000000 /dev/zero | tr '\0' '\1'
} | cmp - lit
