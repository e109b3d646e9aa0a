#!/bin/sh
# Levels an hour of sound with the built program, $PROGRAM. That should take seconds.
set -eu
trap 'rm -f in.wav out.wav' EXIT

"$PROGRAM" demo in.wav --length 1h

# This limits processor time, which a busy disk doesn't add to.
(ulimit -t 10 && "$PROGRAM" level in.wav out.wav > listing)

test "$(wc -c < in.wav)" -eq 317520044
test "$(wc -c < out.wav)" -eq 317520044
test "$(grep -c ' silence ' listing)" -eq 120
tail -n 1 listing | grep -q ' in 1:00:00.00$'

# One core gives the same list and the same copy as several do.
"$PROGRAM" check in.wav | cmp - listing
checksum=$(cksum < out.wav)
rm out.wav
STET_CORES=1 "$PROGRAM" level in.wav out.wav | cmp - listing
test "$(cksum < out.wav)" = "$checksum"

# So it does with --room, and the time that auto printed gives them too.
(ulimit -t 10 && "$PROGRAM" level in.wav out.wav --replace --room auto > listing)
test "$(grep -c ' silence ' listing)" -eq 120
STET_CORES=1 "$PROGRAM" check in.wav --room auto | cmp - listing
checksum=$(cksum < out.wav)
rm out.wav
"$PROGRAM" level in.wav out.wav --room "$(head -n 1 listing | cut -d ' ' -f 1)" | cmp - listing
test "$(cksum < out.wav)" = "$checksum"
