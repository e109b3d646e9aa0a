#!/bin/sh
# Runs the built program, $PROGRAM, on a file from another WAV writer.
set -eu

python3 - <<'END'
import wave
with wave.open("in.wav", "wb") as out:
    out.setparams((2, 2, 44100, 0, "NONE", ""))
    out.writeframes(b"\x00\x10" * 88200 * 2 + b"\x00\x00" * 88200 * 3 + b"\x00\x80" * 88200)
END

cat > expected <<'END'
0:00:02.00 - 0:00:05.00  silence   3.00 s
0:00:05.00 - 0:00:06.00  clipping  88,200 samples
1 silence and 1 clipped passage in 0:00:06.00
END

"$PROGRAM" check in.wav > out
diff expected out

# The labels go to a file or a pipe, and the list is printed as without them.
printf '%s\t%s\t%s\n' > expected-labels \
  2.000000 5.000000 'silence 3.00 s' \
  5.000000 6.000000 'clipping 88,200 samples'
"$PROGRAM" level in.wav out.wav --labels marks.txt > out
diff expected out
diff expected-labels marks.txt
"$PROGRAM" check in.wav --labels /dev/fd/3 3>&1 > out | diff expected-labels -
diff expected out

# Of the outputs that aren't ordinary files, only /dev/null is taken.
"$PROGRAM" level in.wav /dev/null | diff expected -
"$PROGRAM" demo /dev/./null --length 1s
mkdir folder
mkfifo pipe
for command in 'level in.wav' 'demo --length 1s'; do
  for output in folder pipe /dev/zero; do
    status=0
    "$PROGRAM" $command "$output" > out 2> error || status=$?
    test "$status" -eq 1
    test ! -s out
    grep -q "$output" error
  done
done
