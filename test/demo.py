#!/usr/bin/env python3
"""Levels a demo with the built program, $PROGRAM, and judges the files with plain Python."""
import array
import math
import os
import subprocess
import wave

RATE = 44100
BLOCK = RATE // 50


def run(*arguments):
    return subprocess.check_output([os.environ["PROGRAM"], *arguments], text=True)


def read(path):
    with wave.open(path) as file:
        assert (file.getnchannels(), file.getsampwidth(), file.getframerate()) == (1, 2, RATE)
        return array.array("h", file.readframes(file.getnframes()))


def dbfs(samples, start, end):
    part = samples[round(start * RATE):round(end * RATE)]
    return 10 * math.log10(sum(value * value for value in part) / len(part) / 32768**2)


def seconds(clock):
    hours, minutes, rest = clock.split(":")
    return 3600 * int(hours) + 60 * int(minutes) + float(rest)


run("demo", "in.wav")
listing = run("level", "in.wav", "out.wav")
assert listing == run("check", "in.wav") == """\
0:00:26.04 - 0:00:31.12  silence   5.08 s
0:00:42.04 - 0:00:44.44  clipping  7,288 samples
0:00:50.22 - 0:00:53.04  silence   2.82 s
2 silences and 1 clipped passage in 0:01:00.00
"""
assert run("check", "out.wav", "--clipping", "-0.99", "--min-silence", "6s") == (
    "0 silences and 0 clipped passages in 0:01:00.00\n"
)
before, after = read("in.wav"), read("out.wav")
assert len(before) == len(after) == 60 * RATE

# The demo clips, and the copy doesn't. A sample that wrapped around would change its sign.
assert max(before) == 32767 and max(map(abs, after)) <= 29204
assert all(a * b >= 0 for a, b in zip(before, after))

# Speech that ranged over 30 dB is near the target. Gaps between words pull these figures down.
speech = [*range(0, 26, 2), *range(32, 50, 2), *range(54, 60, 2)]
levels = [dbfs(before, at, at + 2) for at in speech]
assert max(levels) - min(levels) > 30, levels
levels = [dbfs(after, at, at + 2) for at in speech]
assert all(-24 < level < -19 for level in levels), levels

# The gain never jumps, even where one piece of the file ends and the next begins.
gains = [dbfs(after, n / 50, (n + 1) / 50) - dbfs(before, n / 50, (n + 1) / 50) for n in range(3000)]
assert max(abs(a - b) for a, b in zip(gains, gains[1:])) < 1.2

passages = [line.split() for line in listing.splitlines()[:-1]]
silences = [(seconds(p[0]), seconds(p[2])) for p in passages if p[3] == "silence"]
clipping = [(seconds(p[0]), seconds(p[2]), p[4]) for p in passages if p[3] == "clipping"]

# The demo's two pauses are listed, and no sample in them is louder than it was.
assert [(round(start), round(end)) for start, end in silences] == [(26, 31), (50, 53)]
for start, end in silences:
    inside = range(round((start + 0.6) * RATE), round((end - 0.6) * RATE))
    assert all(abs(after[at]) <= abs(before[at]) for at in inside)

# The one overload is listed to the block, with its exact count.
clipped = [at for at, value in enumerate(before) if abs(value) >= 32730]
[(start, end, count)] = clipping
assert (round(start * 50), round(end * 50)) == (clipped[0] // BLOCK, clipped[-1] // BLOCK + 1)
assert count == f"{len(clipped):,}"
