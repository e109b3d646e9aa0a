#!/usr/bin/env python3
"""Runs the built program, $PROGRAM, on the largest WAV file, which is nearly all one pause."""
import os
import struct
import subprocess

RATE = 48000
FRAMES = (2**32 - 37) // 4
SIZE = 4 * FRAMES

# Only the last second is written, so the file takes up next to no disk.
with open("in.wav", "wb") as file:
    file.write(struct.pack("<4sI8sI", b"RIFF", 36 + SIZE, b"WAVEfmt ", 16))
    file.write(struct.pack("<HHIIHH4sI", 1, 2, RATE, 4 * RATE, 4, 16, b"data", SIZE))
    file.seek(SIZE - 4 * RATE, os.SEEK_CUR)
    file.write(b"\x00\x80" * 2 * RATE)

try:
    for arguments in (["check", "in.wav"], ["level", "in.wav", "/dev/null"]):
        listing = subprocess.check_output([os.environ["PROGRAM"], *arguments], text=True)
        assert listing == """\
0:00:00.00 - 6:12:48.62  silence   22368.62 s
6:12:48.62 - 6:12:49.62  clipping  96,000 samples
1 silence and 1 clipped passage in 6:12:49.62
""", listing

    # The only room tone is two seconds near the end.
    with open("in.wav", "r+b") as file:
        file.seek(44 + 4 * RATE * 6 * 3600)
        file.write(b"\x64\x00" * 2 * 2 * RATE)
    for arguments in (["check", "in.wav"], ["level", "in.wav", "/dev/null"]):
        for options in (["auto"], ["6h", "--labels", "marks.txt"]):
            command = [os.environ["PROGRAM"], *arguments, "--room", *options]
            listing = subprocess.check_output(command, text=True)
            assert listing == """\
6:00:00.00 - 6:00:02.00  room      -50.3 dBFS
0:00:00.00 - 6:12:48.62  silence   22368.62 s
6:12:48.62 - 6:12:49.62  clipping  96,000 samples
1 silence and 1 clipped passage in 6:12:49.62
""", listing

        with open("marks.txt") as file:
            labels = file.read()
        os.remove("marks.txt")
        assert labels == """\
21600.000000\t21602.000000\troom -50.3 dBFS
0.000000\t22368.620000\tsilence 22368.62 s
22368.620000\t22369.621125\tclipping 96,000 samples
""", labels
finally:
    os.remove("in.wav")
