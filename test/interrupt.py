#!/usr/bin/env python3
"""Presses Ctrl-C while the built program, $PROGRAM, is saving a long file."""
import os
import signal
import struct
import subprocess
import tempfile
import time


def interrupt(*arguments):
    with tempfile.TemporaryDirectory(dir=".") as folder:
        run = subprocess.Popen(
            [os.environ["PROGRAM"], *arguments, f"{folder}/out.wav"],
            stderr=subprocess.PIPE,
            # A job in the background inherits an ignored Ctrl-C.
            preexec_fn=lambda: signal.signal(signal.SIGINT, signal.SIG_DFL),
        )
        while not os.listdir(folder) and run.poll() is None:
            time.sleep(0.001)
        run.send_signal(signal.SIGINT)
        assert run.communicate()[1] == b""
        assert run.returncode == -signal.SIGINT, run.returncode
        assert os.listdir(folder) == [], os.listdir(folder)


interrupt("demo", "--length", "13h")

# The samples are never written, so they take up no disk.
with tempfile.NamedTemporaryFile(dir=".") as file:
    size = 2**31
    file.write(struct.pack("<4sI8sI", b"RIFF", 36 + size, b"WAVEfmt ", 16))
    file.write(struct.pack("<HHIIHH4sI", 1, 1, 44100, 88200, 2, 16, b"data", size))
    file.truncate(44 + size)
    interrupt("level", file.name)
