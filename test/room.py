#!/usr/bin/env python3
"""Runs the built program, $PROGRAM, on the demo's talk in noisy rooms, with a ten-second pause."""
import array
import math
import os
import random
import subprocess
import wave

RATE = 44100


def run(*arguments):
    return subprocess.check_output([os.environ["PROGRAM"], *arguments], text=True)


def read(path):
    with wave.open(path) as file:
        return array.array("h", file.readframes(file.getnframes()))


def rms(samples):
    return math.sqrt(sum(value * value for value in samples) / len(samples))


def at_level(samples, dbfs):
    factor = 32768 * 10 ** (dbfs / 20) / rms(samples)
    return [factor * value for value in samples]


def low_pass(samples, hertz):
    step, position, speed, result = 2 * math.pi * hertz / RATE, 0, 0, []
    for value in samples:
        speed += step * (value - position - math.sqrt(2) * speed)
        position += step * speed
        result.append(position)
    return result


def boost(before, after, start, end):
    part = slice(round(start * RATE), round(end * RATE))
    return 20 * math.log10(rms(after[part]) / rms(before[part]))


def check_room(noise, talk_dbfs):
    """The pause is from 6 s to 16 s. It's listed whole and unboosted, and the talk is boosted."""
    words = at_level(talk, talk_dbfs)
    lecture = words + [0] * 10 * RATE + words
    before = array.array("h", (round(a + b) for a, b in zip(lecture, noise)))
    with wave.open("in.wav", "wb") as file:
        file.setparams((1, 2, RATE, 0, "NONE", ""))
        file.writeframes(before.tobytes())

    listing = run("level", "in.wav", "out.wav", "--replace", "--room", "auto")
    room, silence, _ = [line.split() for line in listing.splitlines()]
    assert room[3] == "room" and silence[3] == "silence", listing
    assert "0:00:05.50" <= silence[0] <= "0:00:06.00", listing
    assert "0:00:16.00" <= silence[2] <= "0:00:16.50", listing
    assert run("check", "in.wav", "--room", room[0]) == listing

    after = read("out.wav")
    pause = range(round(6.6 * RATE), round(15.4 * RATE))
    assert all(abs(after[at]) <= abs(before[at]) for at in pause)
    assert boost(before, after, 1, 5) > min(-20 - talk_dbfs, 24) - 4


run("demo", "in.wav", "--length", "6s")
talk = read("in.wav")
rng = random.Random(1)
hiss = [rng.gauss(0, 1) for _ in range(22 * RATE)]
hum = [math.sin(2 * math.pi * 60 * at / RATE) for at in range(22 * RATE)]

# It ticks half way through each second, so never at the pause's edge.
clock = at_level(hiss, -62)
for tick in range(RATE // 2, len(clock), RATE):
    clock[tick:tick + RATE // 100] = at_level(hiss[:RATE // 100], -30)

check_room(at_level(hiss, -50), -30)
check_room(at_level(hum, -44), -26)
check_room(clock, -30)
check_room(at_level(hiss, -80), -56)
check_room(at_level(low_pass(hiss, 100), -48), -30)
