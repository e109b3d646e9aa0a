# Reviews

## 2027-01-07, a second look

One bug was found. All of the sound was made up.

### Bug: fast talk in an echoing hall loses all its boost in mid-sentence
**Input.** The hall of the ticket "Talk from across an echoing hall keeps losing its boost": 1.5 s of
echo, talk at -38 dBFS and hiss at -62. Only the talk differs. It's played 1.5 times as fast, which is
about 5.7 syllables a second, at a pitch near 190 Hz. Run `leveler demo talk.wav --length 10m --seed 8`,
then this script, and then `leveler level fast.wav out.wav`.

```python
import array, cmath, random, wave
def fft(x):
    if len(x) == 1: return x
    a, b = fft(x[::2]), fft(x[1::2])
    b = [v * cmath.rect(1, -cmath.pi * k / len(a)) for k, v in enumerate(b)]
    return [p + q for p, q in zip(a, b)] + [p - q for p, q in zip(a, b)]
def scaled(x, energy):
    k = (energy / sum(v * v for v in x)) ** 0.5
    return [k * v for v in x]
R, N, noise = 44100, 1 << 20, random.Random(6).gauss
demo = array.array("h", wave.open("talk.wav").readframes(600 * R))
talk = [demo[60 * m * R + 3 * i // 2] for m in (6, 7, 8) for i in range(8 * R * 2 // 3)]
hall = [1] + scaled([noise(0, 1) * 10 ** (-2 * i / R) for i in range(3 * R // 2)], 10)
a, b = (fft(x + [0] * (N - len(x))) for x in (talk, hall))
heard = [v.real for v in fft([(p * q).conjugate() for p, q in zip(a, b)])[:18 * R]]
sound = [0] * 10 * R + scaled(heard, 412**2 * len(talk)) + [0] * 10 * R
with wave.open("fast.wav", "w") as out:
    out.setparams((1, 2, R, 0, "NONE", ""))
    out.writeframes(array.array("h", [round(v + noise(0, 26)) for v in sound]))
```

**Right:** about 17 dB of boost throughout the talk, from 0:10 to 0:26. Rule 4 in NOTES.md says that
steady talk keeps its boost, and README.md promises that from 12 dB above the noise, with up to 1.5 s of
echo. This is 24 dB above it, and none of README.md's limits covers it. Nor is it an even stretch, since
every five seconds of it move by about 12 dB or more.

**Seen:** the boost is under 10 dB from 0:19.48 to 0:23.30, and falls to 0 dB, while the talk goes on at
-37 dBFS. Then it swells again. The run exits with 0, and `--room auto` doesn't help.

It depends on the hall that's drawn: this was one of eight. With 48 other halls and talks for each row:

| Speed | Echo | Minutes of talk | Recordings of 48 in which the boost fell to 0 dB |
|-|-|-|-|
| 1, 1.25, 1.33 | 1.5 s | 62, 50, 47 | 0 |
| 1.4 | 1.5 s | 44 | 2 |
| 1.5 | 1.5 s | 41 | 6, or 7 with hiss at -50 dBFS |
| 1.5 | 1.25 s | 41 | 1 |
| 1.5 | 1 s, or none | 41 | 0 |

### What else was tried
- Reads, writes, syncs and renames that fail or are slow, under the built program, and Ctrl-C during slow
  ones. Also 2,000 runs on one to four cores, about 500 of them stopped by a signal, and `nohup`.
  No half a copy or wrong copy was saved, and nothing hung.
- Outputs that reach the recording by `..`, a linked folder or the program's own descriptors, closed
  standard streams, and names that are very long or aren't UTF-8.
- A copy leveled three more times (it barely changes), the same copy under valgrind, 1,800,000 silences,
  73 hours of mute, and recordings of one sample and up.
- Slow talk, dictation, typing, applause, a test tone, a noise gate, a recorder's automatic gain, a stuck
  signal, two microphones, and `--target` at both ends.

### For the owner to decide
These were seen too, and add to the earlier review's list. Worst first:

1. **`level` and `demo` replace another recording without asking.** `level *.wav`, in a folder of two
   lectures, replaces the second with the first one's copy. README.md's first example, `demo lecture.wav`,
   replaces a real lecture.wav. Both exit with 0. NOTES.md allows the first, but README.md warns of neither.
2. **A faint beep can swell a whole pause.** With a beep of 0.15 s at -42 dBFS once a second, all 15 s
   of a pause got 24 dB, though the talk around it got 9. README.md gives this limit only for one rustle.
3. **Steady tapping takes the boost from faint talk.** Under taps of 20 ms that start at -10 dBFS, talk
   at -40 dBFS that's due about 18 dB typically got 13 with one tap a second, and 6 with five. README.md
   gives this limit only for a second knock.
4. **A private recording's copy isn't private.** From a recording of mode 600, a new copy has mode 644.

## 2027-01-07, after `--labels`

No bug was found. All of the sound was made up, and Audacity wasn't tried.

### What was tried
- About 3,000 drawn recordings, against a model of the list and the labels written for this review. They
  had odd rates, up to three channels, samples on each threshold, ticks, ties and `--room`. Every list,
  label and refusal agreed, `level` agreed with `check`, and each copy kept its length and ceiling.
- Thirty kinds of header, chunk and tag, 1,500 damaged headers, 32,767 channels, the highest rate, and
  options at their limits. Nothing panicked.
- The copy and the labels through links, pipes, standard streams and a full disk, and aimed at the
  recording. A recording that grows during a run, two runs at once, and a kill.
- Thirteen hours with 79,335 labels (`level --room auto` took 2.7 s), the same copy on one core, and
  5 GB of unknown size.
- Talk with hiss, hum, a swelling noise, dropouts, a DC offset and unused channels.

### For the owner to decide
Each of these was seen, and could hurt a user. `lecture.wav` is the default demo. Worst first:

1. **Leaving out the labels' name destroys a recording.** `check --labels one.wav two.wav`, as
   `check --labels *.wav` gives, exits with 0 and leaves one.wav as 113 bytes of labels. The ticket
   says to replace FILE without asking. Should a FILE that holds a WAV be refused?
2. **A short, quiet reply stays quiet.** Put the demo's faint talk (from 0:19) between two copies of
   its first six seconds. It starts 20 dB below them. A reply of 1 s ends up 18 dB below, one of 2 s
   14 dB, and one of 3 s 9 dB. That follows from averaging over three seconds, but rule 4 in NOTES.md
   promises about equal loudness, and README.md doesn't give this limit.
3. **Talk with no echo can pass for room tone too.** Take 0:18 to 0:31 of the demo, and add hiss at
   -52 dBFS, 12 dB below the talk. `--room 3s` is accepted, and all 13 s are listed as one silence. The
   limit that was settled, and that README.md gives, is only for talk that echoes.
4. **With `--room`, a DC offset turns faint talk into silence.** Add 330 (1%) to each of the demo's
   samples. `--room auto` lists a silence from 0:16.58 to 0:31.20, whose first 9 s are talk. README.md
   says only that an offset hides silences, and that one of 4% takes the boost away.
5. **Sound inside a later chunk is passed over in silence.** After `cat lecture.wav lecture.wav`, the
   list covers one minute, and the copy's second minute is unleveled. A second `data` chunk goes the
   same way. It's the ticket's rule, but README.md says that less than a second goes unnoticed.
6. **If the header's size is unknown, tags are leveled as sound.** A title after the samples comes out
   garbled in the copy, and a 200 KB ID3 tag is listed as clipping.
7. **The recording is compared with the output only at the start.** `mv in.wav out.wav` during
   `level in.wav out.wav` loses the original, with exit 0. It's also deleted if it has the hidden name
   of a killed run's unfinished file. Both go against rule 7, but are hard to do by accident.
8. **A few finished files are refused for a tag or a chunk,** despite rule 8: one with an ID3 tag before
   `RIFF`, one with an unpadded odd chunk before its samples, and one whose samples are followed by an
   unpadded odd chunk, a 200 KB chunk and an ID3v1 tag, which begins with `TAG`.

These known limits are still there:
- Hiss that throbs by 10 dB once a second was boosted by 22 dB, and so was hiss between two dropouts.
  A rustle boosted the hiss around it by 16 dB.
- One live channel of 8 came out 8 dB louder than in mono. One of 64 was listed as all silence.
- After three seconds of dithered mute, `--room auto` took that for the room, and missed the real pause.
- Clipping just under full scale (at 32,124, as from mu-law) isn't listed at the default `--clipping`.
