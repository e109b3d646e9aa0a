# Lecture Loudness Leveler

`leveler` evens out the volume of a recorded lecture, and lists the times where it goes silent or
clips. It reads 16-bit PCM WAV files, with any number of channels.

    stet build -o leveler

    ./leveler demo lecture.wav                # makes up a minute of speechlike sound
    ./leveler level lecture.wav leveled.wav   # writes the leveled copy, and prints the list
    ./leveler check lecture.wav               # only prints the list

```text
0:00:26.04 - 0:00:31.12  silence   5.08 s
0:00:42.04 - 0:00:44.44  clipping  7,288 samples
0:00:50.22 - 0:00:53.04  silence   2.82 s
2 silences and 1 clipped passage in 0:01:00.00
```

| Option | For | Default | Meaning |
|-|-|-|-|
| `--target DB` | level | -20 | The RMS to bring speech to, in dBFS |
| `--replace` | level, demo | | Replace the output if it exists, unless it's the recording |
| `--silence DB` | level, check | -45 | Samples up to this level are silent. Silence isn't boosted, so lower this for a very faint recording. Raise it if pauses in a noisy one aren't listed |
| `--room TIME`, `--room auto` | level, check | | Learn what's silent from the room's own noise, in place of `--silence` (see below) |
| `--clipping DB` | level, check | -0.01 | Samples from this level up are clipped |
| `--min-silence TIME` | level, check | 2s | The shortest silence to list |
| `--labels FILE`, `--labels -` | level, check | | Also save the list as labels for Audacity, or print them in its place (see below) |
| `--length TIME`, `--seed N` | demo | 1m, 1 | How long it lasts, and which speech it has |

The exit code is 1 if a file can't be used or saved, or the room tone can't be used, and 2 for a wrong
command line.

Without `--replace`, `level` and `demo` refuse an output that's an existing ordinary file and isn't
empty, also through a link. They exit with 2 before any work. /dev/null needs no flag.

A recorder that loses power can leave a header that counts only part of the sound. `level` and `check`
refuse such a file as unfinished, and list and save nothing. They do that if the samples, and any whole
chunks after them, are followed by at least a second's worth of bytes that don't begin with `ID3`, as a
tag does. A chunk named `RIFF` or `data` counts among those bytes, with all that follows it, so
recordings that were joined by `cat` are refused too.

Some sound still goes unnoticed, and is copied unleveled: less than a second of it, or any amount inside
another kind of chunk or after an ID3 tag.

## Learning the room's noise

One threshold fits few rooms. `--room` measures two seconds in which nobody speaks, the *room tone*,
and takes what's silent from that.

    ./leveler check lecture.wav --room 27s                          # or 0:00:27.00, as listed
    ./leveler level lecture.wav leveled.wav --replace --room auto   # the quietest two seconds

```text
0:00:27.10 - 0:00:29.10  room      -62.2 dBFS
0:00:26.04 - 0:00:31.12  silence   5.08 s
0:00:42.04 - 0:00:44.44  clipping  7,288 samples
0:00:50.22 - 0:00:53.04  silence   2.82 s
2 silences and 1 clipped passage in 0:01:00.00
```

The first line gives the room tone's times and its RMS. Giving `--room` that start time gives the same
list and the same copy.

The room tone is 100 full blocks of 20 ms, from the first that begins at or after TIME. `auto` takes
the 100 with the lowest total power and no *muted* block, whose samples are all 0. The *room's power* is
that of the tenth loudest, so a few ticks don't spoil it. A block of up to four times that (6 dB) is
silent, for the list and for the copy. A tick of up to three blocks doesn't split a listed silence, if
it has ten silent blocks on each side.

Nothing is listed or saved if the room tone is:

- **short:** there aren't 100 full blocks, from TIME on or at all.
- **muted:** it has a muted block or, for `auto`, every stretch has.
- **uneven:** the room's power is more than 50 times that of its quietest block, as when someone speaks.

It has limits:

- Talk that echoes can be even enough to pass for room tone, if you name it or the lecture never
  pauses. Talk is then listed as silence, and gets no boost.
- Noise that's much louder elsewhere in the recording isn't silent there.
- `auto` tries only the quietest stretch. If that begins with a fade-in, or with a block that's nearly
  all muted, it can be refused as uneven, and you have to name a time.

## Labels for an audio editor

`--labels` also saves the list as labels, which Audacity reads by File > Import > Labels.

    ./leveler level lecture.wav leveled.wav --replace --labels marks.txt   # prints the list too
    ./leveler check lecture.wav --labels -                                 # prints only the labels

```text
26.040000	31.120000	silence 5.08 s
42.040000	44.440000	clipping 7,288 samples
50.220000	53.040000	silence 2.82 s
```

Each line of the list but the summary gives a label, the room tone's too: its start, its end and its
text, with tabs between them. The times are the block edges in seconds, rounded down to six decimals.
With no labels, the file is empty.

The labels never replace the recording or the copy. Nor do they replace an ordinary file that can't be
read, or that has a zero byte among its first 1,024, as sound files have and labels haven't. Naming one
of those, also through a link, exits with 2 before any work, even with `--replace`. Any other file is
replaced without asking, and a pipe or a device is never read.

The labels are saved last, so a run that fails earlier leaves the file as it was. If they can't be
saved, the run exits with 1 and prints no list, and a copy that's been saved stays.

## Moving files during a run

Once a copy, a demo or the labels are ready to save, their name is looked at again. They aren't saved if
it now holds the recording that was opened, even with `--replace`, or a file that would have been refused
at the start. The run then exits with 1, prints no list and leaves no unfinished file. A copy that's been
saved stays.

That doesn't cover:

- **The moment between that look and the rename** that puts the new file in place. A file that's moved
  there then is lost. The moment includes one sync, so it's usually a few milliseconds, and longer on a
  busy disk. A copy or a demo is already on the disk by then, but the labels aren't.
- **A folder or a link on the way to the name that's moved or changed** during the save. The new file
  goes where the name led when the save began, and the look goes where it leads now.
- **A move from another disk, with `--replace`.** That makes a new file, which isn't the one that was
  opened, so the copy replaces it.

## How it works

1. **Measure** (src/meter.stet). Vector code takes 32 samples at a time, and finds each 20 ms
   block's sum of squares, its peak, and how many of its samples cross each threshold.
2. **Find the speech** (src/speech.stet). That's what stands out from the quietest sound within a
   second: by 9 dB, or by 3 dB where the sound rises and falls in syllables, as talk still does when
   an echo fills its gaps. Five seconds that stay within about 8 dB are noise, however they throb.
   The speech's power is averaged over about three seconds, leaving out knocks.
3. **Plan** (src/curve.stet). The gain brings speech to the target, with a boost of at most 24 dB.
   It eases down ahead of any peak that would pass -1 dBFS, and a pause gets no boost.
4. **Apply** (src/gain.stet). Each block is read again, and the gain ramps across it.

`check` only measures, and gives each core a share of the file (src/scanning.stet). `level` takes
all four steps in one sweep, on up to three cores, with the measuring about 30 s ahead of the
writing (src/survey.stet and src/leveling.stet). With `--room`, both first measure the room tone
(src/room_tone.stet and src/quietest.stet). The longer proofs are in src/proofs/.

## Speed

These are from four cores of a Xeon, with the recordings in the page cache. The day's lectures are
six files, twelve hours and 6 GB in all.

| | `check` | `level` |
|-|-|-|
| An hour of 44.1 kHz mono | 0.03 s, 3.3 MB | 0.23 s, 4.0 MB |
| Thirteen hours, about the most that a WAV file holds | 0.27 s, 4.0 MB | 2.7 s, 4.5 MB |
| The day's lectures | 0.42 s, 3.4 MB | 3.9 s, 4.2 MB |

Most of `check`'s time is the system's, reading the file. `level` takes about a tenth longer than
just writing and syncing as many bytes, so it depends on the disk.

`--room auto` reads the recording once more, which takes about as long as `check`, and up to 2 MB more
memory. `--room TIME` reads only two seconds more.

Memory grows only with the list, with the longest pause (about 3 MB for an hour of unbroken pause)
and with the size of a block, which matters if there are hundreds of channels. `STET_CORES=1` keeps
a run to one core, and gives the same answers.

## Telling talk from noise

Talk at the demo's pace, 3.8 syllables a second, is leveled if it's at least 12 dB above the room's
noise, with an echo of up to 1.5 s. A fan is told from it by being even. An *even stretch* is 250 blocks
in a row (five seconds) whose loudest has at most six times the power of the quietest (about 8 dB). None
of its blocks is speech, except those of -20 dBFS or more.

**Faster talk can lose all its boost in mid-sentence,** for seconds, even far above the noise. An echo
fills the gaps between its syllables, and volume alone can't always tell that from noise. It begins at
about 4.5 syllables a second with 1.25 s of echo, and the faster the talk, the less echo it takes. These
are how many of 200 made-up passages, each of 14 s and 24 dB above the hiss, fell from a boost of about
18 dB to 10 dB or less. Nearly all of those fell to 0 dB, but not the one at the demo's pace.

| Syllables a second | No echo | 0.5 s | 0.75 s | 1 s | 1.25 s | 1.5 s |
|-|-|-|-|-|-|-|
| 3.8 | 0 | 0 | 0 | 0 | 0 | 1 |
| 4.5 | 0 | 0 | 0 | 0 | 1 | 2 |
| 5.0 | 0 | 0 | 0 | 0 | 2 | 1 |
| 5.7 | 0 | 0 | 0 | 1 | 0 | 7 |
| 6.7 | 0 | 0 | 3 | 5 | 8 | 28 |
| 7.6 | 0 | 9 | 13 | 20 | 40 | 69 |

At just 12 dB above the noise, fast talk can lose its boost with no echo too: 1 passage did at 5
syllables a second, and 53 at 7.6.

The rules go only by how the volume moves, so they have other limits:

- A deeper throb, or one in a shorter pause, may still be boosted like talk, by up to 24 dB. So may
  one between clicks that are less than five seconds apart. The 8 dB is between single blocks, so the
  noise's own flutter uses up some of it, and the narrower its band, the more it flutters. Outside an
  even stretch, a throb of 1 or 2 dB from trough to crest can be enough to pass for talk.
- A rumble that's all below about 300 Hz can be boosted too, or one that's as loud as the talk in a
  short pause.
- Talk that echoes may take a second to get its boost. With more echo or more noise it may lose it.
- At just 12 dB above the noise, up to 3 made-up passages in 1,000, each of 14 s, lose their boost
  briefly, with or without an echo.
- Hiss above the silence threshold is boosted, by up to 24 dB, between two dropouts that are less
  than about a second apart.
- A sound of a tenth of a second or more, counting its echo, passes for speech. So a rustle in a pause
  can boost a second of hiss by 20 dB, and a long bang can take as much from three seconds of faint
  talk. So can a second knock soon after the first. Faint taps over a rumble are now and then boosted.
- A DC offset counts as noise. One of 0.6% of full scale hides every silence at the default threshold,
  and one of 4% leaves talk at -40 dBFS with no boost.

## What's proved

About the copy that a successful `level` saves, if the recording doesn't change meanwhile
(`Account.is_right_for` in src/leveling.stet):

- The copy is exactly as long as the recording, and only its samples differ.
- Every block is measured, planned, leveled and written, once and in order.
- No sample in the copy is above -1 dBFS. Each is the original times a gain, rounded. That gain is
  between those planned for its block's two ends.
- The planned gain never jumps. Each block begins at the gain where the last one ended, and changes it
  by at most an eighth, about 1 dB. That the samples follow it evenly across the block is only tested.
- A pause is never boosted, and gets no more gain than the speech on either side of it calls for.
- Silence counts as a pause, and so does sound below -20 dBFS in an even stretch, except within 0.6 s
  of some other sound. So an even fan gets no boost.
- With `--room`, no block is boosted unless one within 0.6 s of it has more than four times the room's
  power.
- Speech gets no more gain than brings it to the target, and no more than 24 dB.
- The planned gain is as high as those rules allow.

Those rules go by what the program found: what's speech and how loud it is, the room's power, and what
the options and the header say. Finding those is only tested, except as stated here. So it isn't
proved that quiet talk gets a boost. The *samples* are those that the header counts, and any other
sound in the file is copied unleveled.

About measuring:

- The vector code's sum of squares, peak and counts are exactly those of the block's samples, taken
  one at a time. They're all integers. The list that's made from them is only tested.
- The search for the room tone finds the quietest two seconds with no muted block, if there are any,
  and the earliest on a tie. The room's power is that of their tenth loudest block. They're uneven
  exactly if that's more than 50 times their quietest block's. Giving the search the right blocks, and
  passing on what it finds, are only tested.
- A full block's start time, rounded down to a hundredth of a second, names that block at any sample
  rate. Printing the time and reading it back are only tested.

About files:

- A command writes only its output and the file that `--labels` names.
- `level` writes nothing until it has found that its output isn't the recording. Without `--replace`,
  `level` and `demo` write nothing until they've found that it's missing, empty or not an ordinary file.
- A copy or a demo is saved only if a second look finds the same, which for a copy comes after the
  leveling. How close to the rename that look comes is only tested.
- The labels are saved only after the recording has been read and any copy saved, and only once
  they've been found to replace neither, nor an ordinary file with a zero among its first 1,024 bytes.
  If they can't be saved, no list is printed. What they say is only tested.
- No header can crash the WAV parser, and the samples that it finds are inside the file.

Outside the parser, the proofs don't rule out a panic or a run that never ends. They rely on Stet's
library to save the bytes that it's given, and to give the same result on several cores as on one.

## What's checked on every run

- A block's peak is checked again as it's leveled, and the run fails if it's higher than was
  measured. So a block can't clip even if the recording changes.
- The run fails if the recording's size or time of modification changes while it's being read.

## What's only tested

- Telling speech from other noise, and how loud the speech is found to be. So it's only tested that
  speech ends up near the target. In the demo, a range of over 30 dB shrinks to under 5 dB.
- Steady talk at the demo's pace keeps its boost in drawn halls and noises. Hiss, hum, rumble, a click,
  tapping, a fan that comes on, noise beside a muted stretch and noise that throbs by 0.5 dB get none.
- A single knock of up to 60 ms costs the talk under 5 dB of its boost, from half a second away.
- The gain moves evenly across a block.
- The silences and clipped passages are listed at the right times, and so are the room tone and a
  silence with ticks in it.
- With `--room`, a pause is listed whole and unboosted under hiss, hum, a ticking clock or a deep
  rumble, and talk at -56 dBFS in a quiet room gets its boost.
- The start time that `--room auto` printed gives the same list and the same copy.
- The header and the options are read rightly, and a good recording isn't refused.
- An unfinished header or a joined recording is refused, and a finished one isn't refused for its other
  chunks or its ID3 tag.
- The list and the copy are exactly those of a plain leveler, which holds a whole recording and takes
  one sample at a time (src/plain.tests). That's so with `--room` too, and for its refusals.
- The labels name the list's passages at the plain leveler's times, and are the same from `level` and
  `check`. Audacity itself wasn't tried.
- A recording that's changed, shortened or lengthened during `level` or `check` is refused, at
  whichever file operation that happens, and nothing is saved.
- A refusal to replace a file has the right exit code, and at the start it comes before any work. An
  output that may be replaced isn't refused.
- A lecture that's moved to the name of a copy, a demo or the labels is kept, at whichever file operation
  that happens, apart from the save's last sync and its rename.
- A kill, a power cut or a failing disk never leaves half a copy under the output's name. Ctrl-C
  leaves none under any name. The same goes for the labels.

The tests use made-up sound, and no recording of a real voice.
