# Lecture Loudness Leveler

Lecturers wander away from the microphone. `leveler` makes a copy of a recorded lecture in which
quiet and loud speech are about equally loud, and lists the times where the recording goes silent or
clips.

It turns faint talk up, by at most 24 dB, and loud talk down. The volume changes smoothly, pauses
don't swell into hiss, and no sample is pushed past full scale. The original is left as it was. It
has to be a 16-bit PCM WAV file, and may have any number of channels.

The program goes only by how the volume moves, so some sounds fool it. See [Limits](#limits) for
those, and [What's proved](#whats-proved) and [What's only tested](#whats-only-tested) for how sure
the rest is.

## Leveling a lecture

Build the program with `stet build -o leveler`. These commands make up a minute of speechlike sound,
and then level it.

    ./leveler demo lecture.wav
    ./leveler level lecture.wav leveled.wav

```text
0:00:26.04 - 0:00:31.12  silence   5.08 s
0:00:42.04 - 0:00:44.44  clipping  7,288 samples
0:00:50.22 - 0:00:53.04  silence   2.82 s
2 silences and 1 clipped passage in 0:01:00.00
```

The speech in lecture.wav ranges over more than 30 dB, and in leveled.wav over less than 5 dB. The
list tells you where to listen. `leveler check lecture.wav` prints the same list, and makes no copy.

| Option | For | Default | Meaning |
|-|-|-|-|
| `--target DB` | level | -20 | Speech is brought to this RMS, in dBFS. |
| `--replace` | level, demo | | The output is replaced if it exists, unless it's the recording. |
| `--silence DB` | level, check | -45 | Samples up to this level are silent. Silence isn't boosted, so lower this for a very faint recording. Raise it if pauses in a noisy one aren't listed. |
| `--room TIME`, `--room auto` | level, check | | What's silent is learned from the room's own noise, in place of `--silence`. |
| `--clipping DB` | level, check | -0.01 | Samples from this level up are clipped. |
| `--min-silence TIME` | level, check | 2s | Shorter silences aren't listed. |
| `--labels FILE`, `--labels -` | level, check | | The list is also saved as labels for Audacity, or they're printed in its place. |
| `--length TIME`, `--seed N` | demo | 1m, 1 | These choose how long the demo lasts, and which speech it has. |

The exit code is 1 if a file can't be used or saved, or the room tone can't be used. It's 2 for a
wrong command line.

### In a noisy or a very quiet room

`--room` measures two seconds in which nobody speaks, the *room tone*, and learns from them what's
silent. Name their start, as `27s` or `0:00:27.00`, or let `auto` find the quietest two seconds.

    ./leveler check lecture.wav --room 27s
    ./leveler level lecture.wav leveled.wav --replace --room auto

```text
0:00:27.10 - 0:00:29.10  room      -62.2 dBFS
0:00:26.04 - 0:00:31.12  silence   5.08 s
0:00:42.04 - 0:00:44.44  clipping  7,288 samples
0:00:50.22 - 0:00:53.04  silence   2.82 s
2 silences and 1 clipped passage in 0:01:00.00
```

The first line gives the room tone's times and its RMS. Sound of up to four times the room's power
(6 dB) is then silent. Nothing is listed or saved if the room tone is too short, partly muted, or
*uneven*, as it is when someone speaks.

### Labels for an audio editor

`--labels` saves the list as labels, which Audacity reads by File > Import > Labels.

    ./leveler level lecture.wav leveled.wav --replace --labels marks.txt
    ./leveler check lecture.wav --labels -

```text
26.040000	31.120000	silence 5.08 s
42.040000	44.440000	clipping 7,288 samples
50.220000	53.040000	silence 2.82 s
```

Each line of the list but the summary gives a label. The labels are saved last. If they can't be
saved, the run exits with 1 and prints no list, but the copy stays.

### Files that are refused

A run exits with 2 before any work if it would replace one of these files, also through a link:

- A copy never replaces the recording. Without `--replace`, neither a copy nor a demo replaces an
  ordinary file that holds anything. /dev/null needs no flag.
- The labels never replace the recording or the copy, even with `--replace`. Nor do they replace an
  ordinary file that can't be read, or that has a zero among its first 1,024 bytes, as sound files
  have. They replace any other file without asking, and a pipe or a device is never read.

Each name is looked at again just before its save. If it now holds the recording, or a file that
would have been refused at the start, the run exits with 1, prints no list and leaves no unfinished
file.

A recording is refused as *unfinished* if its header leaves out a second or more of its sound, as
when a recorder loses power or two recordings are joined by `cat`.

## Limits

### Talk that gets too little boost

Talk at the demo's pace, 3.8 syllables a second, is leveled if it's at least 12 dB above the room's
noise, with an echo of up to 1.5 s. These exceptions are known.

- A short, quiet reply stays quieter than the talk around it, since loudness is averaged over about
  three seconds. A reply of 1 s that starts 20 dB down ends up 18 dB down, and one of 3 s ends up
  9 dB down.
- Talk that echoes may take a second to get its boost. With more echo or more noise it may lose it.
- At just 12 dB above the noise, up to 3 made-up passages in 1,000, each of 14 s, lose their boost
  briefly, with or without an echo.
- A long bang can take 20 dB from three seconds of faint talk, and so can a second knock soon after
  the first. Steady tapping takes boost from faint talk too.
- A DC offset counts as noise. One of 4% of full scale leaves talk at -40 dBFS with no boost.
- Unused channels count in the loudness. So one live channel of 8 comes out about 8 dB too loud, and
  among many more, talk can pass for silence.

**Faster talk can lose all its boost in mid-sentence,** for seconds, even far above the noise,
because an echo fills the gaps between its syllables. That begins at about 4.5 syllables a second
with 1.25 s of echo. The table counts how many of 200 made-up passages, each of 14 s and 24 dB above
the hiss, fell from a boost of about 18 dB to 10 dB or less. Nearly all of those fell to 0 dB, but
not the one at 3.8.

| Syllables a second | No echo | 0.5 s | 0.75 s | 1 s | 1.25 s | 1.5 s |
|-|-|-|-|-|-|-|
| 3.8 | 0 | 0 | 0 | 0 | 0 | 1 |
| 4.5 | 0 | 0 | 0 | 0 | 1 | 2 |
| 5.0 | 0 | 0 | 0 | 0 | 2 | 1 |
| 5.7 | 0 | 0 | 0 | 1 | 0 | 7 |
| 6.7 | 0 | 0 | 3 | 5 | 8 | 28 |
| 7.6 | 0 | 9 | 13 | 20 | 40 | 69 |

At just 12 dB above the noise, fast talk can lose its boost with no echo too. One passage did at 5
syllables a second, and 53 did at 7.6.

### Noise that gets boosted

A fan is told from talk by being even. Sound is measured in *blocks* of 20 ms, and an *even stretch*
is 250 in a row (five seconds) whose loudest has at most six times the power of the quietest (about
8 dB). None of its blocks is speech, except those of -20 dBFS or more. Other noise can pass for
talk, and be boosted by up to 24 dB.

- A deeper throb may be boosted, as may one in a shorter pause or between clicks that are less than
  five seconds apart. The noise's own flutter uses up some of the 8 dB, and more if its band is
  narrow. Outside an even stretch, a throb of 1 or 2 dB from trough to crest can be enough.
- A rumble can be boosted if it's all below about 300 Hz, or is as loud as the talk in a short
  pause. Faint taps over a rumble are now and then boosted too.
- Hiss above the silence threshold is boosted between two dropouts that are less than about a second
  apart.
- A sound of a tenth of a second or more, counting its echo, passes for speech. So a rustle can
  boost a second of hiss by 20 dB, and a repeated beep can swell a whole pause.

### The list and the room tone

- A DC offset of 0.6% of full scale hides every silence at the default threshold. With `--room`, an
  offset can instead turn faint talk into silence.
- Clipping just under full scale, as from a mu-law recorder, isn't listed unless you lower
  `--clipping`.
- Talk can be even enough to pass for room tone, with or without an echo, if you name it or the
  lecture never pauses. Talk is then listed as silence, and gets no boost.
- Noise that's much louder than the room tone isn't silent. So if `auto` takes a nearly muted
  stretch for the room, it misses the real pauses.
- `auto` tries only the quietest stretch. If that begins with a fade-in, or with a block that's
  nearly all muted, it can be refused as uneven, and you have to name a time.

### Headers and tags

- Sound that the header doesn't count is copied unleveled if there's less than a second of it, or if
  it's inside another kind of chunk or after an ID3 tag.
- If the header says that the size is unknown, a tag after the samples is leveled as sound. It comes
  out garbled, and may be listed as clipping.
- Three rare layouts get a finished file refused. One has an ID3 tag before `RIFF`, and one has an
  unpadded chunk of odd size before the samples. The third has such a chunk after the samples,
  followed by a long chunk and an ID3v1 tag, which begins with `TAG`.

### Saving

- A new copy doesn't take the recording's mode, so a private recording's copy may not be private.
- A killed run leaves its unfinished file under a hidden name, which ends in `.saving~`. A recording
  under that name is deleted when the output is next saved.
- A file that's moved to an output's name is lost if that happens between the second look and the
  rename that ends the save. That's usually a few milliseconds, but it includes a sync, so it's
  longer on a busy disk. A copy or a demo is already on the disk by then, but the labels aren't.
- If a folder or a link on the way to the name changes during the save, the new file goes where the
  name led at first, and the second look goes where it leads now.
- With `--replace`, a recording that's moved to the output's name from another disk is replaced,
  since that move makes a new file.

## What's proved

These are proved of the copy that a successful `level` saves, if the recording doesn't change
meanwhile:

- The copy is exactly as long as the recording, and only its samples differ.
- Every block is measured, planned, leveled and written, once and in order.
- No sample in the copy is above -1 dBFS. Each is the original times a gain, rounded, and that gain
  is between those planned for its block's two ends.
- The planned gain never jumps. Each block begins at the gain where the last one ended, and changes
  it by at most an eighth, about 1 dB.
- A pause is never boosted, and gets no more gain than the speech on either side of it calls for.
- Silence counts as a pause, and so does sound below -20 dBFS in an even stretch, except within
  0.6 s of some other sound. So an even fan gets no boost.
- With `--room`, no block is boosted unless one within 0.6 s of it has more than four times the
  room's power.
- Speech gets no more gain than brings it to the target, and no more than 24 dB.
- The planned gain is as high as those rules allow.

Those rules go by what the program found: what's speech and how loud it is, the room's power, and
what the options and the header say. Finding those is only tested, except as stated here, so it
isn't proved that quiet talk gets a boost. The *samples* are those that the header counts.

These are proved of the measuring:

- The vector code's sum of squares, peak and counts are exactly those of the block's samples, taken
  one at a time. They're all integers.
- The search for the room tone finds the quietest two seconds with no muted block, if there are any,
  and the earliest on a tie. The *room's power* is that of their tenth loudest block. They're uneven
  exactly if that's more than 50 times their quietest block's. Giving the search the right blocks,
  and passing on what it finds, are only tested.
- A full block's start time, rounded down to a hundredth of a second, names that block at any sample
  rate. Printing the time and reading it back are only tested.

These are proved of files:

- A command writes only its output and the file that `--labels` names.
- `level` writes nothing until it has found that its output isn't the recording. Without
  `--replace`, `level` and `demo` write nothing until they've found that it's missing, empty or not
  an ordinary file.
- A copy or a demo is saved only if a second look finds the same, which for a copy comes after the
  leveling. How close to the rename that look comes is only tested.
- The labels are saved only after the recording has been read and any copy saved, and only once
  they've been found to replace neither, nor an ordinary file with a zero among its first 1,024
  bytes. If they can't be saved, no list is printed.
- No header can crash the WAV parser, and the samples that it finds are inside the file.

Outside the parser, the proofs don't rule out a panic or a run that never ends. They rely on Stet's
library to save the bytes that it's given, and to give the same result on several cores as on one.

Two more things are checked on every run. A run fails if a block's peak is higher as it's leveled
than it was when measured, so a block can't clip even if the recording changes. It also fails if the
recording's size or time of modification changes while it's being read.

## What's only tested

The tests use made-up sound. No recording of a real voice was tried, and nor was Audacity.

- Speech is told from other noise, and ends up near the target. The gain moves evenly across a
  block.
- Steady talk at the demo's pace keeps its boost in made-up halls and noises. Hiss, hum, rumble, a
  click, tapping, a fan that comes on, noise beside a muted stretch and noise that throbs by 0.5 dB
  get none.
- A single knock of up to 60 ms costs the talk under 5 dB of its boost, from half a second away.
- The silences, the clipped passages and the room tone are listed at the right times. The labels
  name the same passages, and are the same from `level` and `check`.
- The list, the labels' times, the copy and the room tone's refusals are exactly those of a plain
  leveler, which holds a whole recording and takes one sample at a time.
- With `--room`, a pause is listed whole and unboosted under hiss, hum, a ticking clock or a deep
  rumble, and talk at -56 dBFS in a quiet room gets its boost. The start time that `auto` printed
  gives the same list and the same copy.
- The header and the options are read rightly. An unfinished or a joined recording is refused, and a
  finished one isn't refused for its other chunks or its ID3 tag, apart from the three layouts
  above.
- A refusal to replace a file has the right exit code, and at the start it comes before any work. An
  output that may be replaced isn't refused.
- A recording that changes at any of a run's reads is refused, and nothing is saved. A lecture
  that's moved to an output's name is kept, up to the save's last sync and its rename.
- A kill, a power cut or a failing disk never leaves half a copy, or half the labels, under the
  output's name. Ctrl-C leaves none under any name.

## Speed

These times are from four cores of a Xeon, with the recordings in the page cache.

| | `check` | `level` |
|-|-|-|
| An hour of 44.1 kHz mono | 0.03 s, 3.3 MB | 0.23 s, 4.0 MB |
| Thirteen hours, about the most that a WAV file holds | 0.27 s, 4.0 MB | 2.7 s, 4.5 MB |
| Six files, with twelve hours and 6 GB in all | 0.42 s, 3.4 MB | 3.9 s, 4.2 MB |

`level` mostly waits for the disk. `--room auto` adds about the time of a `check`, and up to 2 MB.
Memory grows only with the list, with the longest pause (about 3 MB for an hour of it) and with the
size of a block, which matters if there are hundreds of channels. `STET_CORES=1` keeps a run to one
core, and gives the same answers.

## How it works

`level` takes four steps in one sweep (src/leveling.stet), and `check` takes only the first.

1. Vector code measures each block (src/meter.stet).
2. Speech is what stands out from the quietest sound within a second, by 9 dB, or by 3 dB where it
   moves in syllables (src/speech.stet). Its power is averaged, leaving out knocks
   (src/smoothing.stet).
3. The gain is planned to bring speech to the target, and eases down ahead of any peak that would
   pass -1 dBFS (src/curve.stet).
4. Each block is read again, and the gain ramps across it (src/gain.stet).

The rules for what may be replaced are in src/outputs.stet. Whole commands are tested in
src/end_to_end/, and made-up halls in src/acoustics/. NOTES.md has the finer rules.
