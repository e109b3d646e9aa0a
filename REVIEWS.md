# Reviews

## 2027-01-07, after `--labels`

No bug was found. All of the sound was made up, and Audacity wasn't tried.

### What was tried
- About 3,000 drawn recordings, against a model of the list and the labels written for this review. They
  had odd rates, up to three channels, samples on each threshold, ticks, ties and `--room`. Every list,
  label and refusal agreed, `level` agreed with `check`, and each copy kept its length and ceiling.
- Thirty kinds of header, chunk and tag, 1,500 damaged headers, 32,767 channels, the highest rate, and
  options at their limits. Nothing panicked.
- The copy and the labels through links, pipes, standard streams and a full disk, and aimed at the
  recording. A recording that grows during a run, two runs at once, and a kill.
- Thirteen hours with 79,335 labels (`level --room auto` took 2.7 s), the same copy on one core, and
  5 GB of unknown size.
- Talk with hiss, hum, a swelling noise, dropouts, a DC offset and unused channels.

### For the owner to decide
Each of these was seen, and could hurt a user. `lecture.wav` is the default demo. Worst first:

1. **Leaving out the labels' name destroys a recording.** `check --labels one.wav two.wav`, as
   `check --labels *.wav` gives, exits with 0 and leaves one.wav as 113 bytes of labels. The ticket
   says to replace FILE without asking. Should a FILE that holds a WAV be refused?
2. **A short, quiet reply stays quiet.** Put the demo's faint talk (from 0:19) between two copies of
   its first six seconds. It starts 20 dB below them. A reply of 1 s ends up 18 dB below, one of 2 s
   14 dB, and one of 3 s 9 dB. That follows from averaging over three seconds, but rule 4 in NOTES.md
   promises about equal loudness, and README.md doesn't give this limit.
3. **Talk with no echo can pass for room tone too.** Take 0:18 to 0:31 of the demo, and add hiss at
   -52 dBFS, 12 dB below the talk. `--room 3s` is accepted, and all 13 s are listed as one silence. The
   limit that was settled, and that README.md gives, is only for talk that echoes.
4. **With `--room`, a DC offset turns faint talk into silence.** Add 330 (1%) to each of the demo's
   samples. `--room auto` lists a silence from 0:16.58 to 0:31.20, whose first 9 s are talk. README.md
   says only that an offset hides silences, and that one of 4% takes the boost away.
5. **Sound inside a later chunk is passed over in silence.** After `cat lecture.wav lecture.wav`, the
   list covers one minute, and the copy's second minute is unleveled. A second `data` chunk goes the
   same way. It's the ticket's rule, but README.md says that less than a second goes unnoticed.
6. **If the header's size is unknown, tags are leveled as sound.** A title after the samples comes out
   garbled in the copy, and a 200 KB ID3 tag is listed as clipping.
7. **The recording is compared with the output only at the start.** `mv in.wav out.wav` during
   `level in.wav out.wav` loses the original, with exit 0. It's also deleted if it has the hidden name
   of a killed run's unfinished file. Both go against rule 7, but are hard to do by accident.
8. **A few finished files are refused for a tag or a chunk,** despite rule 8: one with an ID3 tag before
   `RIFF`, one with an unpadded odd chunk before its samples, and one whose samples are followed by an
   unpadded odd chunk, a 200 KB chunk and an ID3v1 tag, which begins with `TAG`.

These known limits are still there:
- Hiss that throbs by 10 dB once a second was boosted by 22 dB, and so was hiss between two dropouts.
  A rustle boosted the hiss around it by 16 dB.
- One live channel of 8 came out 8 dB louder than in mono. One of 64 was listed as all silence.
- After three seconds of dithered mute, `--room auto` took that for the room, and missed the real pause.
- Clipping just under full scale (at 32,124, as from mu-law) isn't listed at the default `--clipping`.
