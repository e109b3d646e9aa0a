# Notes

## Open questions about the spec
None.

## Rules that must always hold
1. Leveling never makes my recording clip: no sample is pushed past full scale.
2. The leveled copy is exactly as long as my recording, and only its volume differs.
3. The fast measurements are exactly those of a plain loop that takes one sample at a time.
4. Quiet and loud speech come out about equally loud, and the volume never jumps. Steady talk keeps
   its boost at the pace, echo and noise that README.md gives, unless rule 5 takes it away.
5. Pauses don't swell into hiss. Noise below -20 dBFS that stays within about 8 dB for five seconds
   gets no boost, except within 0.6 s of speech. With `--room`, nor does sound of at most four times
   the room's power, except within 0.6 s of louder sound.
6. Every long silence and every clipped passage is listed, at the right time. The labels name the
   same passages at the same times, and are the same from `level` and `check` with the same options.
7. My original is never changed or replaced, and another recording is replaced only if I say
   `--replace`. That holds for one that's moved during a run too. README.md's limits give the few
   exceptions.
8. I never get half a copy. The labels are saved last, so a run that fails earlier leaves their file
   as it was, and a copy that's been saved stays, whatever becomes of them.
9. I never get a list or a copy of a recording whose header is unfinished, or of half a joined one.
   A finished one isn't refused for its ID3 tag, or for chunks that aren't named `RIFF` or `data`.
   README.md's limits give the few exceptions to both.
10. Giving `--room` the start time that `auto` printed gives the same list and the same copy, at any
    sample rate.
11. The memory that `--room auto` needs doesn't grow with the recording's length.

## Other rules that a user would notice
The list:
- The list describes the original. Its times are those of block edges.
- Without `--room`, a block is silent if at most 1 in 50 of its samples is above the silence
  threshold, and one block that isn't silent, such as a click, splits a silence in two.
- One clipped sample is enough to be listed, so a recording that was normalized to full scale lists
  its highest peak.
- Clipping that comes back within half a second is one passage. Leveling doesn't repair it.
- A label has its start, its end and its text, with tabs between them. Its times are in seconds,
  rounded down to six decimals. With no labels, the file is empty.

The gain:
- Loudness is plain RMS about zero, with no frequency weighting. All channels follow one gain curve.
- A pause is wherever less than 0.1 s of speech lies within 0.6 s. A shorter gap between words keeps
  the speech's gain, so its hiss is boosted with the speech.
- Steady sound below -20 dBFS, such as hum or a quiet test tone, counts as a pause. Louder steady
  sound is leveled like speech, so it's boosted only if the target is raised.
- A knock or a tap is a sound of up to 60 ms that's 9 dB above what's around it, and isn't speech.
  One that interrupts talk doesn't count toward its loudness, so the gain dips only as far as its
  peak needs. It does count if there was more knocking than speech, by power, in the two seconds
  before it.
- Powers are compared exactly for the room tone and for silence. The rules for speech round them
  down to whole numbers, which matters only near -90 dBFS.

With `--room`:
- The room tone is 100 full blocks, from the first that begins at or after TIME. `auto` takes the
  100 with the lowest total power and no muted block, which is one whose samples are all 0.
- A tick of up to three blocks doesn't split a listed silence, if it has ten silent blocks on each
  side. Another tick can't be one of those ten.
- A shorter last block is silent or not by the mean of its own samples' squares, and can be one of
  the ten silent blocks after a tick.
- There's no silence threshold, so `--clipping` needn't be above one.
- A time with colons has to be just as the list would print it, so `0:27`, `0:00:27` and
  `00:00:27.00` are wrong command lines.
- A room tone whose level rounds to zero is listed as `0.0 dBFS`, with no sign.

Reading the recording:
- A header is never repaired. A file is refused if its rate is under 1,000 Hz, and as cut short if
  its header declares too much. One that declares no samples is refused as unfinished if a second of
  sound follows, and else as having no samples.
- A file is unfinished if at least a second's worth of bytes follow its samples and any whole chunks
  after them, unless those bytes begin with `ID3`. A later chunk named `RIFF` or `data` counts among
  them, with all that follows it.
- If the header says that the size is unknown, the samples run to the end of the file.
- The byte after samples or a chunk of an odd size is padding, whatever its value. A file whose
  writer left out those bytes after its samples is finished too, if its chunks then lead exactly to
  its end or to an ID3 tag. A `RIFF` or `data` chunk never leads there, however short it is.
- A recording that changes during a run is refused for that, even if its room tone can't be used
  either.
- A change that keeps the recording's size and its time of modification is missed, unless it makes a
  block louder between its measuring and its leveling.
- If another file is renamed over the recording, the run goes on with the one that it opened.

Saving:
- The recording and the copy can't be pipes. The labels' file may be a pipe or /dev/null.
- An output that's the recording is refused as that, with no mention of `--replace`, which wouldn't
  help.
- Text in UTF-16 has zero bytes, so the labels don't replace it.
- The labels can't be saved, and the run exits with 1, if it can't be told whether their file
  exists, as in a folder that can't be entered. So it is if their file turns out to be the copy only
  once that's saved, as a link to a new output does.
- The labels are saved before the list is printed, so they stay if it can't be printed.
- Ctrl-C, SIGTERM and SIGHUP stop a run, and remove its unfinished file. After SIGKILL or a power
  cut, that file stays beside the output under a hidden name, until the output is next saved.
