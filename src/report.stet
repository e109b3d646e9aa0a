// A timeline as text: the list, or labels for an audio editor.
import ./clock
import ./dbfs
import ./passages { Passage, Timeline }
import ./room_tone { RoomTone }

fn room_text(tone: RoomTone) -> Text {
  level = dbfs.level(tone.mean).to_fixed(1)
  "room      {if level == "-0.0" { "0.0" } else { level[..] }} dBFS"
}

fn passage_text(passage: Passage) -> Text {
  match passage.kind {
    :silence => "silence   {(passage.end - passage.start).float_seconds().to_fixed(2)} s"
    :clipping(samples) => "clipping  {samples.with_noun("sample", "samples")}"
  }
}

// A line for the room tone if there is one, and a line for each passage. `line` is given the start,
// the end and what's there.
fn lines(timeline: Timeline, line: fn(Duration, Duration, Str) -> Text) -> Text {
  var all = ""
  if timeline.tone is some(tone) { all.add(line(tone.start, tone.end, room_text(tone))) }
  for passage in timeline.passages {
    all.add(line(passage.start, passage.end, passage_text(passage)))
  }

  all
}

fn list_line(start: Duration, end: Duration, what: Str) -> Text {
  "{clock.text(start)} - {clock.text(end)}  {what}\n"
}

// The list, which ends with a summary.
pub fn text(timeline: Timeline) -> Text {
  found = timeline.passages
  silence_count = found.count(passage => passage.kind is :silence)
  silences = silence_count.with_noun("silence", "silences")
  clipped = (found.size - silence_count).with_noun("clipped passage", "clipped passages")
  lines(timeline, list_line) + "{silences} and {clipped} in {clock.text(timeline.length)}\n"
}

fn in_seconds(time: Duration) -> Text {
  "{time.seconds()}.{(time.micros() % 1_000_000).zero_pad(6)}"
}

fn label(start: Duration, end: Duration, what: Str) -> Text {
  "{in_seconds(start)}\t{in_seconds(end)}\t{what.words().list().join(" ")}\n"
}

// A label for each line of the list but the summary, as Audacity imports them.
pub fn labels(timeline: Timeline) -> Text { lines(timeline, label) }
