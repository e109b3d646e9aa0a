// The text that the commands print.
import ./clock
import ./dbfs
import ./passages { Passage, Timeline }
import ./room_tone { RoomTone }

fn line(start: Duration, end: Duration, what: Str) -> Text {
  "{clock.text(start)} - {clock.text(end)}  {what}\n"
}

fn room_line(tone: RoomTone) -> Text {
  level = dbfs.level(tone.mean).to_fixed(1)
  line(tone.start, tone.end, "room      {if level == "-0.0" { "0.0" } else { level[..] }} dBFS")
}

fn passage_line(passage: Passage) -> Text {
  what = match passage.kind {
    :silence => "silence   {(passage.end - passage.start).float_seconds().to_fixed(2)} s"
    :clipping(samples) => "clipping  {samples.with_noun("sample", "samples")}"
  }

  line(passage.start, passage.end, what)
}

// A line for the room tone if there is one, a line for each passage, and then a summary.
pub fn text(timeline: Timeline) -> Text {
  found = timeline.passages
  var lines = if timeline.tone is some(tone) { room_line(tone) } else { "" }
  for passage in found { lines.add(passage_line(passage)) }

  silence_count = found.count(passage => passage.kind is :silence)
  silences = silence_count.with_noun("silence", "silences")
  clipped = (found.size - silence_count).with_noun("clipped passage", "clipped passages")
  lines + "{silences} and {clipped} in {clock.text(timeline.length)}\n"
}
