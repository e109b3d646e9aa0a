// The text that the commands print.
import ./clock
import ./passages { Passage, Timeline }

fn passage_line(passage: Passage) -> Text {
  what = match passage.kind {
    :silence => "silence   {(passage.end - passage.start).float_seconds().to_fixed(2)} s"
    :clipping(samples) => "clipping  {samples.with_noun("sample", "samples")}"
  }

  "{clock.text(passage.start)} - {clock.text(passage.end)}  {what}\n"
}

// A line for each passage, and then a summary.
pub fn text(timeline: Timeline) -> Text {
  found = timeline.passages
  var lines = ""
  for passage in found { lines.add(passage_line(passage)) }

  silence_count = found.count(passage => passage.kind is :silence)
  silences = silence_count.with_noun("silence", "silences")
  clipped = (found.size - silence_count).with_noun("clipped passage", "clipped passages")
  lines + "{silences} and {clipped} in {clock.text(timeline.length)}\n"
}
