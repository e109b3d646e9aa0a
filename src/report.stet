// The text that the commands print.
import ./passages { Passage, Timeline }

fn clock_time(time: Duration) -> Text {
  seconds = time.seconds()
  hundredths = time.ms() / 10 % 100
  minutes = seconds / 60 % 60
  "{seconds / 3600}:{minutes.zero_pad(2)}:{(seconds % 60).zero_pad(2)}.{hundredths.zero_pad(2)}"
}

fn passage_line(passage: Passage) -> Text {
  what = match passage.kind {
    :silence => "silence   {(passage.end - passage.start).float_seconds().to_fixed(2)} s"
    :clipping(samples) => "clipping  {samples.with_noun("sample", "samples")}"
  }

  "{clock_time(passage.start)} - {clock_time(passage.end)}  {what}\n"
}

// A line for each passage, and then a summary.
pub fn text(timeline: Timeline) -> Text {
  found = timeline.passages
  var lines = ""
  for passage in found { lines.add(passage_line(passage)) }

  silence_count = found.count(passage => passage.kind is :silence)
  silences = silence_count.with_noun("silence", "silences")
  clipped = (found.size - silence_count).with_noun("clipped passage", "clipped passages")
  lines + "{silences} and {clipped} in {clock_time(timeline.length)}\n"
}

expect clock_time(0s) == "0:00:00.00"
expect clock_time(59_999ms) == "0:00:59.99"
expect clock_time(11h + 2m + 3s + 40ms) == "11:02:03.04"
