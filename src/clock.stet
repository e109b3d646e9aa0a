// Times as the list prints them, such as 1:02:03.04.

// Rounds down to a hundredth of a second.
pub fn text(time: Duration) -> Text {
  seconds = time.seconds()
  hundredths = time.ms() / 10 % 100
  minutes = seconds / 60 % 60
  "{seconds / 3600}:{minutes.zero_pad(2)}:{(seconds % 60).zero_pad(2)}.{hundredths.zero_pad(2)}"
}

// Accepts only what `text` could have printed.
pub fn parse(printed: Str) -> Duration? {
  [hours, minutes, rest] = printed.split(':').list() else return none
  (seconds, some(hundredths)) = rest.cut('.') else return none
  time = (try hours.parse_digits(10)) * 1h
    + (try minutes.parse_digits(10)) * 1m
    + (try seconds.parse_digits(10)) * 1s
    + (try hundredths.parse_digits(10)) * 10ms
  if text(time) == printed { time } else { none }
}

expect text(0s) == "0:00:00.00"
expect text(59_999ms) == "0:00:59.99"
expect text(11h + 2m + 3s + 40ms) == "11:02:03.04"

test "a time that was printed reads back, rounded down" (ms: u32) {
  expect parse(text(Duration.from_ms(ms))) == Duration.from_ms(ms - ms % 10)
}

test "text isn't read as a time unless the list could have printed it" {
  expect parse(each("", "27", "0:27.00", "0:00:27", "0:00:27.0", "0:00:27.000", "0:0:27.00"))
    is none
  expect parse(each("0:60:00.00", "0:00:60.00", "-0:00:01.00", "00:00:27.00", "0:00:27.00s"))
    is none
  expect parse("{"9".repeat(each(9, 18, 30))}:00:00.00") is none
}
