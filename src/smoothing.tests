import ./sketches { words }

test "the gaps between words don't lower the loudness of speech" {
  expect loudness(words(20, 500, each(0, 20, 150)))[100] == 250_000.0
}

test "loudness follows a change within two seconds" {
  levels = loudness(words(20, 300, 0) + words(20, 3000, 0))
  expect levels[100] == 90_000.0
  expect levels[300] == 9_000_000.0
}
