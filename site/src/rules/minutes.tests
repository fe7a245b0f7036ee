import ./hours { read_hours }

test "hours come to the nearest minute" {
  hours: List<Hours> = [0, 0.01, 0.02, 0.33, 0.69, 0.99, 1, 1.67, 3479.42]
  expect hours.map(nearest_minutes) == [0, 1, 1, 20, 41, 59, 60, 100, 208_765]
}

test "a time leaves out the unit that it has none of" {
  expect [0, 1, 59, 60, 61, 100, 600, 208_765].map(with_units)
    == ["0 h", "1 min", "59 min", "1 h", "1 h 1 min", "1 h 40 min", "10 h", "3479 h 25 min"]
}

test "in a sentence, only whole hours are spelled out" {
  expect [41, 60, 100, 120, 208_800].map(spelled_out)
    == ["41 min", "1 hour", "1 h 40 min", "2 hours", "3480 hours"]
}

test "minutes that she types come back as the same minutes, though they're kept as hundredths" {
  for minutes in 1..=3600 {
    typed = read_hours("{minutes / 60}:{(minutes % 60).zero_pad(2)}")
    expect typed.map(nearest_minutes) == minutes
  }
}
