import ./times { Reading }

test "hours can be typed in the usual ways" {
  for text in ["2.5", " 2.50 ", "2,5", "2:30"] { expect read_hours(text) == some(2.5) }
  expect read_hours(".25") == some(0.25)
  expect read_hours("0:20") == some(0.33)
}

test "text that isn't a decimal or hours and minutes isn't read as hours" {
  for text in ["", ".", "two", "-1", "1.234", "1e3", "1:5", "1:60", ":30", "99999999999999999999"] {
    expect read_hours(text) is none
  }
}

test "figures have no trailing zeros" {
  expect [figure(0), figure(10), figure(100), figure(2.5), figure(0.05)]
    == ["0", "10", "100", "2.5", "0.05"]
  expect [in_words(1), in_words(1.5)] == ["1 hour", "1.5 hours"]
}

test "every figure that a chore can have is written with the right digits" {
  for units in 1..=6000 {
    digits = "{units / 100}.{units / 10 % 10}{units % 10}"
    dropped = if units % 100 == 0 { 3 } else if units % 10 == 0 { 1 } else { 0 }
    expect figure(Hours.units(units)) == digits[..digits.size - dropped]
  }
}

test "typed minutes come to the nearest hundredth of an hour" {
  for minutes in 0..60 {
    expect read_hours("7:{minutes.zero_pad(2)}")?.units == 700 + (minutes * 100 + 30) / 60
  }
}

test "a figure reads back as the same hours" (hours: WeeklyHours) {
  expect read_hours(figure(hours)) == some(hours)
}

test "whatever the field takes as a chore's hours, a pasted line reads the same way" {
  for whole in ["", "0", "1", "12", "60"] {
    for mark in ["", ".", ",", ":"] {
      for rest in ["", "0", "5", "00", "05", "30", "000", "200", "250", "5000", "000,000"] {
        text = "{whole}{mark}{rest}"
        typed = WeeklyHours.of(read_hours(text) else continue) else continue

        // A comma before a number is punctuation in a line, so it needs its zero there.
        expect (text, Reading.of("mop 0{text}").weekly_hours()) == (text, some(typed))
      }
    }
  }
}
