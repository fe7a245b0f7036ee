test "times are read in the ways that people jot them down" {
  cases: List<(Str, WeeklyHours?)> = [
    ("mop 3h", 3),
    ("1. Mop the floors - 2.5 hours a week", 2.5),
    ("2,5 hrs mopping", 2.5),
    ("mop: 4", 4),
    ("mop 1h 30m", 1.5),
    ("mop 1h30", 1.5),
    ("mop 1:45", 1.75),
    ("mop, 20 min a day", 1.67),
    ("mop 13 hours per month", 3),
    ("daily mop 30 min", 2.5),
    ("mop 1h a day, 3 days a week", none),
    ("mop 1h twice a week", none),
    ("mop the 2 floors", none),
    ("3) mop", none),
    ("mop 0h", none),
    ("mop 61h", none),
    ("mop 1/2 hour", none),
    ("mop 9999999999999999 hours", none),
  ]
  for (text, hours) in cases {
    expect read_list(text) == [Line { text, duty: :floors, hours }]
  }
}

test "a period that's part of the chore's name doesn't multiply its time" {
  expect read_line("count the day's takings 2h").hours == some(2)
}

test "lines are split at breaks and semicolons, and blank ones are dropped" {
  lines = read_list("till 8h\r\n\n  \nfeed the cat 1h; Instagram\n")
  expect lines.map(line => line.duty) == [:register, none, :social]
}

test "a duty is added for its first line only, and not if it's on the list" {
  var list = ChoreList()
  list.add(Chore.usual(:phone))
  expect outcomes(read_list("mop 3h\nphone 9h\nfeed the cat\nvacuum 1h\ntill"), list) == [
    :added(Chore { duty: :floors, hours: 3 }),
    :already_listed,
    :skipped,
    :repeated,
    :added(Chore { duty: :register, hours: 10 }),
  ]
}

test "any text can be pasted" (text: Text, number: Int) {
  expect read_list("mop {number}h {text}").size >= 1
}
