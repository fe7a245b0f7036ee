import ../catalog/wordings { wordings }
import ./times { periods, unread_times }

test "a line keeps its text, duty and hours, however its time is jotted down" {
  cases: List<(Str, WeeklyHours?)> = [
    ("mop 3h", 3),
    ("1. Mop the floors - 2.5 hours a week", 2.5),
    ("2,5 hrs mopping", 2.5),
    ("mop: 4", 4),
    ("mop 1h 30m", 1.5),
    ("mop 1h30", 1.5),
    ("mop 1:45", 1.75),
    ("mop, 20 min a day", 1.67),
    ("mop 13 hours per month", 3),
    ("daily mop 30 min", 2.5),
    ("mop 1h a day, 3 days a week", none),
    ("mop 1h twice a week", none),
    ("mop the 2 floors", none),
    ("3) mop", none),
    ("mop 0h", none),
    ("mop 61h", none),
    ("mop 1/2 hour", none),
    ("mop 9999999999999999 hours", none),
  ]
  for (text, hours) in cases {
    expect read_list(text) == [Line { text, duty: :floors, hours }]
  }
}

test "any text can be pasted" (text: Text, number: Int) {
  expect read_list("mop {number}h {text}").size >= 1
}

test "a time that the rule doesn't cover is a guess, with the duty's usual hours" {
  cases: List<(Str, WeeklyHours)> = [
    ("stocktake 10 min a year", 2),
    ("till Saturdays 10-4", 10),
    ("till 10:00-14:00", 10),
    ("till 2-3 hours", 10),
    ("open up at 8:30", 3),
    ("books 1h a week and 4h a month", 3),
    ("payroll 3h every 3 weeks", 1),
    ("payroll 2 hours biweekly", 1),
    ("mop 30 min per shift", 2),
    ("mop 1h Mon Wed Fri", 2),
    ("mop 1½ hours", 2),
  ]
  for (text, usual) in cases {
    line = read_line(text)
    expect (text, line.hours, line.chore()?.hours) == (text, none, some(usual))
  }
}

test "the words of a time don't choose the duty" {
  for (text, duty) in [
    ("mop 30 min per shift", Duty.floors),
    ("mop 30 min per delivery", :floors),
    ("mop 1h Mon Wed Fri", :floors),
    ("mop 1½ hours", :floors),
    ("every day mop 30 min", :floors),
    ("mop 30 min nightly", :floors),
    ("mop 30 min on weekdays", :floors),
    ("each month stocktake 13h", :count_stock),
    ("stocktake 13 h/mo", :count_stock),
    ("till Saturdays 10-4", :register),
    ("till 10:00-14:00", :register),
    ("till 2-3 hours", :register),
    ("open up at 8:30", :open_close),
    ("books 1h a week and 4h a month", :books),
    ("payroll 3h every 3 weeks", :payroll),
    ("payroll 2 hours biweekly", :payroll),
    ("10 min per parcel", :packing),
    ("cleaning 2h; Saturday only", :floors),
    ("cleaning; mainly 2h or so", :floors),
  ] {
    expect (text, read_line(text).duty) == (text, some(duty))
  }
}

// A chore that matches nothing shows up any word of its time that reaches the search and matches.
test "no time gives a duty to a line that has none" {
  for time in periods.map(period => period.0) + unread_times {
    for text in ["feed the cat 2h {time}", "feed the cat {time} 2h"] {
      expect (text, read_line(text).duty) == (text, none)
    }
  }
}

test "each of the catalog's wordings finds the same duty with a time as it does in the search" {
  set_time_limit(2m)
  times = periods.map(period => period.0) + unread_times
  for at, wording in Duty.all.flat_map(duty => wordings(duty)) {
    text = "{wording} 2h {times[at % times.size]}"
    expect (text, read_line(text).duty) == (text, search(wording).first()?.duty)
  }
}

test "lines are split at breaks and semicolons, and blank ones are dropped" {
  lines = read_list("till 8h\r\n\n  \nfeed the cat 1h; Instagram\n")
  expect lines.map(line => line.duty) == [:register, none, :social]
}

test "a semicolon doesn't cut a chore off from its time" {
  cases: List<(Str, Duty, WeeklyHours?)> = [
    ("stocktake 26 hours; yearly", :count_stock, 0.5),
    ("mop 20 min; every day", :floors, 1.67),
    ("mop;3", :floors, 3),
    ("books 1h a week; 4h a month", :books, none),
    ("mop 1h; on Mon and Fri", :floors, none),
  ]
  for (text, duty, hours) in cases { expect read_list(text) == [Line { text, duty, hours }] }
}

test "every time means the same with semicolons between its parts, even beside another chore" {
  for time in periods.map(period => period.0) + unread_times {
    for parts in [["mop", "2h", time], ["mop", time, "2h"], [time, "2h", "mop"]] {
      text = parts.join("; ")
      line = Line { ..read_line(parts.join(", ")), text }
      expect read_list("{text}; till 4h") == [line, read_line("till 4h")]
    }
  }
}

// What people say before and after a time.
const lead_ins: List<Text> = [
  "", "about", "around", "approx.", "roughly", "maybe", "probably", "usually", "normally",
  "typically", "mostly", "only", "just", "at least", "at most", "up to", "no more than", "say",
  "I'd say", "I think", "it takes", "takes me about", "I spend", "done", "we do this", "once",
  "first thing", "plus", "but only", "before opening,",
]

const sign_offs: List<Text> = [
  "", "only", "or so", "or thereabouts", "max", "tops", "ish", "in total", "on average",
  "more or less", "give or take", "if needed", "I guess", "after closing", "during lunch",
  "all year round",
]

const other_times: List<Text> = [
  "2h", "30m", "3", "1:45", "2h a month", "half an hour", "a couple of hours", "three times a week",
  "two days a week", "Saturday", "Mon through Fri", "from Monday until Friday", "Sa & Sun",
  "between 9 and 5", "not on Sundays", "every day except Sunday", "at the weekend", "a shift",
  "on the 1st", "the last Friday of the month", "at the end of each day", "5 min per customer",
  "after every delivery", "p/w",
]

const all_times: List<Text> = other_times + periods.map(period => period.0) + unread_times

fn expect_read_as_with_commas(time: Str) {
  for text in ["mop; {time}", "mop 1h; {time}", "mop; {time}; 20 min", "{time}; mop 1h"] {
    line = Line { ..read_line(text.replace(";", ",")), text }
    expect read_list("{text}; till 4h") == [line, read_line("till 4h")]
  }
}

test "a semicolon before or after a time reads as a comma does" {
  for time in all_times { expect_read_as_with_commas(time) }
  for words in lead_ins { expect_read_as_with_commas("{words} 20h".trim()) }
  for words in sign_offs { expect_read_as_with_commas("every day {words}".trim()) }
}

test "a semicolon reads as a comma does, whatever is said around the time" (
  lead_in: u8,
  time: u8,
  sign_off: u8,
) {
  expect_read_as_with_commas(
    [
      lead_ins[Int(lead_in) % lead_ins.size],
      all_times[Int(time) % all_times.size],
      sign_offs[Int(sign_off) % sign_offs.size],
    ].join(" ").trim()
  )
}

test "a semicolon parts any two chores, whether or not the catalog has them" {
  set_time_limit(2m)
  unknown: List<Text> = ["laundry", "feed the cat", "walk the dog", "after closing, ironing"]
  for chore in Duty.all.flat_map(duty => wordings(duty)) + unknown {
    for text in [chore, "{chore} 2h", "usually {chore} once a day"] {
      expect read_list("till 4h; {text}").map(line => line.text) == ["till 4h", text]
    }
  }
}

test "after a semicolon, any word that isn't about time starts a chore" {
  cases: List<(Str, List<Text>)> = [
    ("stocktake 26 hours; with Sam once a year", ["stocktake 26 hours", "with Sam once a year"]),
    ("till 4h; laundry daily", ["till 4h", "laundry daily"]),
    ("mop 1h; after closing", ["mop 1h; after closing"]),
    ("mop 1h; after 6, vacuum", ["mop 1h", "after 6, vacuum"]),
    ("mop 1h; after-sales 2h", ["mop 1h", "after-sales 2h"]),
    ("mop 1h; per customer order", ["mop 1h; per customer order"]),
    ("per week: mop 1h; till 4h", ["per week: mop 1h", "till 4h"]),
    ("mop; daily; till 4h", ["mop; daily", "till 4h"]),
  ]
  for (text, lines) in cases { expect read_list(text).map(line => line.text) == lines }
}
