import ../catalog/wordings { wordings }

test "times are read in the ways that people jot them down" {
  cases: List<(Str, WeeklyHours?)> = [
    ("mop 3h", 3),
    ("1. Mop the floors - 2.5 hours a week", 2.5),
    ("2,5 hrs mopping", 2.5),
    ("mop: 4", 4),
    ("mop 1h 30m", 1.5),
    ("mop 1h30", 1.5),
    ("mop 1:45", 1.75),
    ("mop, 20 min a day", 1.67),
    ("mop 13 hours per month", 3),
    ("daily mop 30 min", 2.5),
    ("mop 1h a day, 3 days a week", none),
    ("mop 1h twice a week", none),
    ("mop the 2 floors", none),
    ("3) mop", none),
    ("mop 0h", none),
    ("mop 61h", none),
    ("mop 1/2 hour", none),
    ("mop 9999999999999999 hours", none),
  ]
  for (text, hours) in cases {
    expect read_list(text) == [Line { text, duty: :floors, hours }]
  }
}

test "a period that's part of the chore's name doesn't multiply its time" {
  expect read_line("count the day's takings 2h").hours == some(2)
}

test "lines are split at breaks and semicolons, and blank ones are dropped" {
  lines = read_list("till 8h\r\n\n  \nfeed the cat 1h; Instagram\n")
  expect lines.map(line => line.duty) == [:register, none, :social]
}

test "any text can be pasted" (text: Text, number: Int) {
  expect read_list("mop {number}h {text}").size >= 1
}

test "a length is multiplied by how often its period comes round" {
  cases: List<(Str, WeeklyHours)> = [
    ("mop 20 min every morning", 1.67),
    ("sales tax 13 hours a quarter", 1),
    ("payroll 2h every 2 weeks", 1),
    ("stocktake 26 hours a year", 0.5),
    ("every day mop 30 min", 2.5),
    ("mop 30 min nightly", 2.5),
    ("mop 30 min on weekdays", 2.5),
    ("each month stocktake 13h", 3),
    ("stocktake 13 h/mo", 3),
    ("payroll 3h every other week", 1.5),
    ("sales tax 6 hours quarterly", 0.46),
    ("stocktake 8h annually", 0.15),
    ("stocktake 156 hours a year", 3),
  ]
  for (text, hours) in cases { expect (text, read_line(text).hours) == (text, some(hours)) }
}

test "a time that the rule doesn't cover is a guess, with the duty's usual hours" {
  cases: List<(Str, WeeklyHours)> = [
    ("stocktake 10 min a year", 2),
    ("till Saturdays 10-4", 10),
    ("till 10:00-14:00", 10),
    ("till 2-3 hours", 10),
    ("open up at 8:30", 3),
    ("books 1h a week and 4h a month", 3),
    ("payroll 3h every 3 weeks", 1),
    ("payroll 2 hours biweekly", 1),
    ("mop 30 min per shift", 2),
    ("mop 1h Mon Wed Fri", 2),
    ("mop 1½ hours", 2),
  ]
  for (text, usual) in cases {
    line = read_line(text)
    expect (text, line.hours, line.chore()?.hours) == (text, none, some(usual))
  }
}

test "one day's name doesn't make a guess" { expect read_line("till 4h Saturday").hours == some(4) }

// The rest of these tests build lines from parts whose meaning is known, in every order.

// Each way to write a period, and how often it comes round in a year.
const periods: List<(Text, Int)> = all_periods()

fn all_periods() -> List<(Text, Int)> {
  var all = List<(Text, Int)>()
  for (times, spans, others) in [
    (260, "day morning afternoon evening night weekday", "daily,nightly,on weekdays,an evening"),
    (52, "week wk", "weekly"),
    (26, "fortnight", "every 2 weeks,every two weeks,every other week,fortnightly"),
    (12, "month mo", "Monthly"),
    (4, "quarter", "quarterly"),
    (1, "year yr", "yearly,annually"),
  ] {
    for span in spans.words() {
      for lead in ["a ", "per ", "each ", "Every ", "/"] { all.push(("{lead}{span}", times)) }
    }

    for other in others.split(',') { all.push((Text(other), times)) }
  }

  all
}

fn ways_to_write(minutes: Int) -> List<Text> {
  (hours, past) = (minutes / 60, minutes % 60)
  var ways: List<Text> = [
    "{minutes} min",
    "{hours}h {past}m",
    "{hours} hours and {past} minutes",
    "{hours}h{past.zero_pad(2)}",
    "{hours}:{past.zero_pad(2)}",
  ]
  if past % 3 == 0 { ways.push("{hours}.{(past * 100 / 60).zero_pad(2)} hrs") }
  ways
}

fn in_every_order(a: Str, b: Str, c: Str) -> List<Text> {
  ["{a} {b} {c}", "{a} {c} {b}", "{b} {a} {c}", "{b} {c} {a}", "{c} {a} {b}", "{c}, {b} - {a}"]
}

fn expect_read(minutes: Int, period: Str, times: Int) {
  hundredths = (minutes * times * 100 + 52 * 30) / (52 * 60)
  weekly = if 1 <= hundredths <= 6000 { some(hundredths) } else { none }
  for length in ways_to_write(minutes) {
    for text in in_every_order("mop", length, period) {
      expect (text, read_line(text).hours?.units) == (text, weekly)
    }
  }
}

test "every period is read, wherever it stands" {
  expect_read(80, "", 52)
  for (period, times) in periods { expect_read(80, period, times) }
}

test "any length and period give the rule's hours, or a guess outside the limits" (
  minutes: u16,
  choice: u8,
) {
  (period, times) = periods[Int(choice) % periods.size]
  expect_read(minutes, period, times)
}

test "the limits apply to the weekly figure, once it's rounded" {
  for minutes in [0, 15, 16, 187_215, 187_216] { expect_read(minutes, "a year", 1) }
  for minutes in [720, 721] { expect_read(minutes, "a day", 260) }
}

// None of these can be part of a time that's read.
const doubts: List<Text> = [
  "plus 4h more", "plus an hour", "weekly or monthly", "every morning and evening", "Mon Wed",
  "Tuesdays & Thursdays", "Mon-Fri", "M-F", "10-4", "10 – 4", "2 to 3", "10 till 4", "at 8", "by 9",
  "from 10", "until 4", "after 6", "9am", "5 p.m.", "8 o'clock", "1/2", "½", "⅓", "per shift",
  "per delivery", "each visit", "every Saturday", "every 3 weeks", "every other day", "biweekly",
  "bi-weekly", "semi-annually", "everyday", "mornings", "at weekends", "this month", "twice", "3x",
  "two Saturdays a month", "Monday's and Friday's", "two-weekly", "3-monthly",
]

test "a doubt anywhere in a line makes it a guess" {
  for doubt in doubts {
    for time in ["2h", "30 min a day", "monthly 1:45"] {
      for text in in_every_order("mop", time, doubt) {
        expect (text, read_line(text).hours) == (text, none)
      }
    }
  }
}

test "two periods make a guess, even if they agree" (first: u8, second: u8) {
  (a, b) = (periods[Int(first) % periods.size].0, periods[Int(second) % periods.size].0)
  for text in in_every_order("mop 1h", a, b) {
    expect (text, read_line(text).hours) == (text, none)
  }
}

test "the words of a time don't choose the duty" {
  for (text, duty) in [
    ("mop 30 min per shift", Duty.floors),
    ("mop 30 min per delivery", :floors),
    ("mop 1h Mon Wed Fri", :floors),
    ("mop 1½ hours", :floors),
    ("every day mop 30 min", :floors),
    ("mop 30 min nightly", :floors),
    ("mop 30 min on weekdays", :floors),
    ("each month stocktake 13h", :count_stock),
    ("stocktake 13 h/mo", :count_stock),
    ("till Saturdays 10-4", :register),
    ("till 10:00-14:00", :register),
    ("till 2-3 hours", :register),
    ("open up at 8:30", :open_close),
    ("books 1h a week and 4h a month", :books),
    ("payroll 3h every 3 weeks", :payroll),
    ("payroll 2 hours biweekly", :payroll),
    ("10 min per parcel", :packing),
    ("cleaning 2h; Saturday only", :floors),
    ("cleaning; mainly 2h or so", :floors),
  ] {
    expect (text, read_line(text).duty) == (text, some(duty))
  }
}

// A chore that matches nothing shows up any word of its time that reaches the search and matches.
test "no time gives a duty to a line that has none" {
  for time in periods.map(period => period.0) + doubts {
    for text in ["feed the cat 2h {time}", "feed the cat {time} 2h"] {
      expect (text, read_line(text).duty) == (text, none)
    }
  }
}

test "each of the catalog's wordings finds the same duty with a time as it does in the search" {
  set_time_limit(2m)
  times = periods.map(period => period.0) + doubts
  for at, wording in Duty.all.flat_map(duty => wordings(duty)) {
    text = "{wording} 2h {times[at % times.size]}"
    expect (text, read_line(text).duty) == (text, search(wording).first()?.duty)
  }
}

test "everyday wordings find their duty, whether they're searched for or pasted" {
  cases: List<(Str, Duty)> = [
    ("check in deliveries", :unpack),
    ("book appointments", :bookings),
    ("stocktake", :count_stock),
    ("take stock", :count_stock),
    ("markets", :markets),
    ("market stall", :markets),
    ("marketing", :social),
    ("electrical repairs", :wiring),
    ("shelve books", :shelves),
    ("go to the bank", :cash_up),
    ("check people out", :register),
    ("QuickBooks", :books),
  ]
  expect cases.filter(((words, duty)) => duties_for(words) != [duty, duty]) == []
}

// The duty that's found by a search, and the one for a pasted line.
fn duties_for(words: Str) -> List<Duty?> {
  [search(words).first()?.duty, read_line("{words} 2h").duty]
}

test "a range, a time of day, a date or an amount isn't read as hours" {
  lines = [
    "till 10--4", "till 10 -> 4", "till 10\u{2009}–\u{2009}4", "till 10 to about 4",
    "open up at about 8:30", "open up at ~8:30", "open up at\u{2009}8:30", "register til 5",
    "pay the rent $50", "mark down sale items 20%", "dust shelf #4", "stocktake Dec 31",
    "sales tax April 15", "sales tax due on the 20",
  ]
  expect lines.filter(text => read_line(text).hours is not none) == []
}

test "a chore that isn't weekly isn't read as weekly" {
  lines = [
    "stocktake 26 hours at Christmas", "stocktake 26 hours at year end", "stocktake 8h in January",
    "shovel snow 5h in winter", "sales tax 13h qtrly", "sales tax 13h montly",
    "mop 30 min every week day", "mop 30 min M W F", "mop 30 min T/Th", "mop 30 min Sa Su",
  ]
  expect lines.filter(text => read_line(text).hours is not none) == []
}

test "a semicolon doesn't cut a chore off from its time" {
  cases: List<(Str, Duty, WeeklyHours?)> = [
    ("stocktake 26 hours; yearly", :count_stock, 0.5),
    ("mop 20 min; every day", :floors, 1.67),
    ("mop;3", :floors, 3),
    ("books 1h a week; 4h a month", :books, none),
    ("mop 1h; on Mon and Fri", :floors, none),
  ]
  for (text, duty, hours) in cases { expect read_list(text) == [Line { text, duty, hours }] }
}

test "every time means the same with semicolons between its parts, even beside another chore" {
  for time in periods.map(period => period.0) + doubts {
    for parts in [["mop", "2h", time], ["mop", time, "2h"], [time, "2h", "mop"]] {
      text = parts.join("; ")
      line = Line { ..read_line(parts.join(", ")), text }
      expect read_list("{text}; till 4h") == [line, read_line("till 4h")]
    }
  }
}

// What people say before and after a time.
const lead_ins: List<Text> = [
  "", "about", "around", "approx.", "roughly", "maybe", "probably", "usually", "normally",
  "typically", "mostly", "only", "just", "at least", "at most", "up to", "no more than", "say",
  "I'd say", "I think", "it takes", "takes me about", "I spend", "done", "we do this", "once",
  "first thing", "plus", "but only", "before opening,",
]

const sign_offs: List<Text> = [
  "", "only", "or so", "or thereabouts", "max", "tops", "ish", "in total", "on average",
  "more or less", "give or take", "if needed", "I guess", "after closing", "during lunch",
  "all year round",
]

const other_times: List<Text> = [
  "2h", "30m", "3", "1:45", "2h a month", "half an hour", "a couple of hours", "three times a week",
  "two days a week", "Saturday", "Mon through Fri", "from Monday until Friday", "Sa & Sun",
  "between 9 and 5", "not on Sundays", "every day except Sunday", "at the weekend", "a shift",
  "on the 1st", "the last Friday of the month", "at the end of each day", "5 min per customer",
  "after every delivery", "p/w",
]

const all_times: List<Text> = other_times + periods.map(period => period.0) + doubts

fn expect_read_as_with_commas(time: Str) {
  for text in ["mop; {time}", "mop 1h; {time}", "mop; {time}; 20 min", "{time}; mop 1h"] {
    line = Line { ..read_line(text.replace(";", ",")), text }
    expect read_list("{text}; till 4h") == [line, read_line("till 4h")]
  }
}

test "a semicolon before or after a time reads as a comma does" {
  for time in all_times { expect_read_as_with_commas(time) }
  for words in lead_ins { expect_read_as_with_commas("{words} 20h".trim()) }
  for words in sign_offs { expect_read_as_with_commas("every day {words}".trim()) }
}

test "it does so whatever is said around the time" (lead_in: u8, time: u8, sign_off: u8) {
  expect_read_as_with_commas(
    [
      lead_ins[Int(lead_in) % lead_ins.size],
      all_times[Int(time) % all_times.size],
      sign_offs[Int(sign_off) % sign_offs.size],
    ].join(" ").trim()
  )
}

test "a semicolon parts any two chores, whether or not the catalog has them" {
  set_time_limit(2m)
  unknown: List<Text> = ["laundry", "feed the cat", "walk the dog", "after closing, ironing"]
  for chore in Duty.all.flat_map(duty => wordings(duty)) + unknown {
    for text in [chore, "{chore} 2h", "usually {chore} once a day"] {
      expect read_list("till 4h; {text}").map(line => line.text) == ["till 4h", text]
    }
  }
}

test "where the words can't settle it, one that isn't about time starts a chore" {
  cases: List<(Str, List<Text>)> = [
    ("stocktake 26 hours; with Sam once a year", ["stocktake 26 hours", "with Sam once a year"]),
    ("till 4h; laundry daily", ["till 4h", "laundry daily"]),
    ("mop 1h; after closing", ["mop 1h; after closing"]),
    ("mop 1h; after 6, vacuum", ["mop 1h", "after 6, vacuum"]),
    ("mop 1h; after-sales 2h", ["mop 1h", "after-sales 2h"]),
    ("mop 1h; per customer order", ["mop 1h; per customer order"]),
    ("per week: mop 1h; till 4h", ["per week: mop 1h", "till 4h"]),
    ("mop; daily; till 4h", ["mop; daily", "till 4h"]),
  ]
  for (text, lines) in cases { expect read_list(text).map(line => line.text) == lines }
}
