fn hours_in(line: Str) -> WeeklyHours? { Reading.of(line).weekly_hours() }

test hours_in {
  // A number needs no unit if only a period follows it.
  "mop: 4."                    => 4
  "mop: 13 a month"            => 3
  "each month mop: 13"         => 3
  "mop 1 hr 30"                => 1.5
  "mop 2h and 3 windows"       => 2
  "plants to look after - 2h"  => 2
  "mop aisle 3 daily 30 min"   => 2.5
  "pack 2h 20 orders"          => none

  // Punctuation and a list's numbers aren't part of the time.
  "1.till 4h"                  => 4
  "2) till: 4"                 => 4
  "3 - till 4h"                => 4
  "serve at till 4h"           => 4
  ".5h mop"                    => 0.5
  "mop...4h"                   => 4
  "30-minute mop (daily)"      => 2.5
  "sweep/mop 30 min / daily"   => 2.5

  "mop 0.125h a day"           => 0.63
  "stocktake 1,200 min a year" => none
  "mop 1:5"                    => none
  "mop 1:60"                   => none
  "mop 1h 1h30m"               => none
  "mop 30m 1h"                 => none
  "2h to 3, mop"               => none
  "mop 1 hour and a quarter"   => none

  // A period's word may be part of the chore, but not where it plainly says how often.
  "2h count the day's takings" => 2
  "close up at night 2h"       => 2
  "till 4h Saturday morning"   => 4
  "mop 2h wk"                  => 2
  "month-end books 4h"         => none
  "mop 30 min day"             => none
  "mop 30 min a shift"         => none
  "mop 30 min/shift"           => none
  "till two 4h shifts"         => none
}

test "a count or a clock time with no unit is hours, and unknown words leave a time weekly" {
  expect hours_in("till, 4 a day") == 20
  expect hours_in("Answer emails, 10 a day") == 50
  expect hours_in("lock up 17:30") == 17.5
  expect hours_in("Stocktake 26 hours at Diwali") == 26
  expect hours_in("Mop 20 min in the morning") == 0.33
  expect hours_in("till 4h a day on Saturday") == 20
}

test "a period that's part of the chore's name doesn't multiply its time" {
  expect hours_in("count the day's takings 2h") == some(2)
}

test "a length is multiplied by how often its period comes round" {
  cases: List<(Str, WeeklyHours)> = [
    ("mop 20 min every morning", 1.67),
    ("sales tax 13 hours a quarter", 1),
    ("payroll 2h every 2 weeks", 1),
    ("stocktake 26 hours a year", 0.5),
    ("every day mop 30 min", 2.5),
    ("mop 30 min nightly", 2.5),
    ("mop 30 min on weekdays", 2.5),
    ("each month stocktake 13h", 3),
    ("stocktake 13 h/mo", 3),
    ("payroll 3h every other week", 1.5),
    ("sales tax 6 hours quarterly", 0.46),
    ("stocktake 8h annually", 0.15),
    ("stocktake 156 hours a year", 3),
  ]
  for (text, hours) in cases { expect (text, hours_in(text)) == (text, some(hours)) }
}

test "one day's name doesn't make a guess" { expect hours_in("till 4h Saturday") == some(4) }

test "a range, a time of day, a date or an amount isn't read as hours" {
  lines = [
    "till 10--4", "till 10 -> 4", "till 10\u{2009}–\u{2009}4", "till 10 to about 4",
    "open up at about 8:30", "open up at ~8:30", "open up at\u{2009}8:30", "register til 5",
    "pay the rent $50", "mark down sale items 20%", "dust shelf #4", "stocktake Dec 31",
    "sales tax April 15", "sales tax due on the 20",
  ]
  expect lines.filter(text => hours_in(text) is not none) == []
}

test "a chore that isn't weekly isn't read as weekly" {
  lines = [
    "stocktake 26 hours at Christmas", "stocktake 26 hours at year end", "stocktake 8h in January",
    "shovel snow 5h in winter", "sales tax 13h qtrly", "sales tax 13h montly",
    "mop 30 min every week day", "mop 30 min M W F", "mop 30 min T/Th", "mop 30 min Sa Su",
  ]
  expect lines.filter(text => hours_in(text) is not none) == []
}

// These tests build lines from parts whose meaning is known, in every order.

// Each way to write a period, and how often it comes round in a year.
pub const periods: List<(Text, Int)> = all_periods()

fn all_periods() -> List<(Text, Int)> {
  var all = List<(Text, Int)>()
  for (times, spans, others) in [
    (260, "day morning afternoon evening night weekday", "daily,nightly,on weekdays,an evening"),
    (52, "week wk", "weekly"),
    (26, "fortnight", "every 2 weeks,every two weeks,every other week,fortnightly"),
    (12, "month mo", "Monthly"),
    (4, "quarter", "quarterly"),
    (1, "year yr", "yearly,annually"),
  ] {
    for span in spans.words() {
      for lead in ["a ", "per ", "each ", "Every ", "/"] { all.push(("{lead}{span}", times)) }
    }

    for other in others.split(',') { all.push((Text(other), times)) }
  }

  all
}

fn ways_to_write(minutes: Int) -> List<Text> {
  (hours, past) = (minutes / 60, minutes % 60)
  var ways: List<Text> = [
    "{minutes} min",
    "{hours}h {past}m",
    "{hours} hours and {past} minutes",
    "{hours}h{past.zero_pad(2)}",
    "{hours}:{past.zero_pad(2)}",
  ]
  if past % 3 == 0 { ways.push("{hours}.{(past * 100 / 60).zero_pad(2)} hrs") }
  ways
}

fn in_every_order(a: Str, b: Str, c: Str) -> List<Text> {
  ["{a} {b} {c}", "{a} {c} {b}", "{b} {a} {c}", "{b} {c} {a}", "{c} {a} {b}", "{c}, {b} - {a}"]
}

fn expect_read(minutes: Int, period: Str, times: Int) {
  hundredths = (minutes * times * 100 + 52 * 30) / (52 * 60)
  weekly = if 1 <= hundredths <= 6000 { some(hundredths) } else { none }
  for length in ways_to_write(minutes) {
    for text in in_every_order("mop", length, period) {
      expect (text, hours_in(text)?.units) == (text, weekly)
    }
  }
}

test "every period is read, wherever it stands" {
  expect_read(80, "", 52)
  for (period, times) in periods { expect_read(80, period, times) }
}

test "any length and period give the rule's hours, or a guess outside the limits" (
  minutes: u16,
  choice: u8,
) {
  (period, times) = periods[Int(choice) % periods.size]
  expect_read(minutes, period, times)
}

test "the limits apply to the weekly figure, once it's rounded" {
  for minutes in [0, 15, 16, 187_215, 187_216] { expect_read(minutes, "a year", 1) }
  for minutes in [720, 721] { expect_read(minutes, "a day", 260) }
}

// None of these can be part of a time that's read.
pub const unread_times: List<Text> = [
  "plus 4h more", "plus an hour", "weekly or monthly", "every morning and evening", "Mon Wed",
  "Tuesdays & Thursdays", "Mon-Fri", "M-F", "10-4", "10 – 4", "2 to 3", "10 till 4", "at 8", "by 9",
  "from 10", "until 4", "after 6", "9am", "5 p.m.", "8 o'clock", "1/2", "½", "⅓", "per shift",
  "per delivery", "each visit", "every Saturday", "every 3 weeks", "every other day", "biweekly",
  "bi-weekly", "semi-annually", "everyday", "mornings", "at weekends", "this month", "twice", "3x",
  "two Saturdays a month", "Monday's and Friday's", "two-weekly", "3-monthly",
]

test "a doubt anywhere in a line makes it a guess" {
  for doubt in unread_times {
    for time in ["2h", "30 min a day", "monthly 1:45"] {
      for text in in_every_order("mop", time, doubt) {
        expect (text, hours_in(text)) == (text, none)
      }
    }
  }
}

test "two periods make a guess, even if they agree" (first: u8, second: u8) {
  (a, b) = (periods[Int(first) % periods.size].0, periods[Int(second) % periods.size].0)
  for text in in_every_order("mop 1h", a, b) { expect (text, hours_in(text)) == (text, none) }
}

// The claims take the page's word for what's a day, a unit or a doubt. These tests go through each.

const day_names: List<Text> = [
  "Mon Monday Mondays", "Tu Tue Tues Tuesday Tuesdays", "Wed Weds Wednesday Wednesdays",
  "Th Thu Thur Thurs Thursday Thursdays", "Fri Friday Fridays", "Sat Saturday Saturdays",
  "Sun Sunday Sundays",
]

test "two names of days make a guess, unless they're the same day" {
  for day, names in day_names {
    for other_day, other_names in day_names {
      for name in names.words() {
        for other in other_names.words() {
          text = "{name} mop 2h {other}"
          expect (text, hours_in(text) is none) == (text, day != other_day)
        }
      }
    }
  }
}

test "every unit is read" {
  for unit in "h hr hrs hour hours".words() { expect hours_in("3 {unit} mop") == some(3) }
  for unit in "m min mins minute minutes".words() { expect hours_in("30 {unit} mop") == some(0.5) }
}

fn expect_guess(text: Str) { expect (text, hours_in(text)) == (text, none) }

test "every way to write a range or a time of day makes a guess" {
  for link in "- – / to or and till til thru through".words() { expect_guess("2 {link} 3h mop") }
  for link in "- to or".words() { expect_guess("2h {link} 3 mop") }
  for lead in "at by from until before after @".words() { expect_guess("mop {lead} 8:30") }
  for mark in "am pm a.m. p.m. oclock o'clock".words() { expect_guess("mop 8:30 {mark}") }
  for day in "T W Th F".words() { expect_guess("mop 2h M/{day}") }
}

test "every length in words makes a guess, beside one in figures" {
  counts = "a an another half one few two three four five six seven eight nine ten"
  for count in "{counts} fifteen twenty thirty forty".words() {
    expect_guess("mop 2h, {count} hours more")
  }

  for part in ["and a half", "& a half", "and a quarter", "¼", "¾", "⅛"] {
    expect_guess("mop 2h {part}")
  }
}

test "a way to say how often that isn't a listed period makes a guess" {
  counted = "twice thrice times x × alternate visits sessions weekday weekends weeknights MWF"
  loose = "hourly everyday annual noon midday midnight days nights weeks months quarters years"
  halved = "biweekly bimonthly biannual biannually semiweekly semimonthly semiannual semiannually"
  for word in "{counted} {loose} {halved}".words() { expect_guess("2h mop {word}") }
  for lead in ["bi ", "semi ", "half ", "bi-", "semi-", "half-"] {
    expect_guess("mop 2h {lead}yearly")
  }

  for lead in "this the next".words() { expect_guess("2h mop {lead} quarter") }
  for word in "shifts day month p/w pa pcm".words() { expect_guess("mop 2h {word}") }
  for link in "and or & + /".words() { expect_guess("mop 2h every morning {link} evening") }
}

// What people, and their word processors, put between the parts of a time.
const paddings: List<Text> = [
  " ", "\u{a0}", "\u{2009}", "\u{202f}", " ~", " - ", "--", " -> ", " *", " about ", " around ",
  " approx. ", " approximately ", " roughly ", " maybe ",
]

test "a range or a time of day makes a guess, whatever stands between its parts" {
  for padding in paddings {
    for number in ["4", "4:30"] {
      for lead in "at by from until til before after @".words() {
        expect_guess("mop {lead}{padding}{number}")
      }

      expect_guess("mop 2 till{padding}{number}")
      for link in "- – to or".words() {
        expect_guess("mop 2 {link}{padding}{number}")
        expect_guess("mop 2{padding}{link} {number}")
        expect_guess("2h {link}{padding}3 mop")
      }
    }
  }
}

test "a time is read with any kind of space in it" {
  for space in [" ", "\t", "\u{a0}", "\u{2002}", "\u{2009}", "\u{200a}", "\u{202f}", "\u{3000}"] {
    text = "a day mop 1 h 30 min".replace(" ", space)
    expect (text, hours_in(text)) == (text, some(7.5))
  }
}

const month_names = "Jan January Feb February Mar March Apr April May Jun June Jul July Aug August"
  + " Sep Sept September Oct October Nov November Dec December"

test "a number that's marked as something else is never hours" (number: u8, has_period: Bool) {
  (count, period) = (1 + number % 31, if has_period { " a week" } else { "" })
  for sign in "$ £ € ¥ ¢ # %".words() {
    expect_guess("mop {sign}{count}{period}")
    expect_guess("mop {count}{sign}{period}")
  }

  for label in "the {month_names}".words() { expect_guess("mop {label} {count}{period}") }
}

test "a length is still read beside an amount, or after a word for roughly" {
  for text in ["pay the rent $500, 2h", "mark down 20% of stock 2h", "mop about 2h", "mop: ~2"] {
    expect (text, hours_in(text)) == (text, some(2))
  }
}

fn expect_guess_anywhere(words: Str) {
  for text in ["{words} mop 2h", "mop {words} 2h", "mop 2h {words}", "2h mop {words}"] {
    expect_guess(text)
  }
}

test "any part of the calendar that's longer than a week makes a guess" {
  seasons = "spring summer autumn fall winter Christmas Xmas Easter Thanksgiving Halloween"
  for name in "{month_names} {seasons}".words() { expect_guess_anywhere("in {name}") }
  for span in "fortnight month mth quarter qtr year yr".words() {
    for words in [
      "{span}-end",
      "at {span} end",
      "end of {span}",
      "last {span}'s",
      "mid {span}",
      "most {span}s",
    ] {
      expect_guess_anywhere(words)
    }
  }
}

test "a period that's shortened, misspelled or written as two words makes a guess" {
  for word in "dly dialy mthly mnthly montly qtly qtrly quaterly yrly anually annualy".words() {
    expect_guess_anywhere(word)
  }

  for lead in "a per each every".words() {
    for span in ["week day", "week-day", "week night", "week-night"] {
      expect_guess_anywhere("{lead} {span}")
    }
  }
}

test "any two days make a guess when they're given by their first letters" {
  days = ["M Mo", "T Tu", "W", "Th", "F Fr", "S Sa", "Su"]
  for at, names in days {
    for later in days[at + 1..] {
      for first in names.words() {
        for second in later.words() {
          for link in [" ", ", ", "/", "-", " & "] {
            expect_guess_anywhere("{first}{link}{second}")
          }
        }
      }
    }
  }
}

test "a word that only looks like a month or a day doesn't make a guess" {
  for text in ["mop, may take 2h", "mop w/ bleach 2h", "I'm sure it's 2h to mop"] {
    expect (text, hours_in(text)) == (text, some(2))
  }
}
