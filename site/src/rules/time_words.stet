// The periods, units and days that a pasted time is read from.
import ./tokens { is_mark }

pub const days_a_week = 5

// If `ahead` starts with a period, returns how often it comes in a year, and its size in tokens.
pub fn leading_period(ahead: [Text]) -> (Int, Int)? {
  match ahead {
    ["every", "2" | "two", "weeks", ..] | ["every", "other", "week", ..] => (26, 3)
    ["on", "weekdays", ..] => (days_a_week * 52, 2)
    ["a" | "an" | "per" | "each" | "every" | "/", span, ..] => (try spans_in_a_year(span), 2)
    [word, ..] => (try times_a_year(word), 1)
    [] => none
  }
}

// Whether there's nothing left but marks and at most a period.
pub fn is_end(ahead: [Text]) -> Bool {
  for at, token in ahead {
    if leading_period(ahead[at..]) is some((_, size)) { return ahead[at + size..].all(is_mark) }
    if not is_mark(token) { return false }
  }

  true
}

table spans_in_a_year(span: Str) -> Int? {
  "day" or "weekday" or "morning" or "afternoon" or "evening" or "night" => days_a_week * 52
  "week" or "wk"  => 52
  "fortnight"     => 26
  "month" or "mo" => 12
  "quarter"       => 4
  "year" or "yr"  => 1
  else            => none
}

pub table times_a_year(word: Str) -> Int? {
  "daily" or "nightly"   => days_a_week * 52
  "weekly"               => 52
  "fortnightly"          => 26
  "monthly"              => 12
  "quarterly"            => 4
  "yearly" or "annually" => 1
  else                   => none
}

pub table minutes_in(unit: Str) -> Int? {
  "h" or "hr" or "hrs" or "hour" or "hours" => 60
  "m" or "min" or "mins" or "minute" or "minutes" => 1
  else                                      => none
}

pub table day_named(word: Str) -> Int? {
  "mon" or "monday" or "mondays"     => 1
  "tu" or "tue" or "tues" or "tuesday" or "tuesdays" => 2
  "wed" or "weds" or "wednesday" or "wednesdays" => 3
  "th" or "thu" or "thur" or "thurs" or "thursday" or "thursdays" => 4
  "fri" or "friday" or "fridays"     => 5
  "sat" or "saturday" or "saturdays" => 6
  "sun" or "sunday" or "sundays"     => 7
  else                               => none
}

pub fn is_unit(word: Str) -> Bool { minutes_in(word) is not none }
pub fn is_span(word: Str) -> Bool { spans_in_a_year(word) is not none }
pub fn is_longer_than_a_week(word: Str) -> Bool { spans_in_a_year(word) is some(1..=51) }
