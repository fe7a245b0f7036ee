// Reads the time in a pasted line, and turns it into weekly hours.
import ./doubts { unclear_size }
import ./hours { Hours, WeeklyHours, has_thousands }
import ./time_words { day_in, is_end, is_span, is_unit, leading_period, minutes_in }
import ./tokens { is_mark, is_number, tokenize }

// A length isn't rounded until it's weekly, or "0:20 a day" would differ from "20 min a day".
type Minutes = Decimal(6)
const units_in_an_hour = 60 * 1_000_000

// What a line says. A period is the number of times that it comes round in a year.
pub type Reading {
  // These are the words that are no part of its time. chore_words.stet finds the chore among them.
  pub readonly other_words: List<Text> = [],
  lengths: List<Minutes> = [],
  periods: List<Int> = [],
  days: List<Int> = [],
  is_unclear: Bool = false,
}
  // A day that's named twice is still one day.
  claim @days.size < 2 or @days[0] != @days[1]

pub fn Reading.of(line: Str) -> Reading {
  claim result.is_guess() or is_clear(tokenize(line))

  // The one recursion is in `in_minutes`, on the two halves of "2:30".
  claim never panics except ["deep recursion"]

  read_tokens(tokenize(line))
}

fn read_tokens(tokens: [Text]) -> Reading {
  claim terminates

  // Wherever they stand in the line, no day and no period is overlooked.
  claim result.is_unclear or has_every_day(result.days, tokens)
  claim result.is_unclear or result.periods.size == periods_before(tokens, tokens.size)

  // Nor is a length or a doubt, unless it's the tail of a time, as in "1h 30m" or "every 2 weeks".
  claim result.is_unclear or result.lengths.size >= lengths_before(tokens, tokens.size)
  claim result.is_unclear or every at in 0..tokens.size { not is_doubt_at(tokens, at) }

  var reading = Reading {}, at = 0
  while at < tokens.size {
    invariant 0 <= at <= tokens.size
    invariant reading.is_unclear or has_every_day(reading.days, tokens[..at])
    invariant reading.is_unclear or reading.periods.size == periods_before(tokens, at)
    invariant reading.is_unclear or reading.lengths.size >= lengths_before(tokens, at)
    invariant reading.is_unclear or every done in 0..at { not is_doubt_at(tokens, done) }

    before = if at > 0 { tokens[at - 1][..] } else { "" }
    spec start = at
    at += reading.note(before, tokens[at..])

    // Only the first of the tokens that were taken can start a length or a period that counts.
    prove reading.is_unclear or every inner in start + 1..at { is_tail(tokens, inner) }
    prove reading.is_unclear or lengths_before(tokens, at) == lengths_before(tokens, start + 1)
    prove reading.is_unclear
      or every inner in start + 1..at { leading_period(tokens[inner..]) is none }
    prove reading.is_unclear or periods_before(tokens, at) == periods_before(tokens, start + 1)
  }

  reading
}

// It's none if the line's time has to be guessed.
pub fn Reading.weekly_hours(self) -> WeeklyHours? {
  claim never panics
  claim if @is_guess() { result is none }

  // Anything else is read. With no period, it's weekly.
  claim if not @is_guess() {
    is_weekly(result, @lengths[0], if @periods.is_empty() { 52 } else { @periods[0] })
  }

  [minutes] = @lengths else return none
  if @is_unclear or @periods.size > 1 or @days.size > 1 { return none }
  per_week(minutes, @periods.first() else 52)
}

spec fn Reading.is_guess(self) -> Bool {
  has_two_days = any one in @days {
    any other in @days { one != other }
  }

  @is_unclear or @lengths.size != 1 or @periods.size >= 2 or has_two_days
}

// Whether `weekly` is the nearest hundredth of an hour, or is none if that's outside 0.01 to 60.
spec fn is_weekly(weekly: WeeklyHours?, length: Minutes, times: Int) -> Bool {
  hundredths = (200 * length.units * times + 52 * units_in_an_hour) / (104 * units_in_an_hour)
  if 1 <= hundredths <= 6000 {
    weekly is some(hours) and hours.units == hundredths
  } else {
    weekly is none
  }
}

fn per_week(length: Minutes, times: Int) -> WeeklyHours? {
  claim is_weekly(result, length, times)

  in_a_year = try length.units.checked_mul(times)
  WeeklyHours.of(try Hours.from_ratio(in_a_year, 52 * units_in_an_hour, :half_up))
}

// Notes the first thing that `ahead` says, and returns how many tokens it took.
fn Reading.note(edit self, before: Str, ahead: [Text]) -> Int {
  require not ahead.is_empty()
  claim 1 <= result <= ahead.size

  // Nothing that was noted is forgotten.
  claim if old @is_unclear { @is_unclear }
  claim every day in old @days { @days.has(day) }

  // Unless the line is now a guess, the tokens that it took had no doubt, and are all accounted
  // for.
  claim @is_unclear or unclear_size(before, ahead, has_other_words: false) is none
  claim @is_unclear or result == time_size(ahead)
  claim @is_unclear or has_every_day(@days, ahead[..result])
  claim @is_unclear or every at in 1..result { leading_period(ahead[at..]) is none }
  claim @is_unclear
    or @periods.size == old @periods.size + (if leading_period(ahead) is none { 0 } else { 1 })
  claim @is_unclear
    or @lengths.size == old @lengths.size + (if leading_length(ahead) is none { 0 } else { 1 })

  if unclear_size(before, ahead, has_other_words: not @other_words.is_empty()) is some(size) {
    @is_unclear = true
    return size
  }

  if leading_period(ahead) is some((period, size)) {
    @periods.push(period)
    return size
  }

  if leading_length(ahead) is some((length, size)) {
    if length is some(minutes) { @lengths.push(minutes) } else { @is_unclear = true }
    return size
  }

  word = ahead[0]
  if day_in(word) is some(day) {
    if not @days.has(day) { @days.push(day) }
  } else if not (is_mark(word) or is_number(word) or is_unit(word) or is_span(word)) {
    @other_words.push(word)
  }

  1
}

// Returns the length that `ahead` starts with, which is none if it can't be read, and its size in
// tokens.
fn leading_length(ahead: [Text]) -> (Minutes?, Int)? {
  // A length never swallows a word that says something else.
  claim if result is some((_, size)) {
    1 <= size <= ahead.size and every token in ahead[..size] { is_length_word(token) }
  }

  (number, unit, size) = try leading_amount(ahead)
  whole = in_minutes(number, unit else 60)
  if unit != 60 { return (whole, size) }

  // Minutes that follow hours belong to them, as in "1h 30m", "1 hour and 30 minutes" and "1h 30".
  from = if ahead.get(size) == "and" { size + 1 } else { size }
  (more, more_unit, more_size) = leading_amount(ahead[from..]) else {
    // In "2h 20 orders" the 20 may be minutes or orders.
    is_unsure = ahead.get(size) is some(next) and next.size == 2 and is_number(next)
    return (if is_unsure { none } else { whole }, size)
  }

  are_minutes = if more_unit is none { more.size == 2 } else { more_unit == 1 }
  if not are_minutes or more.has(':') { return (whole, size) }
  (sum_of(whole, in_minutes(more, 1)), from + more_size)
}

fn sum_of(a: Minutes?, b: Minutes?) -> Minutes? { (try a).checked_add(try b) }

// Returns a number that measures time, the minutes in its unit, and their size in tokens. It needs
// no unit if it's written as "1:45", or if it ends the line.
fn leading_amount(ahead: [Text]) -> (Str, Int?, Int)? {
  number = try ahead.first()
  if not is_number(number) { return none }
  match ahead {
    [_, unit, ..] if is_unit(unit) => (number, minutes_in(unit), 2)
    [_, "-", unit, ..] if is_unit(unit) => (number, minutes_in(unit), 3)
    else => if number.has(':') or is_end(ahead[1..]) { (number, none, 1) } else { none }
  }
}

// Reads "2", "2.5", "2,5" or ".5" of a unit, or "2:30".
fn in_minutes(number: Str, unit: Int) -> Minutes? {
  if number.cut(':') is (hours, some(minutes)) {
    if minutes.size != 2 or minutes >= "60" { return none }
    return sum_of(in_minutes(hours, 60), in_minutes(minutes, 1))
  }

  if has_thousands(number) { return none }
  (try Minutes.read("0{number.replace(",", ".")}")).mul_div(unit, 1, :half_up)
}

// The rest is for the claims, which look at every place in a line and not only where reading stops.

// Whether a line has at most one length, one period and one day, and no doubt.
spec fn is_clear(tokens: [Text]) -> Bool {
  has_two_days = any one in tokens {
    any other in tokens {
      day_in(one) is some(first) and day_in(other) is some(second) and first != second
    }
  }

  lengths_before(tokens, tokens.size) <= 1
    and periods_before(tokens, tokens.size) <= 1
    and not has_two_days
    and every at in 0..tokens.size { not is_doubt_at(tokens, at) }
}

spec fn has_every_day(days: [Int], tokens: [Text]) -> Bool {
  every token in tokens {
    if day_in(token) is some(day) { days.has(day) }
  }
}

spec fn periods_before(tokens: [Text], end: Int) -> Int {
  require 0 <= end <= tokens.size

  range_list(0, end).count(at => leading_period(tokens[at..]) is not none)
}

spec fn lengths_before(tokens: [Text], end: Int) -> Int {
  require 0 <= end <= tokens.size

  range_list(0, end)
    .count(at => leading_length(tokens[at..]) is not none and not is_tail(tokens, at))
}

spec fn is_doubt_at(tokens: [Text], at: Int) -> Bool {
  require 0 <= at < tokens.size

  before = if at > 0 { tokens[at - 1][..] } else { "" }
  unclear_size(before, tokens[at..], has_other_words: false) is not none and not is_tail(tokens, at)
}

// Whether the token at `at` is inside a period or a length that starts before it.
spec fn is_tail(tokens: [Text], at: Int) -> Bool {
  require 0 <= at <= tokens.size

  any start in 0..at { at < start + time_size(tokens[start..]) }
}

spec fn time_size(ahead: [Text]) -> Int {
  if leading_period(ahead) is some((_, size)) { return size }
  if leading_length(ahead) is some((_, size)) { size } else { 1 }
}

spec fn is_length_word(token: Str) -> Bool {
  is_number(token) or is_unit(token) or token == "-" or token == "and"
}
