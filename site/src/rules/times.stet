// Tells the time in a pasted line from its chore, and turns that time into weekly hours.
import ./doubts { unclear_size }
import ./hours { Hours, WeeklyHours }
import ./time_words { day_named, is_span, is_unit, leading_period, minutes_in }
import ./tokens { is_mark, is_number, tokenize }

// A length isn't rounded until it's weekly, or "0:20 a day" would differ from "20 min a day".
type Minutes = Decimal(6)
const units_in_an_hour = 60 * 1_000_000

// What a line says. A period is the number of times that it comes round in a year.
pub type Reading {
  pub readonly chore_words: List<Text> = [],
  lengths: List<Minutes> = [],
  periods: List<Int> = [],
  days: List<Int> = [],
  is_unclear: Bool = false,
}
  // A day that's named twice is still one day.
  claim @days.size < 2 or @days[0] != @days[1]

pub fn Reading.of(line: Str) -> Reading {
  tokens = tokenize(line)
  var reading = Reading {}, at = 0
  while at < tokens.size {
    before = if at > 0 { tokens[at - 1][..] } else { "" }
    at += reading.note(before, tokens[at..])
  }

  reading
}

// It's none if the line's time has to be guessed.
pub fn Reading.weekly_hours(self) -> WeeklyHours? {
  claim if @is_guess() { result is none }

  // Anything else is read. With no period, it's weekly.
  claim if not @is_guess() {
    is_weekly(result, @lengths[0], if @periods.is_empty() { 52 } else { @periods[0] })
  }

  [minutes] = @lengths else return none
  if @is_unclear or @periods.size > 1 or @days.size > 1 { return none }
  per_week(minutes, @periods.first() else 52)
}

spec fn Reading.is_guess(self) -> Bool {
  has_two_days = any one in @days {
    any other in @days { one != other }
  }

  @is_unclear or @lengths.size != 1 or @periods.size >= 2 or has_two_days
}

// Whether `weekly` is the nearest hundredth of an hour, or is none if that's outside 0.01 to 60.
spec fn is_weekly(weekly: WeeklyHours?, length: Minutes, times: Int) -> Bool {
  hundredths = (200 * length.units * times + 52 * units_in_an_hour) / (104 * units_in_an_hour)
  if 1 <= hundredths <= 6000 {
    weekly is some(hours) and hours.units == hundredths
  } else {
    weekly is none
  }
}

fn per_week(length: Minutes, times: Int) -> WeeklyHours? {
  claim is_weekly(result, length, times)

  in_a_year = try length.units.checked_mul(times)
  WeeklyHours.of(try Hours.from_ratio(in_a_year, 52 * units_in_an_hour, :half_up))
}

// Notes the first thing that `ahead` says, and returns how many tokens it took.
fn Reading.note(edit self, before: Str, ahead: [Text]) -> Int {
  if unclear_size(before, ahead, has_chore: not @chore_words.is_empty()) is some(size) {
    @is_unclear = true
    return size
  }

  if leading_period(ahead) is some((period, size)) {
    @periods.push(period)
    return size
  }

  if leading_length(ahead) is some((length, size)) {
    if length is some(minutes) { @lengths.push(minutes) } else { @is_unclear = true }
    return size
  }

  word = ahead[0]
  if day_named(word.trim_suffix("'s")) is some(day) {
    if not @days.has(day) { @days.push(day) }
  } else if not (is_mark(word) or is_number(word) or is_unit(word) or is_span(word)) {
    @chore_words.push(word)
  }

  1
}

// Returns the length that `ahead` starts with, which is none if it can't be read, and its size in
// tokens.
fn leading_length(ahead: [Text]) -> (Minutes?, Int)? {
  (number, unit, size) = try leading_amount(ahead)
  whole = in_minutes(number, unit else 60)
  if unit != 60 { return (whole, size) }

  // Minutes that follow hours belong to them, as in "1h 30m", "1 hour and 30 minutes" and "1h 30".
  from = if ahead.get(size) == "and" { size + 1 } else { size }
  (more, more_unit, more_size) = leading_amount(ahead[from..]) else {
    // In "2h 20 orders" the 20 may be minutes or orders.
    is_unsure = ahead.get(size) is some(next) and next.size == 2 and is_number(next)
    return (if is_unsure { none } else { whole }, size)
  }

  are_minutes = if more_unit is none { more.size == 2 } else { more_unit == 1 }
  if not are_minutes or more.has(':') { return (whole, size) }
  (sum_of(whole, in_minutes(more, 1)), from + more_size)
}

fn sum_of(a: Minutes?, b: Minutes?) -> Minutes? { (try a).checked_add(try b) }

// Returns a number that measures time, the minutes in its unit, and their size in tokens. It needs
// no unit if it's written as "1:45", or if it ends the line.
fn leading_amount(ahead: [Text]) -> (Str, Int?, Int)? {
  number = try ahead.first()
  if not is_number(number) { return none }
  match ahead {
    [_, unit, ..] if is_unit(unit) => (number, minutes_in(unit), 2)
    [_, "-", unit, ..] if is_unit(unit) => (number, minutes_in(unit), 3)
    else => if number.has(':') or is_end(ahead[1..]) { (number, none, 1) } else { none }
  }
}

// Whether there's nothing left but marks and at most a period.
fn is_end(ahead: [Text]) -> Bool {
  for at, token in ahead {
    if leading_period(ahead[at..]) is some((_, size)) { return ahead[at + size..].all(is_mark) }
    if not is_mark(token) { return false }
  }

  true
}

// Reads "2", "2.5", "2,5" or ".5" of a unit, or "2:30".
fn in_minutes(number: Str, unit: Int) -> Minutes? {
  if number.cut(':') is (hours, some(minutes)) {
    if minutes.size != 2 or minutes >= "60" { return none }
    return sum_of(in_minutes(hours, 60), in_minutes(minutes, 1))
  }

  // "1,200" isn't 1.2.
  if number.cut(',') is (_, some(decimals)) and decimals.size > 2 { return none }
  (try Minutes.read("0{number.replace(",", ".")}")).mul_div(unit, 1, :half_up)
}
