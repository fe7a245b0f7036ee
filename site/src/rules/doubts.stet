// The ways of writing a time that aren't read, and so make a pasted line's hours a guess.
import ./time_words {
  day_named, is_longer_than_a_week, is_span, is_unit, leading_period, times_a_year,
}
import ./tokens { is_mark, is_number }

// If `ahead` starts with one, returns how many of its tokens are about time. `before` is the token
// in front of them, and `has_chore` says whether the line has begun to name its chore.
pub fn unclear_size(before: Str, ahead: [Text], has_chore: Bool) -> Int? {
  claim if result is some(size) { 1 <= size <= ahead.size }

  follows_length = is_unit(before) or is_number(before)
  is_listed =
    leading_period(ahead) is not none or ahead[0] == "/" and leading_period(ahead[1..]) is not none
  match ahead {
    // A range or a fraction: "10-4", "2h to 3", "1/2", "1½", "and a quarter".
    [a, link, b, ..] if is_number(a) and is_link(link) and is_number(b) => 3
    ["-" | "to" | "or", number, ..] if is_unit(before) and is_number(number) => 2
    [sign, ..] if is_fraction(sign) => 1
    ["and" | "&", "a", "half" | "quarter", ..] if follows_length => 3

    // A time of day.
    [word, number, ..] if leads_to_clock_time(word) and is_number(number) => 2
    ["a" | "p", "m", ..] | ["o", "clock", ..] if follows_length => 2
    ["am" | "pm" | "oclock", ..] if follows_length => 1

    // A length in words, or several occasions: "an hour", "two Saturdays", "4h shifts".
    ["a" | "an" | "another" | "half" | "one", unit, ..] if is_unit(unit) => 2
    [count, unit, ..] if is_count_word(count) and is_unit(unit) => 2
    [count, word, ..] if is_count(count) and is_counted(word) => 2
    ["shifts", ..] if follows_length => 1

    // A second period or day: "every morning and evening", "M/W/F".
    ["and" | "or" | "&" | "+" | "/", span, ..] if is_span(before) and is_span(span) => 2
    ["m", "/" | "-", "t" | "w" | "th" | "f", ..] => 3
    [number, "m", "/" | "-", "t" | "w" | "th" | "f", ..] if is_number(number) => 4

    // A period that isn't listed: "bi-weekly", "per shift", "13h this month", "30 min day".
    ["bi" | "semi" | "half", "-", word, ..] if times_a_year(word) is not none => 3
    [count, "-", word, ..] if is_count(count) and times_a_year(word) is not none => 3
    ["bi" | "semi" | "half", word, ..] if times_a_year(word) is not none => 2
    ["per" | "each" | "every", ..] if not is_listed => rate_size(ahead, has_chore, follows_length)
    ["a" | "an" | "/", _, ..] if not is_listed and follows_length =>
      rate_size(ahead, has_chore, true)
    ["this" | "the" | "next", span, ..] if is_longer_than_a_week(span) => 2
    [span, ..] if follows_length and is_longer_than_a_week(span) => 1
    ["day" | "p" | "pa" | "pcm", ..] if follows_length => 1
    [word, ..] if is_vague(word) => 1
    else => none
  }
}

// The next word is about time in "mop 1h per delivery", but names the chore in "dust every shelf"
// and "10 min per parcel".
fn rate_size(ahead: [Text], has_chore: Bool, follows_length: Bool) -> Int {
  match ahead {
    [_, "shift" | "visit" | "session" | "time" | "weekend" | "season" | "term" | "other", ..] => 2
    [lead, _, ..] if has_chore and (follows_length or lead == "per") => 2
    else => 1
  }
}

fn is_link(token: Str) -> Bool {
  is_mark(token) or token is "to" | "or" | "and" | "till" | "til" | "thru" | "through"
}

fn is_fraction(token: Str) -> Bool {
  token.char_list().any(char => char is '¼'..='¾' | '\u{2150}'..='\u{215f}')
}

fn leads_to_clock_time(word: Str) -> Bool {
  word is "at" | "by" | "from" | "until" | "before" | "after" | "@"
}

fn is_count(token: Str) -> Bool { is_count_word(token) or token.to_int() is not none }

fn is_count_word(word: Str) -> Bool {
  word is "few" | "two" | "three" | "four" | "five" | "six" | "seven" | "eight" | "nine" | "ten"
    | "fifteen" | "twenty" | "thirty" | "forty"
}

fn is_counted(word: Str) -> Bool {
  word is "week" | "wk" | "shifts" or word.ends_with("days") and day_named(word) is not none
}

// These tell of a time, but not in a way that's read.
fn is_vague(word: Str) -> Bool {
  if word.strip_suffix("s") is some(singular) and is_span(singular) { return true }
  word is "twice" | "thrice" | "times" | "x" | "×" | "alternate" | "visits" | "sessions" | "weekday"
    | "weekends" | "weeknights" | "mwf" | "hourly" | "everyday" | "annual" | "biweekly"
    | "bimonthly" | "biannual" | "biannually" | "semiweekly" | "semimonthly" | "semiannual"
    | "semiannually" | "noon" | "midday" | "midnight"
}
