// The phrases that tell a time but aren't read, and so make a pasted line's hours a guess.
import ./time_words {
  is_count, is_count_word, is_counted, is_end, is_fraction, is_hedge, is_label, is_link,
  is_longer_than_a_week, is_part_of_year, is_short_day, is_sign, is_span, is_unit, is_unread_span,
  is_vague, leading_period, leads_to_clock_time, times_a_year,
}
import ./tokens { is_number }

// If `ahead` starts with one, returns how many of its tokens are about time. `before` is the token
// in front of them, and `has_other_words` says whether the line has had a word that isn't part of
// its time, and so may have named its chore.
pub fn unclear_size(before: Str, ahead: [Text], has_other_words: Bool) -> Int? {
  claim if result is some(size) { 1 <= size <= ahead.size }

  follows_length = is_unit(before) or is_number(before)
  is_listed =
    leading_period(ahead) is not none or ahead[0] == "/" and leading_period(ahead[1..]) is not none
  match ahead {
    // A range or a fraction: "10-4", "2h to 3", "1/2", "1½", "and a quarter".
    [start, ..] if is_number(start) and range_end_size(ahead[1..]) is some(size) => 1 + size
    [start, "till", ..] if is_number(start) and next_number(ahead[2..]) is some(at) => 3 + at
    // This leaves the number, which may start a range of its own.
    [link, ..] if is_unit(before) and link != "and" and range_end_size(ahead) is some(size) =>
      size - 1
    [sign, ..] if is_fraction(sign) => 1
    ["and" | "&", "a", "half" | "quarter", ..] if follows_length => 3

    // A time of day.
    [word, ..] if leads_to_clock_time(word) and clock_time_size(ahead[1..]) is some(size) =>
      1 + size
    ["a" | "p", "m", ..] | ["o", "clock", ..] if follows_length => 2
    ["am" | "pm" | "oclock" | "o'clock", ..] if follows_length => 1

    // A date or an amount, where a plain number would be hours: "Dec 31", "$50", "20%".
    [label, number, ..] if is_label(label) and is_number(number) and is_end(ahead[2..]) => 2
    [number, sign, ..] if is_number(number) and is_sign(sign) and is_end(ahead[2..]) => 2

    // A length in words, or several occasions: "an hour", "two Saturdays", "4h shifts".
    ["a" | "an" | "another" | "half" | "one", unit, ..] if is_unit(unit) => 2
    [count, unit, ..] if is_count_word(count) and is_unit(unit) => 2
    [count, word, ..] if is_count(count) and is_counted(word) => 2
    ["shifts", ..] if follows_length => 1

    // A second period or day: "every morning and evening", "M/W/F".
    ["and" | "or" | "&" | "+" | "/", span, ..] if is_span(before) and is_span(span) => 2
    _ if two_days_size(ahead) is some(size) => size
    [number, "m", ..] if is_number(number) and two_days_size(ahead[1..]) is some(size) => 1 + size

    // A period that isn't listed: "bi-weekly", "per shift", "30 min day", "every week day".
    ["bi" | "semi" | "half", "-", word, ..] if times_a_year(word) is not none => 3
    [count, "-", word, ..] if is_count(count) and times_a_year(word) is not none => 3
    ["bi" | "semi" | "half", word, ..] if times_a_year(word) is not none => 2
    ["per" | "each" | "every", ..] if not is_listed =>
      rate_size(ahead, has_other_words, follows_length)
    ["a" | "an" | "/", _, ..] if not is_listed and follows_length =>
      rate_size(ahead, has_other_words, true)
    ["day" | "p" | "pa" | "pcm", ..] if follows_length => 1
    ["day" | "night", ..] if before == "week" => 1
    ["-", "day" | "night", ..] if before == "week" => 2
    [word, ..] if is_vague(word) => 1

    // A part of the year: "this month", "at year end", "in winter". "May" alone is often a verb.
    ["this" | "the" | "next", span, ..] if is_longer_than_a_week(span) => 2
    ["in", "may", ..] => 2
    [word, ..] if word != "may" and is_part_of_year(word.trim_suffix("'s")) => 1
    else => none
  }
}

// The next word is about time in "mop 1h per delivery", but names the chore in "dust every shelf"
// and "10 min per parcel".
fn rate_size(ahead: [Text], has_other_words: Bool, follows_length: Bool) -> Int {
  match ahead {
    [_, span, ..] if is_unread_span(span) => 2
    [lead, _, ..] if has_other_words and (follows_length or lead == "per") => 2
    else => 1
  }
}

// Returns where a number comes, if there are only links and words such as "about" before it.
fn next_number(ahead: [Text]) -> Int? {
  at = try ahead.find_where(token => not (is_link(token) or is_hedge(token)))
  if is_number(ahead[at]) { at } else { none }
}

// If `ahead` starts with the end of a range, such as "-4" or "to about 4", returns its size.
fn range_end_size(ahead: [Text]) -> Int? {
  at = try next_number(ahead)
  if ahead[..at].any(is_link) { at + 1 } else { none }
}

// A number that's set apart and has a unit is a length, as in "plants to look after - 2h".
fn clock_time_size(ahead: [Text]) -> Int? {
  at = try next_number(ahead)
  if at > 0 and ahead.get(at + 1) is some(next) and is_unit(next) { none } else { at + 1 }
}

// If `ahead` starts with two days that are given by their first letters, returns their size.
fn two_days_size(ahead: [Text]) -> Int? {
  match ahead {
    [one, other, ..] if is_short_day(one) and is_short_day(other) => 2
    [one, link, other, ..] if is_short_day(one) and is_link(link) and is_short_day(other) => 3
    else => none
  }
}
