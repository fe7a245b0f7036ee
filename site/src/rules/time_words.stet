// The words that are about time in a pasted line. times.stet reads a time from them, and
// doubts.stet finds the phrases of them that make it a guess.
import ./tokens { is_mark }

// Periods

pub const days_a_week = 5

// If `ahead` starts with a period, returns how often it comes in a year, and its size in tokens.
pub fn leading_period(ahead: [Text]) -> (Int, Int)? {
  match ahead {
    ["every", "2" | "two", "weeks", ..] | ["every", "other", "week", ..] => (26, 3)
    ["on", "weekdays", ..] => (days_a_week * 52, 2)
    ["a" | "an" | "per" | "each" | "every" | "/", span, ..] => (try spans_in_a_year(span), 2)
    [word, ..] => (try times_a_year(word), 1)
    [] => none
  }
}

// Whether there's nothing left but marks and at most a period.
pub fn is_end(ahead: [Text]) -> Bool {
  for at, token in ahead {
    if leading_period(ahead[at..]) is some((_, size)) { return ahead[at + size..].all(is_mark) }
    if not is_mark(token) { return false }
  }

  true
}

table spans_in_a_year(span: Str) -> Int? {
  "day" or "weekday" or "morning" or "afternoon" or "evening" or "night" => days_a_week * 52
  "week" or "wk"  => 52
  "fortnight"     => 26
  "month" or "mo" => 12
  "quarter"       => 4
  "year" or "yr"  => 1
  else            => none
}

pub table times_a_year(word: Str) -> Int? {
  "daily" or "nightly"   => days_a_week * 52
  "weekly"               => 52
  "fortnightly"          => 26
  "monthly"              => 12
  "quarterly"            => 4
  "yearly" or "annually" => 1
  else                   => none
}

pub fn is_span(word: Str) -> Bool { spans_in_a_year(word) is not none }
pub fn is_longer_than_a_week(word: Str) -> Bool { spans_in_a_year(word) is some(1..=51) }

// These say how often after "per" or "every", but have no number of times in a year.
pub fn is_unread_span(word: Str) -> Bool {
  word is "shift" | "visit" | "session" | "time" | "weekend" | "season" | "term" | "other"
}

// These tell of a time, but not in a way that's read.
pub fn is_vague(word: Str) -> Bool {
  if word.strip_suffix("s") is some(singular) and is_span(singular) { return true }
  word is "twice" | "thrice" | "times" | "x" | "×" | "alternate" | "visits" | "sessions" | "weekday"
    | "weekends" | "weeknights" | "mwf" | "hourly" | "everyday" | "annual" | "biweekly"
    | "bimonthly" | "biannual" | "biannually" | "semiweekly" | "semimonthly" | "semiannual"
    | "semiannually" | "noon" | "midday" | "midnight" | "dly" | "dialy" | "mthly" | "mnthly"
    | "montly" | "qtly" | "qtrly" | "quaterly" | "yrly" | "anually" | "annualy"
}

// Lengths and counts

pub table minutes_in(unit: Str) -> Int? {
  "h" or "hr" or "hrs" or "hour" or "hours" => 60
  "m" or "min" or "mins" or "minute" or "minutes" => 1
  else                                      => none
}

pub fn is_unit(word: Str) -> Bool { minutes_in(word) is not none }

pub fn is_fraction(token: Str) -> Bool {
  token.char_list().any(char => char is '¼'..='¾' | '\u{2150}'..='\u{215f}')
}

pub fn is_count(token: Str) -> Bool { is_count_word(token) or token.to_int() is not none }

pub fn is_count_word(word: Str) -> Bool {
  word is "few" | "two" | "three" | "four" | "five" | "six" | "seven" | "eight" | "nine" | "ten"
    | "fifteen" | "twenty" | "thirty" | "forty"
}

pub fn is_counted(word: Str) -> Bool {
  word is "week" | "wk" | "shifts" or word.ends_with("days") and day_named(word) is not none
}

// Days and parts of the year

pub fn day_in(word: Str) -> Int? { day_named(word.trim_suffix("'s")) }

table day_named(word: Str) -> Int? {
  "mon" or "monday" or "mondays"     => 1
  "tu" or "tue" or "tues" or "tuesday" or "tuesdays" => 2
  "wed" or "weds" or "wednesday" or "wednesdays" => 3
  "th" or "thu" or "thur" or "thurs" or "thursday" or "thursdays" => 4
  "fri" or "friday" or "fridays"     => 5
  "sat" or "saturday" or "saturdays" => 6
  "sun" or "sunday" or "sundays"     => 7
  else                               => none
}

// Most of these are too short to be taken for a day, except beside another, as in "M-F".
pub fn is_short_day(word: Str) -> Bool {
  word is "m" | "mo" | "t" | "tu" | "w" | "th" | "f" | "fr" | "s" | "sa" | "su"
}

fn is_month(word: Str) -> Bool {
  word is "jan" | "january" | "feb" | "february" | "mar" | "march" | "apr" | "april" | "may" | "jun"
    | "june" | "jul" | "july" | "aug" | "august" | "sep" | "sept" | "september" | "oct" | "october"
    | "nov" | "november" | "dec" | "december"
}

pub fn is_part_of_year(word: Str) -> Bool {
  if is_longer_than_a_week(word) or is_month(word) { return true }
  word is "mth" | "mths" | "qtr" | "qtrs" | "spring" | "summer" | "autumn" | "fall" | "winter"
    | "christmas" | "xmas" | "easter" | "thanksgiving" | "halloween"
}

// Words that show a number to be a range, a time of day, a date or an amount

// "Till" isn't one of these, since it names a chore unless it comes straight after a number.
pub fn is_link(token: Str) -> Bool {
  is_mark(token) or token is "to" | "or" | "and" | "til" | "thru" | "through"
}

pub fn is_hedge(word: Str) -> Bool {
  word is "about" | "around" | "approx" | "approximately" | "roughly" | "maybe"
}

pub fn leads_to_clock_time(word: Str) -> Bool {
  word is "at" | "by" | "from" | "until" | "til" | "before" | "after" | "@"
}

pub fn is_sign(token: Str) -> Bool { token is "$" | "£" | "€" | "¥" | "¢" | "#" | "%" }

pub fn is_label(token: Str) -> Bool { is_sign(token) or is_month(token) or token == "the" }

// Asides, which go around a time as "just" and "once" do in "just once a year". They don't change
// the time, and by themselves they name no chore.

const how_much = "almost altogether average avg barely circa couple duration easily eleven est"
  + " estimated exactly extra fewer full half ish least less like long max maximum minimum more most"
  + " nearly no one over part plus several so than thereabouts tops total twelve under up"

const how_often = "again also always currently generally ideally just likely mainly mostly never"
  + " normally now occasionally often once only perhaps possibly preferably probably rarely"
  + " regularly sometimes typically usually"

const when = "across any between during early end except first last lunchtime mid nd next p pa pcm"
  + " pm pw rd round second shift spread st start third through throughout thru time weekend when"
  + " whenever"

const talk = "as but busy done give guess happens if lasts may necessary needed reckon required say"
  + " spend spent take takes that then think this"

const asides: Set<Text> =
  Set.of("{how_much} {how_often} {when} {talk}".words().list().map(word => Text(word)))

pub fn is_aside(token: Str) -> Bool {
  // The rest of a contraction such as "that's" is filler.
  word = token.cut('\'').0
  asides.has(word)
    or is_hedge(word)
    or is_count_word(word)
    or is_short_day(word)
    or leads_to_clock_time(word)
}

// The word after one of these says when, as in "after closing" and "5 min per customer".
pub fn leads_to_occasion(word: Str) -> Bool {
  word is "before" | "after" | "during" | "until" | "per" | "each" | "every"
}
