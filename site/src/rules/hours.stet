// Hours are exact to a hundredth, so every total in decimals is the sum of the figures beside it.

pub type Hours = Decimal(2)

// No chore takes longer than this, so a larger figure is a slip of the keys.
pub const max_weekly_hours: Hours = 60

// The hours that one chore takes each week.
pub type WeeklyHours = Hours where 0 < it <= max_weekly_hours

pub const full_time: Hours = 40

// Reads "2", "2.5", "2,5", ".5" or "2:30".
pub fn read_hours(text: Str) -> Hours? {
  claim never panics

  (whole, some(minutes)) = text.trim().cut(':') else return read_decimal(text.trim())
  if minutes.size != 2 or whole.size > 6 { return none }
  past = try minutes.parse_digits(10)
  if past >= 60 { return none }
  Hours.from_ratio(Int(try whole.parse_digits(10)) * 60 + Int(past), 60, :half_up)
}

fn read_decimal(text: Str) -> Hours? {
  has_digit = text.bytes.any(byte => byte.is_digit())
  if not has_digit or not text.bytes.all(byte => byte is '0'..='9' | '.' | ',') { return none }
  if has_thousands(text) { return none }
  Hours.read("0{text.replace(",", ".")}")
}

// "1,200" isn't 1.2.
pub fn has_thousands(number: Str) -> Bool {
  number.cut(',') is (_, some(decimals)) and decimals.size > 2
}

// Writes hours without trailing zeros, as in "2" and "2.5".
pub fn figure(hours: Hours) -> Text {
  var text = "{hours}"
  for ending in ["0", "0", "."] {
    if not text.ends_with(ending) { break }
    text.truncate(text.size - 1)
  }

  text
}

pub fn in_words(hours: Hours) -> Text {
  if hours == 1 { "1 hour" } else { "{figure(hours)} hours" }
}

// For the length of a bar. It's 0 when there are no hours at all.
pub fn percent_of(part: Hours, whole: Hours) -> F64 {
  if whole == 0 { 0.0 } else { 100.0 * F64(part) / F64(whole) }
}
