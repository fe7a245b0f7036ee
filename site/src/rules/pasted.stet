// Reads a list that the owner already has, with lines such as "mop the floors, 20 min a day".
import text_search
import ../catalog/duties { Duty }
import ./chores { Chore, ChoreList }
import ./hours { Hours, WeeklyHours, read_hours }
import ./search { search }

pub const days_a_week = 5

// `duty` is none for a line that's to be skipped, and `hours` is none if it gave no usable time.
pub data Line { text: Text, duty: Duty?, hours: WeeklyHours? }

pub fn Line.chore(self) -> Chore? {
  usual = Chore.usual(try @duty)
  Chore { ..usual, hours: @hours else usual.hours }
}

pub fn read_list(text: Str) -> List<Line> {
  text.replace(";", "\n").lines().filter(line => not line.is_blank()).map(line => read_line(line))
}

fn read_line(line: Str) -> Line {
  tokens = tokenize(line)
  chore_words = tokens.filter(token => not is_about_time(token))
  Line {
    text: line.trim(),
    duty: search(chore_words.join(" ")).first()?.duty,
    hours: weekly_hours(tokens),
  }
}

// Splits a line into words and numbers, so that "mop:1.5h" gives "mop", "1.5" and "h".
fn tokenize(line: Str) -> List<Text> {
  letters = text_search.fold(line)
  var spaced = "", was_number = false
  for at, byte in letters.bytes {
    is_before_digit = letters.bytes.get(at + 1) is some('0'..='9')
    is_number =
      byte.is_digit() or is_before_digit and (byte == '.' or was_number and byte is ',' | ':' | '/')
    if is_number != was_number { spaced.push(' ') }
    spaced.push(if is_number or byte is 'a'..='z' { byte } else { ' ' })
    was_number = is_number
  }

  spaced.words().list().map(word => Text(word))
}

table minutes_in(unit: Str) -> Int? {
  "h" or "hr" or "hrs" or "hour" or "hours" => 60
  "m" or "min" or "mins" or "minute" or "minutes" => 1
  else                                      => none
}

// How often a time that's given for this period comes round in a year.
table times_a_year(period: Str) -> Int? {
  "day" or "daily"           => days_a_week * 52
  "week" or "weekly" or "wk" => 52
  "month" or "monthly"       => 12
  else                       => none
}

fn is_about_time(token: Str) -> Bool {
  minutes_in(token) is not none
    or times_a_year(token) is not none
    or token is "per" | "each" | "every"
}

// Adds up each number that has a unit, as in "1h 30m". A number that ends the line is in hours.
fn weekly_hours(tokens: [Text]) -> WeeklyHours? {
  // A line such as "1h, 3 times a week" is better marked as a guess than read as one hour.
  if tokens.any(token => token is "days" | "times" | "twice" | "x") { return none }

  var minutes: Hours = 0, period = 52
  for at, token in tokens {
    // Before the time, "day" may be part of the chore, as in "the day's takings".
    if minutes > 0 or token is "daily" | "monthly" { period = times_a_year(token) else period }
    number = read_hours(token) else continue
    if number > 10_000 { return none }
    unit = tokens.get(at + 1) else (if tokens.get(at - 1) == "h" { "m" } else { "h" })
    minutes += number * (minutes_in(unit) else 0)
  }

  WeeklyHours.of(try minutes.mul_div(period, 52 * 60, :half_up))
}

pub type Outcome = added(Chore) | skipped | already_listed | repeated

// Says what would become of each line. The first mention of a duty is the one that counts.
pub fn outcomes(lines: [Line], list: ChoreList) -> List<Outcome> {
  var seen = ChoreList()
  lines.map(line => {
    chore = line.chore() else return Outcome.skipped
    if list.has(chore.duty) { return :already_listed }
    if seen.add(chore) { :added(chore) } else { :repeated }
  })
}
