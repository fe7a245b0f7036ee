// Reads a list that the owner already has, with lines such as "mop the floors, 20 min a day". In
// each line, times.stet reads the time, chore_words.stet picks out the chore's words from the rest,
// and the search finds their duty.
import ../catalog/duties { Duty }
import ./chore_words { chore_words, names_a_chore }
import ./chores { Chore }
import ./hours { WeeklyHours }
import ./search { search }
import ./times { Reading }

// `duty` is none for a line that's to be skipped, and `hours` is none if it gave no usable time.
pub data Line { text: Text, duty: Duty?, hours: WeeklyHours? }

pub fn Line.chore(self) -> Chore? {
  claim (result is none) == (@duty is none)
  claim if result is some(chore) { chore.duty == @duty and chore.also_needs is none }
  claim if result is some(chore) { chore.who == :undecided }

  // It has the line's own hours, and only a guess gets the duty's usual ones.
  claim if result is some(chore) {
    if @hours is some(hours) {
      chore.hours == hours
    } else {
      chore.hours.units == 100 * chore.duty.usual_hours
    }
  }

  usual = Chore.usual(try @duty)
  Chore { ..usual, hours: @hours else usual.hours }
}

pub fn read_list(text: Str) -> List<Line> {
  text.lines().flat_map(line => chores_in(line)).map(chore => read_line(chore))
}

// Reads the text again. A line that's still there keeps the duty that it had in the review.
pub fn read_again(text: Str, take reviewed: List<Line>) -> List<Line> {
  var lines = read_list(text), unused = reviewed
  for edit line in lines {
    at = unused.find_where(it => it.text == line.text) else continue
    line.duty = unused.remove(at).duty
  }

  lines
}

// A semicolon parts two chores, as in "mop 1h; till 4h", but not a chore and its time, as in
// "mop 1h; daily".
fn chores_in(line: Str) -> List<Text> {
  if line.is_blank() { return [] }
  if not line.has(';') { return [line] }
  var chores = List<Text>(), has_chore = false
  for part in line.split(';') {
    if part.is_blank() { continue }
    is_chore = names_a_chore(part)
    if chores.is_empty() or has_chore and is_chore {
      chores.push(part)
    } else {
      chores[chores.size - 1].add(";{part}")
    }

    if is_chore { has_chore = true }
  }

  chores
}

fn read_line(line: Str) -> Line {
  claim result.hours == Reading.of(line).weekly_hours()

  reading = Reading.of(line)
  Line {
    text: line.trim(),
    duty: search(chore_words(reading)).first()?.duty,
    hours: reading.weekly_hours(),
  }
}
