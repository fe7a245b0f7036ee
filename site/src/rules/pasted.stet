// Reads a list that the owner already has, with lines such as "mop the floors, 20 min a day".
import ../catalog/duties { Duty }
import ./chores { Chore, ChoreList }
import ./hours { WeeklyHours }
import ./search { search }
import ./times { Reading }

// `duty` is none for a line that's to be skipped, and `hours` is none if it gave no usable time.
pub data Line { text: Text, duty: Duty?, hours: WeeklyHours? }

pub fn Line.chore(self) -> Chore? {
  usual = Chore.usual(try @duty)
  Chore { ..usual, hours: @hours else usual.hours }
}

pub fn read_list(text: Str) -> List<Line> {
  text.replace(";", "\n").lines().filter(line => not line.is_blank()).map(line => read_line(line))
}

fn read_line(line: Str) -> Line {
  reading = Reading.of(line)
  Line {
    text: line.trim(),
    duty: search(reading.chore_words.join(" ")).first()?.duty,
    hours: reading.weekly_hours(),
  }
}

pub type Outcome = added(Chore) | skipped | already_listed | repeated

// Says what would become of each line. The first mention of a duty is the one that counts.
pub fn outcomes(lines: [Line], list: ChoreList) -> List<Outcome> {
  var seen = ChoreList()
  lines.map(line => {
    chore = line.chore() else return Outcome.skipped
    if list.has(chore.duty) { return :already_listed }
    if seen.add(chore) { :added(chore) } else { :repeated }
  })
}
