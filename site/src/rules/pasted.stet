// Decides what the lines of a pasted list add to the owner's own.
import ../catalog/duties { Duty }
import ./chores { Chore, ChoreList }
import ./pasted_lines { Line }

// The last two are for a line whose duty is added by another, and say where that one is.
pub type Outcome = added(Chore) | skipped | already_listed | counted_above | counted_below

// Says what would become of each line.
pub fn outcomes(lines: [Line], list: ChoreList) -> List<Outcome> {
  claim result.size == lines.size
  claim every at, outcome in result { is_outcome_of(outcome, lines, at, list) }

  counted_lines = Duty.all.map(duty => counted_line(lines, duty))
  var results = List<Outcome>()
  for at, line in lines {
    invariant results.size == at

    results.push(match line.chore() {
      none => :skipped
      some(chore) if list.has(chore.duty) => :already_listed
      some(chore) => {
        counted = counted_lines[Int(chore.duty)] else panic("this line has the duty")
        prove counts_for(chore.duty, lines, counted)
        match counted {
          _ if counted < at => :counted_above
          _ if counted > at => :counted_below
          else => :added(chore)
        }
      }
    })
  }

  results
}

// Of the lines for a duty, this is the first whose time was read, or else the first.
fn counted_line(lines: [Line], duty: Duty) -> Int? {
  claim (result is none) == every line in lines { line.duty != duty }
  claim if result is some(at) { 0 <= at < lines.size }
  claim every at in 0..lines.size { (result == at) == counts_for(duty, lines, at) }

  lines.find_where(line => line.duty == duty and line.hours is not none)
    else lines.find_where(line => line.duty == duty)
}

// A line beats the others for its duty by having a time where they have none, or else by its place.
spec fn counts_for(duty: Duty, lines: [Line], at: Int) -> Bool {
  require 0 <= at < lines.size

  lines[at].duty == duty and every other_at, other in lines {
    if other.duty == duty {
      if (other.hours is none) == (lines[at].hours is none) {
        at <= other_at
      } else {
        other.hours is none
      }
    }
  }
}

spec fn is_outcome_of(outcome: Outcome, lines: [Line], at: Int, list: ChoreList) -> Bool {
  require 0 <= at < lines.size

  duty = lines[at].duty else return outcome == :skipped
  if any chore in list.chores { chore.duty == duty } { return outcome == :already_listed }
  match outcome {
    :added(chore) => counts_for(duty, lines, at) and lines[at].chore() == chore
    :counted_above => any above in 0..at { counts_for(duty, lines, above) }
    :counted_below => any below in at + 1..lines.size { counts_for(duty, lines, below) }
    :skipped | :already_listed => false
  }
}

fn Outcome.added_chore(self) -> Chore? {
  if self is :added(chore) { chore } else { none }
}

// Returns the chores that the dialog says it will add.
pub fn promised(results: [Outcome]) -> List<Chore> {
  claim result.size == results.count(it => it is :added(_))
  claim every chore: Chore { result.has(chore) == results.has(:added(chore)) }

  results.filter_map(it => it.added_chore())
}

pub fn with_pasted(lines: [Line], list: ChoreList) -> ChoreList {
  // What's added is just what the dialog promised, and her own chores stay as they were.
  claim result.chores == list.chores + promised(outcomes(lines, list))

  // No line that has a duty is lost.
  claim every line in lines {
    if line.duty is some(duty) { result.has(duty) }
  }

  // If she gave a time for a new duty, its hours are one that she gave, and never a guess or a sum.
  claim every line in lines {
    if line.duty is some(duty) and line.hours is not none and not list.has(duty) {
      any chore in result.chores {
        chore.duty == duty
          and any given in lines { given.duty == duty and given.hours == chore.hours }
      }
    }
  }

  results = outcomes(lines, list)
  var longer = list
  for at, outcome in results {
    invariant longer.chores == list.chores + results[..at].filter_map(it => it.added_chore())
    invariant every duty: Duty {
      longer.has(duty) == (list.has(duty) or any done in 0..at { counts_for(duty, lines, done) })
    }

    if outcome is :added(chore) { longer.add(chore) }
  }

  longer
}
