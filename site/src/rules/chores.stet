// The owner's list: the duties that she wants to hand over, and the hours that each takes.
import json { Json }
import ../catalog/duties { Duty, Qualification }
import ./hours { Hours, WeeklyHours, in_words }

// Who the owner says should do a chore.
pub table Who | label: Str {
  undecided   | "Let the page decide"
  hire        | "My hire"
  outside     | "Outside help"
  me          | "Me"
}

pub Who is Json

// `also_needs` is a qualification that the owner asks for, on top of any that the duty always
// needs.
pub data Chore {
  duty: Duty,
  hours: WeeklyHours,
  also_needs: Qualification? = none,
  who: Who = :undecided,
}

pub Chore is Json

pub fn Chore.usual(duty: Duty) -> Chore { Chore { duty, hours: Hours(duty.usual_hours) } }

// Returns every qualification that the chore is marked with, by the catalog or by the owner.
pub fn Chore.needs(self) -> List<Qualification> {
  claim every it: Qualification { result.has(it) == (@duty.needs == it or @also_needs == it) }

  Qualification.all.filter(it => @duty.needs == it or @also_needs == it)
}

pub fn total_hours(chores: [Chore]) -> Hours { chores.sum(chore => chore.hours) }

// The chores that a title is ranked by: all but her own, and those that she sends outside.
pub fn for_hire(chores: [Chore]) -> List<Chore> {
  claim result == chores.filter(chore => chore.who != :me and chore.who != :outside)

  chores.filter(chore => chore.who is :undecided | :hire)
}

pub type ChoreList { pub readonly chores: List<Chore> }
  // No duty is on the list twice, whichever words it was found by.
  // allow(slow-guard): A list that passes has at most one chore for each of some sixty duties.
  claim every later in 0..@chores.size {
    every earlier in 0..later { @chores[earlier].duty != @chores[later].duty }
  }

pub ChoreList is Json

pub fn ChoreList.new() -> ChoreList { ChoreList { chores: [] } }

pub fn ChoreList.has(self, duty: Duty) -> Bool { @chores.any(chore => chore.duty == duty) }

pub fn ChoreList.find(self, duty: Duty) -> Chore? {
  @chores.first_where(chore => chore.duty == duty)
}

// Gives "2 chores, 10 hours a week", for instance.
pub fn ChoreList.summary(self) -> Text {
  "{@chores.size.with_noun("chore", "chores")}, {in_words(total_hours(@chores))} a week"
}

// Adds a chore, unless its duty is there already. Returns whether it did.
pub fn ChoreList.add(edit self, chore: Chore) -> ignorable Bool {
  claim result == every listed in old @chores { listed.duty != chore.duty }
  claim if result { @chores == old @chores + [chore] } else { identical(self, old self) }

  if @has(chore.duty) { return false }
  @chores.push(chore)
  true
}

pub fn ChoreList.remove(edit self, duty: Duty) {
  claim @chores == (old @chores).filter(chore => chore.duty != duty)

  @chores.retain(chore => chore.duty != duty)
}

pub fn ChoreList.set_hours(edit self, duty: Duty, hours: WeeklyHours) {
  claim @chores == (old @chores).map(it => if it.duty == duty { Chore { ..it, hours } } else { it })

  at = @chores.find_where(chore => chore.duty == duty) else return
  @chores[at].hours = hours
}

pub fn ChoreList.set_also_needs(edit self, duty: Duty, also_needs: Qualification?) {
  claim @chores
    == (old @chores).map(it => if it.duty == duty { Chore { ..it, also_needs } } else { it })

  at = @chores.find_where(chore => chore.duty == duty) else return
  @chores[at].also_needs = also_needs
}

pub fn ChoreList.set_who(edit self, duty: Duty, who: Who) {
  claim @chores == (old @chores).map(it => if it.duty == duty { Chore { ..it, who } } else { it })

  at = @chores.find_where(chore => chore.duty == duty) else return
  @chores[at].who = who
}
