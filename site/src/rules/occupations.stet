// What an occupation is, and the one rule for whether it covers a chore.
import ../catalog/duties { Duty, Qualification }
import ./chores { Chore }
import ./money { Dollars }

// Sample pay for an hour.
pub data Pay { low: Dollars, typical: Dollars, high: Dollars }

// A duty, and the percentage of an occupation's usual week that goes to it.
pub data Share { duty: Duty, percent: u8 }

pub data Occupation {
  title: Text,
  summary: Text,
  pay: Pay,
  qualifications: List<Qualification>,
  usual_work: List<Share>,
}

// An occupation is either the one that the owner hires, or a helper with what that leaves over.
pub type Role = hire | helper

pub fn Occupation.does(self, duty: Duty) -> Bool { @usual_work.any(share => share.duty == duty) }

pub fn Occupation.has(self, needed: Qualification?) -> Bool {
  qualification = needed else return true
  @qualifications.has(qualification)
}

// An occupation covers a chore that's part of its usual work, if it has every qualification that
// the chore is marked with. The owner can give her hire more than that work, or less.
pub fn Occupation.covers(self, chore: Chore, role: Role = :hire) -> Bool {
  is_their_work = match (role, chore.who) {
    (:helper, _) | (:hire, :undecided) => @does(chore.duty)
    (:hire, :hire) => true
    (:hire, :outside | :me) => false
  }

  is_their_work and @has(chore.duty.needs) and @has(chore.also_needs)
}

// Returns the qualifications that the chore calls for and this occupation doesn't have.
pub fn Occupation.lacks(self, chore: Chore) -> List<Qualification> {
  claim every it: Qualification {
    result.has(it)
      == ((chore.duty.needs == it or chore.also_needs == it) and not @qualifications.has(it))
  }

  chore.needs().filter(needed => not @qualifications.has(needed))
}
