// How well one occupation fits a list of chores.
import ../catalog/duties { Duty }
import ./chores { Chore, total_hours }
import ./hours { Hours }
import ./money { Dollars, is_pay_for, pay_for }
import ./occupations { Occupation, Role, Share }

// The page draws its figures from a Fit, so these claims hold wherever one is shown.
pub type Fit {
  pub readonly occupation: Occupation,
  pub readonly covered: List<Chore>,
  pub readonly uncovered: List<Chore>,
  pub readonly entered_hours: Hours,
  pub readonly covered_hours: Hours,
  pub readonly uncovered_hours: Hours,
  // How much of the occupation's usual work is among the chores that it covers.
  pub readonly offered_percent: Int,
}
  claim @covered_hours + @uncovered_hours == @entered_hours
  claim @covered_hours == @covered.sum(chore => chore.hours)
  claim @uncovered_hours == @uncovered.sum(chore => chore.hours)
  // Nobody is given a chore that they aren't qualified for.
  claim every chore in @covered { is_qualified(@occupation, chore) }
  // A share of the usual week counts once if a covered chore has its duty, and otherwise not at
  // all.
  claim @offered_percent == @occupation.usual_work.sum(share => percent_offered(share, @covered))
  // The owner is never told that she'd offer more than the whole job, or any of one that's no help.
  claim 0 <= @offered_percent <= @occupation.usual_work.sum(share => Int(share.percent))
  claim if @covered.is_empty() { @offered_percent == 0 }

spec fn percent_offered(share: Share, covered: [Chore]) -> Int {
  if any chore in covered { chore.duty == share.duty } { Int(share.percent) } else { 0 }
}

// This is written apart from `Occupation.covers`, so that a slip there can't also weaken the claim.
pub spec fn is_qualified(occupation: Occupation, chore: Chore) -> Bool {
  (if chore.duty.needs is some(needed) { occupation.qualifications.has(needed) })
    and (if chore.also_needs is some(needed) { occupation.qualifications.has(needed) })
}

pub spec fn can_take(occupation: Occupation, chore: Chore) -> Bool {
  is_qualified(occupation, chore)
    and any share in occupation.usual_work { share.duty == chore.duty }
}

// A helper is asked about every leftover chore, but the hire not about hers or the outside ones.
pub spec fn is_open_to(role: Role, chore: Chore) -> Bool {
  role == :helper or chore.who != :me and chore.who != :outside
}

pub fn Fit.of(occupation: Occupation, chores: [Chore], role: Role = :hire) -> Fit {
  claim result.occupation == occupation
  claim result.covered == chores.filter(chore => occupation.covers(chore, role: role))
  claim result.uncovered == chores.filter(chore => not occupation.covers(chore, role: role))

  claim result.entered_hours == chores.sum(chore => chore.hours)

  // No job is credited with a chore that it doesn't do, unless she gave that to her hire.
  claim every chore in result.covered {
    role == :hire and chore.who == :hire
      or any share in occupation.usual_work { share.duty == chore.duty }
  }

  // Her hire never gets a chore that she keeps or sends outside.
  claim every chore in result.covered { is_open_to(role, chore) }

  // Nothing is turned away without a reason.
  claim every chore in result.uncovered {
    not is_qualified(occupation, chore)
      or not is_open_to(role, chore)
      or every share in occupation.usual_work { share.duty != chore.duty }
  }

  // What she gives to her hire is turned away only for want of a qualification.
  claim every chore in result.uncovered {
    if role == :hire and chore.who == :hire { not is_qualified(occupation, chore) }
  }

  covered = chores.filter(chore => occupation.covers(chore, role: role))
  uncovered = chores.filter(chore => not occupation.covers(chore, role: role))
  Fit {
    occupation,
    entered_hours: total_hours(chores),
    covered_hours: total_hours(covered),
    uncovered_hours: total_hours(uncovered),
    offered_percent: offered_percent(occupation, covered),
    covered,
    uncovered,
  }
}

fn offered_percent(occupation: Occupation, covered: [Chore]) -> Int {
  offered = occupation.usual_work.filter(share => covered.any(chore => chore.duty == share.duty))
  offered.sum(share => Int(share.percent))
}

pub fn Fit.offers(self, duty: Duty) -> Bool { @covered.any(chore => chore.duty == duty) }

// Whether it covers something that isn't an extra.
pub fn Fit.has_usual_work(self) -> Bool {
  claim result == any chore in @covered { can_take(@occupation, chore) }

  @covered.any(chore => @occupation.does(chore.duty))
}

// Typical pay for the covered hours, to the nearest cent.
pub fn Fit.weekly_pay(self) -> Dollars {
  claim is_pay_for(result, @covered_hours, @occupation.pay.typical.units)

  // The owner isn't quoted a wage for no work, or a wage below nothing.
  claim if @covered.is_empty() { result == 0 }
  claim if @occupation.pay.typical >= 0 { result >= 0 }

  pay_for(@covered_hours, @occupation.pay.typical)
}

pub fn Fit.yearly_pay(self) -> Dollars {
  claim result.units == 52 * @weekly_pay().units

  @weekly_pay() * 52
}
