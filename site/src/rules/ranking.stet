// Which occupations suit a list of chores, from best to worst.
import json { Json }
import ./chores { Chore, total_hours }
import ./fit { Fit, can_take, is_open_to }
import ./hours { Hours }
import ./money { Dollars }
import ./occupations { Occupation, Role }

// What the owner cares about most, as the weight that each of the two measures gets.
pub table Priority | label: Str   | hours_weight: Int | work_weight: Int {
  balanced         | "Overall"    | 2                 | 1
  hours            | "Hours"      | 1                 | 0
  usual_work       | "Usual work" | 0                 | 1
}

pub Priority is Json

// Weighs the percentage of hours covered against the percentage of usual work offered. Both are
// multiplied by the hours entered, so that nothing has to be divided or rounded.
fn score(fit: Fit, priority: Priority) -> Int {
  priority.hours_weight * 100 * fit.covered_hours.units
    + priority.work_weight * fit.offered_percent * fit.entered_hours.units
}

// The smallest key comes first. A tie goes to more hours, then more usual work, then lower pay.
pub fn rank_key(fit: Fit, priority: Priority) -> (Int, Hours, Int, Dollars) {
  (-score(fit, priority), -fit.covered_hours, -fit.offered_percent, fit.occupation.pay.typical)
}

// Returns the fit of every occupation that covers at least one of the chores as its usual work.
pub fn rank(
  catalog: [Occupation],
  chores: [Chore],
  priority: Priority,
  role: Role = :hire,
) -> List<Fit> {
  claim is_permutation(
    result,
    catalog.map(it => Fit.of(it, chores, role: role)).filter(fit => fit.has_usual_work()),
  )
  claim every fit in result { fit.entered_hours == total_hours(chores) }
  claim every later in 0..result.size {
    every earlier in 0..later {
      rank_key(result[earlier], priority) <= rank_key(result[later], priority)
    }
  }

  // The bars are weighed as the page says that they are.
  claim every later in 0..result.size {
    every earlier in 0..later { may_come_before(result[earlier], result[later], priority) }
  }

  // The owner is never steered past a job that's plainly better, whatever her priority is.
  claim every later in 0..result.size {
    every earlier in 0..later { not is_plainly_better(result[later], result[earlier]) }
  }

  var fits = catalog.map(it => Fit.of(it, chores, role: role)).filter(fit => fit.has_usual_work())
  prove every fit in fits { fit.entered_hours == total_hours(chores) }
  prove every fit in fits { not fit.covered.is_empty() }
  fits.sort_by(fit => rank_key(fit, priority))
  prove every fit in fits {
    fit.entered_hours == total_hours(chores) and fit.entered_hours > 0
  }

  prove every later in 0..fits.size {
    every earlier in 0..later { may_come_before(fits[earlier], fits[later], priority) }
  } by {
    key_keeps_the_order(fits[earlier], fits[later], priority)
  }

  fits
}

// This is written apart from `rank_key` and the table of weights, so that a slip in those can't
// also change the claim. Ties go to hours, then usual work, then lower pay.
spec fn may_come_before(fit: Fit, other: Fit, priority: Priority) -> Bool {
  more_hours = fit.covered_hours.units - other.covered_hours.units
  more_work = fit.offered_percent - other.offered_percent
  lead = match priority {
    // It's twice the lead in percent of hours, plus the lead in usual work, times the hours
    // entered.
    :balanced => 2 * 100 * more_hours + more_work * fit.entered_hours.units
    :hours => more_hours
    :usual_work => more_work
  }

  if lead != 0 { return lead > 0 }
  if more_hours != 0 { return more_hours > 0 }
  if more_work != 0 { return more_work > 0 }
  fit.occupation.pay.typical <= other.occupation.pay.typical
}

proof fn key_keeps_the_order(fit: Fit, other: Fit, priority: Priority) {
  require fit.entered_hours == other.entered_hours and fit.entered_hours > 0
  require rank_key(fit, priority) <= rank_key(other, priority)
  claim may_come_before(fit, other, priority)
}

// Whether `fit` is ahead of `other` on one measure and not behind on the other, or is level on both
// and costs less.
spec fn is_plainly_better(fit: Fit, other: Fit) -> Bool {
  fit.covered_hours >= other.covered_hours
    and fit.offered_percent >= other.offered_percent
    and (fit.covered_hours > other.covered_hours
      or fit.offered_percent > other.offered_percent
      or fit.occupation.pay.typical < other.occupation.pay.typical)
}

pub fn best_fit(
  catalog: [Occupation],
  chores: [Chore],
  priority: Priority,
  role: Role = :hire,
) -> Fit? {
  claim (result is none) == rank(catalog, chores, priority, role: role).is_empty()

  claim if result is none {
    every occupation in catalog {
      every chore in chores {
        not (is_open_to(role, chore) and can_take(occupation, chore))
      }
    }
  }

  claim if result is some(best) {
    catalog.has(best.occupation)
      and best == Fit.of(best.occupation, chores, role: role)
      and not best.covered.is_empty()
      and best.has_usual_work()
  }

  // It's the job that the page puts first, even in a dead heat.
  claim if result is some(best) { best == rank(catalog, chores, priority, role: role)[0] }
  claim if result is some(best) {
    every other in rank(catalog, chores, priority, role: role) {
      rank_key(best, priority) <= rank_key(other, priority)
    }
  }

  rank(catalog, chores, priority, role: role).first()
}
