// Finds the single duty that pushes the owner toward a costlier job.
import ./chores { Chore, ChoreList, Who, for_hire }
import ./fit { Fit }
import ./money { Dollars, is_pay_for, pay_for }
import ./occupations { Occupation }
import ./ranking { Priority, best_fit }
import ./week { Week }

// With `chore` on the list the best fit is `costlier`, and without it the best fit is `cheaper`.
pub data CostlyDuty { chore: Chore, costlier: Fit, cheaper: Fit }

pub fn CostlyDuty.hourly_saving(self) -> Dollars {
  @costlier.occupation.pay.typical - @cheaper.occupation.pay.typical
}

// What the lower rate saves on the hours that the cheaper job would cover. It leaves out the
// chore's own hours, since someone still has to do those.
pub fn CostlyDuty.weekly_saving(self) -> Dollars {
  spec cents_less = @costlier.occupation.pay.typical.units - @cheaper.occupation.pay.typical.units
  claim is_pay_for(result, @cheaper.covered_hours, cents_less)

  pay_for(@cheaper.covered_hours, @hourly_saving())
}

// The saving that the page may promise. It's none if the cheaper job would cover more hours, since
// the week's pay then falls by less than that, or even rises.
pub fn CostlyDuty.promised_saving(self) -> Dollars? {
  claim (result is none) == (@cheaper.covered_hours > @costlier.covered_hours)
  claim if result is some(saving) { saving == @weekly_saving() }

  // She's never promised more than the week's pay falls by, give or take a cent of rounding.
  spec is_cheaper = 0 <= @cheaper.occupation.pay.typical < @costlier.occupation.pay.typical
  claim if is_cheaper and result is some(saving) {
    if @costlier.weekly_pay() returns before {
      if @cheaper.weekly_pay() returns after { 0 <= saving.units <= before.units - after.units + 1 }
    }
  }

  if @cheaper.covered_hours > @costlier.covered_hours { none } else { @weekly_saving() }
}

// The whole week with the cheaper job as her hire, and the costly chore sent to outside help.
pub fn CostlyDuty.week_with_help(self, catalog: [Occupation], list: ChoreList) -> Week {
  claim result.chores == with_who(list.chores, @chore, :outside)
  claim result.hire == Fit.of(@cheaper.occupation, for_hire(result.chores))

  var sent = copy list
  sent.set_who(@chore.duty, :outside)
  Week.of(catalog, sent.chores, @cheaper.occupation)
}

// Returns the duty that would save the most each week, among those that change the best fit to a
// cheaper job when they alone are taken off the list.
pub fn costly_duty(catalog: [Occupation], chores: [Chore], priority: Priority) -> CostlyDuty? {
  claim if result is some(found) {
    best_fit(catalog, chores, priority) == found.costlier
      and found.costlier.covered.has(found.chore)
      and best_fit(catalog, without(chores, found.chore), priority) == found.cheaper
      and found.cheaper.occupation.pay.typical < found.costlier.occupation.pay.typical
  }

  // No such duty is missed, and none would save more.
  claim if best_fit(catalog, chores, priority) is some(best) {
    every chore in best.covered {
      if if_dropped(catalog, chores, priority, best, chore) is some(other) {
        result is some(found) and found.weekly_saving() >= other.weekly_saving()
      }
    }
  }

  best = try best_fit(catalog, chores, priority)
  candidates = best.covered.filter_map(chore => if_dropped(catalog, chores, priority, best, chore))
  candidates.max_by(candidate => candidate.weekly_saving())
}

fn if_dropped(
  catalog: [Occupation],
  chores: [Chore],
  priority: Priority,
  best: Fit,
  chore: Chore,
) -> CostlyDuty? {
  claim (result is not none)
    == (best_fit(catalog, without(chores, chore), priority) is some(next)
      and next.occupation.pay.typical < best.occupation.pay.typical)
  claim if result is some(found) {
    found.chore == chore
      and found.costlier == best
      and best_fit(catalog, without(chores, chore), priority) == found.cheaper
  }

  cheaper = try best_fit(catalog, without(chores, chore), priority)
  if cheaper.occupation.pay.typical >= best.occupation.pay.typical { return none }
  CostlyDuty { chore, costlier: best, cheaper }
}

fn without(chores: [Chore], dropped: Chore) -> List<Chore> {
  claim every chore in chores { result.has(chore) == (chore.duty != dropped.duty) }

  // It's just what `ChoreList.remove` leaves, when she takes the chore off.
  claim result == chores.filter(chore => chore.duty != dropped.duty)

  chores.filter(chore => chore.duty != dropped.duty)
}

// This is what `ChoreList.set_who` leaves.
spec fn with_who(chores: [Chore], chore: Chore, who: Who) -> [Chore] {
  chores.map(it => if it.duty == chore.duty { Chore { ..it, who } } else { it })
}

// Whether she keeps the costly chore or sends it outside, the job that the note names comes first.
pub proof fn either_choice_gives_the_cheaper_job(
  catalog: [Occupation],
  before: ChoreList,
  after: ChoreList,
  priority: Priority,
  found: CostlyDuty,
  who: Who,
) {
  require costly_duty(catalog, for_hire(before.chores), priority) == found
  require who is :me | :outside and after.chores == with_who(before.chores, found.chore, who)
  claim best_fit(catalog, for_hire(after.chores), priority) == found.cheaper

  is_as_though_not_listed(before.chores, found.chore, who)
}

proof fn is_as_though_not_listed(chores: [Chore], chore: Chore, who: Who) {
  require who is :me | :outside
  claim with_who(chores, chore, who).filter(it => it.who != :me and it.who != :outside)
    == chores.filter(it => it.who != :me and it.who != :outside).filter(it => it.duty != chore.duty)

  if chores.size > 0 {
    is_as_though_not_listed(chores[..chores.size - 1], chore, who)
  }
}
