// Where every hour of the owner's list goes with one title as her hire, and what that costs.
import ./chores { Chore, for_hire, total_hours }
import ./elsewhere { place_elsewhere }
import ./fit { Fit, can_take, is_qualified }
import ./money { Dollars }
import ./occupations { Occupation }

// The page draws the whole week from one of these, so the claims hold wherever it's shown.
pub type Week {
  pub readonly chores: List<Chore>,
  // This is none when there's no title to show.
  pub readonly hire: Fit?,
  pub readonly helpers: List<Fit>,
  // The leftover chores that no helper is qualified for.
  pub readonly unpriced: List<Chore>,
  pub readonly yours: List<Chore>,
}
  // Each chore is in exactly one place: with the hire, one helper, nobody or the owner.
  claim is_permutation(
    covered_by(@hire) + (@helpers.flat_map(helper => helper.covered) + @unpriced) + @yours,
    @chores,
  )
  claim total_hours(covered_by(@hire))
      + @helpers.sum(helper => helper.covered_hours)
      + total_hours(@unpriced)
      + total_hours(@yours)
    == total_hours(@chores)
  // She has the chores that she keeps, and is never left with another.
  claim @yours == @chores.filter(chore => chore.who == :me)
  // Nobody is paid for a chore that she keeps, and her hire isn't for one that she sends outside.
  claim every chore in covered_by(@hire) { chore.who != :me and chore.who != :outside }
  claim every helper in @helpers {
    every chore in helper.covered { chore.who != :me }
  }
  // No choice gets round a qualification, or takes a helper outside their usual work.
  claim if @hire is some(hire) {
    every chore in hire.covered { is_qualified(hire.occupation, chore) }
  }
  claim every helper in @helpers {
    every chore in helper.covered { can_take(helper.occupation, chore) }
  }

// This is written apart from `Week.covered`, so that a slip there can't also weaken the claims.
spec fn covered_by(hire: Fit?) -> [Chore] {
  if hire is some(fit) { fit.covered } else { [] }
}

pub fn Week.of(catalog: [Occupation], chores: [Chore], title: read Occupation?) -> Week {
  claim result.chores == chores

  // The hire is just as the ranking has them.
  claim if title is some(it) {
    result.hire == Fit.of(it, for_hire(chores))
  } else {
    result.hire is none
  }

  // No hours are left out of the cost when some helper could take them.
  claim every chore in result.unpriced {
    every occupation in catalog { not can_take(occupation, chore) }
  }

  leftovers = chores.filter(chore => chore.who != :me and not is_hired_for(title, chore))
  placed = place_elsewhere(catalog, leftovers)
  hire: Fit? = if title is some(it) { Fit.of(it, for_hire(chores)) } else { none }
  yours = chores.filter(chore => chore.who == :me)
  proof splits_three_ways(title, chores)
  prove covered_by(hire) == chores
    .filter(it => it.who != :me and it.who != :outside)
    .filter(it => is_hired_for(title, it))
  prove every chore in placed.helpers.flat_map(helper => helper.covered) { leftovers.has(chore) }
  prove every helper in placed.helpers {
    every chore in helper.covered { placed.helpers.flat_map(it => it.covered).has(chore) }
  }

  Week { chores, hire, helpers: placed.helpers, unpriced: placed.unpriced, yours }
}

// The hire's chores, the leftovers and her own make up the list.
proof fn splits_three_ways(title: Occupation?, chores: [Chore]) {
  spec hired =
    chores.filter(it => it.who != :me and it.who != :outside).filter(it => is_hired_for(title, it))
  spec leftovers = chores.filter(it => it.who != :me and not is_hired_for(title, it))
  spec yours = chores.filter(it => it.who == :me)
  claim is_permutation(hired + leftovers + yours, chores)
  claim hired.sum(it => it.hours) + leftovers.sum(it => it.hours) + yours.sum(it => it.hours)
    == chores.sum(it => it.hours)

  if chores.size > 0 { splits_three_ways(title, chores[..chores.size - 1]) }
}

fn is_hired_for(title: read Occupation?, chore: Chore) -> Bool {
  title is some(it) and it.covers(chore)
}

// The week has three parts: these chores, those that belong `elsewhere`, and `yours`.
pub fn Week.covered(self) -> [Chore] {
  claim result == covered_by(@hire)

  if @hire is some(fit) { fit.covered } else { [] }
}

// Returns each helper's chores in turn, and then the unpriced ones.
pub fn Week.elsewhere(self) -> List<Chore> {
  // The three parts have every chore, and so every hour.
  claim is_permutation(@covered() + result + @yours, @chores)
  claim total_hours(@covered()) + total_hours(result) + total_hours(@yours) == total_hours(@chores)

  @helpers.flat_map(helper => helper.covered) + @unpriced
}

pub fn Week.cost(self) -> Dollars {
  spec hire_cents = if @hire is some(hire) { hire.weekly_pay().units } else { 0 }
  claim result.units == hire_cents + @helpers.sum(helper => helper.weekly_pay().units)

  (@hire?.weekly_pay() else 0) + @helpers.sum(helper => helper.weekly_pay())
}

pub fn Week.yearly_cost(self) -> Dollars {
  claim result.units == 52 * @cost().units

  @cost() * 52
}
