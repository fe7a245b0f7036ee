// Who could take the chores that a job leaves uncovered.
import ./chores { Chore, total_hours }
import ./fit { Fit, can_take }
import ./occupations { Occupation }
import ./ranking { best_fit }

// Each helper takes its `covered` chores. `unpriced` has those that no helper is qualified for.
pub data Elsewhere { helpers: List<Fit>, unpriced: List<Chore> }

// Picks the occupation that covers the most hours, and repeats that with what's left, so that the
// owner has few people to find.
pub fn place_elsewhere(catalog: [Occupation], chores: [Chore]) -> Elsewhere {
  claim result.helpers.sum(helper => helper.covered_hours) + total_hours(result.unpriced)
    == total_hours(chores)
  claim terminates

  // Each chore is in exactly one place, and nothing else is.
  claim is_permutation(result.helpers.flat_map(helper => helper.covered) + result.unpriced, chores)

  // She's never told that nobody can do a chore when someone can.
  claim every chore in result.unpriced {
    every occupation in catalog { not can_take(occupation, chore) }
  }

  // Nor is she sent to someone who can't do it, who has nothing to do, or whom she already has.
  claim every helper in result.helpers { is_of_use(helper, catalog) }
  claim every later in 0..result.helpers.size {
    every earlier in 0..later {
      result.helpers[earlier].occupation != result.helpers[later].occupation
    }
  }

  var helpers = List<Fit>(), unpriced: List<Chore> = chores
  loop {
    invariant helpers.sum(helper => helper.covered_hours) + total_hours(unpriced)
      == total_hours(chores)
    invariant is_permutation(helpers.flat_map(helper => helper.covered) + unpriced, chores)
    invariant every helper in helpers {
      every chore in unpriced { not can_take(helper.occupation, chore) }
    }

    invariant every later in 0..helpers.size {
      every earlier in 0..later { helpers[earlier].occupation != helpers[later].occupation }
    }

    decreases unpriced.size

    helper = best_fit(catalog, unpriced, :hours, role: :helper) else break
    prove can_take(helper.occupation, helper.covered[0]) and unpriced.has(helper.covered[0])
    unpriced = helper.uncovered
    helpers.push(helper)
  }

  Elsewhere { helpers, unpriced }
}

spec fn is_of_use(helper: Fit, catalog: [Occupation]) -> Bool {
  catalog.has(helper.occupation)
    and not helper.covered.is_empty()
    and every chore in helper.covered { can_take(helper.occupation, chore) }
}
