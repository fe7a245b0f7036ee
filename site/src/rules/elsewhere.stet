// Who could take the chores that a job leaves uncovered.
import ./chores { Chore, total_hours }
import ./fit { Fit }
import ./occupations { Occupation }
import ./ranking { best_fit }

// Each helper takes its `covered` chores. `unplaced` has those that no occupation covers.
pub data Elsewhere { helpers: List<Fit>, unplaced: List<Chore> }

// Picks the occupation that covers the most hours, and repeats that with what's left, so that the
// owner has few people to find.
pub fn place_elsewhere(catalog: [Occupation], chores: [Chore]) -> Elsewhere {
  claim result.helpers.sum(helper => helper.covered_hours) + total_hours(result.unplaced)
    == total_hours(chores)

  var helpers = List<Fit>(), unplaced: List<Chore> = chores
  loop {
    invariant helpers.sum(helper => helper.covered_hours) + total_hours(unplaced)
      == total_hours(chores)

    helper = best_fit(catalog, unplaced, :hours) else break
    unplaced = helper.uncovered
    helpers.push(helper)
  }

  Elsewhere { helpers, unplaced }
}
