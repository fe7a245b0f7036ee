// The page as a whole. A test of one part goes beside that part's file, and README.md says where
// the others go.
import test_tabs { open_tab }
import ./screen { hours_add_up, listed }

with test_tabs

test "whatever is clicked or typed, the hours add up and no chore is listed twice" {
  set_time_limit(3m)
  tab = open_tab("/")
  for _ in 0..40 {
    tab.run_random_steps(3)
    expect hours_add_up(tab) and Set.of(listed(tab)).size == listed(tab).size
  }
}
