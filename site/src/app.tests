// The page as a whole. A test of one part goes beside that part's file, and README.md says where
// the others go.
import test_tabs { css, open_tab }
import ./owner { paste_list }
import ./screen { costly_chore, helpers, hire, hours_add_up, listed, ranked, review, weekly_cost }

with test_tabs

test "README.md's example goes from a list of chores to a copied ad" {
  tab = open_tab("/")
  paste_list(tab, """
    work the till 12h
    stock the shelves 3h 20m
    mop 20 min a day
    do the books 2h
    Instagram
    """)
  expect review(tab)[2] == "1.67 hours a week" and review(tab)[4] == "3 hours a week, as a guess"
  tab.click("Add 5 chores")
  expect ranked(tab)[0] == "Shop Administrator" and tab.texts(css(".rate"))[0] == "$24/h"
  expect costly_chore(tab)[0] == "Keep the books"
  tab.click("Get outside help")
  expect hire(tab) == "Shop Assistant, $280.50 for 17 hours" and weekly_cost(tab) == "$396.50"
  expect helpers(tab) == ["→ Social Media Assistant for $60 a week", "→ Bookkeeper for $56 a week"]
  tab.click("Draft duty list")
  tab.type("Your shop's name", "Bramble")
  tab.click("Copy")
  expect tab.copied() == """
    Shop Assistant wanted at Bramble
    17 hours a week, at $15 to $19 an hour

    What you'll do each week
    - Run the register (12 hours)
    - Stock the shelves (3 h 20 min)
    - Sweep and mop the floors (1 h 40 min)

    Not part of this job
    - Help customers choose

    """
}

test "whatever is clicked or typed, the hours add up and no chore is listed twice" {
  set_time_limit(3m)
  tab = open_tab("/")
  for _ in 0..40 {
    tab.run_random_steps(3)
    expect hours_add_up(tab) and Set.of(listed(tab)).size == listed(tab).size
  }
}
