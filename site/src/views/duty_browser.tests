import test_tabs { css, open_tab }
import ../owner { add, open_empty }
import ../screen { best_fit, listed, marked_example, total }

with test_tabs

test "a duty that was searched for is already ticked, and others can be ticked or unticked" {
  tab = open_empty()
  add(tab, "hoover")
  tab.click("Browse all duties")
  expect tab.count(css("dialog input")) == 58 and tab.is_checked("Sweep and mop the floors")
  tab.click("Wrap gifts")
  expect tab.is_visible("2 chores, 3 hours a week")
  tab.click("Sweep and mop the floors")
  tab.click("Done")
  expect listed(tab) == ["Wrap gifts"] and not tab.is_visible(css("dialog"))
}

test "none of an example's duties is ticked, and the first tick replaces it" {
  tab = open_tab("/")
  tab.click("Browse all duties")
  expect tab.count(css("dialog input:checked")) == 0 and tab.is_visible("0 chores, 0 hours a week")
  tab.click("Done")
  expect total(tab) == "26 hours" and marked_example(tab) == "Gift shop" and tab.is_disabled("Undo")
  tab.click("Browse all duties")
  tab.click("Run the register")
  tab.click("Wash the dishes")
  expect tab.count(css("dialog input:checked")) == 2 and tab.is_visible("2 chores, 14 hours a week")
  tab.click("Done")
  expect best_fit(tab) == "Counter Server, 14 of 14 hours, $217 a week"
}
