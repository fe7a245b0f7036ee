import test_tabs { css }
import ../owner { add, open_empty }
import ../screen { listed }

with test_tabs

test "a duty that was searched for is already ticked, and others can be ticked or unticked" {
  tab = open_empty()
  add(tab, "hoover")
  tab.click("Browse all duties")
  expect tab.count(css("dialog input")) == 58 and tab.is_checked("Sweep and mop the floors")
  tab.click("Wrap gifts")
  expect tab.is_visible("2 chores, 3 hours a week")
  tab.click("Sweep and mop the floors")
  tab.click("Done")
  expect listed(tab) == ["Wrap gifts"] and not tab.is_visible(css("dialog"))
}
