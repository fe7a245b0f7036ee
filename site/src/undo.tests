// Undo and Redo, over several changes.
import test_tabs
import ./owner { add, open_empty, open_with_saved }
import ./screen { floors, listed, total }

with test_tabs

test "starting over can be undone and redone, and a repeated duty isn't a step" {
  tab = open_empty()
  add(tab, "mop")
  add(tab, "sweep")
  tab.click("Start over")
  tab.click("Café example")
  tab.click("Replace my list")
  tab.click("Undo")
  expect listed(tab) == [floors]
  tab.click("Undo")
  expect listed(tab).is_empty()
  tab.click("Redo")
  tab.click("Redo")
  expect total(tab) == "29 hours" and tab.is_disabled("Redo")
}

test "the last 200 changes can be undone" {
  set_time_limit(2m)
  tab = open_with_saved([`{"duty":"wiring","hours":60}`])
  for _ in 0..101 { tab.click("Fewer hours: Do electrical work") }
  for _ in 0..100 { tab.click("More hours: Do electrical work") }
  for _ in 0..200 { tab.click("Undo") }
  expect total(tab) == "59.5 hours" and tab.is_disabled("Undo")
}
