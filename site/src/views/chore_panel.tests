import test_tabs { BrowserTab, css, open_tab }
import ../owner { add, set_hours, start_over }
import ../screen { ListRow, best_fit, floors, listed, marked_example, rows, total, yearly_pay }

with test_tabs

fn open_florist() -> BrowserTab {
  tab = open_tab("/")
  add(tab, "arrange flowers")
  add(tab, "water the plants")
  tab
}

const florist_rows: List<ListRow> = [
  ListRow { chore: "Arrange flowers", hours: "8" },
  ListRow { chore: "Care for plants", hours: "2" },
]

test "the first chore that's picked replaces the example, and the next joins it" {
  tab = open_florist()
  if each(false, true) { tab.reload() }
  expect rows(tab) == florist_rows
  expect best_fit(tab) == "Florist, 10 of 10 hours, $235 a week"
  expect yearly_pay(tab) == "$12,220"
}

test "a duty that the example has replaces it too, at its usual hours, as one step" {
  tab = open_tab("/")
  tab.type("Find a chore", "mop")
  expect tab.texts(css(".suggestion strong"))[0] == floors and not tab.is_visible("On your list")
  expect marked_example(tab) == "Gift shop" and tab.is_disabled("Undo")
  tab.press("enter")
  expect rows(tab) == [ListRow { chore: floors, hours: "2" }]
    and best_fit(tab) == "Cleaner, 2 of 2 hours, $31 a week"
  expect tab.texts(css(".notice")) == ["Added “{floors}”, and cleared the example."]
  tab.click("Undo")
  expect total(tab) == "26 hours" and marked_example(tab) == "Gift shop"
  tab.click("Redo")
  expect rows(tab) == [ListRow { chore: floors, hours: "2" }]
}

test "none of an example's duties is ticked, and the first tick replaces it" {
  tab = open_tab("/")
  tab.click("Browse all duties")
  expect tab.count(css("dialog input:checked")) == 0 and tab.is_visible("0 chores, 0 hours a week")
  tab.click("Done")
  expect total(tab) == "26 hours" and marked_example(tab) == "Gift shop" and tab.is_disabled("Undo")
  tab.click("Browse all duties")
  tab.click("Run the register")
  tab.click("Wash the dishes")
  expect tab.count(css("dialog input:checked")) == 2 and tab.is_visible("2 chores, 14 hours a week")
  tab.click("Done")
  expect best_fit(tab) == "Counter Server, 14 of 14 hours, $217 a week"
}

test "an example that she chose is replaced as the first visit's is" {
  tab = open_tab("/")
  start_over(tab, "Café example")
  expect not tab.is_visible(css("dialog"))
  add(tab, "make coffee")
  add(tab, "wash the dishes")
  expect rows(tab) == [
    ListRow { chore: "Make coffee and drinks", hours: "10" },
    ListRow { chore: "Wash the dishes", hours: "4" },
  ]
  expect best_fit(tab) == "Barista, 14 of 14 hours, $238 a week"
}

test "an example that she has changed is her own, so a pick joins it" {
  tab = open_tab("/")
  start_over(tab, "Café example")
  set_hours(tab, "Make coffee and drinks", "15")
  add(tab, "take out the trash")
  expect listed(tab).size == 7 and total(tab) == "33 hours"
  expect best_fit(tab) == "Café Baker, 31 of 33 hours, $713 a week"
  expect tab.texts(css(".notice"))
    == ["Added “Take out the trash”, with a first guess of 1 hour a week."]
}

test "starting over asks first, and Escape or the safe answer leaves the list and Undo" {
  tab = open_florist()
  start_over(tab, "Café example")
  expect rows(tab) == florist_rows
  expect tab.has_text(css("dialog"), "your 2 chores, 10 hours a week")
  tab.press("escape")
  expect rows(tab) == florist_rows and tab.is_focused("Start over")
  start_over(tab, "An empty list")
  expect tab.is_focused("Keep my list")
  tab.click("Keep my list")
  expect rows(tab) == florist_rows and tab.is_focused("Start over")
  tab.click("Undo")
  expect rows(tab) == [ListRow { chore: "Arrange flowers", hours: "8" }]
}

test "agreeing to start over replaces the list, and can be undone" {
  tab = open_florist()
  start_over(tab, "Café example")
  tab.click("Replace my list")
  expect total(tab) == "29 hours" and marked_example(tab) == "Café"
  tab.click("Undo")
  expect rows(tab) == florist_rows
  start_over(tab, "An empty list")
  tab.click("Replace my list")
  expect listed(tab).is_empty() and tab.is_focused("Find a chore")
}

test "nothing is asked before an example or an empty list is replaced" {
  tab = open_tab("/")
  tab.click("Start my own list")
  expect not tab.is_visible(css("dialog")) and listed(tab).is_empty()
  start_over(tab, "Flower shop example")
  expect not tab.is_visible(css("dialog")) and total(tab) == "24.5 hours"
}

test "choosing an example and then reloading doesn't lose her list" {
  tab = open_florist()
  start_over(tab, "Café example")
  tab.reload()
  expect rows(tab) == florist_rows
}
