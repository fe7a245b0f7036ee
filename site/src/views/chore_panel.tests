import test_tabs { BrowserTab, css, open_tab }
import ../owner { add, start_over }
import ../screen { ListRow, listed, marked_example, rows, total }

with test_tabs

fn open_florist() -> BrowserTab {
  tab = open_tab("/")
  add(tab, "arrange flowers")
  add(tab, "water the plants")
  tab
}

const florist_rows: List<ListRow> = [
  ListRow { chore: "Arrange flowers", hours: "8" },
  ListRow { chore: "Care for plants", hours: "2" },
]

test "starting over asks first, and Escape or the safe answer leaves the list and Undo" {
  tab = open_florist()
  start_over(tab, "Café example")
  expect rows(tab) == florist_rows
  expect tab.has_text(css("dialog"), "your 2 chores, 10 hours a week")
  tab.press("escape")
  expect rows(tab) == florist_rows and tab.is_focused("Start over")
  start_over(tab, "An empty list")
  expect tab.is_focused("Keep my list")
  tab.click("Keep my list")
  expect rows(tab) == florist_rows and tab.is_focused("Start over")
  tab.click("Undo")
  expect rows(tab) == [ListRow { chore: "Arrange flowers", hours: "8" }]
}

test "agreeing to start over replaces the list, and can be undone" {
  tab = open_florist()
  start_over(tab, "Café example")
  tab.click("Replace my list")
  expect total(tab) == "29 hours" and marked_example(tab) == "Café"
  tab.click("Undo")
  expect rows(tab) == florist_rows
  start_over(tab, "An empty list")
  tab.click("Replace my list")
  expect listed(tab).is_empty() and tab.is_focused("Find a chore")
}

test "nothing is asked before an example or an empty list is replaced" {
  tab = open_tab("/")
  tab.click("Start my own list")
  expect not tab.is_visible(css("dialog")) and listed(tab).is_empty()
  start_over(tab, "Flower shop example")
  expect not tab.is_visible(css("dialog")) and total(tab) == "24.5 hours"
}

test "choosing an example and then reloading doesn't lose her list" {
  tab = open_florist()
  start_over(tab, "Café example")
  tab.reload()
  expect rows(tab) == florist_rows
}
