import test_tabs { css, open_tab }
import ../owner { add, open_empty }

with test_tabs

test "the four best jobs are compared by chore, and by their totals" {
  tab = open_tab("/")
  tab.click("Compare side by side")
  expect tab.texts(css("thead th"))
    == ["Chore", "Shop Administrator", "Shop Assistant", "Keyholder", "Wine Shop Associate"]

  rows = tab.texts(css(".cell")).chunks(4).map(cells => cells.join(" | "))
  expect rows == [
    "10 h | 10 h | 10 h | 10 h",
    "4 h | 4 h | 4 h | 4 h",
    "3 h | 3 h | 3 h | 3 h",
    "3 h | 3 h | 3 h | Not their work",
    "3 h | Not qualified | Not qualified | Not qualified",
    "Not their work | 1 h | 1 h | Not their work",
    "Not their work | Not their work | Not their work | Not their work",
    "23 h | 21 h | 21 h | 17 h",
    "3 h | 5 h | 5 h | 9 h",
    "60% | 70% | 50% | 52%",
    "$24 | $16.50 | $19.50 | $19",
    "$552 | $346.50 | $409.50 | $323",
  ]
}

test "one job alone has nothing to be compared with" {
  tab = open_empty()
  add(tab, "taxes")
  expect not tab.is_visible("Compare side by side")
  add(tab, "payroll")
  expect tab.is_visible("Compare side by side")
}
