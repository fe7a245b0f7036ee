import test_tabs
import ../owner { list_in_minutes, open_pasted }
import ../screen { draft_lines, sum, weekly_cost, weekly_pay }

with test_tabs

test "the pay and the saved list come from her hours, and not from the minutes" {
  tab = open_pasted(list_in_minutes)
  tab.click("Give to my hire: Count the stock")
  expect sum(tab) == "17 h 41 min covered + 45 min elsewhere = 18 h 26 min a week"
  lines = draft_lines(tab)
  expect lines[0].starts_with("17 h 41 min a week,") and lines.has("Count the stock (41 min)")
  expect weekly_pay(tab) == "$291.89" and weekly_cost(tab) == "$306.89"
  tab.reload()
  expect tab.value("Hours a week: Count the stock") == "0.69"
}
