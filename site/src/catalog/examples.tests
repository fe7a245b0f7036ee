// How the page shows an example, and how her own list takes its place.
import test_tabs { css, open_tab }
import ../owner { add, start_over }
import ../screen { listed, marked_example, total }

with test_tabs

test "the first visit shows an example, until the list is changed" {
  tab = open_tab("/")
  expect tab.is_visible("Gift shop") and total(tab) == "26 hours"
  tab.click("Remove Keep the books")
  expect not tab.is_visible("Gift shop") and total(tab) == "23 hours"
}

test "trying a search that the field suggests leaves none of the example's hours" {
  (words, hours) = each(("mop", "2 hours"), ("the till", "10 hours"), ("Instagram", "3 hours"))
  tab = open_tab("/")
  add(tab, words)
  expect total(tab) == hours and not tab.is_visible("Start my own list")
}

test "an example that's put back just as it was is an example again, and says so" {
  tab = open_tab("/")
  start_over(tab, "Café example")
  tab.click("Remove Run payroll")
  add(tab, "payroll")
  expect total(tab) == "29 hours" and tab.is_visible("“Run payroll” is in this example.")
  tab.click("Start my own list")
  expect listed(tab).is_empty()
}

test "a search for any chore of any example replaces it, and no row moves" {
  set_time_limit(2m)
  example = each(Example.all)
  tab = open_tab("/")
  tab.resize(each(340, 1280), 800)
  tab.click("Start over")
  tab.click("{example.label} example")
  height = tab.bounding_box(css(".notice")).height
  for chore in example.list().chores {
    tab.paste("Find a chore", chore.duty.label)
    tab.press("enter")
    expect listed(tab) == [chore.duty.label] and tab.has_text(css(".notice"), "cleared the example")
    expect tab.bounding_box(css(".notice")).height == height
    tab.click("Undo")
    expect tab.is_visible("Start my own list") and marked_example(tab) == example.label
  }
}
