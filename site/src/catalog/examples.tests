// How the page shows an example, and how her own list takes its place.
import test_tabs { css, open_tab }
import ../owner { add, paste_list, set_hours, start_over }
import ../screen { ListRow, best_fit, floors, listed, marked_example, rows, total, yearly_pay }

with test_tabs

test "the first visit shows an example, until the list is changed" {
  tab = open_tab("/")
  expect tab.is_visible("Gift shop") and total(tab) == "26 hours"
  tab.click("Remove Keep the books")
  expect not tab.is_visible("Gift shop") and total(tab) == "23 hours"
}

test "trying a search that the field suggests leaves none of the example's hours" {
  (words, hours) = each(("mop", "2 hours"), ("the till", "10 hours"), ("Instagram", "3 hours"))
  tab = open_tab("/")
  add(tab, words)
  expect total(tab) == hours and not tab.is_visible("Start my own list")
}

test "an example that's put back just as it was is an example again, and says so" {
  tab = open_tab("/")
  start_over(tab, "Café example")
  tab.click("Remove Run payroll")
  add(tab, "payroll")
  expect total(tab) == "29 hours" and tab.is_visible("“Run payroll” is in this example.")
  tab.click("Start my own list")
  expect listed(tab).is_empty()
}

test "a search for any chore of any example replaces it, and no row moves" {
  set_time_limit(2m)
  example = each(Example.all)
  tab = open_tab("/")
  tab.resize(each(340, 1280), 800)
  tab.click("Start over")
  tab.click("{example.label} example")
  height = tab.bounding_box(css(".notice")).height
  for chore in example.list().chores {
    tab.paste("Find a chore", chore.duty.label)
    tab.press("enter")
    expect listed(tab) == [chore.duty.label] and tab.has_text(css(".notice"), "cleared the example")
    expect tab.bounding_box(css(".notice")).height == height
    tab.click("Undo")
    expect tab.is_visible("Start my own list") and marked_example(tab) == example.label
  }
}

test "the first chore that's picked replaces the example, and the next joins it" {
  tab = open_tab("/")
  add(tab, "arrange flowers")
  add(tab, "water the plants")
  if each(false, true) { tab.reload() }
  expect rows(tab) == [
    ListRow { chore: "Arrange flowers", hours: "8" },
    ListRow { chore: "Care for plants", hours: "2" },
  ]
  expect best_fit(tab) == "Florist, 10 of 10 hours, $235 a week"
  expect yearly_pay(tab) == "$12,220"
}

test "picking a duty that the example has replaces it, at its usual hours, as one step" {
  tab = open_tab("/")
  tab.type("Find a chore", "mop")
  expect tab.texts(css(".suggestion strong"))[0] == floors and not tab.is_visible("On your list")
  expect marked_example(tab) == "Gift shop" and tab.is_disabled("Undo")
  tab.press("enter")
  expect rows(tab) == [ListRow { chore: floors, hours: "2" }]
    and best_fit(tab) == "Cleaner, 2 of 2 hours, $31 a week"
  expect tab.texts(css(".notice")) == ["Added “{floors}”, and cleared the example."]
  tab.click("Undo")
  expect total(tab) == "26 hours" and marked_example(tab) == "Gift shop"
  tab.click("Redo")
  expect rows(tab) == [ListRow { chore: floors, hours: "2" }]
}

test "an example that she chose is replaced as the first visit's is" {
  tab = open_tab("/")
  start_over(tab, "Café example")
  expect not tab.is_visible(css("dialog"))
  add(tab, "make coffee")
  add(tab, "wash the dishes")
  expect rows(tab) == [
    ListRow { chore: "Make coffee and drinks", hours: "10" },
    ListRow { chore: "Wash the dishes", hours: "4" },
  ]
  expect best_fit(tab) == "Barista, 14 of 14 hours, $238 a week"
}

test "an example that she has changed is her own, so a pick joins it" {
  tab = open_tab("/")
  start_over(tab, "Café example")
  set_hours(tab, "Make coffee and drinks", "15")
  add(tab, "take out the trash")
  expect listed(tab).size == 7 and total(tab) == "33 hours"
  expect best_fit(tab) == "Café Baker, 31 of 33 hours, $713 a week"
  expect tab.texts(css(".notice"))
    == ["Added “Take out the trash”, with a first guess of 1 hour a week."]
}

test "a pasted list replaces an untouched example, hours and all" {
  tab = open_tab("/")
  paste_list(tab, "till 8h")
  expect tab.has_text(css("dialog"), "These will replace the example.")
  tab.click("Add 1 chore")
  expect listed(tab) == ["Run the register"] and total(tab) == "8 hours"
}
