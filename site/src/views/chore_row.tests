import test_tabs { css, open_tab }
import ../owner { add, open_empty, paste_list, set_hours, set_who }
import ../screen { doers, floors, marked_example, sum, total, undecided }

with test_tabs

test "each row offers the four choices, and starts by letting the page decide" {
  tab = open_tab("/")
  expect doers(tab) == List.filled(7, Text(undecided))
  tab.click("Who does it: {floors}")
  expect tab.texts(css("[role=option]")) == [undecided, "My hire", "Outside help", "Me"]
}

test "a choice makes an example her own list, and is one step to undo" {
  choice = each("My hire", "Outside help", "Me")
  tab = open_tab("/")
  set_who(tab, floors, choice)
  expect doers(tab)[5] == choice and marked_example(tab) == ""
  tab.click("Undo")
  expect doers(tab)[5] == undecided and marked_example(tab) == "Gift shop"
  expect tab.is_disabled("Undo")
  tab.click("Redo")
  add(tab, "phone")
  expect doers(tab)[5..] == [choice, undecided, undecided]
}

test "picking the choice that a chore already has changes nothing" {
  tab = open_tab("/")
  set_who(tab, floors, undecided)
  expect marked_example(tab) == "Gift shop" and tab.is_disabled("Undo")
}

test "a choice stays through new hours, a qualification, a search, a paste and a reload" {
  tab = open_empty()
  add(tab, "mop")
  set_who(tab, floors, "Me")
  set_hours(tab, floors, "5")
  tab.click("Qualification: {floors}")
  tab.click("First aid certificate")
  add(tab, "hoover")
  paste_list(tab, "sweep 9h\ntill 4h")
  tab.click("Add 1 chore")
  tab.reload()
  expect doers(tab) == ["Me", undecided]
  expect sum(tab) == "4 covered + 0 elsewhere + 5 yours = 9 hours a week"
}

test "hours that can't be used are explained, and the old ones stay" {
  tab = open_empty()
  add(tab, "mop")
  for entry in ["", "0", "-2", "60.01", "1,200", "lots"] {
    set_hours(tab, floors, entry)
    expect tab.has_text(css(".problem"), "Enter hours from 0.01 to 60")
    expect tab.value("Hours a week: {floors}") == "2" and total(tab) == "2 hours"
  }

  set_hours(tab, floors, "60")
  expect not tab.is_visible(css(".problem")) and tab.is_disabled("More hours: {floors}")
  set_hours(tab, floors, "0.5")
  expect tab.is_disabled("Fewer hours: {floors}")
}

test "the owner can ask for a qualification, but can't waive the catalog's" {
  tab = open_empty()
  add(tab, "drive the van")
  tab.click("Qualification: Deliver to customers")
  tab.click("And a food handler's card")
  expect tab.texts(css(".needs")) == ["Needs a food handler's card", "Needs a driver's license"]
  tab.click("Qualification: Deliver to customers")
  tab.click("Only a driver's license")
  expect tab.texts(css(".needs")) == ["Needs a driver's license"]
}
