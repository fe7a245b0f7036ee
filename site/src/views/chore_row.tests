import test_tabs { css, open_tab }
import ../owner { add, open_empty, paste_list, set_hours, set_who }
import ../screen { doers, floors, marked_example, sum, undecided }

with test_tabs

test "each row offers the four choices, and starts by letting the page decide" {
  tab = open_tab("/")
  expect doers(tab) == List.filled(7, Text(undecided))
  tab.click("Who does it: {floors}")
  expect tab.texts(css("[role=option]")) == [undecided, "My hire", "Outside help", "Me"]
}

test "a choice makes an example her own list, and is one step to undo" {
  choice = each("My hire", "Outside help", "Me")
  tab = open_tab("/")
  set_who(tab, floors, choice)
  expect doers(tab)[5] == choice and marked_example(tab) == ""
  tab.click("Undo")
  expect doers(tab)[5] == undecided and marked_example(tab) == "Gift shop"
  expect tab.is_disabled("Undo")
  tab.click("Redo")
  add(tab, "phone")
  expect doers(tab)[5..] == [choice, undecided, undecided]
}

test "picking the choice that a chore already has changes nothing" {
  tab = open_tab("/")
  set_who(tab, floors, undecided)
  expect marked_example(tab) == "Gift shop" and tab.is_disabled("Undo")
}

test "a choice stays through new hours, a qualification, a search, a paste and a reload" {
  tab = open_empty()
  add(tab, "mop")
  set_who(tab, floors, "Me")
  set_hours(tab, floors, "5")
  tab.click("Qualification: {floors}")
  tab.click("First aid certificate")
  add(tab, "hoover")
  paste_list(tab, "sweep 9h\ntill 4h")
  tab.click("Add 1 chore")
  tab.reload()
  expect doers(tab) == ["Me", undecided]
  expect sum(tab) == "4 covered + 0 elsewhere + 5 yours = 9 hours a week"
}

test "two tabs each keep the other's choice" {
  first = open_tab("/")
  second = open_tab("/")
  first.click("Who does it: {floors}")
  set_who(second, "Post on social media", "Me")
  first.click(css("[role=option]", text: "My hire"))
  expect doers(first)[5..] == ["My hire", "Me"] and doers(second) == doers(first)
}
