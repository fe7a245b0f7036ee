import test_tabs { css, open_tab, role }
import ../owner { add, ask_for, choose, open_empty, set_who, start_over }

with test_tabs

test "the four best jobs are compared by chore, and by their totals" {
  tab = open_tab("/")
  tab.click("Compare side by side")
  expect tab.texts(css("thead th"))
    == ["Chore", "Shop Administrator", "Shop Assistant", "Keyholder", "Wine Shop Associate"]

  rows = tab.texts(css(".cell")).chunks(4).map(cells => cells.join(" | "))
  expect rows == [
    "10 h | 10 h | 10 h | 10 h",
    "4 h | 4 h | 4 h | 4 h",
    "3 h | 3 h | 3 h | 3 h",
    "3 h | 3 h | 3 h | Not their work",
    "3 h | Not qualified | Not qualified | Not qualified",
    "Not their work | 1 h | 1 h | Not their work",
    "Not their work | Not their work | Not their work | Not their work",
    "23 h | 21 h | 21 h | 17 h",
    "3 h | 5 h | 5 h | 9 h",
    "0 h | 0 h | 0 h | 0 h",
    "60% | 70% | 50% | 52%",
    "$24 | $16.50 | $19.50 | $19",
    "$552 | $346.50 | $409.50 | $323",
    "$607.50 | $470.50 | $533.50 | $522.50",
  ]
}

test "extras, outside chores, her own and the hours that aren't priced are marked" {
  tab = open_tab("/")
  set_who(tab, "Keep the books", "Me")
  set_who(tab, "Sweep and mop the floors", "Outside help")
  ask_for(tab, "Post on social media", "First aid certificate")
  set_who(tab, "Post on social media", "My hire")
  tab.click("Compare side by side")
  expect tab.texts(css("thead th"))[1..4] == ["Shop Assistant", "Keyholder", "Shop Administrator"]

  rows = tab.texts(css(".cell")).chunks(4).map(cells => cells[..3].join(" | "))
  expect rows[4..] == [
    "You keep it | You keep it | You keep it",
    "Outside help | Outside help | Outside help",
    "Not qualified | 2 h | Not qualified",
    "20 h | 22 h | 20 h",
    "3 h | 1 h | 3 h",
    "3 h | 3 h | 3 h",
    "67% | 48% | 44%",
    "$16.50 | $19.50 | $24",
    "$330 | $429 | $480",
    "$345.50 | $444.50 | $495.50",
  ]
  expect tab.texts(css(".cell:has(+ .note), .note"))[..6]
    == ["2 h", "as an extra", "$345.50", "2 hours not priced", "$495.50", "2 hours not priced"]
}

test "one job alone has nothing to be compared with" {
  tab = open_empty()
  add(tab, "taxes")
  expect not tab.is_visible("Compare side by side")
  add(tab, "payroll")
  expect tab.is_visible("Compare side by side")
}

test "the comparison and their usual work give the same reasons why a title hasn't a chore" {
  tab = open_tab("/")
  start_over(tab, "Flower shop example")
  set_who(tab, "Answer the phone", "Me")
  set_who(tab, "Care for plants", "Outside help")
  choose(tab, "Floral Assistant")
  tab.click(role(:tab, "Their usual work"))
  expect tab.texts(css(".lead b")) == ["46%"]
  states = tab.texts(css(".usual :is(.name, .state)")).chunks(2).map(it => it.join(": "))
  expect states.has("Care for plants: Outside help") and states.has("Answer the phone: You keep it")
  expect states.has("Deliver to customers: Not qualified") and states.has("Wrap gifts: Add")

  tab.click("Compare side by side")
  titles = tab.texts(css("thead th"))[1..]
  column = titles.find("Floral Assistant") else panic("the title isn't compared")
  expect tab.texts(css(".cell")).chunks(titles.size).map(cells => cells[column])[..6]
    == ["9 h", "Outside help", "5 h", "You keep it", "Not qualified", "Not their work"]
}
