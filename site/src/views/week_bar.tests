import test_tabs { css, open_tab }
import ../owner { add, choose, open_empty, open_pasted, open_with_every_duty, set_hours, set_who }
import ../screen { extras, floors, on_sign, shelves, sum, total }

with test_tabs

test "every figure of the sum has its unit if any has minutes, and the blocks keep decimals" {
  tab = open_tab("/")
  set_hours(tab, shelves, "3.5")
  expect sum(tab) == "23 h 30 min covered + 3 h elsewhere = 26 h 30 min a week"
  set_hours(tab, floors, "1.5")
  expect sum(tab) == "23 h 30 min covered + 3 h 30 min elsewhere = 27 h a week"
  expect tab.texts(css(".week .covered")) == ["10", "4", "3.5", "3", "3"]

  // The chores still have minutes, but no figure of the sum does.
  set_who(tab, floors, "My hire")
  expect sum(tab) == "25 covered + 2 elsewhere = 27 hours a week"
}

test "the sum adds up its chores' minutes, and not their decimals" {
  tab = open_tab("/")
  set_hours(tab, shelves, "3.69")
  set_hours(tab, floors, "0.69")
  expect total(tab) == "26.38 hours"
  expect sum(tab) == "23 h 41 min covered + 2 h 41 min elsewhere = 26 h 22 min a week"
  set_who(tab, floors, "Me")
  expect sum(tab) == "23 h 41 min covered + 2 h elsewhere + 41 min yours = 26 h 22 min a week"
  expect tab.texts(css(".yours b")) == ["41 min"]
}

test "the bar has the leftover chores in her list's order, and not in the helpers'" {
  tab = open_tab("/")
  expect tab.count(css(".week > span")) == 7
  expect tab.attribute(css(".week > :nth-child(6)"), "data-tip") == "{floors}: 1 hour"
  expect tab.attribute(css(".week > :nth-child(7)"), "data-tip") == "Post on social media: 2 hours"
  expect tab.texts(css(".elsewhere .name")) == ["Post on social media", floors]
}

test "every duty at its most hours still adds up" {
  tab = open_with_every_duty(60)

  // A shop manager covers 15 of the 58 duties, which is more than anyone else.
  expect tab.texts(css(".sum")) == ["900 covered + 2580 elsewhere = 3480 hours a week"]
  expect tab.count(css(".covered li")) == 15 and tab.count(css(".elsewhere li")) == 43
}

test "a sum of whole hours has its unit only at the end" {
  expect sum(open_tab("/")) == "23 covered + 3 elsewhere = 26 hours a week"
}

test "the whole week's time is its chores' total, wherever they go" {
  expect sum(open_pasted("till 10h 20m\nstock the shelves 3h 20m\nInstagram 20 min"))
    == "13 h 40 min covered + 20 min elsewhere = 14 h a week"
}

test "a figure of the sum has no minute that its chores don't" {
  tab = open_tab("/")
  set_hours(tab, "Run the register", "10.69")
  set_hours(tab, "Post on social media", "0.69")
  expect sum(tab) == "23 h 41 min covered + 1 h 41 min elsewhere = 25 h 22 min a week"
  tab.click("Keep it myself: Post on social media")
  expect sum(tab) == "23 h 41 min covered + 1 h elsewhere + 41 min yours = 25 h 22 min a week"
}

test "the bar has a block for each chore, as wide as its share of the week" {
  tab = open_empty()
  add(tab, "mop")
  add(tab, "till")
  set_hours(tab, "Run the register", "6")
  tab.click("Usual work")
  expect on_sign(tab) == "Cashier"
  expect tab.texts(css(`.week .covered[style*="width: 75"]`)) == ["6"]
  expect tab.texts(css(`.week .elsewhere[style*="width: 25"]`)) == ["2"]
  expect tab.count(css(".week > span")) == 2
}

test "the sum, the bar and the lists set apart extras, outside chores and her own" {
  tab = open_tab("/")
  set_who(tab, "Keep the books", "Me")
  set_who(tab, "Post on social media", "My hire")
  set_who(tab, "Help customers choose", "Outside help")
  choose(tab, "Shop Assistant")
  expect sum(tab) == "19 covered + 4 elsewhere + 3 yours = 26 hours a week"
  expect tab.texts(css(".week .covered")) == ["10", "3", "3", "", "2"]
  expect tab.texts(css(".week .elsewhere")) == ["4"] and tab.texts(css(".week .yours")) == ["3"]
  expect extras(tab) == ["Post on social media"]
  expect tab.texts(css(".elsewhere li:has(.sent) .name")) == ["Help customers choose"]
  expect tab.texts(css(".yours .name")) == ["Keep the books"]
}
