import test_tabs { css, open_blank_tab, open_tab }
import ../owner { add, ask_for, choose, open_empty, paste_list, set_hours, set_who, start_over }
import ../screen {
  costly_chore, doers, helpers, hire, listed, marked_example, on_sign, ranked, ranked_at, sum,
  total, weekly_cost, weekly_pay,
}

with test_tabs

test "the note names the costly chore, both rates and the saving" {
  tab = open_tab("/")
  expect tab.texts(css(".culprit")) == ["Keep the books, 3 hours a week"]
  expect tab.texts(css(".chore:has(.raises-pay) .chore-name > span")) == ["Keep the books"]
  expect tab.texts(css(".saving")) == [
    "Without it, the best fit is Shop Assistant, at $16.50 an hour instead of $24. That's $157.50 a week less for the 21 hours they'd cover.",
  ]
}

test "the cheaper job can be seen without changing the list" {
  tab = open_tab("/")
  tab.click("See that job")
  expect on_sign(tab) == "Shop Assistant" and total(tab) == "26 hours"
  expect tab.texts(css(".elsewhere .name")).has("Keep the books")
}

test "the whole week now is the best fit's, whichever title is on show" {
  tab = open_tab("/")
  choose(tab, "Keyholder")
  expect tab.texts(css(".weeks dt"))
    == ["The whole week now", "With a Shop Assistant and outside help"]
  expect tab.texts(css(".weeks dd")) == ["$607.50", "$470.50"]
}

test "each of the two weeks names its own hours that aren't priced" {
  tab = open_tab("/")
  ask_for(tab, "Post on social media", "Alcohol permit")
  expect tab.texts(css(".weeks dd"))
    == ["$567.50", "2 hours not priced", "$430.50", "2 hours not priced"]
}

test "an extra can be the costly chore, and outside help may leave it unpriced" {
  tab = open_tab("/")
  set_who(tab, "Keep the books", "Me")
  ask_for(tab, "Post on social media", "First aid certificate")
  set_hours(tab, "Post on social media", "8")
  set_who(tab, "Post on social media", "My hire")
  expect tab.texts(css(".culprit strong")) == ["Post on social media"]

  // A Keyholder has 29 hours at $19.50.
  expect tab.texts(css(".weeks dd")) == ["$565.50", "$346.50", "8 hours not priced"]
}

test "keeping the chore or getting outside help does what the note promised" {
  (button, choice, cost) =
    each(("Get outside help", "Outside help", "$470.50"), ("I'll do it", "Me", "$386.50"))
  tab = open_tab("/")
  tab.click(button)
  expect doers(tab)[4] == choice and total(tab) == "26 hours" and ranked(tab)[0] == "Shop Assistant"
  expect weekly_cost(tab) == cost
  expect tab.texts(css(".amount")) == ["$16.50/h", "$346.50", "$18,018"]
  expect tab.is_visible(css(".all-clear")) and not tab.is_visible(css(".costly"))
}

const invoices = "Hours a week: Send and chase invoices"

test "a press that enters new hours doesn't act on the chore that the note names next" {
  (button, is_tap) = (each("I'll do it", "Get outside help"), each(false, true))
  tab = open_blank_tab()
  if is_tap { tab.add_touch_screen() }
  tab.visit("/")
  paste_list(tab, "invoices 2h\nshelves 4h\nphone 4h")
  tab.click("Add 3 chores")
  expect tab.texts(css(".culprit strong")) == ["Send and chase invoices"]
  tab.type(invoices, "8")
  if is_tap { tab.tap(button) } else { tab.click(button) }
  expect tab.value(invoices) == "8" and total(tab) == "16 hours"
  expect doers(tab) == ["Let the page decide", "Let the page decide", "Let the page decide"]
  expect tab.texts(css(".culprit strong")) == ["Stock the shelves"]
}

test "one press acts on the note's chore, if nothing's typed or the note still names it" {
  tab = open_tab("/")
  paste_list(tab, "invoices 2h\nshelves 4h\nphone 4h")
  tab.click("Add 3 chores")
  if each(false, true) { tab.type(invoices, "2.5") }
  tab.click("I'll do it")
  expect doers(tab) == ["Me", "Let the page decide", "Let the page decide"]
}

test "a cheaper job that would work more hours gets both weekly figures, and no promised saving" {
  tab = open_empty()
  for words in ["wiring", "water the plants", "keep records"] { add(tab, words) }

  // The rate is $20 lower on their 2 hours, but $40 is more than the whole wage.
  expect weekly_pay(tab) == "$37"
  expect tab.texts(css(".saving")) == [
    "Without it, the best fit is Floral Assistant, at $17 an hour instead of $37. They'd cover 2 hours instead of 1, for $34 a week instead of $37.",
  ]
  tab.click("I'll do it")
  expect weekly_pay(tab) == "$34"
}

test "a list of one chore for a hire gets no note" {
  tab = open_empty()
  add(tab, "wiring")
  if each(false, true) {
    add(tab, "mop")
    set_who(tab, "Sweep and mop the floors", "Me")
  }

  expect not tab.is_visible(css(".all-clear")) and not tab.is_visible(css(".costly"))
}

test "each example has its own costly chore, or none if its best fit is the cheap one" {
  tab = open_tab("/")
  cases = [
    ("Café example", "Bake bread and cakes"),
    ("Flower shop example", "Deliver to customers"),
  ]
  for (example, chore) in cases {
    tab.click("Start over")
    tab.click(example)
    expect tab.texts(css(".culprit strong")) == [chore]
  }

  tab.click("Start over")
  tab.click("Online shop example")
  expect ranked(tab)[0] == "Order Packer" and tab.is_visible(css(".all-clear"))
}

test "the note is about the ranking that's on show" {
  tab = open_tab("/")
  tab.click("Usual work")
  expect tab.texts(css(".culprit strong")) == ["Help customers choose"]
  expect tab.texts(css(".saving b")) == ["Cashier", "$15 a week less"]
}

test "outside help with the costly chore changes the ranking and the week, as one step" {
  tab = open_tab("/")
  tab.click("Get outside help")
  expect listed(tab).size == 7 and total(tab) == "26 hours" and marked_example(tab) == ""
  expect ranked_at(tab, 1) == "Shop Assistant, 21 of 23 hours, 70%"
  expect hire(tab) == "Shop Assistant, $346.50 for 21 hours"
  expect sum(tab) == "21 covered + 5 elsewhere = 26 hours a week"
  expect helpers(tab) == ["→ Bookkeeper for $84 a week", "→ Social Media Assistant for $40 a week"]
  expect weekly_cost(tab) == "$470.50" and costly_chore(tab).is_empty()
  tab.click("Undo")
  expect marked_example(tab) == "Gift shop"
}

test "in the café, outside help can cost more, and a helper can have the hire's title" {
  tab = open_tab("/")
  start_over(tab, "Café example")
  expect weekly_cost(tab) == "$672" and costly_chore(tab)[0] == "Bake bread and cakes"
  tab.click("Get outside help")
  expect ranked_at(tab, 1) == "Barista, 24 of 25 hours, 77%" and weekly_cost(tab) == "$528"
  expect costly_chore(tab) == ["Make coffee and drinks", "$528", "$582"]
  expect tab.is_visible("With a Counter Server and outside help")
  choose(tab, "Café Baker")
  expect hire(tab) == "Café Baker, $552 for 24 hours"
  expect helpers(tab) == ["→ Café Baker for $92 a week", "→ Bookkeeper for $28 a week"]
  expect weekly_cost(tab) == "$672"
}
