import test_tabs { css, open_tab }
import ../owner { add, listed, open_empty, ranked, total }

with test_tabs

test "the note names the costly chore, both rates and the saving" {
  tab = open_tab("/")
  expect tab.texts(css(".culprit")) == ["Keep the books, 3 hours a week"]
  expect tab.texts(css(".chore:has(.raises-pay) .chore-name > span")) == ["Keep the books"]
  expect tab.texts(css(".saving")) == [
    "Without it, the best fit is Shop Assistant, at $16.50 an hour instead of $24. That's $157.50 a week less for the 21 hours they'd cover.",
  ]
}

test "the cheaper job can be seen without changing the list" {
  tab = open_tab("/")
  tab.click("See that job")
  expect tab.texts(css(".sign h3")) == ["Shop Assistant"] and total(tab) == "26 hours"
  expect tab.texts(css(".elsewhere .name")).has("Keep the books")
}

test "taking the chore off does what the note promised" {
  tab = open_tab("/")
  tab.click("Take it off my list")
  expect not listed(tab).has("Keep the books") and ranked(tab)[0] == "Shop Assistant"
  expect tab.texts(css(".amount")) == ["$16.50/h", "$346.50", "$18,018"]
  expect tab.is_visible(css(".all-clear")) and not tab.is_visible(css(".costly"))
}

test "a cheaper job that would work more hours gets both weekly figures, and no promised saving" {
  tab = open_empty()
  for words in ["wiring", "water the plants", "keep records"] { add(tab, words) }

  // The rate is $20 lower on their 2 hours, but $40 is more than the whole wage.
  expect tab.texts(css(".amount"))[1] == "$37"
  expect tab.texts(css(".saving")) == [
    "Without it, the best fit is Floral Assistant, at $17 an hour instead of $37. They'd cover 2 hours instead of 1, for $34 a week instead of $37.",
  ]
  tab.click("Take it off my list")
  expect tab.texts(css(".amount"))[1] == "$34"
}

test "a list of one chore gets no note" {
  tab = open_empty()
  add(tab, "wiring")
  expect not tab.is_visible(css(".all-clear")) and not tab.is_visible(css(".costly"))
}

test "each example has its own costly chore, or none if its best fit is the cheap one" {
  tab = open_tab("/")
  cases = [
    ("Café example", "Bake bread and cakes"),
    ("Flower shop example", "Deliver to customers"),
  ]
  for (example, chore) in cases {
    tab.click("Start over")
    tab.click(example)
    expect tab.texts(css(".culprit strong")) == [chore]
  }

  tab.click("Start over")
  tab.click("Online shop example")
  expect ranked(tab)[0] == "Order Packer" and tab.is_visible(css(".all-clear"))
}

test "the note is about the ranking that's on show" {
  tab = open_tab("/")
  tab.click("Usual work")
  expect tab.texts(css(".culprit strong")) == ["Help customers choose"]
  expect tab.texts(css(".saving b")) == ["Cashier", "$15 a week less"]
}
