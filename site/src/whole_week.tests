// Plans that the owner worked out by hand, from the first visit to the whole week's cost.
import test_tabs { css, open_tab, role }
import ./owner { add, ask_for, choose, set_who, start_over }
import ./screen {
  costly_chore, doers, extras, helpers, hire, listed, marked_example, ranked, ranked_at, shelves,
  social, sum, total, weekly_cost, whole_week,
}

with test_tabs

test "the gift shop's whole week, as it first appears" {
  tab = open_tab("/")
  expect hire(tab) == "Shop Administrator, $552 for 23 hours"
  expect helpers(tab) == ["→ Social Media Assistant for $40 a week", "→ Cleaner for $15.50 a week"]
  expect whole_week(tab) == ["$607.50", "$31,590"]
  expect costly_chore(tab) == ["Keep the books", "$607.50", "$470.50"]
  expect tab.is_visible("With a Shop Assistant and outside help")
  tab.click("Compare side by side")
  expect tab.texts(css(".cell")).chunks(4).map(it => it.join(" | ")).last()
    == "$607.50 | $470.50 | $533.50 | $522.50"
}

test "she gets outside help with the books" {
  tab = open_tab("/")
  tab.click("Get outside help")
  expect listed(tab).size == 7 and total(tab) == "26 hours" and marked_example(tab) == ""
  expect ranked_at(tab, 1) == "Shop Assistant, 21 of 23 hours, 70%"
  expect hire(tab) == "Shop Assistant, $346.50 for 21 hours"
  expect sum(tab) == "21 covered + 5 elsewhere = 26 hours a week"
  expect helpers(tab) == ["→ Bookkeeper for $84 a week", "→ Social Media Assistant for $40 a week"]
  expect weekly_cost(tab) == "$470.50" and costly_chore(tab).is_empty()
  tab.click("Undo")
  expect marked_example(tab) == "Gift shop"
}

test "she keeps the books and gives the posts to her hire, which a search and a reload leave alone" {
  tab = open_tab("/")
  tab.click("I'll do it")
  expect sum(tab) == "21 covered + 2 elsewhere + 3 yours = 26 hours a week"
  expect weekly_cost(tab) == "$386.50"
  tab.click("Give to my hire: {social}")
  for step in 0..3 {
    if step == 1 { add(tab, "Instagram") }
    if step == 2 { tab.reload() }
    expect ranked_at(tab, 1) == "Shop Assistant, 23 of 23 hours, 70%" and extras(tab) == [social]
    expect sum(tab) == "23 covered + 0 elsewhere + 3 yours = 26 hours a week"
    expect helpers(tab).is_empty() and whole_week(tab) == ["$379.50", "$19,734"]
  }
}

test "she then sends the shelves outside, and the draft and their usual work follow" {
  tab = open_tab("/")
  tab.click("I'll do it")
  tab.click("Give to my hire: {social}")
  set_who(tab, shelves, "Outside help")
  expect ranked_at(tab, 1) == "Shop Assistant, 20 of 20 hours, 58%"
  expect hire(tab) == "Shop Assistant, $330 for 20 hours"
  expect helpers(tab) == ["→ Stock Clerk for $51 a week"] and weekly_cost(tab) == "$381"
  tab.click("Draft duty list")
  tab.click("Copy")
  expect tab.copied() == """
    Shop Assistant wanted
    20 hours a week, at $15 to $19 an hour

    What you'll do each week
    - Run the register (10 hours)
    - Help customers choose (4 hours)
    - Pack online orders (3 hours)
    - Post on social media (2 hours)
    - Sweep and mop the floors (1 hour)

    Not part of this job
    - Stock the shelves

    """
  tab.click(role(:tab, "Their usual work"))
  expect tab.texts(css(".usual li:has(.taken) :is(.name, .taken)")) == [shelves, "Outside help"]
  expect not tab.is_visible("Add {shelves}")
}

test "the flower shop's deliveries go to her hire only if they can drive" {
  tab = open_tab("/")
  start_over(tab, "Flower shop example")
  set_who(tab, "Deliver to customers", "My hire")
  set_who(tab, "Send and chase invoices", "My hire")
  expect ranked_at(tab, 1) == "Florist, 24.5 of 24.5 hours, 73%" and weekly_cost(tab) == "$575.75"
  choose(tab, "Floral Assistant")
  expect hire(tab) == "Floral Assistant, $348.50 for 20.5 hours"
  expect extras(tab) == ["Send and chase invoices"]
  expect tab.texts(css(".lacks")) == ["Needs a driver's license"]
  expect helpers(tab) == ["→ Delivery Driver for $76 a week"]
  expect tab.texts(css(".reassign button")) == ["Keep it myself"]
  expect weekly_cost(tab) == "$424.50"
}

test "in the café, outside help can cost more, and a helper can have the hire's title" {
  tab = open_tab("/")
  start_over(tab, "Café example")
  expect weekly_cost(tab) == "$672" and costly_chore(tab)[0] == "Bake bread and cakes"
  tab.click("Get outside help")
  expect ranked_at(tab, 1) == "Barista, 24 of 25 hours, 77%" and weekly_cost(tab) == "$528"
  expect costly_chore(tab) == ["Make coffee and drinks", "$528", "$582"]
  expect tab.is_visible("With a Counter Server and outside help")
  choose(tab, "Café Baker")
  expect hire(tab) == "Café Baker, $552 for 24 hours"
  expect helpers(tab) == ["→ Café Baker for $92 a week", "→ Bookkeeper for $28 a week"]
  expect weekly_cost(tab) == "$672"
}

test "a chore that no helper is qualified for isn't priced, unless the hire takes it as an extra" {
  tab = open_tab("/")
  ask_for(tab, social, "First aid certificate")
  set_who(tab, social, "My hire")
  expect hire(tab) == "Shop Administrator, $552 for 23 hours"
  expect helpers(tab) == ["→ Cleaner for $15.50 a week", "→ No helper is qualified"]
  expect whole_week(tab)
    == ["$567.50", "$29,510", "2 hours not priced each week, since no helper is qualified"]
  expect ranked_at(tab, 3) == "Keyholder, 23 of 26 hours, 50%"
  choose(tab, "Keyholder")
  expect extras(tab) == [social] and whole_week(tab) == ["$532.50", "$27,690"]
  tab.click("Draft duty list")
  expect tab.texts(css(".draft li")).has("First aid certificate")
}

test "extras alone rank no title, and nor does a list with nothing left for a hire" {
  tab = open_tab("/")
  add(tab, "arrange flowers")
  add(tab, "water the plants")
  set_who(tab, "Arrange flowers", "My hire")
  expect tab.is_visible("3 of 28 can help") and ranked_at(tab, 3) == "Caretaker, 10 of 10 hours, 6%"
  set_who(tab, "Arrange flowers", "Outside help")
  set_who(tab, "Care for plants", "Me")
  expect doers(tab) == ["Outside help", "Me"] and ranked(tab).is_empty()
  expect tab.has_text(css(".ranking .empty"), "No chore is left for a hire.")
  expect helpers(tab) == ["→ Florist for $188 a week"]
  expect tab.texts(css(".you-keep b")) == ["2 h"] and weekly_cost(tab) == "$188"
}
