import test_tabs { css, open_tab, role }
import ../owner { add, choose, open_empty, open_pasted, set_hours, set_who, start_over }
import ../screen {
  chores_in, draft_lines, helpers, hire, paid_hours, ranked_at, shelves, social, sum, total,
  weekly_cost, weekly_pay,
}

with test_tabs

test "the draft follows the chosen job, and leaves out what belongs elsewhere" {
  tab = open_tab("/")
  tab.click("Draft duty list")
  expect tab.texts(css(".draft li")).has("Keep the books (3 hours)")
  choose(tab, "Shop Assistant")
  expect tab.texts(css(".draft h4")) == ["Shop Assistant wanted"]
  expect tab.texts(css(".terms")) == ["21 hours a week, at $15 to $19 an hour"]
  expect tab.texts(css(".draft li")) == [
    "Run the register (10 hours)",
    "Help customers choose (4 hours)",
    "Stock the shelves (3 hours)",
    "Pack online orders (3 hours)",
    "Sweep and mop the floors (1 hour)",
  ]
}

test "the draft is copied and downloaded with the shop's name, which is remembered" {
  tab = open_empty()
  add(tab, "till")
  tab.click("Draft duty list")
  tab.type("Your shop's name", "Bramble")
  tab.reload()
  tab.click("Draft duty list")
  tab.click("Copy")
  tab.click("Download")
  text = """
    Cashier wanted at Bramble
    10 hours a week, at $14 to $17 an hour

    What you'll do each week
    - Run the register (10 hours)

    """
  expect tab.copied() == text and tab.is_visible("Copied. Paste it into your ad.")
  expect tab.downloads().map(file => file.text()) == [text]
}

test "the draft has hours and minutes on the page, copied and downloaded" {
  tab = open_empty()
  add(tab, "till")
  set_hours(tab, "Run the register", "1.67")
  tab.click("Draft duty list")
  expect tab.texts(css(".terms, .draft li"))
    == ["1 h 40 min a week, at $14 to $17 an hour", "Run the register (1 h 40 min)"]
  tab.click("Copy")
  tab.click("Download")
  text = """
    Cashier wanted
    1 h 40 min a week, at $14 to $17 an hour

    What you'll do each week
    - Run the register (1 h 40 min)

    """
  expect tab.copied() == text and tab.downloads().map(file => file.text()) == [text]
}

test "a job that covers nothing has no draft" {
  tab = open_empty()
  add(tab, "coffee")
  add(tab, "payroll")
  choose(tab, "Bookkeeper")
  tab.click("Remove Run payroll")
  tab.click("Draft duty list")
  expect tab.has_text(css("#job .empty"), "nothing to put in an ad") and not tab.is_visible("Copy")
}

test "the draft has an extra and rules out an outside chore, which their usual work marks" {
  tab = open_tab("/")
  tab.click("I'll do it")
  tab.click("Give to my hire: {social}")
  set_who(tab, shelves, "Outside help")
  expect ranked_at(tab, 1) == "Shop Assistant, 20 of 20 hours, 58%"
  expect hire(tab) == "Shop Assistant, $330 for 20 hours"
  expect helpers(tab) == ["→ Stock Clerk for $51 a week"] and weekly_cost(tab) == "$381"
  tab.click("Draft duty list")
  tab.click("Copy")
  expect tab.copied() == """
    Shop Assistant wanted
    20 hours a week, at $15 to $19 an hour

    What you'll do each week
    - Run the register (10 hours)
    - Help customers choose (4 hours)
    - Pack online orders (3 hours)
    - Post on social media (2 hours)
    - Sweep and mop the floors (1 hour)

    Not part of this job
    - Stock the shelves

    """
  tab.click(role(:tab, "Their usual work"))
  expect tab.texts(css(".usual li:has(.taken) :is(.name, .taken)")) == [shelves, "Outside help"]
  expect not tab.is_visible("Add {shelves}")
}

test "the draft spells out whole hours" {
  expect draft_lines(open_tab("/"))[..2]
    == ["23 hours a week, at $21 to $28 an hour", "Run the register (10 hours)"]
}

test "the online shop's draft is copied with minutes, and its pay keeps decimals" {
  tab = open_tab("/")
  start_over(tab, "Online shop example")
  expect sum(tab) == "15 h 30 min covered + 3 h 30 min elsewhere = 19 h a week"
  expect chores_in(tab, ".elsewhere").has("File sales tax returns: 30 min")
  expect weekly_pay(tab) == "$248" and paid_hours(tab) == "for 15.5 hours"
  tab.click("Draft duty list")
  tab.click("Copy")
  lines = (tab.copied() else "").lines().map(line => Text(line))
  expect lines[1] == "15 h 30 min a week, at $15 to $18 an hour"
  expect lines.has("- Take parcels to the post office (2 h 30 min)")
  expect lines.has("- Count the stock (1 hour)")
}

test "the ad's total is its duties' total, though the list and the pay keep their decimals" {
  tab = open_pasted("till 10h 20m\nstock the shelves 3h 20m\nhelp customers choose 2h 20m")
  expect sum(tab) == "16 covered + 0 elsewhere = 16 hours a week"
  expect total(tab) == "15.99 hours" and weekly_pay(tab) == "$263.84"
  tab.click("Draft duty list")
  tab.click("Copy")
  expect (tab.copied() else "").lines()[1].starts_with("16 hours a week,")
}
