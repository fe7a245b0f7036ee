import test_tabs { css, open_tab, role }
import ../owner { add, choose, open_empty, set_hours, set_who }
import ../screen { helpers, hire, ranked_at, shelves, social, weekly_cost }

with test_tabs

test "the draft follows the chosen job, and leaves out what belongs elsewhere" {
  tab = open_tab("/")
  tab.click("Draft duty list")
  expect tab.texts(css(".draft li")).has("Keep the books (3 hours)")
  choose(tab, "Shop Assistant")
  expect tab.texts(css(".draft h4")) == ["Shop Assistant wanted"]
  expect tab.texts(css(".terms")) == ["21 hours a week, at $15 to $19 an hour"]
  expect tab.texts(css(".draft li")) == [
    "Run the register (10 hours)",
    "Help customers choose (4 hours)",
    "Stock the shelves (3 hours)",
    "Pack online orders (3 hours)",
    "Sweep and mop the floors (1 hour)",
  ]
}

test "the draft is copied and downloaded with the shop's name, which is remembered" {
  tab = open_empty()
  add(tab, "till")
  tab.click("Draft duty list")
  tab.type("Your shop's name", "Bramble")
  tab.reload()
  tab.click("Draft duty list")
  tab.click("Copy")
  tab.click("Download")
  text = """
    Cashier wanted at Bramble
    10 hours a week, at $14 to $17 an hour

    What you'll do each week
    - Run the register (10 hours)

    """
  expect tab.copied() == text and tab.is_visible("Copied. Paste it into your ad.")
  expect tab.downloads().map(file => file.text()) == [text]
}

test "the draft has hours and minutes on the page, copied and downloaded" {
  tab = open_empty()
  add(tab, "till")
  set_hours(tab, "Run the register", "1.67")
  tab.click("Draft duty list")
  expect tab.texts(css(".terms, .draft li"))
    == ["1 h 40 min a week, at $14 to $17 an hour", "Run the register (1 h 40 min)"]
  tab.click("Copy")
  tab.click("Download")
  text = """
    Cashier wanted
    1 h 40 min a week, at $14 to $17 an hour

    What you'll do each week
    - Run the register (1 h 40 min)

    """
  expect tab.copied() == text and tab.downloads().map(file => file.text()) == [text]
}

test "a job that covers nothing has no draft" {
  tab = open_empty()
  add(tab, "coffee")
  add(tab, "payroll")
  choose(tab, "Bookkeeper")
  tab.click("Remove Run payroll")
  tab.click("Draft duty list")
  expect tab.has_text(css("#job .empty"), "nothing to put in an ad") and not tab.is_visible("Copy")
}

test "the draft has an extra and rules out an outside chore, which their usual work marks" {
  tab = open_tab("/")
  tab.click("I'll do it")
  tab.click("Give to my hire: {social}")
  set_who(tab, shelves, "Outside help")
  expect ranked_at(tab, 1) == "Shop Assistant, 20 of 20 hours, 58%"
  expect hire(tab) == "Shop Assistant, $330 for 20 hours"
  expect helpers(tab) == ["→ Stock Clerk for $51 a week"] and weekly_cost(tab) == "$381"
  tab.click("Draft duty list")
  tab.click("Copy")
  expect tab.copied() == """
    Shop Assistant wanted
    20 hours a week, at $15 to $19 an hour

    What you'll do each week
    - Run the register (10 hours)
    - Help customers choose (4 hours)
    - Pack online orders (3 hours)
    - Post on social media (2 hours)
    - Sweep and mop the floors (1 hour)

    Not part of this job
    - Stock the shelves

    """
  tab.click(role(:tab, "Their usual work"))
  expect tab.texts(css(".usual li:has(.taken) :is(.name, .taken)")) == [shelves, "Outside help"]
  expect not tab.is_visible("Add {shelves}")
}
