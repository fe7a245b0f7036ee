import test_tabs { css, open_tab }
import ../owner { add, choose, open_empty, set_hours }

with test_tabs

test "the draft follows the chosen job, and leaves out what belongs elsewhere" {
  tab = open_tab("/")
  tab.click("Draft duty list")
  expect tab.texts(css(".draft li")).has("Keep the books (3 hours)")
  choose(tab, "Shop Assistant")
  expect tab.texts(css(".draft h4")) == ["Shop Assistant wanted"]
  expect tab.texts(css(".terms")) == ["21 hours a week, at $15 to $19 an hour"]
  expect tab.texts(css(".draft li")) == [
    "Run the register (10 hours)",
    "Help customers choose (4 hours)",
    "Stock the shelves (3 hours)",
    "Pack online orders (3 hours)",
    "Sweep and mop the floors (1 hour)",
  ]
}

test "the draft is copied and downloaded with the shop's name, which is remembered" {
  tab = open_empty()
  add(tab, "till")
  tab.click("Draft duty list")
  tab.type("Your shop's name", "Bramble")
  tab.reload()
  tab.click("Draft duty list")
  tab.click("Copy")
  tab.click("Download")
  text = """
    Cashier wanted at Bramble
    10 hours a week, at $14 to $17 an hour

    What you'll do each week
    - Run the register (10 hours)

    """
  expect tab.copied() == text and tab.is_visible("Copied. Paste it into your ad.")
  expect tab.downloads().map(file => file.text()) == [text]
}

test "the draft has hours and minutes on the page, copied and downloaded" {
  tab = open_empty()
  add(tab, "till")
  set_hours(tab, "Run the register", "1.67")
  tab.click("Draft duty list")
  expect tab.texts(css(".terms, .draft li"))
    == ["1 h 40 min a week, at $14 to $17 an hour", "Run the register (1 h 40 min)"]
  tab.click("Copy")
  tab.click("Download")
  text = """
    Cashier wanted
    1 h 40 min a week, at $14 to $17 an hour

    What you'll do each week
    - Run the register (1 h 40 min)

    """
  expect tab.copied() == text and tab.downloads().map(file => file.text()) == [text]
}

test "a job that covers nothing has no draft" {
  tab = open_empty()
  add(tab, "coffee")
  add(tab, "payroll")
  choose(tab, "Bookkeeper")
  tab.click("Remove Run payroll")
  tab.click("Draft duty list")
  expect tab.has_text(css("#job .empty"), "nothing to put in an ad") and not tab.is_visible("Copy")
}
