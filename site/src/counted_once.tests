// One duty in several wordings, in lists that the owner worked out by hand.
import test_tabs { BrowserTab, css, open_tab }
import ./owner { add, listed, paste_list, total }

with test_tabs

fn best_fit(tab: BrowserTab) -> Text { tab.texts(css(".sign h3")).join("") }

fn weekly_pay(tab: BrowserTab) -> Text { tab.texts(css(".amount"))[1] }

test "emails and email are one chore" {
  tab = open_tab("/")
  add(tab, "emails")
  add(tab, "email")
  expect listed(tab) == ["Answer customer email"] and total(tab) == "3 hours"
}

test "a contraction doesn't change the chore, with either apostrophe" {
  apostrophe = each("'", "’")
  tab = open_tab("/")
  for words in [
    "I'd like help with the books",
    "I can't do the books",
    "I don't want to do the books",
  ] {
    add(tab, words.replace("'", apostrophe))
    expect listed(tab) == ["Keep the books"] and best_fit(tab) == "Bookkeeper"
  }

  add(tab, "the till")
  add(tab, "I{apostrophe}d like someone on the till")
  expect listed(tab) == ["Keep the books", "Run the register"]
}

test "deliveries count once, and the ad asks for a driver's license" {
  tab = open_tab("/")
  paste_list(tab, "arrange flowers 8h\nflower deliveries 6h\ndelivery 6h")
  tab.click("Add 2 chores")
  expect total(tab) == "14 hours" and best_fit(tab) == "Florist" and weekly_pay(tab) == "$329"
  tab.click("Draft duty list")
  expect tab.texts(css(".draft li")).has("Driver's license")
}
