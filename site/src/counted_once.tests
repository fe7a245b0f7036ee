// One duty in several wordings, in lists that the owner worked out by hand.
import test_tabs { css, open_tab }
import ./owner { add, paste_list }
import ./screen { listed, on_sign, review, total, weekly_pay }

with test_tabs

test "emails and email are one chore" {
  tab = open_tab("/")
  add(tab, "emails")
  add(tab, "email")
  expect listed(tab) == ["Answer customer email"] and total(tab) == "3 hours"
}

test "a contraction doesn't change the chore, with either apostrophe" {
  apostrophe = each("'", "’")
  tab = open_tab("/")
  for words in [
    "I'd like help with the books",
    "I can't do the books",
    "I don't want to do the books",
  ] {
    add(tab, words.replace("'", apostrophe))
    expect listed(tab) == ["Keep the books"] and on_sign(tab) == "Bookkeeper"
  }

  add(tab, "the till")
  add(tab, "I{apostrophe}d like someone on the till")
  expect listed(tab) == ["Keep the books", "Run the register"]
}

test "deliveries count once, and the ad asks for a driver's license" {
  tab = open_tab("/")
  paste_list(tab, "arrange flowers 8h\nflower deliveries 6h\ndelivery 6h")
  tab.click("Add 2 chores")
  expect total(tab) == "14 hours" and on_sign(tab) == "Florist" and weekly_pay(tab) == "$329"
  tab.click("Draft duty list")
  expect tab.texts(css(".draft li")).has("Driver's license")
}

test "the hours that she wrote count, and not a guess for the heading above them" {
  tab = open_tab("/")
  paste_list(tab, "Sales\n- serve customers 20h\nAccounts\n- bookkeeping 10h")
  expect review(tab)
    == ["Counted once, below", "20 hours a week", "Counted once, below", "10 hours a week"]
  tab.type("Duty for - serve customers 20h", "Skip this line")
  expect review(tab)[..2] == ["6 hours a week, as a guess", "Left out"]
  tab.type("Duty for - serve customers 20h", "Help customers choose")
  tab.click("Add 2 chores")
  expect on_sign(tab) == "Shop Administrator"
  expect total(tab) == "30 hours" and weekly_pay(tab) == "$720"
}

test "of several lines for one duty, the first whose time was read counts" {
  tab = open_tab("/")
  paste_list(tab, "till 2-3 hours\nregister 4h\ncheckout 9h")
  expect review(tab) == ["Counted once, below", "4 hours a week", "Counted once, above"]
  tab.click("Add 1 chore")
  expect total(tab) == "4 hours"
}

test "a guess counts if no time was read, until a line with one is matched to its duty" {
  tab = open_tab("/")
  paste_list(tab, "till\nregister\nfeed the cat 3h")
  expect review(tab) == ["10 hours a week, as a guess", "Counted once, above", "Left out"]
  is_corrected = each(false, true)
  if is_corrected {
    tab.type("Duty for feed the cat 3h", "Run the register")
    expect review(tab) == ["Counted once, below", "Counted once, below", "3 hours a week"]
  }

  tab.click("Add 1 chore")
  expect total(tab) == if is_corrected { "3 hours" } else { "10 hours" }
}

test "a chore that's on her list keeps its hours, even if they were a guess" {
  tab = open_tab("/")
  add(tab, "till")
  paste_list(tab, "checkout\nregister 4h\nmop 1h")
  expect review(tab) == ["Already on your list", "Already on your list", "1 hour a week"]
  tab.click("Add 1 chore")
  expect total(tab) == "11 hours"
}
