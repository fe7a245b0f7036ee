import test_tabs { css, open_tab }
import ../owner { add, list_in_minutes, open_empty, open_pasted, paste_list }
import ../screen {
  draft_lines, floors, listed, on_sign, paid_hours, review, sum, total, weekly_cost, weekly_pay,
  yearly_pay,
}

with test_tabs

test "a pasted list is checked, and then added as one step with no duty twice" {
  tab = open_empty()
  add(tab, "phone")
  paste_list(tab, "till 8h\nmop 30 min a day\nhoover 4h\ntake calls 9h\nfeed the cat\nInstagram")
  expect review(tab) == [
    "8 hours a week",
    "2.5 hours a week",
    "Counted once, above",
    "Already on your list",
    "Left out",
    "3 hours a week, as a guess",
  ]
  tab.click("Add 3 chores")
  expect listed(tab).size == 4 and total(tab) == "15.5 hours"
  tab.click("Undo")
  expect listed(tab) == ["Answer the phone"]
}

test "a match can be corrected or skipped, and keeps its line's hours" {
  tab = open_empty()
  paste_list(tab, "feed the cat 1.5h\ntill")
  tab.type("Duty for feed the cat 1.5h", "Run errands")
  tab.type("Duty for till", "Skip this line")
  tab.click("Add 1 chore")
  expect listed(tab) == ["Run errands"] and total(tab) == "1.5 hours"
}

test "closing halfway adds nothing and keeps the text, which is cleared once it's used" {
  tab = open_empty()
  paste_list(tab, "till 8h")
  tab.press("escape")
  expect listed(tab).is_empty()
  tab.click("Paste a list")
  expect tab.value(css("textarea")) == "till 8h"
  tab.click("Match to duties")
  tab.click("Add 1 chore")
  tab.click("Paste a list")
  expect tab.value(css("textarea")) == "" and tab.is_disabled("Match to duties")
}

test "a list with no matches can't be added" {
  tab = open_empty()
  paste_list(tab, "feed the cat")
  expect tab.is_disabled("Add 0 chores")
  tab.click("Back")
  expect tab.value(css("textarea")) == "feed the cat"
}

test "a list with daily, quarterly and yearly chores is priced by its weekly hours" {
  tab = open_empty()
  lines = [
    "work the till 6h",
    "stock the shelves 2h",
    "mop 20 min every morning",
    "sales tax 13 hours a quarter",
    "payroll 2h every 2 weeks",
    "stocktake 26 hours a year",
  ]
  paste_list(tab, lines.join("\n"))
  expect review(tab) == ["6 hours", "2 hours", "1.67 hours", "1 hour", "1 hour", "0.5 hours"].map(
    it => "{it} a week"
  )
  expect tab.count(css(".guess")) == 0
  tab.click("Add 6 chores")
  expect total(tab) == "12.17 hours" and on_sign(tab) == "Keyholder"
  expect weekly_pay(tab) == "$198.32" and paid_hours(tab) == "for 10.17 hours"
  expect yearly_pay(tab) == "$10,312.64"
}

test "a year's hours aren't priced as a week's because of a semicolon" {
  tab = open_tab("/")
  paste_list(tab, "till 12h\nstocktake 26 hours; once a year")
  expect review(tab) == ["12 hours a week", "0.5 hours a week"]
  tab.click("Add 2 chores")
  expect on_sign(tab) == "Cashier" and weekly_cost(tab) == "$188.50"
}

test "the review has one line for a chore and its time, and one for each of several chores" {
  cases: List<(Str, List<Text>)> = [
    ("mop 20 min; once a day", ["1.67 hours a week"]),
    ("till; about 20h", ["20 hours a week"]),
    ("till 4h; Saturday only", ["4 hours a week"]),
    ("till 4h; Mon through Fri", ["10 hours a week, as a guess"]),
    ("mop 1h; till 4h", ["1 hour a week", "4 hours a week"]),
    ("mop; dust; payroll", ["2 hours", "2 hours", "1 hour"].map(it => "{it} a week, as a guess")),
    ("till 4h; laundry 2h", ["4 hours a week", "Left out"]),
  ]
  tab = open_tab("/")
  for (text, expected) in cases {
    paste_list(tab, text)
    expect (text, review(tab)) == (text, expected)
    tab.press("escape")
  }
}

test "only a guess is highlighted, and it follows the duty that's chosen" {
  tab = open_empty()
  paste_list(tab, "till 10h\nmop 30 min per shift")
  expect tab.texts(css(".guess")) == ["2 hours a week, as a guess"]
  tab.type("Duty for mop 30 min per shift", "Wash the windows")
  expect tab.texts(css(".guess")) == ["1 hour a week, as a guess"]
  tab.click("Add 2 chores")
  expect total(tab) == "11 hours"
}

test "going back to add a line keeps the matches that she corrected" {
  tab = open_empty()
  paste_list(tab, "feed the cat 1.5h")
  tab.type("Duty for feed the cat 1.5h", "Run errands")
  tab.click("Back")
  tab.type(css("textarea"), "till 4h\nfeed the cat 1.5h")
  tab.click("Match to duties")
  expect review(tab) == ["4 hours a week", "1.5 hours a week"]
}

type WayOut = back | escape | back_and_cancel

test "however she leaves the review, each line that she didn't change keeps its match" {
  tab = open_empty()
  paste_list(tab, "odd bits 1h\nodd bits 1h\ntill 2h\nmop 3h")
  tab.type(css("li:nth-child(2) select"), "Run errands")
  tab.type("Duty for till 2h", "Count and bank the cash")
  tab.type(css("li:nth-child(1) select"), "Skip this line")

  way_out = each(WayOut.all)
  if way_out == :escape { tab.press("escape") } else { tab.click("Back") }
  if way_out == :back_and_cancel { tab.click("Cancel") }
  if way_out != :back { tab.click("Paste a list") }

  (errands, cash) = ("Run errands", "Count and bank the cash")
  edits: List<(Str, List<Text>)> = [
    ("odd bits 1h\nodd bits 1h\ntill 2h\nmop 3h", [errands, cash, floors]),
    ("till 2h\nodd bits 1h\nodd bits 1h", [cash, errands]),
    ("payroll\nodd bits 1h\ntill 2h\nhoover 3h", ["Run payroll", cash, floors]),
  ]
  (text, expected) = edits[each(0..3)]
  tab.type(css("textarea"), text)
  tab.click("Match to duties")
  tab.click("Add {expected.size} chores")
  expect listed(tab) == expected
}

test "semicolons part chores and keep times, and a duty's first line with a time counts" {
  tab = open_tab("/")
  paste_list(tab, "till; register 4h; checkout 9h\nmop;; 20 min; daily;\nweekly; 2h; Instagram")
  expect review(tab) == [
    "Counted once, below",
    "4 hours a week",
    "Counted once, above",
    "1.67 hours a week",
    "2 hours a week",
  ]
  tab.click("Add 3 chores")
  expect on_sign(tab) == "Shop Assistant"
  expect sum(tab) == "5 h 40 min covered + 2 h elsewhere = 7 h 40 min a week"
}

test "pasted lines with a word or a stem in common can still be different chores" {
  tab = open_tab("/")
  paste_list(tab, """
    wipe counters 1h
    write checks 1h
    receive deliveries 2h
    local deliveries 3h
    filing 1h
    filings 1h
    """)
  tab.click("Add 6 chores")
  expect total(tab) == "9 hours"
  expect listed(tab) == [
    "Dust and tidy the shop",
    "Pay the bills",
    "Receive and unpack stock",
    "Deliver to customers",
    "File the paperwork",
    "File sales tax returns",
  ]
}

test "pasted deliveries count once, and the ad asks for a driver's license" {
  tab = open_tab("/")
  paste_list(tab, "arrange flowers 8h\nflower deliveries 6h\ndelivery 6h")
  tab.click("Add 2 chores")
  expect total(tab) == "14 hours" and on_sign(tab) == "Florist" and weekly_pay(tab) == "$329"
  tab.click("Draft duty list")
  expect tab.texts(css(".draft li")).has("Driver's license")
}

test "the hours that she wrote count, and not a guess for the heading above them" {
  tab = open_tab("/")
  paste_list(tab, "Sales\n- serve customers 20h\nAccounts\n- bookkeeping 10h")
  expect review(tab)
    == ["Counted once, below", "20 hours a week", "Counted once, below", "10 hours a week"]
  tab.type("Duty for - serve customers 20h", "Skip this line")
  expect review(tab)[..2] == ["6 hours a week, as a guess", "Left out"]
  tab.type("Duty for - serve customers 20h", "Help customers choose")
  tab.click("Add 2 chores")
  expect on_sign(tab) == "Shop Administrator"
  expect total(tab) == "30 hours" and weekly_pay(tab) == "$720"
}

test "of several lines for one duty, the first whose time was read counts" {
  tab = open_tab("/")
  paste_list(tab, "till 2-3 hours\nregister 4h\ncheckout 9h")
  expect review(tab) == ["Counted once, below", "4 hours a week", "Counted once, above"]
  tab.click("Add 1 chore")
  expect total(tab) == "4 hours"
}

test "a guess counts if no time was read, until a line with one is matched to its duty" {
  tab = open_tab("/")
  paste_list(tab, "till\nregister\nfeed the cat 3h")
  expect review(tab) == ["10 hours a week, as a guess", "Counted once, above", "Left out"]
  is_corrected = each(false, true)
  if is_corrected {
    tab.type("Duty for feed the cat 3h", "Run the register")
    expect review(tab) == ["Counted once, below", "Counted once, below", "3 hours a week"]
  }

  tab.click("Add 1 chore")
  expect total(tab) == if is_corrected { "3 hours" } else { "10 hours" }
}

test "a chore that's on her list keeps its hours when it's pasted, even if they were a guess" {
  tab = open_tab("/")
  add(tab, "till")
  paste_list(tab, "checkout\nregister 4h\nmop 1h")
  expect review(tab) == ["Already on your list", "Already on your list", "1 hour a week"]
  tab.click("Add 1 chore")
  expect total(tab) == "11 hours"
}

test "pasted minutes are decimals on her list, and minutes again in the job" {
  tab = open_pasted(list_in_minutes)
  expect listed(tab).map(label => tab.value("Hours a week: {label}"))
    == ["12", "3.33", "1.67", "0.69", "0.75"]
  expect on_sign(tab) == "Shop Assistant"
  expect sum(tab) == "17 h covered + 1 h 26 min elsewhere = 18 h 26 min a week"
  expect draft_lines(tab)[..4] == [
    "17 hours a week, at $15 to $19 an hour",
    "Run the register (12 hours)",
    "Stock the shelves (3 h 20 min)",
    "Sweep and mop the floors (1 h 40 min)",
  ]
}
