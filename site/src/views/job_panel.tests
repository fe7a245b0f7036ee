import test_tabs { css, open_tab }
import ../owner { add, ask_for, open_empty, set_hours, set_who }
import ../screen { helpers, on_sign, paid_hours, ranked, sum, weekly_pay, whole_week }

with test_tabs

test "the best fit's hours, pay and chores are all shown" {
  tab = open_tab("/")
  expect on_sign(tab) == "Shop Administrator"
  expect tab.texts(css(".holds li")) == ["Bookkeeping certificate"]
  expect sum(tab) == "23 covered + 3 elsewhere = 26 hours a week"
  expect tab.texts(css(".pay dd"))
    == ["$24/h", "$21 to $28", "$552", "for 23 hours", "$28,704", "in wages alone"]
  expect tab.texts(css(".covered b")) == ["10 h", "4 h", "3 h", "3 h", "3 h"]
  expect tab.texts(css(".elsewhere .name")) == ["Post on social media", "Sweep and mop the floors"]
  expect helpers(tab) == ["→ Social Media Assistant for $40 a week", "→ Cleaner for $15.50 a week"]
}

test "a chore that nobody is qualified for still counts among the hours" {
  tab = open_empty()
  add(tab, "mop")
  tab.click("Qualification: Sweep and mop the floors")
  tab.click("Alcohol permit")
  expect tab.has_text(css(".hint"), "Nobody in the catalog covers your 2 hours.")
  add(tab, "till")
  expect sum(tab) == "10 covered + 2 elsewhere = 12 hours a week"
  expect helpers(tab) == ["→ No helper is qualified"]
}

test "with no chore left for a hire, the helpers, her chores and the cost are still shown" {
  tab = open_empty()
  add(tab, "till")
  add(tab, "payroll")
  set_who(tab, "Run the register", "Me")
  set_who(tab, "Run payroll", "Outside help")
  expect ranked(tab).is_empty() and tab.has_text(css(".ranking .empty"), "No chore is left")
  expect tab.has_text(css(".hint"), "No chore is left for a hire")
  expect sum(tab) == "0 covered + 1 elsewhere + 10 yours = 11 hours a week"
  expect helpers(tab) == ["→ Bookkeeper for $28 a week"]
  expect tab.texts(css(".yours .name")) == ["Run the register"]
  expect whole_week(tab) == ["$28", "$1,456"]

  // A helper's title can be looked at, and left again.
  tab.click("Bookkeeper")
  expect on_sign(tab) == "Bookkeeper" and whole_week(tab) == ["$28", "$1,456"]
  tab.click("Back to no hire")
  expect on_sign(tab) == "" and not tab.is_visible("Back to no hire")

  set_who(tab, "Run payroll", "Me")
  expect whole_week(tab) == ["$0", "$0"] and tab.is_visible("No hire and no helpers to pay")
}

test "if the only titles that are qualified would have just extras, the page says so" {
  tab = open_empty()
  add(tab, "Instagram")
  add(tab, "mop")
  set_who(tab, "Sweep and mop the floors", "Me")
  ask_for(tab, "Post on social media", "First aid certificate")
  expect not tab.has_text(css(".ranking .empty"), "only extras")
  set_who(tab, "Post on social media", "My hire")
  expect ranked(tab).is_empty() and tab.has_text(css(".ranking .empty"), "only extras")
  expect tab.has_text(
    css(".hint"),
    "Nobody in the catalog covers your 3 hours as their usual work.",
  )
  expect whole_week(tab)
    == ["$0", "$0", "3 hours not priced each week, since no helper is qualified"]
}

test "more than a full week gets a warning" {
  tab = open_empty()
  add(tab, "till")
  set_hours(tab, "Run the register", "40")
  expect not tab.is_visible(css(".overtime"))
  tab.click("More hours: Run the register")
  expect tab.is_visible(css(".overtime"))
}

test "one minute over a full week gets the warning" {
  tab = open_tab("/")
  set_hours(tab, "Run the register", "29")
  expect on_sign(tab) == "Shop Assistant"
  expect weekly_pay(tab) == "$660" and paid_hours(tab) == "for 40 hours"
  expect not tab.is_visible(css(".overtime"))
  set_hours(tab, "Run the register", "29:01")
  expect tab.value("Hours a week: Run the register") == "29.02"
  expect sum(tab) == "40 h 1 min covered + 5 h elsewhere = 45 h 1 min a week"
  expect weekly_pay(tab) == "$660.33"
  expect tab.has_text(css(".overtime"), "more than a 40-hour week")
}

test "hours that belong elsewhere don't count toward a full week" {
  tab = open_empty()
  add(tab, "till")
  add(tab, "wiring")
  set_hours(tab, "Run the register", "40")
  expect sum(tab) == "40 covered + 1 elsewhere = 41 hours a week"
  expect not tab.is_visible(css(".overtime"))
}
