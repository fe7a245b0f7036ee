import test_tabs { css, open_tab, role }
import ../owner { add, ask_for, choose, open_empty, paste_list, set_hours, set_who }
import ../screen {
  extras, helpers, listed, on_sign, paid_hours, ranked, sum, weekly_pay, whole_week,
}

with test_tabs

test "the best fit's hours, pay and chores are all shown" {
  tab = open_tab("/")
  expect on_sign(tab) == "Shop Administrator"
  expect tab.texts(css(".holds li")) == ["Bookkeeping certificate"]
  expect sum(tab) == "23 covered + 3 elsewhere = 26 hours a week"
  expect tab.texts(css(".pay dd"))
    == ["$24/h", "$21 to $28", "$552", "for 23 hours", "$28,704", "in wages alone"]
  expect tab.texts(css(".kept b")) == ["10 h", "4 h", "3 h", "3 h", "3 h"]
  expect tab.texts(css(".elsewhere .name")) == ["Post on social media", "Sweep and mop the floors"]
  expect helpers(tab) == ["→ Social Media Assistant for $40 a week", "→ Cleaner for $15.50 a week"]
}

test "the bar has a block for each chore, as wide as its share of the week" {
  tab = open_empty()
  add(tab, "mop")
  add(tab, "till")
  set_hours(tab, "Run the register", "6")
  tab.click("Usual work")
  expect on_sign(tab) == "Cashier"
  expect tab.texts(css(`.week .covered[style*="width: 75"]`)) == ["6"]
  expect tab.texts(css(`.week .uncovered[style*="width: 25"]`)) == ["2"]
  expect tab.count(css(".week > span")) == 2
}

test "another job can be looked at, and says which qualification it lacks" {
  tab = open_tab("/")
  choose(tab, "Shop Assistant")
  expect sum(tab) == "21 covered + 5 elsewhere = 26 hours a week"
  expect tab.texts(css(".lacks")) == ["Needs a bookkeeping certificate"]
  tab.click("Back to the best fit")
  expect on_sign(tab) == "Shop Administrator"
  expect not tab.is_visible("Back to the best fit")
}

test "a chore that nobody is qualified for still counts among the hours" {
  tab = open_empty()
  add(tab, "mop")
  tab.click("Qualification: Sweep and mop the floors")
  tab.click("Alcohol permit")
  expect tab.has_text(css(".hint"), "Nobody in the catalog covers your 2 hours.")
  add(tab, "till")
  expect sum(tab) == "10 covered + 2 elsewhere = 12 hours a week"
  expect helpers(tab) == ["→ No helper is qualified"]
}

test "a job's usual work shows what's offered, and adds to the list" {
  tab = open_empty()
  choose(tab, "Cashier")
  expect tab.texts(css(".pay dd")) == ["$15/h", "$14 to $17"]
  tab.click("Add Run the register")
  tab.click("Add Wrap gifts")
  expect listed(tab) == ["Run the register", "Wrap gifts"]
  expect tab.texts(css(".offered .percent")) == ["65%", "6%"]
    and tab.texts(css(".lead b")) == ["71%"]

  // The bars are drawn against the largest share, of which 8% is an eighth.
  expect tab.texts(css(`.usual li:has([style*="width: 12%"]) .percent`)) == ["8%"]
  expect tab.texts(css(".usual li:has(.unqualified) .name")) == ["Sell and serve alcohol"]
}

test "more than a full week gets a warning" {
  tab = open_empty()
  add(tab, "till")
  set_hours(tab, "Run the register", "40")
  expect not tab.is_visible(css(".overtime"))
  tab.click("More hours: Run the register")
  expect tab.is_visible(css(".overtime"))
}

test "the first chore that's searched for puts its best fit on the sign" {
  tab = if each(true, false) { open_empty() } else { open_tab("/") }
  choose(tab, "Shop Assistant")
  add(tab, "payroll")
  expect on_sign(tab) == "Bookkeeper"
}

test "adding from a job's usual work keeps that job on show" {
  tab = open_empty()
  choose(tab, "Barista")
  tab.click("Add Run the register")
  expect on_sign(tab) == "Barista" and tab.is_visible("Back to the best fit")
}

test "adding from a job's usual work replaces an example, and keeps that job on show" {
  tab = open_tab("/")
  choose(tab, "Keyholder")
  tab.click(role(:tab, "Their usual work"))
  tab.click("Add Open and close the shop")
  expect listed(tab) == ["Open and close the shop"] and on_sign(tab) == "Keyholder"
}

test "the sign goes back to the best fit after a new priority, a new start or a paste" {
  tab = open_tab("/")
  choose(tab, "Keyholder")
  tab.click("Usual work")
  expect on_sign(tab) == "Shop Assistant"

  choose(tab, "Cashier")
  tab.click("Start over")
  tab.click("Online shop example")
  expect on_sign(tab) == "Order Packer"

  choose(tab, ranked(tab)[1])
  paste_list(tab, "payroll")
  tab.click("Add 1 chore")
  expect on_sign(tab) == "Bookkeeper"
}

test "usual work isn't offered for adding when the owner's own mark rules the job out" {
  tab = open_tab("/")
  choose(tab, "Shop Assistant")
  tab.click("Qualification: Run the register")
  tab.click("Alcohol permit")
  tab.click(role(:tab, "Their usual work"))
  expect tab.texts(css(".usual li:has(.unqualified) .name")) == ["Run the register"]
  expect tab.texts(css(".lead b")) == ["40%"]
}

test "hours that belong elsewhere don't count toward a full week" {
  tab = open_empty()
  add(tab, "till")
  add(tab, "wiring")
  set_hours(tab, "Run the register", "40")
  expect sum(tab) == "40 covered + 1 elsewhere = 41 hours a week"
  expect not tab.is_visible(css(".overtime"))
}

test "the sum, the bar and the lists set apart extras, outside chores and her own" {
  tab = open_tab("/")
  set_who(tab, "Keep the books", "Me")
  set_who(tab, "Post on social media", "My hire")
  set_who(tab, "Help customers choose", "Outside help")
  choose(tab, "Shop Assistant")
  expect sum(tab) == "19 covered + 4 elsewhere + 3 yours = 26 hours a week"
  expect tab.texts(css(".week .covered")) == ["10", "3", "3", "", "2"]
  expect tab.texts(css(".week .uncovered")) == ["4"] and tab.texts(css(".week .yours")) == ["3"]
  expect extras(tab) == ["Post on social media"]
  expect tab.texts(css(".elsewhere li:has(.sent) .name")) == ["Help customers choose"]
  expect tab.texts(css(".you-keep .name")) == ["Keep the books"]
}

test "with no chore left for a hire, the helpers, her chores and the cost are still shown" {
  tab = open_empty()
  add(tab, "till")
  add(tab, "payroll")
  set_who(tab, "Run the register", "Me")
  set_who(tab, "Run payroll", "Outside help")
  expect ranked(tab).is_empty() and tab.has_text(css(".ranking .empty"), "No chore is left")
  expect tab.has_text(css(".hint"), "No chore is left for a hire")
  expect sum(tab) == "0 covered + 1 elsewhere + 10 yours = 11 hours a week"
  expect helpers(tab) == ["→ Bookkeeper for $28 a week"]
  expect tab.texts(css(".you-keep .name")) == ["Run the register"]
  expect whole_week(tab) == ["$28", "$1,456"]

  // A helper's title can be looked at, and left again.
  tab.click("Bookkeeper")
  expect on_sign(tab) == "Bookkeeper" and whole_week(tab) == ["$28", "$1,456"]
  tab.click("Back to no hire")
  expect on_sign(tab) == "" and not tab.is_visible("Back to no hire")

  set_who(tab, "Run payroll", "Me")
  expect whole_week(tab) == ["$0", "$0"] and tab.is_visible("No hire and no helpers to pay")
}

test "if the only titles that are qualified would have just extras, the page says so" {
  tab = open_empty()
  add(tab, "Instagram")
  add(tab, "mop")
  set_who(tab, "Sweep and mop the floors", "Me")
  ask_for(tab, "Post on social media", "First aid certificate")
  expect not tab.has_text(css(".ranking .empty"), "only extras")
  set_who(tab, "Post on social media", "My hire")
  expect ranked(tab).is_empty() and tab.has_text(css(".ranking .empty"), "only extras")
  expect tab.has_text(
    css(".hint"),
    "Nobody in the catalog covers your 3 hours as their usual work.",
  )
  expect whole_week(tab)
    == ["$0", "$0", "3 hours not priced each week, since no helper is qualified"]
}

test "a chosen title stays on show through changes to her list, but not through a reload" {
  tab = open_tab("/")
  choose(tab, "Keyholder")
  for button in ["More hours: Run the register", "Remove Keep the books", "Undo"] {
    tab.click(button)
    expect on_sign(tab) == "Keyholder"
  }

  add(tab, "phone")
  expect listed(tab).has("Answer the phone") and on_sign(tab) == "Keyholder"
  tab.reload()
  expect on_sign(tab) == "Shop Administrator"
}

test "one minute over a full week gets the warning" {
  tab = open_tab("/")
  set_hours(tab, "Run the register", "29")
  expect on_sign(tab) == "Shop Assistant"
  expect weekly_pay(tab) == "$660" and paid_hours(tab) == "for 40 hours"
  expect not tab.is_visible(css(".overtime"))
  set_hours(tab, "Run the register", "29:01")
  expect tab.value("Hours a week: Run the register") == "29.02"
  expect sum(tab) == "40 h 1 min covered + 5 h elsewhere = 45 h 1 min a week"
  expect weekly_pay(tab) == "$660.33"
  expect tab.has_text(css(".overtime"), "more than a 40-hour week")
}
