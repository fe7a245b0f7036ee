import test_tabs { css, open_tab }
import ../owner { ask_for, choose, open_empty, set_hours, set_who }
import ../screen {
  costly_chore, extras, helpers, hire, on_sign, ranked_at, social, sum, total, whole_week,
}

with test_tabs

test "the whole week is the pay of the hire on show, and of each helper" {
  tab = open_tab("/")
  expect whole_week(tab) == ["$607.50", "$31,590"]
  expect tab.texts(css(".parts")) == ["Each week, $552 for your hire + $55.50 for 2 helpers"]
  choose(tab, "Shop Assistant")
  expect whole_week(tab) == ["$470.50", "$24,466"]
  set_who(tab, "Keep the books", "Me")
  expect tab.texts(css(".parts")) == ["Each week, $346.50 for your hire + $40 for 1 helper"]
  set_who(tab, "Post on social media", "My hire")
  expect tab.texts(css(".parts")) == ["Each week, $379.50 for your hire"]
}

test "hours that no helper is qualified for are named as not priced, unless she keeps them" {
  tab = open_tab("/")
  ask_for(tab, "Sweep and mop the floors", "Alcohol permit")
  expect whole_week(tab)
    == ["$592", "$30,784", "1 hour not priced each week, since no helper is qualified"]
  set_who(tab, "Sweep and mop the floors", "Me")
  expect whole_week(tab) == ["$592", "$30,784"]
}

test "an empty list has no week to price" {
  tab = open_empty()
  expect whole_week(tab).is_empty()
  choose(tab, "Cashier")
  expect whole_week(tab).is_empty()
}

test "a week with a hire, a helper, unpriced hours and her own is priced from the decimals" {
  tab = open_tab("/")
  set_hours(tab, "Run the register", "10:20")
  set_hours(tab, "Pack online orders", "3:20")
  set_hours(tab, "Sweep and mop the floors", "1:20")
  set_hours(tab, "Post on social media", "2:20")
  ask_for(tab, "Post on social media", "First aid certificate")
  set_who(tab, "Pack online orders", "Me")
  expect total(tab) == "27.32 hours" and on_sign(tab) == "Shop Administrator"
  expect sum(tab)
    == "20 h 20 min covered + 3 h 40 min elsewhere + 3 h 20 min yours = 27 h 20 min a week"
  expect whole_week(tab)
    == ["$508.54", "$26,444.08", "2.33 hours not priced each week, since no helper is qualified"]
  expect tab.texts(css(".parts")) == ["Each week, $487.92 for your hire + $20.62 for 1 helper"]
  expect helpers(tab) == ["→ Cleaner for $20.62 a week", "→ No helper is qualified"]
}

test "the whole week costs the same under the job, in the costly note and in the comparison" {
  tab = open_tab("/")
  expect hire(tab) == "Shop Administrator, $552 for 23 hours"
  expect helpers(tab) == ["→ Social Media Assistant for $40 a week", "→ Cleaner for $15.50 a week"]
  expect whole_week(tab) == ["$607.50", "$31,590"]
  expect costly_chore(tab) == ["Keep the books", "$607.50", "$470.50"]
  expect tab.is_visible("With a Shop Assistant and outside help")
  tab.click("Compare side by side")
  expect tab.texts(css(".cell")).chunks(4).map(it => it.join(" | ")).last()
    == "$607.50 | $470.50 | $533.50 | $522.50"
}

test "a chore that no helper is qualified for isn't priced, unless the hire takes it as an extra" {
  tab = open_tab("/")
  ask_for(tab, social, "First aid certificate")
  set_who(tab, social, "My hire")
  expect hire(tab) == "Shop Administrator, $552 for 23 hours"
  expect helpers(tab) == ["→ Cleaner for $15.50 a week", "→ No helper is qualified"]
  expect whole_week(tab)
    == ["$567.50", "$29,510", "2 hours not priced each week, since no helper is qualified"]
  expect ranked_at(tab, 3) == "Keyholder, 23 of 26 hours, 50%"
  choose(tab, "Keyholder")
  expect extras(tab) == [social] and whole_week(tab) == ["$532.50", "$27,690"]
  tab.click("Draft duty list")
  expect tab.texts(css(".draft li")).has("First aid certificate")
}
