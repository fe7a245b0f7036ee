import test_tabs { css, open_tab }
import ../owner { ask_for, choose, open_empty, set_who, whole_week }

with test_tabs

test "the whole week is the pay of the hire on show, and of each helper" {
  tab = open_tab("/")
  expect whole_week(tab) == ["$607.50", "$31,590"]
  expect tab.texts(css(".parts")) == ["Each week, $552 for your hire + $55.50 for 2 helpers"]
  choose(tab, "Shop Assistant")
  expect whole_week(tab) == ["$470.50", "$24,466"]
  set_who(tab, "Keep the books", "Me")
  expect tab.texts(css(".parts")) == ["Each week, $346.50 for your hire + $40 for 1 helper"]
  set_who(tab, "Post on social media", "My hire")
  expect tab.texts(css(".parts")) == ["Each week, $379.50 for your hire"]
}

test "hours that no helper is qualified for are named as not priced, unless she keeps them" {
  tab = open_tab("/")
  ask_for(tab, "Sweep and mop the floors", "Alcohol permit")
  expect whole_week(tab)
    == ["$592", "$30,784", "1 hour not priced each week, since no helper is qualified"]
  set_who(tab, "Sweep and mop the floors", "Me")
  expect whole_week(tab) == ["$592", "$30,784"]
}

test "an empty list has no week to price" {
  tab = open_empty()
  expect whole_week(tab).is_empty()
  choose(tab, "Cashier")
  expect whole_week(tab).is_empty()
}
