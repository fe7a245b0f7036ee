import test_tabs { css, open_tab }
import ../owner { add, choose, set_hours, set_who, start_over }
import ../screen {
  chores_in, doers, draft_lines, extras, floors, helpers, hire, on_sign, ranked_at, social, sum,
  total, weekly_cost, whole_week,
}

with test_tabs

test "a chore's time is in hours and minutes, whoever has it" {
  tab = open_tab("/")
  set_hours(tab, "Stock the shelves", "3.33")
  set_hours(tab, floors, "0.69")
  set_hours(tab, "Post on social media", "1.67")
  set_who(tab, "Post on social media", "Me")
  expect tab.texts(css(".covered b")) == ["10 h", "4 h", "3 h 20 min", "3 h", "3 h"]
  expect tab.texts(css(".elsewhere b")) == ["41 min"]
  expect tab.texts(css(".yours b")) == ["1 h 40 min"]
}

test "one press keeps a leftover chore or gives it to the hire, and one Undo takes it back" {
  tab = open_tab("/")
  tab.click("Give to my hire: {floors}")
  expect sum(tab) == "24 covered + 2 elsewhere = 26 hours a week"
  tab.click("Keep it myself: Post on social media")
  expect sum(tab) == "24 covered + 0 elsewhere + 2 yours = 26 hours a week"
  expect doers(tab)[5..] == ["My hire", "Me"] and tab.is_visible("Nothing. You need no helpers.")
  tab.click("Undo")
  expect doers(tab)[5..] == ["My hire", "Let the page decide"]
}

test "a chore is offered only to a title that's qualified for it" {
  tab = open_tab("/")
  set_who(tab, "Keep the books", "Outside help")
  expect on_sign(tab) == "Shop Assistant"
  expect tab.is_visible("Keep it myself: Keep the books")
  expect not tab.is_visible("Give to my hire: Keep the books")
  choose(tab, "Shop Administrator")
  tab.click("Give to my hire: Keep the books")
  expect tab.texts(css(".covered .name")).has("Keep the books")
    and not tab.is_visible(css(".extra"))
}

test "a chore that she keeps and an extra both stay put through a search and a reload" {
  tab = open_tab("/")
  tab.click("I'll do it")
  expect sum(tab) == "21 covered + 2 elsewhere + 3 yours = 26 hours a week"
  expect weekly_cost(tab) == "$386.50"
  tab.click("Give to my hire: {social}")
  for step in 0..3 {
    if step == 1 { add(tab, "Instagram") }
    if step == 2 { tab.reload() }
    expect ranked_at(tab, 1) == "Shop Assistant, 23 of 23 hours, 70%" and extras(tab) == [social]
    expect sum(tab) == "23 covered + 0 elsewhere + 3 yours = 26 hours a week"
    expect helpers(tab).is_empty() and whole_week(tab) == ["$379.50", "$19,734"]
  }
}

test "the flower shop's deliveries go to her hire only if they can drive" {
  tab = open_tab("/")
  start_over(tab, "Flower shop example")
  set_who(tab, "Deliver to customers", "My hire")
  set_who(tab, "Send and chase invoices", "My hire")
  expect ranked_at(tab, 1) == "Florist, 24.5 of 24.5 hours, 73%" and weekly_cost(tab) == "$575.75"
  choose(tab, "Floral Assistant")
  expect hire(tab) == "Floral Assistant, $348.50 for 20.5 hours"
  expect extras(tab) == ["Send and chase invoices"]
  expect tab.texts(css(".lacks")) == ["Needs a driver's license"]
  expect helpers(tab) == ["→ Delivery Driver for $76 a week"]
  expect tab.texts(css(".reassign button")) == ["Keep it myself"]
  expect weekly_cost(tab) == "$424.50"
}

test "a chore of whole hours has no minutes beside it" {
  expect chores_in(open_tab("/"), ".covered")[0] == "Run the register: 10 h"
}

test "the flower shop's invoices have minutes, elsewhere and when she keeps them" {
  tab = open_tab("/")
  start_over(tab, "Flower shop example")
  expect sum(tab) == "23 h covered + 1 h 30 min elsewhere = 24 h 30 min a week"
  expect chores_in(tab, ".elsewhere") == ["Send and chase invoices: 1 h 30 min"]
  expect total(tab) == "24.5 hours" and draft_lines(tab)[0].starts_with("23 hours a week,")
  tab.click("Keep it myself: Send and chase invoices")
  expect sum(tab) == "23 h covered + 0 h elsewhere + 1 h 30 min yours = 24 h 30 min a week"
  expect chores_in(tab, ".yours") == ["Send and chase invoices: 1 h 30 min"]
}

test "a hundredth of an hour is a minute, and a hundredth short of an hour is 59" {
  tab = open_tab("/")
  set_hours(tab, floors, "0.01")
  expect chores_in(tab, ".elsewhere").has("{floors}: 1 min")
  expect sum(tab) == "23 h covered + 2 h 1 min elsewhere = 25 h 1 min a week"
  set_hours(tab, floors, "0.99")
  expect chores_in(tab, ".elsewhere").has("{floors}: 59 min")
}
