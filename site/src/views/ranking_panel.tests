import test_tabs { css, open_tab }
import ../owner { add, choose, open_empty, set_who }
import ../screen { doers, helpers, ranked, ranked_at, weekly_cost }

with test_tabs

test "the example's ranking shows each job's hours, usual work and pay" {
  tab = open_tab("/")
  expect ranked(tab)[..3] == ["Shop Administrator", "Shop Assistant", "Keyholder"]
  expect tab.texts(css(".hours b"))[..3] == ["23 of 26", "21 of 26", "21 of 26"]
  expect tab.texts(css(".work b"))[..3] == ["60%", "70%", "50%"]
  expect tab.texts(css(".place")) == ["1", "2", "3", "4", "5"]
  expect tab.texts(css(".rate"))[..3] == ["$24/h", "$16.50/h", "$19.50/h"]
  expect tab.count(css(`.ranked li:first-child .hours [style*="width: 88%"]`)) == 1
  expect tab.count(css(`.ranked li:first-child .work [style*="width: 60%"]`)) == 1
}

test "the catalog narrows to the jobs that can help" {
  tab = open_empty()
  expect tab.is_visible("All 28") and tab.count(css(".job")) == 28
  add(tab, "bookkeeping")
  expect tab.is_visible("2 of 28 can help") and ranked(tab) == ["Bookkeeper", "Shop Administrator"]
}

test "a qualification leaves only the jobs that have it" {
  tab = open_empty()
  add(tab, "errands")
  expect ranked(tab) == ["Delivery Driver", "Caretaker", "Market Seller", "Office Assistant"]
  tab.click("Qualification: Run errands")
  tab.click("Driver's license")
  expect ranked(tab) == ["Delivery Driver", "Caretaker", "Market Seller"]
  tab.click("Qualification: Run errands")
  tab.click("Alcohol permit")
  expect ranked(tab).is_empty() and tab.has_text(css(".ranking .empty"), "No occupation does")
}

test "the priority changes the order, and is remembered" {
  tab = open_tab("/")
  tab.click("Usual work")
  tab.reload()
  expect ranked(tab)[..3] == ["Shop Assistant", "Cashier", "Shop Administrator"]
}

test "the rest of the ranking is a click away" {
  tab = open_empty()
  add(tab, "answer the phone")
  expect ranked(tab).size == 5
  tab.click("Show 4 more")
  expect ranked(tab).size == 9
}

test "the best fit is selected, until the owner chooses another" {
  tab = open_tab("/")
  selected = css("[aria-pressed=true] .job-title")
  tab.click("Remove Keep the books")
  expect tab.texts(selected) == ["Shop Assistant"]
  choose(tab, "Keyholder")
  tab.click("Undo")
  expect tab.texts(selected) == ["Keyholder"]
}

test "extras alone rank no title, and nor does a list with nothing left for a hire" {
  tab = open_tab("/")
  add(tab, "arrange flowers")
  add(tab, "water the plants")
  set_who(tab, "Arrange flowers", "My hire")
  expect tab.is_visible("3 of 28 can help") and ranked_at(tab, 3) == "Caretaker, 10 of 10 hours, 6%"
  set_who(tab, "Arrange flowers", "Outside help")
  set_who(tab, "Care for plants", "Me")
  expect doers(tab) == ["Outside help", "Me"] and ranked(tab).is_empty()
  expect tab.has_text(css(".ranking .empty"), "No chore is left for a hire.")
  expect helpers(tab) == ["→ Florist for $188 a week"]
  expect tab.texts(css(".yours b")) == ["2 h"] and weekly_cost(tab) == "$188"
}
