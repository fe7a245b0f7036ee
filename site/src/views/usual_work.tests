import test_tabs { css, open_tab, role }
import ../owner { choose, open_empty, set_who }
import ../screen { listed }

with test_tabs

test "a job's usual work shows what's offered, and adds to the list" {
  tab = open_empty()
  choose(tab, "Cashier")
  expect tab.texts(css(".pay dd")) == ["$15/h", "$14 to $17"]
  tab.click("Add Run the register")
  tab.click("Add Wrap gifts")
  expect listed(tab) == ["Run the register", "Wrap gifts"]
  expect tab.texts(css(".offered .percent")) == ["65%", "6%"]
    and tab.texts(css(".lead b")) == ["71%"]

  // The bars are drawn against the largest share, of which 8% is an eighth.
  expect tab.texts(css(`.usual li:has([style*="width: 12%"]) .percent`)) == ["8%"]
  expect tab.texts(css(".usual li:has(.unqualified) .name")) == ["Sell and serve alcohol"]
}

test "usual work isn't offered for adding when the owner's own mark rules the job out" {
  tab = open_tab("/")
  choose(tab, "Shop Assistant")
  tab.click("Qualification: Run the register")
  tab.click("Alcohol permit")
  tab.click(role(:tab, "Their usual work"))
  expect tab.texts(css(".usual li:has(.unqualified) .name")) == ["Run the register"]
  expect tab.texts(css(".lead b")) == ["40%"]
}

test "their usual work says who has a chore that she keeps or sends outside, in place of Add" {
  tab = open_tab("/")
  set_who(tab, "Keep the books", "Me")
  set_who(tab, "Stock the shelves", "Outside help")
  choose(tab, "Shop Administrator")
  tab.click(role(:tab, "Their usual work"))
  expect tab.texts(css(".usual li:has(.taken) .name")) == ["Keep the books", "Stock the shelves"]
  expect tab.texts(css(".taken")) == ["You keep it", "Outside help"]
  expect tab.is_visible("Add Pay the bills") and not tab.is_visible("Add Stock the shelves")
  expect not tab.is_visible("Add Keep the books")
}
