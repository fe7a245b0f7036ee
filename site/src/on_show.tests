import test_tabs { css, open_tab, role }
import ./owner { add, choose, open_empty, paste_list, set_who }
import ./screen { listed, on_sign, ranked, sum }

with test_tabs

test "another job can be looked at, and says which qualification it lacks" {
  tab = open_tab("/")
  choose(tab, "Shop Assistant")
  expect sum(tab) == "21 covered + 5 elsewhere = 26 hours a week"
  expect tab.texts(css(".lacks")) == ["Needs a bookkeeping certificate"]
  tab.click("Back to the best fit")
  expect on_sign(tab) == "Shop Administrator"
  expect not tab.is_visible("Back to the best fit")
}

test "a chosen title stays on show through changes to her list, but not through a reload" {
  tab = open_tab("/")
  choose(tab, "Keyholder")
  for button in ["More hours: Run the register", "Remove Keep the books", "Undo"] {
    tab.click(button)
    expect on_sign(tab) == "Keyholder"
  }

  add(tab, "phone")
  expect listed(tab).has("Answer the phone") and on_sign(tab) == "Keyholder"
  tab.reload()
  expect on_sign(tab) == "Shop Administrator"
}

test "the first chore that's searched for puts its best fit on the sign" {
  tab = if each(true, false) { open_empty() } else { open_tab("/") }
  choose(tab, "Shop Assistant")
  add(tab, "payroll")
  expect on_sign(tab) == "Bookkeeper"
}

test "the sign goes back to the best fit after a new priority, a new start or a paste" {
  tab = open_tab("/")
  choose(tab, "Keyholder")
  tab.click("Usual work")
  expect on_sign(tab) == "Shop Assistant"

  choose(tab, "Cashier")
  tab.click("Start over")
  tab.click("Online shop example")
  expect on_sign(tab) == "Order Packer"

  choose(tab, ranked(tab)[1])
  paste_list(tab, "payroll")
  tab.click("Add 1 chore")
  expect on_sign(tab) == "Bookkeeper"
}

test "adding from a job's usual work keeps that job on show" {
  tab = open_empty()
  choose(tab, "Barista")
  tab.click("Add Run the register")
  expect on_sign(tab) == "Barista" and tab.is_visible("Back to the best fit")
}

test "adding from a job's usual work replaces an example, and keeps that job on show" {
  tab = open_tab("/")
  choose(tab, "Keyholder")
  tab.click(role(:tab, "Their usual work"))
  tab.click("Add Open and close the shop")
  expect listed(tab) == ["Open and close the shop"] and on_sign(tab) == "Keyholder"
}

test "the title that she gives a chore to stays on show, even if another becomes the best fit" {
  tab = open_tab("/")
  set_who(tab, "Keep the books", "Me")
  set_who(tab, "Run the register", "Outside help")
  set_who(tab, "Help customers choose", "Me")
  title = ranked(tab)[0]
  tab.click("Give to my hire: Run the register")
  expect ranked(tab)[0] != title and on_sign(tab) == title
}
