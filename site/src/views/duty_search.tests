import test_tabs { open_tab }
import ../owner { add, open_empty, set_hours }
import ../screen { floors, listed, marked_example, on_sign, total }

with test_tabs

test "a chore is found in everyday words, and given its hours" {
  tab = open_empty()
  expect tab.is_focused("Find a chore")
  add(tab, "hoovering")
  add(tab, "the till")
  set_hours(tab, floors, "1:15")
  tab.click("More hours: Run the register")
  expect listed(tab) == [floors, "Run the register"]
  expect total(tab) == "11.75 hours" and tab.value("Find a chore") == ""
}

test "a search that's left without a pick changes nothing" {
  tab = open_tab("/")
  tab.type("Find a chore", "mop")
  tab.press(each("escape", "tab"))
  expect marked_example(tab) == "Gift shop" and tab.is_disabled("Undo")
}

test "the same duty under another wording counts once, and keeps its hours" {
  tab = open_empty()
  add(tab, "mop")
  set_hours(tab, floors, "5")
  tab.type("Find a chore", "vacuum")
  expect tab.is_visible("On your list")
  tab.press("enter")
  expect tab.is_visible("That's “{floors}”, which is already on your list. It counts once.")
  expect listed(tab) == [floors] and total(tab) == "5 hours"
}

test "words that match nothing add nothing" {
  tab = open_empty()
  add(tab, "feed the cat")
  expect listed(tab).is_empty() and tab.value("Find a chore") == "feed the cat"
}

test "emails and email are one chore" {
  tab = open_tab("/")
  add(tab, "emails")
  add(tab, "email")
  expect listed(tab) == ["Answer customer email"] and total(tab) == "3 hours"
}

test "a contraction doesn't change the chore, with either apostrophe" {
  apostrophe = each("'", "’")
  tab = open_tab("/")
  for words in [
    "I'd like help with the books",
    "I can't do the books",
    "I don't want to do the books",
  ] {
    add(tab, words.replace("'", apostrophe))
    expect listed(tab) == ["Keep the books"] and on_sign(tab) == "Bookkeeper"
  }

  add(tab, "the till")
  add(tab, "I{apostrophe}d like someone on the till")
  expect listed(tab) == ["Keep the books", "Run the register"]
}
