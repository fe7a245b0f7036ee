// The list in the browser's storage: reloads, storage that's full or wrong, and other tabs.
import test_tabs { css, open_tab }
import ./owner {
  add, open_empty, open_with_saved, paste_list, save, set_hours, set_who, start_over,
}
import ./screen { doers, floors, listed, marked_example, total }

with test_tabs

test "the list outlasts a reload, even when it's empty" {
  tab = open_empty()
  tab.reload()
  expect listed(tab).is_empty()
  add(tab, "mop")
  tab.reload()
  expect listed(tab) == [floors]
}

test "a saved list that counts a duty twice isn't used" {
  chore = `{"duty":"floors","hours":2}`
  expect listed(open_with_saved([chore])) == [floors]
  expect open_with_saved([chore, chore]).is_visible("Gift shop")
}

test "the list can still be changed and undone when the browser won't save it" {
  tab = open_tab("/")
  tab.set_storage_full(true)
  tab.click("Remove Keep the books")
  tab.click("More hours: Run the register")
  expect total(tab) == "23.5 hours"
  tab.click("Undo")
  expect total(tab) == "23 hours"
  tab.click("Undo")
  expect total(tab) == "26 hours"
}

test "a list that the browser won't save is still her own" {
  tab = open_tab("/")
  tab.set_storage_full(true)
  add(tab, "mop")
  add(tab, "phone")
  start_over(tab, "Café example")
  expect tab.is_visible("Starting over removes your 2 chores, 4 hours a week.")
}

test "two tabs share one list, and neither counts a duty twice or undoes the other's work" {
  first = open_empty()
  second = open_tab("/")
  first.type("Find a chore", "mop")
  add(second, "vacuum")
  first.press("enter")
  add(second, "phone")
  expect listed(first) == [floors, "Answer the phone"] and listed(second) == listed(first)
  expect first.is_disabled("Undo")
}

test "two tabs each keep the other's choice" {
  first = open_tab("/")
  second = open_tab("/")
  first.click("Who does it: {floors}")
  set_who(second, "Post on social media", "Me")
  first.click(css("[role=option]", text: "My hire"))
  expect doers(first)[5..] == ["My hire", "Me"] and doers(second) == doers(first)
}

const floors_and_phone: List<Text> = [`{"duty":"floors","hours":2}`, `{"duty":"phone","hours":7}`]

test "undoing a change keeps what another tab had saved just before it" {
  tab = open_empty()
  add(tab, "mop")
  save(tab, floors_and_phone, is_heard: false)
  tab.click("More hours: {floors}")
  expect total(tab) == "9.5 hours"
  tab.click("Undo")
  expect total(tab) == "9 hours" and tab.is_disabled("Undo")
}

test "undo and redo don't erase what another tab has just saved" {
  button = each("Undo", "Redo")
  tab = open_empty()
  add(tab, "mop")
  add(tab, "till")
  tab.click("Undo")
  save(tab, floors_and_phone, is_heard: false)
  tab.click(button)
  tab.reload()
  expect listed(tab) == [floors, "Answer the phone"]
}

test "a duty that another tab has just added counts once, and the notice says so" {
  tab = open_empty()
  tab.type("Find a chore", "phone")
  save(tab, floors_and_phone, is_heard: false)
  tab.press("enter")
  expect total(tab) == "9 hours" and tab.has_text(css(".notice"), "It counts once.")
}

test "a pick joins the list that another tab has just saved over the example" {
  tab = open_tab("/")
  tab.type("Find a chore", "till")
  save(tab, floors_and_phone, is_heard: false)
  tab.press("enter")
  expect total(tab) == "19 hours" and tab.has_text(css(".notice"), "a first guess")
}

test "a list that another tab has just saved isn't taken for the example, and replaced" {
  tab = open_tab("/")
  paste_list(tab, "till 8h\nmop 1h")
  save(tab, [`{"duty":"floors","hours":5}`], is_heard: false)
  tab.click("Add 2 chores")
  expect listed(tab) == ["Sweep and mop the floors", "Run the register"]
    and total(tab) == "13 hours"
}

test "starting over asks about a list that another tab has just saved over the example" {
  tab = open_tab("/")
  tab.click("Start over")
  save(tab, floors_and_phone, is_heard: false)
  tab.click("Café example")
  expect tab.is_visible("Starting over removes your 2 chores, 9 hours a week.")
}

test "Start my own list neither asks about nor erases what another tab has just saved" {
  tab = open_tab("/")
  save(tab, floors_and_phone, is_heard: false)
  tab.click("Start my own list")
  expect total(tab) == "9 hours" and not tab.is_visible(css("dialog"))
}

test "if another tab changes the list during the question, a yes leads to a new question" {
  tab = open_empty()
  add(tab, "mop")
  start_over(tab, "Café example")
  if each(true, false) {
    save(tab, floors_and_phone, is_heard: false)
  } else {
    second = open_tab("/")
    add(second, "phone")
    set_hours(second, "Answer the phone", "7")
  }

  tab.click("Replace my list")
  expect tab.is_visible("Starting over removes your 2 chores, 9 hours a week.")
  expect total(tab) == "9 hours" and tab.is_focused("Keep my list")
  tab.click("Replace my list")
  expect marked_example(tab) == "Café"
  tab.click("Undo")
  expect total(tab) == "9 hours"
}
