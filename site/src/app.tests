import test_tabs { css, open_tab, role, wait }
import ./catalog/examples { Example }
import ./owner {
  add, open_empty, open_with_every_duty, open_with_saved, save, set_hours, start_over,
}
import ./screen { floors, hours_add_up, listed, marked_example, total }

with test_tabs

test "the first visit shows an example, until the list is changed" {
  tab = open_tab("/")
  expect tab.is_visible("Gift shop") and total(tab) == "26 hours"
  tab.click("Remove Keep the books")
  expect not tab.is_visible("Gift shop") and total(tab) == "23 hours"
}

test "trying a search that the field suggests leaves none of the example's hours" {
  (words, hours) = each(("mop", "2 hours"), ("the till", "10 hours"), ("Instagram", "3 hours"))
  tab = open_tab("/")
  add(tab, words)
  expect total(tab) == hours and not tab.is_visible("Start my own list")
}

test "a search that's left without a pick changes nothing" {
  tab = open_tab("/")
  tab.type("Find a chore", "mop")
  tab.press(each("escape", "tab"))
  expect marked_example(tab) == "Gift shop" and tab.is_disabled("Undo")
}

test "an example that's put back just as it was is an example again, and says so" {
  tab = open_tab("/")
  start_over(tab, "Café example")
  tab.click("Remove Run payroll")
  add(tab, "payroll")
  expect total(tab) == "29 hours" and tab.is_visible("“Run payroll” is in this example.")
  tab.click("Start my own list")
  expect listed(tab).is_empty()
}

test "a search for any chore of any example replaces it, and no row moves" {
  set_time_limit(2m)
  example = each(Example.all)
  tab = open_tab("/")
  tab.resize(each(340, 1280), 800)
  tab.click("Start over")
  tab.click("{example.label} example")
  height = tab.bounding_box(css(".notice")).height
  for chore in example.list().chores {
    tab.paste("Find a chore", chore.duty.label)
    tab.press("enter")
    expect listed(tab) == [chore.duty.label] and tab.has_text(css(".notice"), "cleared the example")
    expect tab.bounding_box(css(".notice")).height == height
    tab.click("Undo")
    expect tab.is_visible("Start my own list") and marked_example(tab) == example.label
  }
}

test "a chore is found in everyday words, and given its hours" {
  tab = open_empty()
  expect tab.is_focused("Find a chore")
  add(tab, "hoovering")
  add(tab, "the till")
  set_hours(tab, floors, "1:15")
  tab.click("More hours: Run the register")
  expect listed(tab) == [floors, "Run the register"]
  expect total(tab) == "11.75 hours" and tab.value("Find a chore") == ""
}

test "the same duty under another wording counts once, and keeps its hours" {
  tab = open_empty()
  add(tab, "mop")
  set_hours(tab, floors, "5")
  tab.type("Find a chore", "vacuum")
  expect tab.is_visible("On your list")
  tab.press("enter")
  expect tab.is_visible("That's “{floors}”, which is already on your list. It counts once.")
  expect listed(tab) == [floors] and total(tab) == "5 hours"
}

test "words that match nothing add nothing" {
  tab = open_empty()
  add(tab, "feed the cat")
  expect listed(tab).is_empty() and tab.value("Find a chore") == "feed the cat"
}

test "hours that can't be used are explained, and the old ones stay" {
  tab = open_empty()
  add(tab, "mop")
  for entry in ["", "0", "-2", "60.01", "1,200", "lots"] {
    set_hours(tab, floors, entry)
    expect tab.has_text(css(".problem"), "Enter hours from 0.01 to 60")
    expect tab.value("Hours a week: {floors}") == "2" and total(tab) == "2 hours"
  }

  set_hours(tab, floors, "60")
  expect not tab.is_visible(css(".problem")) and tab.is_disabled("More hours: {floors}")
  set_hours(tab, floors, "0.5")
  expect tab.is_disabled("Fewer hours: {floors}")
}

test "the owner can ask for a qualification, but can't waive the catalog's" {
  tab = open_empty()
  add(tab, "drive the van")
  tab.click("Qualification: Deliver to customers")
  tab.click("And a food handler's card")
  expect tab.texts(css(".needs")) == ["Needs a food handler's card", "Needs a driver's license"]
  tab.click("Qualification: Deliver to customers")
  tab.click("Only a driver's license")
  expect tab.texts(css(".needs")) == ["Needs a driver's license"]
}

test "starting over can be undone and redone, and a repeated duty isn't a step" {
  tab = open_empty()
  add(tab, "mop")
  add(tab, "sweep")
  tab.click("Start over")
  tab.click("Café example")
  tab.click("Replace my list")
  tab.click("Undo")
  expect listed(tab) == [floors]
  tab.click("Undo")
  expect listed(tab).is_empty()
  tab.click("Redo")
  tab.click("Redo")
  expect total(tab) == "29 hours" and tab.is_disabled("Redo")
}

test "the last 200 changes can be undone" {
  set_time_limit(2m)
  tab = open_with_saved([`{"duty":"wiring","hours":60}`])
  for _ in 0..101 { tab.click("Fewer hours: Do electrical work") }
  for _ in 0..100 { tab.click("More hours: Do electrical work") }
  for _ in 0..200 { tab.click("Undo") }
  expect total(tab) == "59.5 hours" and tab.is_disabled("Undo")
}

test "the list outlasts a reload, even when it's empty" {
  tab = open_empty()
  tab.reload()
  expect listed(tab).is_empty()
  add(tab, "mop")
  tab.reload()
  expect listed(tab) == [floors]
}

test "the list can still be changed and undone when the browser won't save it" {
  tab = open_tab("/")
  tab.set_storage_full(true)
  tab.click("Remove Keep the books")
  tab.click("More hours: Run the register")
  expect total(tab) == "23.5 hours"
  tab.click("Undo")
  expect total(tab) == "23 hours"
  tab.click("Undo")
  expect total(tab) == "26 hours"
}

test "two tabs share one list, and neither counts a duty twice or undoes the other's work" {
  first = open_empty()
  second = open_tab("/")
  first.type("Find a chore", "mop")
  add(second, "vacuum")
  first.press("enter")
  add(second, "phone")
  expect listed(first) == [floors, "Answer the phone"] and listed(second) == listed(first)
  expect first.is_disabled("Undo")
}

const floors_and_phone: List<Text> = [`{"duty":"floors","hours":2}`, `{"duty":"phone","hours":7}`]

test "undoing a change keeps what another tab had saved just before it" {
  tab = open_empty()
  add(tab, "mop")
  save(tab, floors_and_phone, is_heard: false)
  tab.click("More hours: {floors}")
  expect total(tab) == "9.5 hours"
  tab.click("Undo")
  expect total(tab) == "9 hours" and tab.is_disabled("Undo")
}

test "undo and redo don't erase what another tab has just saved" {
  button = each("Undo", "Redo")
  tab = open_empty()
  add(tab, "mop")
  add(tab, "till")
  tab.click("Undo")
  save(tab, floors_and_phone, is_heard: false)
  tab.click(button)
  tab.reload()
  expect listed(tab) == [floors, "Answer the phone"]
}

test "a duty that another tab has just added counts once, and the notice says so" {
  tab = open_empty()
  tab.type("Find a chore", "phone")
  save(tab, floors_and_phone, is_heard: false)
  tab.press("enter")
  expect total(tab) == "9 hours" and tab.has_text(css(".notice"), "It counts once.")
}

test "a pick joins the list that another tab has just saved over the example" {
  tab = open_tab("/")
  tab.type("Find a chore", "till")
  save(tab, floors_and_phone, is_heard: false)
  tab.press("enter")
  expect total(tab) == "19 hours" and tab.has_text(css(".notice"), "a first guess")
}

test "starting over asks about a list that another tab has just saved over the example" {
  tab = open_tab("/")
  tab.click("Start over")
  save(tab, floors_and_phone, is_heard: false)
  tab.click("Café example")
  expect tab.is_visible("Starting over removes your 2 chores, 9 hours a week.")
}

test "Start my own list neither asks about nor erases what another tab has just saved" {
  tab = open_tab("/")
  save(tab, floors_and_phone, is_heard: false)
  tab.click("Start my own list")
  expect total(tab) == "9 hours" and not tab.is_visible(css("dialog"))
}

test "if another tab changes the list during the question, a yes leads to a new question" {
  tab = open_empty()
  add(tab, "mop")
  start_over(tab, "Café example")
  if each(true, false) {
    save(tab, floors_and_phone, is_heard: false)
  } else {
    second = open_tab("/")
    add(second, "phone")
    set_hours(second, "Answer the phone", "7")
  }

  tab.click("Replace my list")
  expect tab.is_visible("Starting over removes your 2 chores, 9 hours a week.")
  expect total(tab) == "9 hours" and tab.is_focused("Keep my list")
  tab.click("Replace my list")
  expect marked_example(tab) == "Café"
  tab.click("Undo")
  expect total(tab) == "9 hours"
}

test "a list that the browser won't save is still her own" {
  tab = open_tab("/")
  tab.set_storage_full(true)
  add(tab, "mop")
  add(tab, "phone")
  start_over(tab, "Café example")
  expect tab.is_visible("Starting over removes your 2 chores, 4 hours a week.")
}

test "the rows stay put as notices change, so the next click lands on the same button" {
  tab = open_tab("/")
  more = "More hours: Post on social media"
  top = tab.bounding_box("Find a chore").y
  gap = tab.bounding_box(more).y - top
  tab.click(more)
  add(tab, "parcels to the post office")
  expect tab.bounding_box(more).y - tab.bounding_box("Find a chore").y == gap
  expect tab.bounding_box("Find a chore").y == top
}

test "a double click removes one chore, and not the one below it too" {
  tab = open_tab("/")
  tab.double_click("Remove Run the register")
  expect total(tab) == "16 hours"
}

test "the page fits a phone, where a button leads down to the best fit" {
  tab = open_tab("/")
  tab.resize(340, 700)
  tab.click("Best fit: Shop Administrator")
  wait(1s)
  expect 0.0 <= tab.bounding_box(css(".sign")).y < 300.0
  for name in ["Their usual work", "Draft duty list", "Your chores"] {
    tab.click(role(:tab, name))
    expect not tab.overflows_horizontally(css("html"))
  }
}

// The body has the cream background.
test "with an empty list, the background fills the window" {
  tab = open_empty()
  for (width, height) in [(1440, 900), (2560, 1440), (800, 2400), (390, 844)] {
    tab.resize(width, height)
    body = tab.bounding_box(css("body"))
    expect body.y <= 0.0 and body.y + body.height >= F64(height)
  }
}

test "every duty at its most hours still adds up" {
  tab = open_with_every_duty(60)

  // A shop manager covers 15 of the 58 duties, which is more than anyone else.
  expect tab.texts(css(".sum")) == ["900 covered + 2580 elsewhere = 3480 hours a week"]
  expect tab.count(css(".kept li")) == 15 and tab.count(css(".elsewhere li")) == 43
}

test "every duty at its most hours, with the four choices in turn, adds up and fits a phone" {
  set_time_limit(2m)
  tab = open_with_every_duty(60, has_choices: true)
  tab.resize(each(340, 390), 800)
  expect hours_add_up(tab) and tab.has_text(css(".sum"), "+ 840 yours = 3480 hours a week")
  expect tab.count(css(".halves li")) == 58 and tab.count(css(".you-keep li")) == 14

  // The longest choice is in the first row, and stays clear of that row's hours.
  menu = tab.bounding_box("Who does it: Run the register")
  expect menu.x + menu.width <= tab.bounding_box("Fewer hours: Run the register").x
  for name in ["Their usual work", "Draft duty list", "Your chores"] {
    tab.click(role(:tab, name))
    expect not tab.overflows_horizontally(css("html"))
  }
}

test "the question about the longest list fits a phone" {
  tab = open_with_every_duty(60)
  tab.resize(390, 800)
  start_over(tab, "An empty list")
  expect tab.is_visible("Starting over removes your 58 chores, 3480 hours a week.")
  box = tab.bounding_box(css("dialog"))
  expect box.x >= 0.0
    and box.x + box.width <= 390.0
    and not tab.overflows_horizontally(css("dialog"))
  tab.click("Replace my list")
  expect listed(tab).is_empty()
}

test "a saved list that counts a duty twice isn't used" {
  chore = `{"duty":"floors","hours":2}`
  expect listed(open_with_saved([chore])) == [floors]
  expect open_with_saved([chore, chore]).is_visible("Gift shop")
}

test "whatever is clicked or typed, the hours add up and no chore is listed twice" {
  set_time_limit(3m)
  tab = open_tab("/")
  for _ in 0..40 {
    tab.run_random_steps(3)
    expect hours_add_up(tab) and Set.of(listed(tab)).size == listed(tab).size
  }
}
