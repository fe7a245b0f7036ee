// Where things are drawn, from a phone to a wide window.
import test_tabs { BrowserTab, css, open_tab, role, wait }
import ./owner {
  add, ask_for, choose, open_empty, open_with_every_duty, set_hours, set_who, start_over,
}
import ./screen { hours_add_up, listed, on_sign, sum, weekly_cost }

with test_tabs

test "the page fits a phone, where a button leads down to the best fit" {
  tab = open_tab("/")
  tab.resize(340, 700)
  tab.click("Best fit: Shop Administrator")
  wait(1s)
  expect 0.0 <= tab.bounding_box(css(".sign")).y < 300.0
  for name in ["Their usual work", "Draft duty list", "Your chores"] {
    tab.click(role(:tab, name))
    expect not tab.overflows_horizontally(css("html"))
  }
}

// The body has the cream background.
test "with an empty list, the background fills the window" {
  tab = open_empty()
  for (width, height) in [(1440, 900), (2560, 1440), (800, 2400), (390, 844)] {
    tab.resize(width, height)
    body = tab.bounding_box(css("body"))
    expect body.y <= 0.0 and body.y + body.height >= F64(height)
  }
}

test "every duty at its most hours, with the four choices in turn, adds up and fits a phone" {
  set_time_limit(2m)
  tab = open_with_every_duty(60, has_choices: true)
  tab.resize(each(340, 390), 800)
  expect hours_add_up(tab) and tab.has_text(css(".sum"), "+ 840 yours = 3480 hours a week")
  expect tab.count(css(".halves li")) == 58 and tab.count(css(".yours li")) == 14

  // The longest choice is in the first row, and stays clear of that row's hours.
  menu = tab.bounding_box("Who does it: Run the register")
  expect menu.x + menu.width <= tab.bounding_box("Fewer hours: Run the register").x
  for name in ["Their usual work", "Draft duty list", "Your chores"] {
    tab.click(role(:tab, name))
    expect not tab.overflows_horizontally(css("html"))
  }
}

test "the question about the longest list fits a phone" {
  tab = open_with_every_duty(60)
  tab.resize(390, 800)
  start_over(tab, "An empty list")
  expect tab.is_visible("Starting over removes your 58 chores, 3480 hours a week.")
  box = tab.bounding_box(css("dialog"))
  expect box.x >= 0.0
    and box.x + box.width <= 390.0
    and not tab.overflows_horizontally(css("dialog"))
  tab.click("Replace my list")
  expect listed(tab).is_empty()
}

// A time that was split would be narrower or wider than it is on a screen with room to spare.
fn expect_unsplit(tab: BrowserTab, times: Str, width: Int) {
  tab.resize(1100, 900)
  roomy = tab.bounding_boxes(css(times))
  tab.resize(width, 900)
  sheet = tab.bounding_box(css(".job-sheet"))
  for at, box in tab.bounding_boxes(css(times)) {
    expect (box.width - roomy[at].width).abs() < 0.5
    expect sheet.x <= box.x and box.x + box.width <= sheet.x + sheet.width
  }

  expect not tab.overflows_horizontally(css("html"))
}

test "a week with no hire has minutes too, and they fit a phone" {
  tab = open_tab("/")
  add(tab, "arrange flowers")
  add(tab, "water the plants")
  set_hours(tab, "Arrange flowers", "8.25")
  set_who(tab, "Arrange flowers", "Outside help")
  set_hours(tab, "Care for plants", "0.5")
  set_who(tab, "Care for plants", "Me")
  expect on_sign(tab) == "" and weekly_cost(tab) == "$193.88"
  expect sum(tab) == "0 h covered + 8 h 15 min elsewhere + 30 min yours = 8 h 45 min a week"
  expect_unsplit(tab, ".sum b, .halves b", 390)
}

test "no time is split on a phone, even with every duty at almost its most hours" {
  set_time_limit(2m)
  tab = open_with_every_duty(59.99, has_choices: true)

  // The parts have 17, 27 and 14 chores, each of 59 h 59 min.
  expect sum(tab)
    == "1019 h 43 min covered + 1619 h 33 min elsewhere + 839 h 46 min yours = 3479 h 2 min a week"
  for width in [340, 390] { expect_unsplit(tab, ".sum b, .halves b", width) }
  tab.click("Draft duty list")
  for width in [340, 390] { expect_unsplit(tab, ".draft .time", width) }
}

test "a leftover chore's two buttons fit on one line, above the note that no helper is qualified" {
  tab = open_tab("/")
  tab.resize(each(340, 390, 1180, 1380, 1440), 900)
  ask_for(tab, "Post on social media", "First aid certificate")
  choose(tab, "Keyholder")
  expect tab.texts(css(".helper:last-child :is(.name, button, .who)"))
    == ["Post on social media", "Keep it myself", "Give to my hire", "→ No helper is qualified"]
  keep = tab.bounding_box("Keep it myself: Post on social media")
  give = tab.bounding_box("Give to my hire: Post on social media")
  note = tab.bounding_box(css(".helper:last-child .who"))
  expect keep.y == give.y and give.y + give.height <= note.y
  expect give.x + give.width <= note.x + note.width
}
