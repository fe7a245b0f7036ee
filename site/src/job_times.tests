// The job's times in hours and minutes, in plans that the owner worked out by hand.
import test_tabs { BrowserTab, css, open_tab, role }
import ./owner { add, open_with_every_duty, paste_list, set_hours, set_who, start_over }
import ./screen { floors, listed, on_sign, paid_hours, sum, total, weekly_cost, weekly_pay }

with test_tabs

// Each chore under a heading, followed by its time.
fn chores_in(tab: BrowserTab, part: Str) -> List<Text> {
  tab.texts(css("{part} :is(.name, b)")).chunks(2).map(it => it.join(": "))
}

fn draft(tab: BrowserTab) -> List<Text> {
  tab.click("Draft duty list")
  lines = tab.texts(css(".terms, .draft li"))
  tab.click(role(:tab, "Your chores"))
  lines
}

fn open_pasted() -> BrowserTab {
  tab = open_tab("/")
  paste_list(tab, """
    till 12h
    stock the shelves 3h 20m
    mop 20 min a day
    count the stock 3 hours a month
    Instagram 45 min
    """)
  tab.click("Add 5 chores")
  tab
}

// A time that was split would be narrower or wider than it is on a screen with room to spare.
fn expect_unsplit(tab: BrowserTab, times: Str, width: Int) {
  tab.resize(1100, 900)
  roomy = tab.bounding_boxes(css(times))
  tab.resize(width, 900)
  sheet = tab.bounding_box(css(".job-sheet"))
  for at, box in tab.bounding_boxes(css(times)) {
    expect (box.width - roomy[at].width).abs() < 0.5
    expect sheet.x <= box.x and box.x + box.width <= sheet.x + sheet.width
  }

  expect not tab.overflows_horizontally(css("html"))
}

test "whole hours read as they always have" {
  tab = open_tab("/")
  expect sum(tab) == "23 covered + 3 elsewhere = 26 hours a week"
  expect chores_in(tab, ".kept")[0] == "Run the register: 10 h"
  expect draft(tab)[..2]
    == ["23 hours a week, at $21 to $28 an hour", "Run the register (10 hours)"]
}

test "the flower shop's invoices have minutes, elsewhere and when she keeps them" {
  tab = open_tab("/")
  start_over(tab, "Flower shop example")
  expect sum(tab) == "23 h covered + 1 h 30 min elsewhere = 24 h 30 min a week"
  expect chores_in(tab, ".elsewhere") == ["Send and chase invoices: 1 h 30 min"]
  expect total(tab) == "24.5 hours" and draft(tab)[0].starts_with("23 hours a week,")
  tab.click("Keep it myself: Send and chase invoices")
  expect sum(tab) == "23 h covered + 0 h elsewhere + 1 h 30 min yours = 24 h 30 min a week"
  expect chores_in(tab, ".you-keep") == ["Send and chase invoices: 1 h 30 min"]
}

test "the online shop's draft is copied with minutes, and its pay keeps decimals" {
  tab = open_tab("/")
  start_over(tab, "Online shop example")
  expect sum(tab) == "15 h 30 min covered + 3 h 30 min elsewhere = 19 h a week"
  expect chores_in(tab, ".elsewhere").has("File sales tax returns: 30 min")
  expect weekly_pay(tab) == "$248" and paid_hours(tab) == "for 15.5 hours"
  tab.click("Draft duty list")
  tab.click("Copy")
  lines = (tab.copied() else "").lines().map(line => Text(line))
  expect lines[1] == "15 h 30 min a week, at $15 to $18 an hour"
  expect lines.has("- Take parcels to the post office (2 h 30 min)")
  expect lines.has("- Count the stock (1 hour)")
}

test "pasted minutes are decimals on her list, and minutes again in the job" {
  tab = open_pasted()
  expect listed(tab).map(label => tab.value("Hours a week: {label}"))
    == ["12", "3.33", "1.67", "0.69", "0.75"]
  expect on_sign(tab) == "Shop Assistant"
  expect sum(tab) == "17 h covered + 1 h 26 min elsewhere = 18 h 26 min a week"
  expect draft(tab)[..4] == [
    "17 hours a week, at $15 to $19 an hour",
    "Run the register (12 hours)",
    "Stock the shelves (3 h 20 min)",
    "Sweep and mop the floors (1 h 40 min)",
  ]
}

test "the pay and the saved list come from her hours, and not from the minutes" {
  tab = open_pasted()
  tab.click("Give to my hire: Count the stock")
  expect sum(tab) == "17 h 41 min covered + 45 min elsewhere = 18 h 26 min a week"
  lines = draft(tab)
  expect lines[0].starts_with("17 h 41 min a week,") and lines.has("Count the stock (41 min)")
  expect weekly_pay(tab) == "$291.89" and weekly_cost(tab) == "$306.89"
  tab.reload()
  expect tab.value("Hours a week: Count the stock") == "0.69"
}

test "a hundredth of an hour is a minute, and a hundredth short of an hour is 59" {
  tab = open_tab("/")
  set_hours(tab, floors, "0.01")
  expect chores_in(tab, ".elsewhere").has("{floors}: 1 min")
  expect sum(tab) == "23 h covered + 2 h 1 min elsewhere = 25 h 1 min a week"
  set_hours(tab, floors, "0.99")
  expect chores_in(tab, ".elsewhere").has("{floors}: 59 min")
}

fn open_with_third(line: Str) -> BrowserTab {
  tab = open_tab("/")
  paste_list(tab, "till 10h 20m\nstock the shelves 3h 20m\n{line}")
  tab.click("Add 3 chores")
  tab
}

test "the ad's total is its duties' total, though the list and the pay keep their decimals" {
  tab = open_with_third("help customers choose 2h 20m")
  expect sum(tab) == "16 covered + 0 elsewhere = 16 hours a week"
  expect total(tab) == "15.99 hours" and weekly_pay(tab) == "$263.84"
  tab.click("Draft duty list")
  tab.click("Copy")
  expect (tab.copied() else "").lines()[1].starts_with("16 hours a week,")
}

test "the whole week's time is its chores' total, wherever they go" {
  expect sum(open_with_third("Instagram 20 min"))
    == "13 h 40 min covered + 20 min elsewhere = 14 h a week"
}

test "a figure of the sum has no minute that its chores don't" {
  tab = open_tab("/")
  set_hours(tab, "Run the register", "10.69")
  set_hours(tab, "Post on social media", "0.69")
  expect sum(tab) == "23 h 41 min covered + 1 h 41 min elsewhere = 25 h 22 min a week"
  tab.click("Keep it myself: Post on social media")
  expect sum(tab) == "23 h 41 min covered + 1 h elsewhere + 41 min yours = 25 h 22 min a week"
}

test "a week with no hire has minutes too, and they fit a phone" {
  tab = open_tab("/")
  add(tab, "arrange flowers")
  add(tab, "water the plants")
  set_hours(tab, "Arrange flowers", "8.25")
  set_who(tab, "Arrange flowers", "Outside help")
  set_hours(tab, "Care for plants", "0.5")
  set_who(tab, "Care for plants", "Me")
  expect on_sign(tab) == "" and weekly_cost(tab) == "$193.88"
  expect sum(tab) == "0 h covered + 8 h 15 min elsewhere + 30 min yours = 8 h 45 min a week"
  expect_unsplit(tab, ".sum b, .halves b", 390)
}

test "no time is split on a phone, even with every duty at almost its most hours" {
  set_time_limit(2m)
  tab = open_with_every_duty(59.99, has_choices: true)

  // The parts have 17, 27 and 14 chores, each of 59 h 59 min.
  expect sum(tab)
    == "1019 h 43 min covered + 1619 h 33 min elsewhere + 839 h 46 min yours = 3479 h 2 min a week"
  for width in [340, 390] { expect_unsplit(tab, ".sum b, .halves b", width) }
  tab.click("Draft duty list")
  for width in [340, 390] { expect_unsplit(tab, ".draft .time", width) }
}
