// A button never changes a chore other than the one that it stood by when she pressed. The list can
// change between a press going down and coming up: by hours that she had typed, or in another tab.
import json
import test_tabs { BrowserTab, css, open_blank_tab, open_tab, role }
import ./catalog/duties { Duty }
import ./owner { add, save }
import ./rules/chores { Chore }
import ./screen { rows, total }

with test_tabs

// Giving the first chore 20 hours changes the costly chore, the best fit or what's left over.
const lists: List<List<Chore>> = [
  [Chore.usual(:invoices), Chore.usual(:shelves), Chore { duty: :phone, hours: 4 }],
  [Chore.usual(:floors), Chore.usual(:register), Chore.usual(:books), Chore.usual(:social)],
  [Chore.usual(:email), Chore.usual(:deliver), Chore.usual(:flowers), Chore.usual(:coffee)],
]

type Press = click_after_typing | tap_after_typing | click_as_another_tab_saves

fn as_json(chores: [Chore]) -> List<Text> { chores.map(chore => json.encode(chore)) }

fn show(tab: BrowserTab, chores: [Chore], part: Str) {
  save(tab, as_json(chores))
  tab.reload()
  tab.click(role(:tab, part))
}

// Returns the name of each button on show that changes a chore, and the chore that it stands by.
fn buttons(tab: BrowserTab) -> List<(Text, Text)> {
  var found = List<(Text, Text)>()
  for costly in tab.texts(css(".culprit strong")) {
    for name in ["I'll do it", "Get outside help"] { found.push((name, costly)) }
  }

  for verb in [
    "Keep it myself:", "Give to my hire:", "More hours:", "Fewer hours:", "Remove", "Add",
  ] {
    for duty in Duty.all {
      name = "{verb} {duty.label}"
      if tab.is_visible(name) { found.push((name, Text(duty.label))) }
    }
  }

  found
}

test "no button changes another chore, though the list changes while it's pressed" {
  set_time_limit(3m)
  (before, press) = (lists[each(0..lists.size)], each(Press.all))
  after = [Chore { ..before[0], hours: 20 }] + before[1..]
  tab = open_blank_tab()
  if press == :tap_after_typing { tab.add_touch_screen() }
  tab.visit("/")
  show(tab, after, "Your chores")
  expected = rows(tab)

  var pressed = List<Text>()
  for part in ["Your chores", "Their usual work"] {
    show(tab, before, part)
    for (button, chore) in buttons(tab) {
      if pressed.has(button) { continue }
      show(tab, before, part)
      if press != :click_as_another_tab_saves {
        tab.type("Hours a week: {before[0].duty.label}", "20")
      }

      // These are the halves of `tap` and `click`, which would fail if the button moved away.
      if press == :tap_after_typing {
        tab.finger_down(button, 12.0, 12.0)
        tab.finger_up()
      } else {
        tab.hover(button)
        tab.pointer_down()
        if press == :click_as_another_tab_saves { save(tab, as_json(after)) }
        tab.pointer_up()
      }

      expect (button, rows(tab).filter(row => row.chore != chore))
        == (button, expected.filter(row => row.chore != chore))
      pressed.push(button)
    }
  }

  expect pressed.size > 3 * before.size
}

test "the rows stay put as notices change, so the next click lands on the same button" {
  tab = open_tab("/")
  more = "More hours: Post on social media"
  top = tab.bounding_box("Find a chore").y
  gap = tab.bounding_box(more).y - top
  tab.click(more)
  add(tab, "parcels to the post office")
  expect tab.bounding_box(more).y - tab.bounding_box("Find a chore").y == gap
  expect tab.bounding_box("Find a chore").y == top
}

test "a double click removes one chore, and not the one below it too" {
  tab = open_tab("/")
  tab.double_click("Remove Run the register")
  expect total(tab) == "16 hours"
}
