// What an owner does, for the page's tests to share. screen.tests has what she sees.
import json
import test_tabs { BrowserTab, css, open_tab, role }
import ./catalog/duties { Duty }
import ./rules/chores { Who }
import ./rules/hours { Hours }

pub fn open_empty() -> BrowserTab {
  tab = open_tab("/")
  tab.click("Start my own list")
  tab
}

pub fn add(tab: BrowserTab, words: Str) {
  tab.type("Find a chore", words)
  tab.press("enter")
}

pub fn set_hours(tab: BrowserTab, label: Str, hours: Str) {
  tab.type("Hours a week: {label}", hours)
  tab.press("enter")
}

pub fn ask_for(tab: BrowserTab, label: Str, qualification: Str) {
  tab.click("Qualification: {label}")
  tab.click(role(:menuitemradio, qualification))
}

pub fn set_who(tab: BrowserTab, label: Str, choice: Str) {
  tab.click("Who does it: {label}")
  tab.click(role(:option, choice))
}

pub fn paste_list(tab: BrowserTab, text: Str) {
  tab.click("Paste a list")
  tab.type(css("textarea"), text)
  tab.click("Match to duties")
}

// Pastes a list over the example, and adds a chore for each of its lines.
pub fn open_pasted(text: Str) -> BrowserTab {
  tab = open_tab("/")
  paste_list(tab, text)
  tab.click("Add {text.lines().size.with_noun("chore", "chores")}")
  tab
}

// Some of these come to hours that no number of minutes gives exactly.
pub const list_in_minutes = """
  till 12h
  stock the shelves 3h 20m
  mop 20 min a day
  count the stock 3 hours a month
  Instagram 45 min
  """

pub fn start_over(tab: BrowserTab, choice: Str) {
  tab.click("Start over")
  tab.click(choice)
}

pub fn choose(tab: BrowserTab, title: Str) { tab.click(css(".job-title", text: title)) }

// Saves a list as another tab would. Each chore is given as JSON, so that a test can save what an
// older page did, or what no page should. If it isn't heard, this tab acts before it knows.
pub fn save(tab: BrowserTab, chores: [Text], is_heard: Bool = true) {
  saved = `{"list":{"chores":[` + chores.join(",") + "]}}"
  tab.store(:local, "what-to-call-the-job", saved, is_heard: is_heard)
}

pub fn open_with_saved(chores: [Text]) -> BrowserTab {
  tab = open_tab("/")
  save(tab, chores)
  tab.reload()
  tab
}

// The longest list that there can be, perhaps with the four choices of who does a chore in turn.
pub fn open_with_every_duty(hours: Hours, has_choices: Bool = false) -> BrowserTab {
  open_with_saved(List.filled_by(Duty.all.size, at => {
    (duty, who) = (Duty.all[at].name, Who.all[at % 4].name)
    if has_choices {
      json.fill(`{"duty":?,"hours":?,"who":?}`, duty, hours, who)
    } else {
      json.fill(`{"duty":?,"hours":?}`, duty, hours)
    }
  }))
}
