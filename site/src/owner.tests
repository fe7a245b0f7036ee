// What an owner does, for the page's tests to share.
import test_tabs { BrowserTab, css, open_tab, role }

pub fn open_empty() -> BrowserTab {
  tab = open_tab("/")
  tab.click("Start my own list")
  tab
}

pub fn open_with_saved(chores: [Text]) -> BrowserTab {
  tab = open_tab("/")
  tab.store(:local, "what-to-call-the-job", `{"list":{"chores":[` + chores.join(",") + "]}}")
  tab.reload()
  tab
}

pub fn add(tab: BrowserTab, words: Str) {
  tab.type("Find a chore", words)
  tab.press("enter")
}

pub fn set_hours(tab: BrowserTab, label: Str, hours: Str) {
  tab.type("Hours a week: {label}", hours)
  tab.press("enter")
}

pub fn ask_for(tab: BrowserTab, label: Str, qualification: Str) {
  tab.click("Qualification: {label}")
  tab.click(role(:menuitemradio, qualification))
}

pub fn set_who(tab: BrowserTab, label: Str, choice: Str) {
  tab.click("Who does it: {label}")
  tab.click(role(:option, choice))
}

// What each row says about who does its chore.
pub fn doers(tab: BrowserTab) -> List<Text> { tab.texts(css(".doer > button")) }

pub fn paste_list(tab: BrowserTab, text: Str) {
  tab.click("Paste a list")
  tab.type(css("textarea"), text)
  tab.click("Match to duties")
}

pub fn start_over(tab: BrowserTab, choice: Str) {
  tab.click("Start over")
  tab.click(choice)
}

// The name of the example that the list is marked as, or "" if there's no such mark.
pub fn marked_example(tab: BrowserTab) -> Text { tab.texts(css(".example strong")).join("") }

pub fn listed(tab: BrowserTab) -> List<Text> { tab.texts(css(".chore-name > span")) }

pub fn total(tab: BrowserTab) -> Text { tab.texts(css(".total strong")).join("") }

pub fn sum(tab: BrowserTab) -> Text { tab.texts(css(".sum")).join("") }

// The cost of the week and of the year, and then any note of hours that aren't priced.
pub fn whole_week(tab: BrowserTab) -> List<Text> {
  tab.texts(css(".whole-week dd, .whole-week .unpriced"))
}

pub fn ranked(tab: BrowserTab) -> List<Text> { tab.texts(css(".ranked .job-title")) }

pub fn choose(tab: BrowserTab, title: Str) { tab.click(css(".job-title", text: title)) }

// Another tab saves these chores, and this one acts before it has heard.
pub fn save_unheard(tab: BrowserTab, chores: Str) {
  saved = `{"list":{"chores":[` + chores + "]}}"
  tab.store(:local, "what-to-call-the-job", saved, is_heard: false)
}
