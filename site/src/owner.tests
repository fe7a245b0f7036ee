// What an owner does, for the page's tests to share.
import test_tabs { BrowserTab, css, open_tab, role }

pub fn open_empty() -> BrowserTab {
  tab = open_tab("/")
  tab.click("Start my own list")
  tab
}

pub fn open_with_saved(chores: [Text]) -> BrowserTab {
  tab = open_tab("/")
  tab.store(:local, "what-to-call-the-job", `{"list":{"chores":[` + chores.join(",") + "]}}")
  tab.reload()
  tab
}

pub fn add(tab: BrowserTab, words: Str) {
  tab.type("Find a chore", words)
  tab.press("enter")
}

pub fn set_hours(tab: BrowserTab, label: Str, hours: Str) {
  tab.type("Hours a week: {label}", hours)
  tab.press("enter")
}

pub fn ask_for(tab: BrowserTab, label: Str, qualification: Str) {
  tab.click("Qualification: {label}")
  tab.click(role(:menuitemradio, qualification))
}

pub fn set_who(tab: BrowserTab, label: Str, choice: Str) {
  tab.click("Who does it: {label}")
  tab.click(role(:option, choice))
}

pub fn paste_list(tab: BrowserTab, text: Str) {
  tab.click("Paste a list")
  tab.type(css("textarea"), text)
  tab.click("Match to duties")
}

pub fn start_over(tab: BrowserTab, choice: Str) {
  tab.click("Start over")
  tab.click(choice)
}

pub fn choose(tab: BrowserTab, title: Str) { tab.click(css(".job-title", text: title)) }

// Another tab saves these chores, and this one acts before it has heard.
pub fn save_unheard(tab: BrowserTab, chores: Str) {
  saved = `{"list":{"chores":[` + chores + "]}}"
  tab.store(:local, "what-to-call-the-job", saved, is_heard: false)
}
