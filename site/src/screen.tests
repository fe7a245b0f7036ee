// What the page shows, for its tests to share. owner.tests has what she does to it.
import test_tabs { BrowserTab, css, role }
import ./rules/hours { Hours, in_words, read_hours }

pub const floors = "Sweep and mop the floors"
pub const shelves = "Stock the shelves"
pub const social = "Post on social media"
pub const undecided = "Let the page decide"

// It's "" if nothing matches.
fn text_of(tab: BrowserTab, selector: Str) -> Text { tab.texts(css(selector)).join(" | ") }

// Her list

pub fn listed(tab: BrowserTab) -> List<Text> { tab.texts(css(".chore-name > span")) }

// What each row says about who does its chore.
pub fn doers(tab: BrowserTab) -> List<Text> { tab.texts(css(".doer > button")) }

pub data ListRow { chore: Text, hours: Text, who: Text = undecided }

pub fn rows(tab: BrowserTab) -> List<ListRow> {
  (labels, who) = (listed(tab), doers(tab))
  List.filled_by(labels.size, at => {
    ListRow { chore: labels[at], hours: tab.value("Hours a week: {labels[at]}"), who: who[at] }
  })
}

pub fn total(tab: BrowserTab) -> Text { text_of(tab, ".total strong") }

// The name of the example that the list is marked as.
pub fn marked_example(tab: BrowserTab) -> Text { text_of(tab, ".example strong") }

// What the review of a pasted list says of each line.
pub fn review(tab: BrowserTab) -> List<Text> { tab.texts(css(".outcome")) }

// The ranking

pub fn ranked(tab: BrowserTab) -> List<Text> { tab.texts(css(".ranked .job-title")) }

// A title's line in the ranking, where the first is at place 1.
pub fn ranked_at(tab: BrowserTab, place: Int) -> Text {
  (hours, work) = (tab.texts(css(".hours b")), tab.texts(css(".work b")))
  "{ranked(tab)[place - 1]}, {hours[place - 1]} hours, {work[place - 1]}"
}

// The title on the sign and its pay, with the hours of the first in the ranking.
pub fn best_fit(tab: BrowserTab) -> Text {
  "{on_sign(tab)}, {tab.texts(css(".hours b"))[0]} hours, {weekly_pay(tab)} a week"
}

// The costly chore, the week now, and the week with the cheaper job.
pub fn costly_chore(tab: BrowserTab) -> List<Text> { tab.texts(css(".culprit strong, .weeks dd")) }

// The job

pub fn on_sign(tab: BrowserTab) -> Text { text_of(tab, ".sign h3") }

pub fn weekly_pay(tab: BrowserTab) -> Text { text_of(tab, ".weekly .amount") }

pub fn paid_hours(tab: BrowserTab) -> Text { text_of(tab, ".weekly dd:not(.amount)") }

pub fn yearly_pay(tab: BrowserTab) -> Text { text_of(tab, ".yearly .amount") }

pub fn hire(tab: BrowserTab) -> Text { "{on_sign(tab)}, {weekly_pay(tab)} {paid_hours(tab)}" }

// Each chore under a heading, followed by its time.
pub fn chores_in(tab: BrowserTab, part: Str) -> List<Text> {
  tab.texts(css("{part} :is(.name, b)")).chunks(2).map(it => it.join(": "))
}

// The terms and the lines of the draft. It goes to their tab, and comes back.
pub fn draft_lines(tab: BrowserTab) -> List<Text> {
  tab.click("Draft duty list")
  lines = tab.texts(css(".terms, .draft li"))
  tab.click(role(:tab, "Your chores"))
  lines
}

pub fn extras(tab: BrowserTab) -> List<Text> { tab.texts(css(".covered li:has(.extra) .name")) }

pub fn helpers(tab: BrowserTab) -> List<Text> { tab.texts(css(".who")) }

// The cost of the week and of the year, and then any note of hours that aren't priced.
pub fn whole_week(tab: BrowserTab) -> List<Text> {
  tab.texts(css(".whole-week dd, .whole-week .unpriced"))
}

pub fn weekly_cost(tab: BrowserTab) -> Text { whole_week(tab)[0] }

pub fn sum(tab: BrowserTab) -> Text { text_of(tab, ".sum") }

// Whether the sum adds up, and agrees with the bar and with her list.
pub fn hours_add_up(tab: BrowserTab) -> Bool {
  figures = tab.texts(css(".sum b"))
  entered = read_minutes(figures.last() else return true) else return false
  var sum = 0
  for part in figures[..figures.size - 1] { sum += read_minutes(part) else return false }

  // Each block of the bar has a chore's hours, as in "Run the register: 10.69 hours".
  var hours: Hours = 0, minutes = 0
  for place in 1..=listed(tab).size {
    tip = tab.attribute(css(".week > :nth-child({place})"), "data-tip") else return false
    chore_hours = read_hours(tip.cut_last(' ').0.cut_last(' ').1 else "") else return false
    hours += chore_hours
    minutes += (6 * chore_hours.units + 5) / 10
  }

  sum == entered and entered == minutes and total(tab) == in_words(hours)
}

// Reads a figure of the sum, such as "3", "26 hours", "41 min" or "1 h 40 min".
fn read_minutes(figure: Str) -> Int? {
  match figure.words().list() {
    [whole] | [whole, "h" | "hour" | "hours"] => 60 * (try whole.to_int())
    [past, "min"] => past.to_int()
    [whole, "h", past, "min"] => 60 * (try whole.to_int()) + (try past.to_int())
    else => none
  }
}
