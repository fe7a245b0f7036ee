// Compares the whole page with a plain model, after each of a generated list of steps. No claim
// says which values the page gives to its rules, or what it draws. The model is written from
// README.md, and calls nothing in rules/.
import random
import test_tabs { BrowserTab, css, open_tab, role }
import ./owner { open_empty, paste_list }
import ./rules/occupations { Occupation }
import ./screen {
  doers, extras, helpers, listed, marked_example, on_sign, ranked, weekly_pay, whole_week,
  yearly_pay,
}

with test_tabs

// There are few, so that steps often name the same one. Each has two wordings.
table Sample | duty: Duty | one: Str        | other: Str {
  register   | :register  | "till"          | "checkout"
  floors     | :floors    | "mop"           | "hoover"
  books      | :books     | "do the books"  | "bookkeeping"
  deliver    | :deliver   | "drive the van" | "local drop-offs"
  coffee     | :coffee    | "make coffee"   | "make the tea"
}

type Hundredths = Int where 1 <= it <= 6000

type Answer = agree | keep | escape | walk_away

type Step =
  | paste(Sample, Hundredths, Sample)
  | search(Sample)
  | tick(Sample)
  | add_usual_work
  | remove(Sample)
  | set_hours(Sample, Hundredths)
  | ask_for(Sample, Qualification)
  | set_who(Sample, Who)
  | reassign_leftover(Who)
  | reassign_costly(Who)
  | rank_by(Priority)
  | start_over(Example?, Answer)
  | undo
  | redo
  | reload

// With `has_choices`, about every other step is followed by a choice of who does a chore. Those
// have their own generator, so a seed gives the same other steps either way.
fn draw_steps(seed: Int, has_choices: Bool = false) -> List<Step> {
  var changes = random.new(seed), choices = random.new(seed)
  var steps = List<Step>(), change_count = 0
  while change_count < 30 {
    for step in draw_change(edit changes) {
      steps.push(step)
      change_count += 1
      if has_choices and draw_choice(edit choices) is some(choice) { steps.push(choice) }
    }
  }

  steps
}

// Removing is the rarest change, so that lists grow. Redo only does something right after Undo.
fn draw_change(edit rng: random.Rng) -> List<Step> {
  sample = draw_sample(edit rng)
  hundredths = 1 + rng.below(if rng.below(4) == 0 { 6000 } else { 800 })
  match rng.below(12) {
    0..=3 => [:paste(sample, hundredths, draw_sample(edit rng))]
    4 | 5 => [:set_hours(sample, hundredths)]
    6 => [:ask_for(sample, Qualification.all[rng.below(Qualification.all.size)])]
    7 => [:rank_by(Priority.all[rng.below(Priority.all.size)])]
    8 => [:remove(sample)]
    9 => [:undo]
    10 => [:undo, :undo, :redo]
    else => [:reload]
  }
}

fn draw_choice(edit rng: random.Rng) -> Step? {
  match rng.below(10) {
    0..=3 => :set_who(draw_sample(edit rng), Who.all[rng.below(4)])
    4 => :reassign_leftover([Who.hire, :me][rng.below(2)])
    5 => :reassign_costly([Who.outside, :me][rng.below(2)])
    else => none
  }
}

fn draw_sample(edit rng: random.Rng) -> Sample { Sample.all[rng.below(Sample.all.size)] }

data Row { duty: Duty, hundredths: Int, extra: Qualification? = none, who: Who = :undecided }

data Model {
  rows: List<Row> = [],
  earlier: List<List<Row>> = [],
  later: List<List<Row>> = [],
  priority: Priority = :balanced,
}

fn Model.change_to(edit self, rows: [Row]) {
  if rows == @rows { return }
  @earlier.push(@rows)
  @later.clear()
  @rows = rows
}

fn Model.has(self, duty: Duty) -> Bool { @rows.any(row => row.duty == duty) }

fn rows_of(example: Example) -> List<Row> {
  example.list().chores.map(chore => Row { duty: chore.duty, hundredths: chore.hours.units })
}

fn Model.example(self) -> Example? { Example.all.first_where(it => rows_of(it) == @rows) }

fn Model.own_rows(self) -> List<Row> {
  if @example() is none { @rows } else { [] }
}

fn Model.owns(self, duty: Duty) -> Bool { @own_rows().any(row => row.duty == duty) }

fn Model.pick(edit self, duty: Duty) {
  if @owns(duty) { return }
  @change_to(@own_rows() + [Row { duty, hundredths: 100 * duty.usual_hours }])
}

fn Model.take_off(edit self, duty: Duty) { @change_to(@rows.filter(row => row.duty != duty)) }

fn Model.change_row(edit self, duty: Duty, changed: fn(Row) -> Row) {
  @change_to(@rows.map(row => if row.duty == duty { changed(row) } else { row }))
}

fn with_who(rows: [Row], label: Str, who: Who) -> List<Row> {
  rows.map(row => if row.duty.label == label { Row { ..row, who } } else { row })
}

// Takes a step both on the page and in the model, or in neither if the page has no control for it.
fn take_step(tab: BrowserTab, edit model: Model, step: Step) {
  match step {
    :paste(first, hundredths, second) => paste_lines(tab, edit model, first, hundredths, second)
    :search(it) => search_for(tab, edit model, it)
    :tick(it) => tick(tab, edit model, it.duty)
    :add_usual_work => add_usual_work(tab, edit model)
    :remove(it) => remove_row(tab, edit model, it.duty)
    :set_hours(it, hundredths) => type_hours(tab, edit model, it.duty, hundredths)
    :ask_for(it, extra) => ask_for_extra(tab, edit model, it.duty, extra)
    :set_who(it, who) => choose_who(tab, edit model, it.duty, who)
    :reassign_leftover(who) => reassign_leftover(tab, edit model, who)
    :reassign_costly(who) => reassign_costly(tab, edit model, who)
    :rank_by(priority) => rank_by(tab, edit model, priority)
    :start_over(choice, answer) => ask_to_start_over(tab, edit model, choice, answer)
    :undo => press_undo(tab, edit model)
    :redo => press_redo(tab, edit model)
    :reload => reload(tab, edit model)
  }
}

fn paste_lines(tab: BrowserTab, edit model: Model, first: Sample, hundredths: Int, second: Sample) {
  var rows = model.own_rows()
  for row in [Row { duty: first.duty, hundredths }, Row { duty: second.duty, hundredths: 150 }] {
    if not rows.any(other => other.duty == row.duty) { rows.push(row) }
  }

  // The first line has no time, so it gives way to a later one for its duty.
  paste_list(tab, "{second.one}\n{first.one} {decimal(hundredths)}h\n{second.other} 90 min")
  new_chores = rows.size - model.own_rows().size
  button = "Add {new_chores.with_noun("chore", "chores")}"
  expect tab.is_disabled(button) == (new_chores == 0)
  if new_chores == 0 { tab.press("escape") } else { tab.click(button) }
  model.change_to(rows)
}

fn search_for(tab: BrowserTab, edit model: Model, sample: Sample) {
  tab.paste("Find a chore", sample.one)
  own_labels = labels(model.own_rows())
  expect tab.texts(css(".suggestion:has(.badge) strong"))
    == tab.texts(css(".suggestion strong")).filter(label => own_labels.has(label))
  tab.press("enter")
  model.pick(sample.duty)
}

fn tick(tab: BrowserTab, edit model: Model, duty: Duty) {
  tab.click("Browse all duties")
  expect_ticks(tab, model.own_rows())
  tab.click(role(:checkbox, duty.label))
  if model.owns(duty) { model.take_off(duty) } else { model.pick(duty) }
  expect_ticks(tab, model.own_rows())
  tab.click("Done")
}

fn add_usual_work(tab: BrowserTab, edit model: Model) {
  if ranked(tab).is_empty() { return }
  tab.click(role(:tab, "Their usual work"))
  offers = tab.texts(css(".usual li:has(button) .name"))
  duty = Duty.all.first_where(it => offers.has(it.label)) else return
  tab.click("Add {duty.label}")
  model.pick(duty)
}

fn remove_row(tab: BrowserTab, edit model: Model, duty: Duty) {
  if not model.has(duty) { return }
  tab.click("Remove {duty.label}")
  model.take_off(duty)
}

fn type_hours(tab: BrowserTab, edit model: Model, duty: Duty, hundredths: Int) {
  if not model.has(duty) { return }
  owner.set_hours(tab, duty.label, decimal(hundredths))
  model.change_row(duty, row => Row { ..row, hundredths })
}

fn ask_for_extra(tab: BrowserTab, edit model: Model, duty: Duty, extra: Qualification) {
  if not model.has(duty) or duty.needs == extra { return }
  choice = if duty.needs is none { "{extra.label}" } else { "And {extra.with_article}" }
  owner.ask_for(tab, duty.label, choice)
  model.change_row(duty, row => Row { ..row, extra })
}

fn choose_who(tab: BrowserTab, edit model: Model, duty: Duty, who: Who) {
  if not model.has(duty) { return }
  owner.set_who(tab, duty.label, who.label)
  model.change_to(with_who(model.rows, duty.label, who))
}

fn reassign_leftover(tab: BrowserTab, edit model: Model, who: Who) {
  label = tab.texts(css(".elsewhere .name")).last() else return
  button = if who == :me { "Keep it myself: {label}" } else { "Give to my hire: {label}" }
  if not tab.is_visible(button) { return }
  tab.click(button)
  model.change_to(with_who(model.rows, label, who))
  go_back(tab)
}

fn reassign_costly(tab: BrowserTab, edit model: Model, who: Who) {
  label = tab.texts(css(".culprit strong")).first() else return
  tab.click(if who == :me { "I'll do it" } else { "Get outside help" })
  model.change_to(with_who(model.rows, label, who))
}

fn rank_by(tab: BrowserTab, edit model: Model, priority: Priority) {
  if ranked(tab).is_empty() { return }
  tab.click(priority.label)
  model.priority = priority
}

fn ask_to_start_over(tab: BrowserTab, edit model: Model, choice: Example?, answer: Answer) {
  owner.start_over(tab, choice.map(it => "{it.label} example") else "An empty list")
  is_asked = not model.own_rows().is_empty()
  expect tab.is_visible(css("dialog")) == is_asked
  if is_asked {
    expect_list(tab, model)
    expect tab.has_text(css("dialog"), "your {count_of(model.rows)}")
    expect tab.is_focused("Keep my list")
    match answer {
      :agree => tab.click("Replace my list")
      :keep => tab.press("enter")
      :escape => tab.press("escape")
      :walk_away => reload(tab, edit model)
    }
  }

  if not is_asked or answer == :agree { model.change_to(choice.map(rows_of) else []) }
}

fn press_undo(tab: BrowserTab, edit model: Model) {
  version = model.earlier.pop() else return
  tab.click("Undo")
  model.later.push(model.rows)
  model.rows = version
}

fn press_redo(tab: BrowserTab, edit model: Model) {
  version = model.later.pop() else return
  tab.click("Redo")
  model.earlier.push(model.rows)
  model.rows = version
}

fn reload(tab: BrowserTab, edit model: Model) {
  tab.reload()
  model = Model { rows: model.rows, priority: model.priority }
}

fn go_back(tab: BrowserTab) {
  if tab.is_visible(css("#job header button")) { tab.click(css("#job header button")) }
}

fn decimal(hundredths: Int) -> Text {
  "{hundredths / 100}.{(hundredths % 100).zero_pad(2)}".trim_end_chars(ascii_set("0"))
    .trim_suffix(".")
}

fn minutes_in(hundredths: Int) -> Int { (6 * hundredths + 5) / 10 }

fn time(minutes: Int) -> Text {
  "{minutes / 60} h {minutes % 60} min".trim_suffix(" 0 min").trim_prefix("0 h ")
}

fn minutes_of(rows: [Row]) -> Int { rows.sum(row => minutes_in(row.hundredths)) }

fn ad_time(minutes: Int) -> Text {
  if minutes % 60 != 0 { return time(minutes) }
  if minutes == 60 { "1 hour" } else { "{minutes / 60} hours" }
}

fn times(rows: [Row]) -> List<Text> { rows.map(row => time(minutes_in(row.hundredths))) }

fn dollars(cents: Int) -> Text {
  "${(cents / 100).with_commas()}.{(cents % 100).zero_pad(2)}".trim_suffix(".00")
}

fn needs(row: Row) -> List<Qualification> {
  Qualification.all.filter(it => row.duty.needs == it or row.extra == it)
}

fn is_usual(job: Occupation, row: Row) -> Bool {
  job.usual_work.any(share => share.duty == row.duty)
}

fn is_qualified(job: Occupation, row: Row) -> Bool {
  needs(row).all(needed => job.qualifications.has(needed))
}

fn takes(job: Occupation, row: Row) -> Bool {
  is_qualified(job, row) and (row.who == :hire or row.who == :undecided and is_usual(job, row))
}

fn hours_of(rows: [Row]) -> Int { rows.sum(row => row.hundredths) }

fn labels(rows: [Row]) -> List<Text> { rows.map(row => Text(row.duty.label)) }

fn hours_for_hire(rows: [Row]) -> Int {
  hours_of(rows) - hours_of(rows.filter(row => row.who == :me or row.who == :outside))
}

fn hours(job: Occupation, rows: [Row]) -> Int {
  rows.filter(row => takes(job, row)).sum(row => row.hundredths)
}

fn work(job: Occupation, rows: [Row]) -> Int {
  job.usual_work
    .filter(share => rows.any(row => row.duty == share.duty and takes(job, row)))
    .sum(share => Int(share.percent))
}

fn weekly_cents(job: Occupation, rows: [Row]) -> Int {
  (hours(job, rows) * job.pay.typical.units + 50) / 100
}

fn in_order(rows: [Row], priority: Priority) -> List<Occupation> {
  entered = hours_for_hire(rows)
  catalog.filter(job => work(job, rows) > 0).sorted_by(job => {
    score = match priority {
      :balanced => 200 * hours(job, rows) + work(job, rows) * entered
      :hours => hours(job, rows)
      :usual_work => work(job, rows)
    }

    (-score, -hours(job, rows), -work(job, rows), job.pay.typical)
  })
}

fn expect_list(tab: BrowserTab, model: Model) {
  expect listed(tab) == model.rows.map(row => Text(row.duty.label))
  for row in model.rows {
    expect tab.value("Hours a week: {row.duty.label}") == decimal(row.hundredths)
  }

  expect tab.texts(css(".needs"))
    == model.rows.flat_map(row => needs(row)).map(it => "Needs {it.with_article}")
  expect doers(tab) == model.rows.map(row => Text(row.who.label))
  expect marked_example(tab) == (model.example()?.label else "")
  expect tab.is_disabled("Undo") == model.earlier.is_empty()
  expect tab.is_disabled("Redo") == model.later.is_empty()
}

fn count_of(rows: [Row]) -> Text {
  sum = rows.sum(row => row.hundredths)
  unit = if sum == 100 { "hour" } else { "hours" }
  "{rows.size.with_noun("chore", "chores")}, {decimal(sum)} {unit} a week"
}

fn expect_ticks(tab: BrowserTab, own: [Row]) {
  expect tab.count(css("dialog input:checked")) == own.size
  for row in own { expect tab.is_checked(role(:checkbox, row.duty.label)) }
  expect tab.texts(css("dialog footer p")) == [count_of(own)]
}

fn expect_ranking(tab: BrowserTab, rows: [Row], jobs: [Occupation]) {
  top = jobs[..min(5, jobs.size)]
  entered = decimal(hours_for_hire(rows))
  expect ranked(tab) == top.map(job => job.title)
  expect tab.texts(css(".hours b")) == top.map(job => "{decimal(hours(job, rows))} of {entered}")
  expect tab.texts(css(".work b")) == top.map(job => "{work(job, rows)}%")
}

fn expect_costly_chore(tab: BrowserTab, model: Model, best: Occupation) {
  var named = List<Text>(), weeks = List<Text>(), most = -1
  for dropped in model.rows.filter(row => takes(best, row)) {
    rest = model.rows.filter(row => row != dropped)
    next = in_order(rest, model.priority).first() else continue
    cents_less = best.pay.typical.units - next.pay.typical.units
    saving = (hours(next, rest) * cents_less + 50) / 100
    if cents_less > 0 and saving > most {
      (named, most) = ([Text(dropped.duty.label)], saving)
      sent = with_who(model.rows, dropped.duty.label, :outside)
      weeks = cost_and_note(split(model.rows, best)) + cost_and_note(split(sent, next))
    }
  }

  expect tab.texts(css(".culprit strong")) == named and tab.texts(css(".weeks dd")) == weeks
}

fn expect_job(tab: BrowserTab, rows: [Row], job: Occupation) {
  (covered, cents) = (rows.filter(row => takes(job, row)), weekly_cents(job, rows))
  expect on_sign(tab) == job.title
  expect weekly_pay(tab) == dollars(cents) and yearly_pay(tab) == dollars(52 * cents)
  expect tab.texts(css(".covered .name")) == labels(covered)
  expect tab.texts(css(".covered b")) == times(covered)
  expect extras(tab) == labels(covered.filter(row => not is_usual(job, row)))
}

// `who` has a line for each helper, and `elsewhere` has the leftovers in the same order.
data Split { who: List<Text>, elsewhere: List<Row>, unpriced: Int, cents: Int }

fn split(rows: [Row], hire: Occupation?) -> Split {
  var placed = List<Row>()
  var who = List<Text>()
  var cents = hire.map(it => weekly_cents(it, rows)) else 0

  // A helper pays no heed to who a chore was meant for.
  var left = rows
    .filter(row => row.who != :me and not (hire is some(job) and takes(job, row)))
    .map(row => Row { ..row, who: :undecided })
  while in_order(left, :hours).first() is some(helper) {
    who.push("→ {helper.title} for {dollars(weekly_cents(helper, left))} a week")
    cents += weekly_cents(helper, left)
    placed += left.filter(row => takes(helper, row))
    left.retain(row => not takes(helper, row))
  }

  if not left.is_empty() { who.push("→ No helper is qualified") }
  Split { who, elsewhere: placed + left, unpriced: hours_of(left), cents }
}

fn cost_and_note(found: Split) -> List<Text> {
  if found.unpriced == 0 { return [dollars(found.cents)] }
  unit = if found.unpriced == 100 { "hour" } else { "hours" }
  [dollars(found.cents), "{decimal(found.unpriced)} {unit} not priced"]
}

// The parts are the minutes that are covered, elsewhere and perhaps hers.
fn sum_figures(parts: [Int]) -> List<Text> {
  if parts.any(part => part % 60 != 0) { return (parts + [parts.sum()]).map(time) }
  parts.map(part => "{part / 60}") + [ad_time(parts.sum())]
}

fn expect_week(tab: BrowserTab, rows: [Row], hire: Occupation?) {
  (found, yours) = (split(rows, hire), rows.filter(row => row.who == :me))
  covered = rows.filter(row => hire is some(job) and takes(job, row))
  var parts: List<List<Row>> = [covered, found.elsewhere]
  if not yours.is_empty() { parts.push(yours) }
  expect parts.sum(part => hours_of(part)) == hours_of(rows)
  expect tab.texts(css(".sum b")) == sum_figures(parts.map(part => minutes_of(part)))

  expect helpers(tab) == found.who
  expect tab.texts(css(".elsewhere .name")) == labels(found.elsewhere)
  expect tab.texts(css(".yours .name")) == labels(yours)
  expect tab.texts(css(".elsewhere b, .yours b")) == times(found.elsewhere + yours)
  expect tab.texts(css(`.elsewhere li:has([aria-label^="Give"]) .name`))
    == labels(found.elsewhere.filter(row => hire is some(job) and is_qualified(job, row)))

  notes = cost_and_note(found)[1..].map(it => "{it} each week, since no helper is qualified")
  expect whole_week(tab) == [dollars(found.cents), dollars(52 * found.cents)] + notes
}

fn expect_draft(tab: BrowserTab, rows: [Row], job: Occupation) {
  tab.click("Draft duty list")
  tab.click("Copy")
  text = tab.copied() else ""
  covered = rows.filter(row => takes(job, row))
  for row in rows {
    expect text.contains("- {row.duty.label} (") == covered.has(row)
  }

  for row in covered {
    expect text.contains("- {row.duty.label} ({ad_time(minutes_in(row.hundredths))})\n")
  }

  expect text.lines()[1].starts_with("{ad_time(minutes_of(covered))} a week, at ")

  for needed in Qualification.all {
    expect text.contains("- {needed.label}\n") == covered.any(row => needs(row).has(needed))
  }
}

fn compare_with_model(steps: [Step]) {
  tab = open_empty()

  // This forgets the step that emptied the example.
  tab.reload()
  var model = Model {}
  for step in steps {
    take_step(tab, edit model, step)
    jobs = in_order(model.rows, model.priority)
    expect_list(tab, model)
    expect_ranking(tab, model.rows, jobs)
    if not model.rows.is_empty() { expect_week(tab, model.rows, jobs.first()) }
    best = jobs.first() else continue
    expect_costly_chore(tab, model, best)
    expect_job(tab, model.rows, best)
    if step is :set_who(_, _) {
      other = jobs[min(5, jobs.size) - 1]
      owner.choose(tab, other.title)
      expect_job(tab, model.rows, other)
      expect_week(tab, model.rows, other)
      go_back(tab)
    }
  }

  if in_order(model.rows, model.priority).first() is some(best) {
    expect_draft(tab, model.rows, best)
  }
}

// Each step takes a while in the browser, so there are a few long sessions and not many short ones.
test "after any steps, the page shows what a plain model does" {
  set_time_limit(3m)
  compare_with_model(draw_steps(each(0..8)))
}

test "after any steps and choices of who does a chore, the page shows what a plain model does" {
  set_time_limit(3m)
  compare_with_model(draw_steps(each(8..14), has_choices: true))
}

// Opens the page on an example, with nothing to undo.
fn open_example(example: Example) -> BrowserTab {
  tab = open_tab("/")
  owner.start_over(tab, "{example.label} example")
  tab.reload()
  tab
}

fn follow(tab: BrowserTab, edit model: Model, steps: [Step]) {
  for step in steps {
    take_step(tab, edit model, step)
    expect_list(tab, model)
  }
}

// Each duty is in some of the examples, and not in others.
const ways_to_add: List<Step> = [
  :search(:floors), :search(:deliver), :tick(:coffee), :tick(:register), :add_usual_work,
  :paste(:books, 700, :coffee),
]

test "every way of adding a chore replaces every example, and one Undo brings it back" {
  set_time_limit(3m)
  start = each(Example.all)
  tab = open_example(start)
  var model = Model { rows: rows_of(start) }
  for way in ways_to_add {
    follow(tab, edit model, [way, :undo])
    expect marked_example(tab) == start.label
  }
}

test "after any change to an example, every way of adding a chore keeps the others" {
  set_time_limit(3m)
  tab = open_example(:gift_shop)
  var model = Model { rows: rows_of(:gift_shop) }
  touch = each(
    Step.set_hours(:books, 301),
    Step.ask_for(:books, :first_aid),
    Step.set_who(:books, :me),
    Step.remove(:books),
  )
  follow(tab, edit model, [touch] + ways_to_add)
  expect listed(tab).has("Stock the shelves")
}

test "every choice under Start over asks just when the list is her own, and waits for a yes" {
  set_time_limit(3m)
  tab = open_tab("/")
  var model = Model { rows: rows_of(:gift_shop) }
  opening = each(
    Step.start_over(none, :agree),
    Step.start_over(:cafe, :agree),
    Step.search(:floors),
    Step.paste(:books, 125, :coffee),
    Step.set_hours(:books, 301),
    Step.ask_for(:books, :first_aid),
    Step.set_who(:books, :outside),
    Step.remove(:books),
  )
  follow(tab, edit model, [opening])
  before = copy model.rows
  for at in 0..=Example.all.size {
    // The one past the last example is the empty list.
    choice = Example.all.get(at)
    refusal = [Answer.keep, :escape, :walk_away][at % 3]
    follow(tab, edit model, [:start_over(choice, refusal), :start_over(choice, :agree)])
    if model.rows != before { follow(tab, edit model, [:undo]) }
  }
}
