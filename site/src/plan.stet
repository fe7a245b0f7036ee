// The page's state: the owner's list, which is saved in the browser, and what follows from it.
import json { Json }
import storage
import extra/undo { History }
import ./catalog/duties { Duty, Qualification }
import ./catalog/examples { Example, with_picked, without_example }
import ./catalog/jobs { catalog }
import ./on_show { forget_title }
import ./rules/chores { ChoreList, Who, for_hire, total_hours }
import ./rules/costly { costly_duty }
import ./rules/hours { WeeklyHours }
import ./rules/pasted { with_pasted }
import ./rules/pasted_lines { Line }
import ./rules/ranking { Priority, rank }

data Saved { list: ChoreList, priority: Priority = :balanced, shop_name: Text = "" }
Saved is Json

// The duty that was just picked, whether it was new to her list, and whether an example went.
pub data Pick { duty: Duty, was_added: Bool, cleared_example: Bool }

// The first visit starts with an example, so that there's an answer to look at.
live store = storage.slot(
  "what-to-call-the-job",
  Saved { list: Example.gift_shop.list() },
  on.outside_change: forget_history(),
)

var history = History<ChoreList>.new(max_steps: 200)
pub var last_pick: Pick? = none

pub live list = @store.value.list
pub live entered_hours = total_hours(@list.chores)
pub live example = Example.matching(@list)
pub live own_list = without_example(@list)
pub live can_undo = @history.can_undo()
pub live can_redo = @history.can_redo()
pub live priority = @store.value.priority
pub live shop_name = @store.value.shop_name
pub live chores_for_hire = for_hire(@list.chores)
pub live ranked = rank(catalog, @chores_for_hire, @priority)
pub live costly = costly_duty(catalog, @chores_for_hire, @priority)

pub fn set_priority(wanted: Priority) {
  @store.change(saved => saved.priority = wanted)
  forget_title()
}

pub fn set_shop_name(name: Str) { @store.change(saved => saved.shop_name = name) }

// Undo would erase what another tab has just saved.
fn forget_history() {
  @history.clear()
  @last_pick = none
}

// Another tab may have saved a list that this one hasn't heard of yet, which `forget_history` has
// to see before a step is recorded or undone.
pub fn catch_up() { @store.read_again() }

// Makes a change to the list, as one step to undo.
fn change(make_change: pure fn(edit ChoreList)) {
  catch_up()
  before = copy @list
  @store.change(saved => make_change(edit saved.list))
  if @list != before { @history.record(before) }
  @last_pick = none
}

pub fn add(duty: Duty) {
  catch_up()

  // A title that was picked while browsing the catalog shouldn't hide the first ranking.
  if @own_list.chores.is_empty() { forget_title() }
  pick = Pick { duty, was_added: not @own_list.has(duty), cleared_example: @example is not none }
  change(it => it = with_picked(duty, it))
  @last_pick = pick
}

pub fn add_pasted(take lines: List<Line>) {
  change(it => it = with_pasted(lines, without_example(it)))
  forget_title()
}

pub fn remove(duty: Duty) { change(it => it.remove(duty)) }

pub fn set_hours(duty: Duty, hours: WeeklyHours) { change(it => it.set_hours(duty, hours)) }

pub fn set_also_needs(duty: Duty, needed: Qualification?) {
  change(it => it.set_also_needs(duty, needed))
}

pub fn set_who(duty: Duty, who: Who) { change(it => it.set_who(duty, who)) }

// Whether the newest saved list is neither empty nor exactly an example.
pub fn has_own_list() -> Bool {
  catch_up()
  not @own_list.chores.is_empty()
}

pub fn start_over(with_list: ChoreList) {
  change(it => it = with_list)
  forget_title()
}

pub fn undo() {
  catch_up()
  var earlier = copy @list
  if @history.undo(edit earlier) { restore(earlier) }
}

pub fn redo() {
  catch_up()
  var later = copy @list
  if @history.redo(edit later) { restore(later) }
}

fn restore(version: ChoreList) {
  @store.change(saved => saved.list = version)
  @last_pick = none
}
