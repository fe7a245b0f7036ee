// The first column, where the owner lists her chores.
import icons { Icon }
import widgets/dialog
import widgets/menus
import ../catalog/examples { Example }
import ../on_show
import ../plan
import ../rules/chores { ChoreList }
import ../rules/hours { in_words }
import ../rules/pasted_lines { Line }
import ./chore_row { ChoreRow }
import ./duty_browser { DutyBrowser }
import ./duty_search { DutySearch }
import ./notice { Notice }
import ./paste_dialog { PasteDialog }

pub view ChorePanel() {
  <section class="chores" aria-labelledby="chores-heading">
    <header class="step">
      <h2 id="chores-heading">"Your chores"</h2>
      <Toolbar/>
    </header>
    <div class="paper">
      <Notice on.start={clear_example()}/>
      <DutySearch/>
      <OtherWaysToAdd/>
      if plan.list.chores.is_empty() {
        <p class="empty">"No chores yet. The ranking starts with your first one."</p>
      } else {
        <p class="column-heads" aria-hidden="true">
          <span>"Chore, and who does it"</span> <span>"Hours a week"</span>
        </p>
        <ul class="chore-list" aria-label="Chores and their weekly hours" tabindex="-1">
          for chore in plan.list.chores key chore.duty { <ChoreRow chore={chore}/> }
        </ul>
        <p class="total">"Each week " <strong>{in_words(plan.entered_hours)}</strong></p>
      }
      if plan.ranked.first()?.occupation.title is some(title) {
        <button class="primary jump" on.click={on_show.show_job(title)}>
          "Best fit: {title}" <Icon name={icons.arrow_down}/>
        </button>
      }
    </div>
  </section>
}

view OtherWaysToAdd() {
  var is_browsing = false
  var is_pasting = false
  var pasted_text = ""
  var pasted_lines: List<Line> = []

  <div class="other-ways">
    <button class="ghost small" on.click={@is_browsing = true}>
      <Icon name={icons.list_checks}/>"Browse all duties"
    </button>
    <button class="ghost small" on.click={@is_pasting = true}>
      <Icon name={icons.clipboard_paste}/>"Paste a list"
    </button>
  </div>
  if @is_pasting {
    <PasteDialog
      text={edit @pasted_text}
      lines={edit @pasted_lines}
      on.close={@is_pasting = false}
    />
  }
  if @is_browsing { <DutyBrowser on.close={@is_browsing = false}/> }
}

fn start_with(list: ChoreList) {
  plan.start_over(list)
  if list.chores.is_empty() { Window.focus("search") }
}

// This never asks, so it leaves a list that another tab has just saved over the example.
fn clear_example() {
  if not plan.has_own_list() { start_with(ChoreList()) }
}

action ask_to_start_with(list: ChoreList) {
  skip if running

  // She agrees to lose the list that's described. If another tab changes it, she's asked again.
  while plan.has_own_list() {
    described = copy plan.list
    agrees = await dialog.confirm(
      "Replace your list?",
      detail: "Starting over removes your {described.summary()}.",
      accept: "Replace my list",
      decline: "Keep my list",
      is_destructive: true,
    )
    if not agrees { return }
    plan.catch_up()
    if plan.list == described { break }
  }

  start_with(list)
}

view Toolbar() {
  <div class="toolbar">
    <button
      class="ghost icon small"
      aria-label="Undo"
      data-tip="Undo"
      disabled={not plan.can_undo}
      on.click={plan.undo()}
    >
      <Icon name={icons.undo_2}/>
    </button>
    <button
      class="ghost icon small"
      aria-label="Redo"
      data-tip="Redo"
      disabled={not plan.can_redo}
      on.click={plan.redo()}
    >
      <Icon name={icons.redo_2}/>
    </button>
    <menus.Menu class="ghost small">
      view label() { "Start over" <Icon name={icons.chevron_down}/> }
      <menus.MenuItem on.click={ask_to_start_with(ChoreList())}>"An empty list"</menus.MenuItem>
      for example in Example.all {
        <menus.MenuItem on.click={ask_to_start_with(example.list())}>
          "{example.label} example"
        </menus.MenuItem>
      }
    </menus.Menu>
  </div>
}
