// The first column, where the owner lists her chores.
import icons { Icon }
import widgets/menus
import ../catalog/examples { Example }
import ../plan
import ../rules/chores { ChoreList }
import ../rules/hours { in_words }
import ../rules/pasted { Line }
import ./chore_row { ChoreRow }
import ./duty_browser { DutyBrowser }
import ./duty_search { DutySearch }
import ./job_panel { show_job }
import ./notice { Notice }
import ./paste_dialog { PasteDialog }

pub view ChorePanel() {
  <section class="chores" aria-labelledby="chores-heading">
    <header class="step">
      <h2 id="chores-heading">"Your chores"</h2>
      <Toolbar/>
    </header>
    <div class="paper">
      <Notice on.start={start_empty()}/>
      <DutySearch/>
      <OtherWaysToAdd/>
      if plan.list.chores.is_empty() {
        <p class="empty">"No chores yet. The ranking starts with your first one."</p>
      } else {
        <p class="column-heads" aria-hidden="true">
          <span>"Chore"</span> <span>"Hours a week"</span>
        </p>
        <ul class="chore-list" aria-label="Chores and their weekly hours" tabindex="-1">
          for chore in plan.list.chores key chore.duty { <ChoreRow chore={chore}/> }
        </ul>
        <p class="total">"Each week " <strong>{in_words(plan.entered_hours)}</strong></p>
      }
      if plan.ranked.first()?.occupation.title is some(title) {
        <button class="primary jump" on.click={show_job(title)}>
          "Best fit: {title}" <Icon name={icons.arrow_down}/>
        </button>
      }
    </div>
  </section>
}

view OtherWaysToAdd() {
  var is_browsing = false
  var is_pasting = false
  var pasted_text = ""
  var pasted_lines: List<Line> = []

  <div class="other-ways">
    <button class="ghost small" on.click={@is_browsing = true}>
      <Icon name={icons.list_checks}/>"Browse all duties"
    </button>
    <button class="ghost small" on.click={@is_pasting = true}>
      <Icon name={icons.clipboard_paste}/>"Paste a list"
    </button>
  </div>
  if @is_pasting {
    <PasteDialog
      text={edit @pasted_text}
      lines={edit @pasted_lines}
      on.close={@is_pasting = false}
    />
  }
  if @is_browsing { <DutyBrowser on.close={@is_browsing = false}/> }
}

fn start_empty() {
  plan.start_over(ChoreList())
  Window.focus("search")
}

view Toolbar() {
  <div class="toolbar">
    <button
      class="ghost icon small"
      aria-label="Undo"
      data-tip="Undo"
      disabled={not plan.can_undo}
      on.click={plan.undo()}
    >
      <Icon name={icons.undo_2}/>
    </button>
    <button
      class="ghost icon small"
      aria-label="Redo"
      data-tip="Redo"
      disabled={not plan.can_redo}
      on.click={plan.redo()}
    >
      <Icon name={icons.redo_2}/>
    </button>
    <menus.Menu class="ghost small">
      view label() { "Start over" <Icon name={icons.chevron_down}/> }
      <menus.MenuItem on.click={start_empty()}>"An empty list"</menus.MenuItem>
      for example in Example.all {
        <menus.MenuItem on.click={plan.start_over(example.list())}>
          "{example.label} example"
        </menus.MenuItem>
      }
    </menus.Menu>
  </div>
}
