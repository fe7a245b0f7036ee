// Takes a list that the owner already has, and lets her check how it was read before it's added.
import widgets/dialog { AlertDialog }
import ../catalog/duties { Area, Duty }
import ../plan
import ../rules/hours { in_words }
import ../rules/pasted { Outcome, outcomes, promised }
import ../rules/pasted_lines { Line, read_again }
import ../rules/time_words { days_a_week }

const sample = "work the till 8h\nmop the floors, 20 min a day\npost on Instagram"

// The caller keeps `text` and `lines`, so that closing the dialog by mistake doesn't lose what was
// typed or corrected.
pub view PasteDialog(edit text: Text, edit lines: List<Line>, on.close) {
  var is_reviewing = false

  fn review() {
    @lines = read_again(@text, @lines)
    @is_reviewing = true
  }

  fn finish() {
    @text = ""
    @lines = []
    on.close()
  }

  <AlertDialog class="paste" aria-labelledby="paste-heading" on.close={on.close()}>
    <h2 id="paste-heading">"Paste your list"</h2>
    if not @is_reviewing {
      <form on.submit={review()}>
        <label>
          "One chore on each line"
          <textarea autofocus placeholder={sample} value={edit @text}></textarea>
          <small>
            "Add the time if you know it. “A day” counts {days_a_week} days to the week."
          </small>
        </label>
        <footer>
          <button type="button" on.click={on.close()}>"Cancel"</button>
          <button class="primary" disabled={@text.is_blank()}>"Match to duties"</button>
        </footer>
      </form>
    } else {
      <Review lines={edit @lines} on.back={@is_reviewing = false} on.added={finish()}/>
    }
  </AlertDialog>
}

view Review(edit lines: List<Line>, on.back, on.added) {
  live results = outcomes(@lines, plan.own_list)
  live chores = promised(@results)

  fn add() {
    plan.add_pasted(@lines)
    on.added()
  }

  <form on.submit={add()}>
    <p class="muted" tabindex="-1" autofocus>
      "Check each match. You can change the hours once they're on your list."
      if plan.example is not none { " These will replace the example." }
    </p>
    <ul>
      for at, result in @results key at { <Match line={edit @lines[at]} outcome={result}/> }
    </ul>
    <footer>
      <button type="button" on.click={on.back()}>"Back"</button>
      <button class="primary" disabled={@chores.is_empty()}>
        "Add {@chores.size.with_noun("chore", "chores")}"
      </button>
    </footer>
  </form>
}

view Match(edit line: Line, outcome: Outcome) {
  <li class.left-out={outcome is not :added(_)}>
    <q>{@line.text}</q>
    <select aria-label="Duty for {@line.text}" value={edit @line.duty}>
      <option value="">"Skip this line"</option>
      for area in Area.all {
        <optgroup label={area.label}>
          for duty in Duty.all if duty.area == area {
            <option value={duty.name}>{duty.label}</option>
          }
        </optgroup>
      }
    </select>
    <span class="outcome">
      match outcome {
        :added(chore) if @line.hours is none => <mark class="guess">
          "{in_words(chore.hours)} a week, " <b>"as a guess"</b>
        </mark>
        :added(chore) => "{in_words(chore.hours)} a week"
        :skipped => "Left out"
        :already_listed => "Already on your list"
        :counted_above => "Counted once, above"
        :counted_below => "Counted once, below"
      }
    </span>
  </li>
}
