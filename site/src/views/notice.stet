// The strip at the top of the list. It's always there, since if it came and went the rows would
// move under the pointer between one click and the next.
import icons { Icon }
import ../plan { Pick }
import ../rules/chores { Chore }
import ../rules/hours { in_words }

pub view Notice(on.start) {
  <div class="notice">
    <p role="status">
      if plan.last_pick is some(pick) { {describe(pick, is_example: plan.example is not none)} }
    </p>
    if plan.last_pick is none { <Advice/> }
    if plan.example is not none {
      <button class="small primary" on.click={on.start()}>"Start my own list"</button>
    }
  </div>
}

view Advice() {
  if plan.example is some(example) {
    <p class="example">"Example: " <strong>{example.label}</strong></p>
  } else if plan.list.chores.is_empty() {
    <p>"What would you love to stop doing? Type it the way you'd say it."</p>
  } else {
    <p>
      "Give each chore its weekly hours. If one calls for a qualification, mark it with the ribbon "
      <Icon name={icons.award}/>
    </p>
  }
}

// A pick leaves an example as the list only if it supplies the one chore that was missing.
fn describe(pick: Pick, is_example: Bool) -> Text {
  (label, guess) = (pick.duty.label, Chore.usual(pick.duty).hours)
  if is_example {
    "“{label}” is in this example."
  } else if pick.cleared_example {
    "Added “{label}”, and cleared the example."
  } else if pick.was_added {
    "Added “{label}”, with a first guess of {in_words(guess)} a week."
  } else {
    "That's “{label}”, which is already on your list. It counts once."
  }
}
