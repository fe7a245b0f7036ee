// The chores that a job covers, and who could take the others.
import ../catalog/jobs { catalog }
import ../plan
import ../rules/chores { Chore }
import ../rules/elsewhere { place_elsewhere }
import ../rules/fit { Fit }
import ../rules/hours { figure }
import ../rules/money { price }
import ../rules/occupations { Occupation }

pub view ChoreSplit(fit: Fit) {
  <div class="halves">
    <div class="kept">
      <h4>"This job covers"</h4>
      if fit.covered.is_empty() { <p class="muted">"None of your chores."</p> }
      <ul>
        for chore in fit.covered key chore.duty { <Line chore={chore}/> }
      </ul>
    </div>
    <div class="elsewhere">
      <h4>"Belongs elsewhere"</h4>
      if fit.uncovered.is_empty() {
        <p class="muted">"Nothing. One hire covers it all."</p>
      } else {
        <Helpers fit={fit}/>
      }
    </div>
  </div>
}

view Helpers(fit: Fit) {
  live placed = place_elsewhere(catalog, fit.uncovered)

  for helper in @placed.helpers key helper.occupation.title {
    <div class="helper">
      <LeftOut chores={helper.covered} job={fit.occupation}/>
      <p class="who">
        "→ "
        <button class="link" on.click={plan.choose(helper.occupation.title)}>
          {helper.occupation.title}
        </button>
        " " <span>"for {price(helper.weekly_pay())} a week"</span>
      </p>
    </div>
  }
  if not @placed.unplaced.is_empty() {
    <div class="helper">
      <LeftOut chores={@placed.unplaced} job={fit.occupation}/>
      <p class="who">"→ Nobody in the catalog is qualified"</p>
    </div>
  }
}

view LeftOut(chores: [Chore], job: Occupation) {
  <ul>
    for chore in chores key chore.duty {
      <Line chore={chore}>
        for lacked in job.lacks(chore) {
          <small class="lacks">"Needs {lacked.with_article}"</small>
        }
      </Line>
    }
  </ul>
}

view Line(chore: Chore, children: view()) {
  <li data-area={chore.duty.area}>
    <span class="dot name">{chore.duty.label}</span>
    <b>"{figure(chore.hours)} h"</b>
    children()
  </li>
}
