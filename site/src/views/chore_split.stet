// The chores that a job covers, who could take the others, and those that the owner keeps.
import ../plan
import ../rules/chores { Chore }
import ../rules/fit { Fit }
import ../rules/hours { figure }
import ../rules/money { price }
import ../rules/occupations { Occupation }
import ../rules/week { Week }

pub view ChoreSplit(week: Week) {
  <div class="halves">
    if week.hire is some(fit) { <Covered fit={fit}/> }
    <div class="elsewhere">
      <h4>"Belongs elsewhere"</h4>
      if week.elsewhere_hours() > 0 {
        <Helpers week={week}/>
      } else if week.yours.is_empty() {
        <p class="muted">"Nothing. One hire covers it all."</p>
      } else {
        <p class="muted">"Nothing. You need no helpers."</p>
      }
    </div>
    if not week.yours.is_empty() {
      <div class="you-keep">
        <h4>"You keep"</h4>
        <ul>
          for chore in week.yours key chore.duty { <Line chore={chore}/> }
        </ul>
      </div>
    }
  </div>
}

view Covered(fit: Fit) {
  <div class="kept">
    <h4>"This job covers"</h4>
    if fit.covered.is_empty() { <p class="muted">"None of your chores."</p> }
    <ul>
      for chore in fit.covered key chore.duty {
        <Line chore={chore}>
          if not fit.occupation.does(chore.duty) {
            <small class="extra">"Extra, outside their usual work"</small>
          }
        </Line>
      }
    </ul>
  </div>
}

view Helpers(week: Week) {
  for helper in week.helpers key helper.occupation.title {
    <div class="helper">
      <LeftOut chores={helper.covered} job={week.hire?.occupation}/>
      <p class="who">
        "→ "
        <button class="link" on.click={plan.choose(helper.occupation.title)}>
          {helper.occupation.title}
        </button>
        " " <span>"for {price(helper.weekly_pay())} a week"</span>
      </p>
    </div>
  }
  if not week.unpriced.is_empty() {
    <div class="helper">
      <LeftOut chores={week.unpriced} job={week.hire?.occupation}/>
      <p class="who">"→ Nobody in the catalog is qualified"</p>
    </div>
  }
}

view LeftOut(chores: [Chore], job: read Occupation?) {
  <ul>
    for chore in chores key chore.duty {
      <Line chore={chore}>
        if chore.who == :outside { <small class="sent">"You chose outside help"</small> }
        if job is some(hire) {
          for lacked in hire.lacks(chore) {
            <small class="lacks">"Needs {lacked.with_article}"</small>
          }
        }
      </Line>
    }
  </ul>
}

view Line(chore: Chore, children: view()) {
  <li data-area={chore.duty.area}>
    <span class="dot name">{chore.duty.label}</span>
    <b>"{figure(chore.hours)} h"</b>
    children()
  </li>
}
