// The chores that a job covers, who could take the others, and those that the owner keeps.
import ../on_show
import ../plan
import ../rules/chores { Chore, Who }
import ../rules/fit { Fit }
import ../rules/minutes { nearest_minutes, with_units }
import ../rules/money { price }
import ../rules/occupations { Occupation }
import ../rules/week { Week }

pub view ChoreSplit(week: Week) {
  <div class="halves" tabindex="-1">
    if week.hire is some(fit) { <Covered fit={fit}/> }
    <div class="elsewhere">
      <h4>"Belongs elsewhere"</h4>
      if not week.elsewhere().is_empty() {
        <Helpers week={week}/>
      } else if week.yours.is_empty() {
        <p class="muted">"Nothing. One hire covers it all."</p>
      } else {
        <p class="muted">"Nothing. You need no helpers."</p>
      }
    </div>
    if not week.yours.is_empty() {
      <div class="yours">
        <h4>"You keep"</h4>
        <ul>
          for chore in week.yours key chore.duty { <Line chore={chore}/> }
        </ul>
      </div>
    }
  </div>
}

view Covered(fit: Fit) {
  <div class="covered">
    <h4>"This job covers"</h4>
    if fit.covered.is_empty() { <p class="muted">"None of your chores."</p> }
    <ul>
      for chore in fit.covered key chore.duty {
        <Line chore={chore}>
          if not fit.occupation.does(chore.duty) {
            <small class="extra">"Extra, outside their usual work"</small>
          }
        </Line>
      }
    </ul>
  </div>
}

view Helpers(week: Week) {
  for helper in week.helpers key helper.occupation.title {
    <div class="helper">
      <LeftOut chores={helper.covered} job={week.hire?.occupation}/>
      <p class="who">
        "→ "
        <button class="link" on.click={on_show.choose_title(helper.occupation.title)}>
          {helper.occupation.title}
        </button>
        " " <span>"for {price(helper.weekly_pay())} a week"</span>
      </p>
    </div>
  }
  if not week.unpriced.is_empty() {
    <div class="helper">
      <LeftOut chores={week.unpriced} job={week.hire?.occupation}/>
      <p class="who">"→ No helper is qualified"</p>
    </div>
  }
}

view LeftOut(chores: [Chore], job: read Occupation?) {
  <ul>
    for chore in chores key chore.duty {
      <Line chore={chore}>
        if chore.who == :outside { <small class="sent">"You chose outside help"</small> }
        if job is some(hire) {
          for lacked in hire.lacks(chore) {
            <small class="lacks">"Needs {lacked.with_article}"</small>
          }
        }
        <Reassign chore={chore} can_give={job is some(hire) and hire.lacks(chore).is_empty()}/>
      </Line>
    }
  </ul>
}

view Reassign(chore: Chore, can_give: Bool) {
  fn set_who(who: Who) {
    on_show.keep_title_through(() => plan.set_who(chore.duty, who))
  }

  <div class="reassign">
    <button class="small" aria-label="Keep it myself: {chore.duty.label}" on.click={set_who(:me)}>
      "Keep it myself"
    </button>
    if can_give {
      <button
        class="small"
        aria-label="Give to my hire: {chore.duty.label}"
        on.click={set_who(:hire)}
      >
        "Give to my hire"
      </button>
    }
  </div>
}

view Line(chore: Chore, children: view()) {
  <li data-area={chore.duty.area}>
    <span class="dot name">{chore.duty.label}</span>
    <b>{with_units(nearest_minutes(chore.hours))}</b>
    children()
  </li>
}
