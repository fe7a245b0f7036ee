// The second column: the catalog of occupations, narrowed and ranked by the owner's chores.
import ../catalog/jobs { catalog }
import ../on_show
import ../plan
import ../rules/fit { Fit }
import ../rules/hours { figure, percent_of }
import ../rules/money { price }
import ../rules/occupations { Occupation }
import ../rules/ranking { Priority }
import ./comparison { Comparison }
import ./costly_note { CostlyNote }

const shown_at_first = 5

pub view RankingPanel() {
  <section class="ranking" aria-labelledby="ranking-heading">
    <header class="step">
      <h2 id="ranking-heading">"Job titles"</h2>
      <p class="count">
        if plan.list.chores.is_empty() {
          "All {catalog.size}"
        } else {
          "{plan.ranked.size} of {catalog.size} can help"
        }
      </p>
    </header>
    if plan.list.chores.is_empty() {
      <WholeCatalog/>
    } else if plan.ranked.is_empty() {
      <NoneRanked/>
    } else {
      <PriorityPicker/>
      <Ranking/>
    }
  </section>
}

view NoneRanked() {
  <p class="empty">
    if plan.chores_for_hire.is_empty() {
      "No chore is left for a hire. Each one is yours, or goes to outside help."
    } else {
      "No occupation does these chores and has the qualifications that you've asked for."
      if catalog.any(it => plan.chores_for_hire.any(chore => it.covers(chore))) {
        " A title that would cover only extras isn't ranked."
      }
    }
  </p>
}

view WholeCatalog() {
  <ul class="jobs whole-catalog">
    for occupation in catalog.sorted_by(it => it.title) key occupation.title {
      <li><JobButton occupation={occupation}/></li>
    }
  </ul>
}

table explain(priority: Priority) -> Str {
  :balanced   => "Weighs both bars, and hours count double."
  :hours      => "How many of your hours the job covers."
  :usual_work => "How much of their usual work you'd offer."
}

view PriorityPicker() {
  <div class="priority">
    <span id="priority-label">"Rank by"</span>
    <div class="segmented" role="group" aria-labelledby="priority-label">
      for priority in Priority.all {
        <button aria-pressed={priority == plan.priority} on.click={plan.set_priority(priority)}>
          {priority.label}
        </button>
      }
    </div>
    <small>{explain(plan.priority)}</small>
  </div>
}

view Ranking() {
  var shows_all = false
  var is_comparing = false
  live hidden = plan.ranked.size - shown_at_first

  <ol class="jobs ranked" tabindex="-1">
    for place, fit in plan.ranked if @shows_all or place < shown_at_first key fit.occupation.title {
      <li>
        <JobButton occupation={fit.occupation} place={place + 1}><Measures fit={fit}/></JobButton>
        if place == 0 { <CostlyNote/> }
      </li>
    }
  </ol>
  <div class="more">
    if @hidden > 0 {
      <button class="ghost" on.click={@shows_all = not @shows_all}>
        if @shows_all { "Show fewer" } else { "Show {@hidden} more" }
      </button>
    }
    if plan.ranked.size > 1 {
      <button class="ghost" on.click={@is_comparing = true}>"Compare side by side"</button>
    }
  </div>
  if @is_comparing { <Comparison on.close={@is_comparing = false}/> }
}

view JobButton(occupation: Occupation, place: Int? = none, children: view()) {
  <button
    class="plain job"
    aria-pressed={on_show.fit?.occupation.title == occupation.title}
    on.click={on_show.show_job(occupation.title)}
  >
    <span class="job-line">
      if place is some(number) { <span class="place">"{number}"</span> }
      <strong class="job-title">{occupation.title}</strong>
      <span class="rate">"{price(occupation.pay.typical)}/h"</span>
    </span>
    children()
  </button>
}

view Measures(fit: Fit) {
  <span class="measures">
    <span class="measure hours">
      <span><b>"{figure(fit.covered_hours)} of {figure(fit.entered_hours)}"</b> " hours"</span>
      <Meter percent={percent_of(fit.covered_hours, fit.entered_hours)}/>
    </span>
    <span class="measure work">
      <span><b>"{fit.offered_percent}%"</b> " of their work"</span>
      <Meter percent={F64(fit.offered_percent)}/>
    </span>
  </span>
}

view Meter(percent: F64) {
  <span class="meter"><span style.width="{percent.round()}%"></span></span>
}
