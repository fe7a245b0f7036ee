// The third column: one job, and how the owner's chores divide between it and elsewhere.
import widgets/tabs
import ../on_show
import ../plan
import ../rules/chores { total_hours }
import ../rules/fit { Fit }
import ../rules/hours { figure, full_time, in_words }
import ./chore_split { ChoreSplit }
import ./duty_list { DutyList }
import ./sample_pay { SamplePay }
import ./sign { BlankSign, Sign }
import ./usual_work { UsualWork }
import ./week_bar { WeekBar }
import ./week_cost { WeekCost }

table Tab    | label: Str {
  chores     | "Your chores"
  usual_work | "Their usual work"
  duty_list  | "Draft duty list"
}

pub view JobPanel() {
  <section id="job" aria-labelledby="job-heading">
    <header class="step">
      <h2 id="job-heading">"The job"</h2>
      if on_show.fit != plan.ranked.first() and not plan.list.chores.is_empty() {
        <button class="link" on.click={on_show.forget_title()}>
          if plan.ranked.is_empty() { "Back to no hire" } else { "Back to the best fit" }
        </button>
      }
    </header>
    <div class="paper job-sheet">
      if on_show.fit is some(fit) {
        <Job fit={fit}/>
      } else if plan.list.chores.is_empty() {
        <BlankSign/>
        <p class="hint">
          "Add a chore and the best title goes on this sign. Or pick any title to see what the job involves."
        </p>
      } else {
        <NoHire/>
      }
    </div>
  </section>
}

view NoHire() {
  <BlankSign/>
  <p class="hint">
    if plan.chores_for_hire.is_empty() {
      "No chore is left for a hire, so there's no job to advertise."
    } else {
      "Nobody in the catalog covers your {in_words(total_hours(plan.chores_for_hire))}"
      if plan.chores_for_hire.any(chore => chore.who == :hire) { " as their usual work" }
      ". Try asking for fewer qualifications."
    }
  </p>
  <WeekBar week={on_show.week}/>
  <WeekCost week={on_show.week}/>
  <ChoreSplit week={on_show.week}/>
}

view Job(fit: Fit) {
  // With no chores there's only the usual work to show, and that stays open as the first is added.
  var tab = if plan.list.chores.is_empty() { Tab.usual_work } else { Tab.chores }

  <Sign fit={fit}/>
  if plan.list.chores.is_empty() {
    <SamplePay fit={fit}/>
    <UsualWork fit={fit}/>
  } else {
    <WeekBar week={on_show.week}/>
    if fit.covered_hours > full_time {
      <p class="alert warning overtime">
        "That's more than a {figure(full_time)}-hour week. Plan for overtime, or for a second hire."
      </p>
    }
    <div class="costs">
      <SamplePay fit={fit}/>
      <WeekCost week={on_show.week}/>
    </div>
    <Details fit={fit} tab={edit @tab}/>
  }
}

view Details(fit: Fit, edit tab: Tab) {
  <div>
    <tabs.Tabs
      id="details"
      aria-label="About the job"
      items={Tab.all}
      selected={@tab}
      on.select={@tab = value}
    >
      view label(each) { {each.label} }
    </tabs.Tabs>
    <tabs.Panel id="details" class="details">
      match @tab {
        :chores => <ChoreSplit week={on_show.week}/>
        :usual_work => <UsualWork fit={fit}/>
        :duty_list => <DutyList fit={fit}/>
      }
    </tabs.Panel>
  </div>
}
