// The note under the best fit, about the one chore that makes it a costlier job.
import icons { Icon }
import ../catalog/jobs { catalog }
import ../on_show
import ../plan
import ../rules/costly { CostlyDuty }
import ../rules/hours { figure, in_words }
import ../rules/money { price }
import ../rules/week { Week }
import ./week_cost { not_priced }

pub view CostlyNote() {
  if plan.costly is some(found) {
    // A press can enter typed hours as it goes down, and those can change the costly chore. With
    // new buttons for the new chore, the press then does nothing.
    <Explanation key={found.chore.duty} found={found}/>
  } else if plan.chores_for_hire.size > 1 {
    <p class="all-clear">
      <Icon name={icons.check}/>"No single chore that it covers raises the pay."
    </p>
  }
}

view Explanation(found: CostlyDuty) {
  (costlier, cheaper) = (found.costlier.occupation, found.cheaper.occupation)

  <aside class="costly" aria-label="The costly chore">
    <p class="flag"><Icon name={icons.trending_up}/>"One chore raises the pay"</p>
    <p class="culprit">
      <strong>{found.chore.duty.label}</strong> ", {in_words(found.chore.hours)} a week"
    </p>
    <p class="saving">
      "Without it, the best fit is " <b>{cheaper.title}</b>
      ", at {price(cheaper.pay.typical)} an hour instead of {price(costlier.pay.typical)}. "
      <WeeklyDifference found={found}/>
    </p>
    <dl class="weeks">
      <Cost week={Week.of(catalog, plan.list.chores, costlier)}>"The whole week now"</Cost>
      <Cost week={found.week_with_help(catalog, plan.list)}>
        "With {with_article(cheaper.title)} and outside help"
      </Cost>
    </dl>
    <div class="choices">
      <button class="small" on.click={on_show.show_job(cheaper.title)}>"See that job"</button>
      <button class="small" on.click={plan.set_who(found.chore.duty, :outside)}>
        "Get outside help"
      </button>
      <button class="small" on.click={plan.set_who(found.chore.duty, :me)}>"I'll do it"</button>
    </div>
  </aside>
}

view Cost(week: Week, children: view()) {
  <div>
    <dt>children()</dt>
    <dd>{price(week.cost())}</dd>
    if not_priced(week) is some(hours) { <dd class="unpriced">{hours}</dd> }
  </div>
}

fn with_article(title: Str) -> Text {
  if title.bytes.first() is some('A' | 'E' | 'I' | 'O' | 'U') { "an {title}" } else { "a {title}" }
}

expect [with_article("Cashier"), with_article("Order Packer")] == ["a Cashier", "an Order Packer"]

view WeeklyDifference(found: CostlyDuty) {
  (costlier, cheaper) = (found.costlier, found.cheaper)

  if found.promised_saving() is some(saving) {
    "That's " <b>"{price(saving)} a week less"</b>
    " for the {in_words(cheaper.covered_hours)} they'd cover."
  } else {
    "They'd cover {in_words(cheaper.covered_hours)} instead of {figure(costlier.covered_hours)}, for "
    <b>"{price(cheaper.weekly_pay())} a week"</b> " instead of {price(costlier.weekly_pay())}."
  }
}
