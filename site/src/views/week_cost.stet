// What the whole week costs, with the hire and every helper.
import ../rules/chores { total_hours }
import ../rules/hours { in_words }
import ../rules/money { price }
import ../rules/week { Week }

pub view WeekCost(week: Week) {
  <div class="whole-week">
    <dl>
      <div><dt>"The whole week"</dt><dd>{price(week.cost())}</dd></div>
      <div><dt>"The whole year"</dt><dd>{price(week.yearly_cost())}</dd></div>
    </dl>
    <p class="parts">{parts(week)}</p>
    if not_priced(week) is some(hours) {
      <p class="unpriced">"{hours} each week, since no helper is qualified"</p>
    }
  </div>
}

// Gives "2 hours not priced", for instance, which has to go wherever the week's cost does.
pub fn not_priced(week: Week) -> Text? {
  if week.unpriced.is_empty() { none } else { "{in_words(total_hours(week.unpriced))} not priced" }
}

fn parts(week: Week) -> Text {
  var paid = List<Text>()
  if week.hire is some(hire) { paid.push("{price(hire.weekly_pay())} for your hire") }
  if not week.helpers.is_empty() {
    wages = week.helpers.sum(helper => helper.weekly_pay())
    paid.push("{price(wages)} for {week.helpers.size.with_noun("helper", "helpers")}")
  }

  if paid.is_empty() { "No hire and no helpers to pay" } else { "Each week, {paid.join(" + ")}" }
}
