// The week as one bar, with a block for each chore: first those that are covered, then those that
// belong elsewhere, and then the owner's. Each part is in the order of her list.
import ../rules/chores { Chore, total_hours }
import ../rules/hours { Hours, figure, in_words, percent_of }
import ../rules/minutes { spelled_out, with_units }
import ../rules/week { Week }
import ../rules/week_sum { WeekSum }

pub view WeekBar(week: Week) {
  (entered, elsewhere) = (total_hours(week.chores), week.elsewhere())

  <figure>
    <div class="week" aria-hidden="true">
      for chore in week.covered() key chore.duty {
        <Block class="covered" chore={chore} week={entered}/>
      }
      for chore in week.chores if elsewhere.has(chore) key chore.duty {
        <Block class="elsewhere" chore={chore} week={entered}/>
      }
      for chore in week.yours key chore.duty { <Block class="yours" chore={chore} week={entered}/> }
    </div>
    <Sum week={week}/>
  </figure>
}

view Sum(week: Week) {
  sum = WeekSum.of(week)

  <figcaption class="sum">
    <span><b>{part(sum, sum.covered)}</b> " covered"</span>
    " " <span>"+ " <b>{part(sum, sum.elsewhere)}</b> " elsewhere"</span>
    if not week.yours.is_empty() {
      " " <span>"+ " <b>{part(sum, sum.yours)}</b> " yours"</span>
    }
    " " <span>"= " <b>{whole(sum)}</b> " a week"</span>
  </figcaption>
}

fn part(sum: WeekSum, minutes: Int) -> Text {
  if sum.has_minutes() { with_units(minutes) } else { "{minutes / 60}" }
}

fn whole(sum: WeekSum) -> Text {
  if sum.has_minutes() { with_units(sum.entered) } else { spelled_out(sum.entered) }
}

view Block(chore: Chore, week: Hours, ...span) {
  live percent = percent_of(chore.hours, week)

  <span
    data-area={chore.duty.area}
    data-tip="{chore.duty.label}: {in_words(chore.hours)}"
    style.width="{@percent.round_to(2)}%"
    ...
  >
    // A narrower block has no room for its figure.
    if @percent >= 7.0 { {figure(chore.hours)} }
  </span>
}
