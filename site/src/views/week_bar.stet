// The week as one bar, with a block for each chore: first those that are covered, then those that
// belong elsewhere, and then the owner's.
import ../rules/chores { Chore, total_hours }
import ../rules/hours { Hours, figure, in_words, percent_of }
import ../rules/week { Week }

pub view WeekBar(week: Week) {
  entered = total_hours(week.chores)

  <figure>
    <div class="week" aria-hidden="true">
      if week.hire is some(fit) {
        for chore in fit.covered key chore.duty {
          <Block class="covered" chore={chore} week={entered}/>
        }
      }
      for chore in week.chores if week.is_elsewhere(chore) key chore.duty {
        <Block class="uncovered" chore={chore} week={entered}/>
      }
      for chore in week.yours key chore.duty { <Block class="yours" chore={chore} week={entered}/> }
    </div>
    <figcaption class="sum">
      <b>{figure(week.covered_hours())}</b> " covered + "
      <b>{figure(week.elsewhere_hours())}</b> " elsewhere "
      if not week.yours.is_empty() { "+ " <b>{figure(total_hours(week.yours))}</b> " yours " }
      <span>"= " <b>{in_words(entered)}</b> " a week"</span>
    </figcaption>
  </figure>
}

view Block(chore: Chore, week: Hours, ...span) {
  live percent = percent_of(chore.hours, week)

  <span
    data-area={chore.duty.area}
    data-tip="{chore.duty.label}: {in_words(chore.hours)}"
    style.width="{@percent.round_to(2)}%"
    ...
  >
    // A narrower block has no room for its figure.
    if @percent >= 7.0 { {figure(chore.hours)} }
  </span>
}
