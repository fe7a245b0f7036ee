// The week as one bar, with a block for each chore: first those that are covered, and then the
// rest.
import ../rules/chores { Chore }
import ../rules/fit { Fit }
import ../rules/hours { Hours, figure, in_words, percent_of }

pub view WeekBar(fit: Fit) {
  <figure>
    <div class="week" aria-hidden="true">
      for chore in fit.covered key chore.duty {
        <Block class="covered" chore={chore} week={fit.entered_hours}/>
      }
      for chore in fit.uncovered key chore.duty {
        <Block class="uncovered" chore={chore} week={fit.entered_hours}/>
      }
    </div>
    <figcaption class="sum">
      <b>{figure(fit.covered_hours)}</b> " covered + "
      <b>{figure(fit.uncovered_hours)}</b> " elsewhere = "
      <b>{in_words(fit.entered_hours)}</b> " a week"
    </figcaption>
  </figure>
}

view Block(chore: Chore, week: Hours, ...span) {
  live percent = percent_of(chore.hours, week)

  <span
    data-area={chore.duty.area}
    data-tip="{chore.duty.label}: {in_words(chore.hours)}"
    style.width="{@percent.round_to(2)}%"
    ...
  >
    // A narrower block has no room for its figure.
    if @percent >= 7.0 { {figure(chore.hours)} }
  </span>
}
