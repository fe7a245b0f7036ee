// The sum under the week's bar, in minutes.
import ./minutes { nearest_minutes, total_minutes }
import ./week { Week }

pub type WeekSum {
  pub readonly covered: Int,
  pub readonly elsewhere: Int,
  pub readonly yours: Int,
  pub readonly entered: Int,
}
  // Rounding never loses a minute or makes one up.
  claim @covered + @elsewhere + @yours == @entered

pub fn WeekSum.of(week: Week) -> WeekSum {
  // Each figure is just what she gets by adding up the times that are shown for its chores.
  claim result.covered
    == if week.hire is some(fit) { fit.covered.sum(it => nearest_minutes(it.hours)) } else { 0 }
  claim result.elsewhere
    == week.helpers.sum(helper => helper.covered.sum(it => nearest_minutes(it.hours)))
      + week.unpriced.sum(it => nearest_minutes(it.hours))
  claim result.yours == week.yours.sum(it => nearest_minutes(it.hours))
  claim result.entered == week.chores.sum(it => nearest_minutes(it.hours))

  (covered, elsewhere) = (week.covered(), week.elsewhere())
  proof permutation_sum(
    covered + elsewhere + week.yours,
    week.chores,
    it => nearest_minutes(it.hours),
  )

  WeekSum {
    covered: total_minutes(covered),
    elsewhere: total_minutes(elsewhere),
    yours: total_minutes(week.yours),
    entered: total_minutes(week.chores),
  }
}

pub fn WeekSum.has_minutes(self) -> Bool {
  [@covered, @elsewhere, @yours, @entered].any(minutes => minutes % 60 != 0)
}
