// The sum under the week's bar, in minutes.
import ./chores { total_hours }
import ./hours { Hours }
import ./minutes { excess, is_nearest, nearest_minutes }
import ./week { Week }

pub type WeekSum {
  pub readonly covered: Int,
  pub readonly elsewhere: Int,
  pub readonly yours: Int,
  pub readonly entered: Int,
}
  // Rounding never loses a minute or makes one up.
  claim @covered + @elsewhere + @yours == @entered

pub fn WeekSum.of(week: Week) -> WeekSum {
  spec helped = week.elsewhere_hours()
  spec kept = total_hours(week.yours)

  // Each figure is just what she gets by adding up the times that are shown for its chores.
  claim result.covered
    == if week.hire is some(fit) { fit.covered.sum(it => nearest_minutes(it.hours)) } else { 0 }
  claim result.elsewhere
    == week.helpers.sum(helper => helper.covered.sum(it => nearest_minutes(it.hours)))
      + week.unpriced.sum(it => nearest_minutes(it.hours))
  claim result.yours == week.yours.sum(it => nearest_minutes(it.hours))
  claim result.entered == week.chores.sum(it => nearest_minutes(it.hours))

  // So the total doesn't change as she moves chores about, and the covered time is the draft's.
  claim is_nearest(result.entered, total_hours(week.chores))
  claim is_nearest(result.covered, week.covered_hours())

  // The other two are less than a minute out, and are the nearest too whenever those add up.
  claim -100 < excess(result.elsewhere, helped) < 100 and -100 < excess(result.yours, kept) < 100
  claim if result.covered + nearest_minutes(helped) + nearest_minutes(kept) == result.entered {
    is_nearest(result.elsewhere, helped) and is_nearest(result.yours, kept)
  }

  (elsewhere_hours, your_hours) = (week.elsewhere_hours(), total_hours(week.yours))
  covered = nearest_minutes(week.covered_hours())
  entered = nearest_minutes(total_hours(week.chores))
  var elsewhere = nearest_minutes(elsewhere_hours), yours = nearest_minutes(your_hours)

  // This goes to the figure that it leaves closer to its hours.
  odd_minute = entered - covered - elsewhere - yours
  prove 100 * odd_minute
    == excess(entered, total_hours(week.chores))
      - excess(covered, week.covered_hours())
      - excess(elsewhere, elsewhere_hours)
      - excess(yours, your_hours)
  prove -1 <= odd_minute <= 1
  if distance(elsewhere + odd_minute, elsewhere_hours) <= distance(yours + odd_minute, your_hours) {
    elsewhere += odd_minute
  } else {
    yours += odd_minute
  }

  WeekSum { covered, elsewhere, yours, entered }
}

// This is in hundredths of a minute.
fn distance(minutes: Int, hours: Hours) -> Int { (100 * minutes - 60 * hours.units).abs() }

pub fn WeekSum.has_minutes(self) -> Bool {
  [@covered, @elsewhere, @yours, @entered].any(minutes => minutes % 60 != 0)
}
