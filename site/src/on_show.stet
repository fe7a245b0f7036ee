// Which title is on show, and the week with that title as the hire. It isn't saved.
import ./catalog/jobs { catalog }
import ./plan
import ./rules/fit { Fit }
import ./rules/week { Week }

// The title that the owner chose to look at. While there's none, the page follows the best fit.
var chosen_title: Text? = none

pub live week = match catalog.first_where(it => it.title == @chosen_title) {
  some(chosen) => Week.of(catalog, plan.list.chores, chosen)
  none => Week.of(catalog, plan.list.chores, plan.ranked.first()?.occupation)
}

pub live fit: Fit? = @week.hire

// Choosing the best fit goes back to following it.
pub fn choose_title(title: Str) {
  if plan.ranked.first()?.occupation.title == title {
    forget_title()
  } else {
    @chosen_title = title
  }
}

pub fn forget_title() { @chosen_title = none }

// On a narrow screen the job isn't beside the ranking, so it has to be brought into view.
pub fn show_job(title: Str) {
  choose_title(title)
  if Window.matches_media("(max-width: 1179px)") { Window.scroll_to("job") }
}

// The job that she's reading about stays on show, even if the change makes another the best fit.
pub fn keep_title_through(change: fn()) {
  title = copy @fit?.occupation.title
  change()
  if title is some(it) { choose_title(it) }
}
