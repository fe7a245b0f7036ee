fn hours_in(line: Str) -> WeeklyHours? { Reading.of(line).weekly_hours() }

test hours_in {
  // A number needs no unit if only a period follows it.
  "mop: 4."                    => 4
  "mop: 13 a month"            => 3
  "each month mop: 13"         => 3
  "mop 1 hr 30"                => 1.5
  "mop aisle 3 daily 30 min"   => 2.5
  "pack 2h 20 orders"          => none

  // Punctuation and a list's numbers aren't part of the time.
  "1.till 4h"                  => 4
  "2) till: 4"                 => 4
  ".5h mop"                    => 0.5
  "mop...4h"                   => 4
  "30-minute mop (daily)"      => 2.5
  "sweep/mop 30 min / daily"   => 2.5

  "mop 0.125h a day"           => 0.63
  "stocktake 1,200 min a year" => none
  "mop 1:5"                    => none
  "mop 1:60"                   => none
  "mop 1h 1h30m"               => none
  "mop 30m 1h"                 => none
  "2h to 3, mop"               => none
  "mop 1 hour and a quarter"   => none

  // A period's word may be part of the chore, but not where it plainly says how often.
  "2h count the day's takings" => 2
  "close up at night 2h"       => 2
  "month-end books 4h"         => 4
  "till 4h Saturday morning"   => 4
  "mop 2h wk"                  => 2
  "mop 30 min day"             => none
  "mop 30 min a shift"         => none
  "mop 30 min/shift"           => none
  "till two 4h shifts"         => none
}
