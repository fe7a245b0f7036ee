// Writes hours in hours and minutes. This is only for show, so nothing is saved, ranked or priced
// by it.
import ./chores { Chore }
import ./hours { Hours }

// The difference is in hundredths of a minute.
spec fn is_nearest(minutes: Int, hours: Hours) -> Bool {
  -50 < 100 * minutes - 60 * hours.units < 50
}

pub fn nearest_minutes(hours: Hours) -> Int {
  claim is_nearest(result, hours)

  // A chore never reads as taking no time, and only whole hours read as whole.
  claim if hours > 0 { result > 0 }
  claim (result % 60 == 0) == (hours.units % 100 == 0)

  (60 * hours.units + 50).floor_div(100)
}

// Each chore is rounded first, so that a total is what she'd get by adding up the times on show.
pub fn total_minutes(chores: [Chore]) -> Int { chores.sum(chore => nearest_minutes(chore.hours)) }

// Whether the text is "2 h", "41 min" or "1 h 40 min", with the digits for these minutes.
spec fn says(text: Str, minutes: Int) -> Bool {
  if minutes % 60 == 0 {
    text.bytes == signed_decimal(minutes / 60) + " h".bytes
  } else if minutes < 60 {
    text.bytes == signed_decimal(minutes) + " min".bytes
  } else {
    text.bytes
      == signed_decimal(minutes / 60) + " h ".bytes + signed_decimal(minutes % 60) + " min".bytes
  }
}

pub fn with_units(minutes: Int) -> Text {
  claim if minutes >= 0 { says(result, minutes) }

  match (minutes / 60, minutes % 60) {
    (whole, 0) => "{whole} h"
    (0, past) => "{past} min"
    (whole, past) => "{whole} h {past} min"
  }
}

// Whole hours are "1 hour" or "10 hours" here, as suits a sentence.
pub fn spelled_out(minutes: Int) -> Text {
  claim if minutes >= 0 and minutes % 60 != 0 { says(result, minutes) }
  claim if minutes % 60 == 0 {
    result.bytes
      == signed_decimal(minutes / 60) + (if minutes == 60 { " hour" } else { " hours" }).bytes
  }

  match (minutes / 60, minutes % 60) {
    (1, 0) => "1 hour"
    (whole, 0) => "{whole} hours"
    else => with_units(minutes)
  }
}
