import ../catalog/jobs { catalog, job }
import ./chores { Chore }
import ./hours { WeeklyHours }

// A part with no hours has no chore.
fn sum_of(covered: Hours, elsewhere: Hours, yours: Hours) -> List<Int> {
  var chores = List<Chore>()
  if WeeklyHours.of(covered) is some(hours) { chores.push(Chore { duty: :register, hours }) }
  if WeeklyHours.of(elsewhere) is some(hours) { chores.push(Chore { duty: :books, hours }) }
  if WeeklyHours.of(yours) is some(hours) { chores.push(Chore { duty: :floors, hours, who: :me }) }
  sum = WeekSum.of(Week.of(catalog, chores, job("Cashier")))
  [sum.covered, sum.elsewhere, sum.yours, sum.entered]
}

test "every figure is the nearest minute, if those add up" {
  expect sum_of(0, 0, 0) == [0, 0, 0, 0]
  expect sum_of(17.69, 0.75, 0) == [1061, 45, 0, 1106]
  expect sum_of(0.33, 0.67, 1.01) == [20, 40, 61, 121]
}

test "an odd minute goes to the figure that it leaves closer, and elsewhere in a tie" {
  expect sum_of(1, 0.69, 0.67) == [60, 42, 40, 142]
  expect sum_of(1, 0.67, 0.69) == [60, 40, 42, 142]
  expect sum_of(1, 0.69, 0.69) == [60, 42, 41, 143]
  expect sum_of(1, 0.33, 0.31) == [60, 20, 18, 98]
  expect sum_of(0.33, 0.33, 0.33) == [20, 19, 20, 59]
}

test "a figure with no hours never gets the odd minute, and nor does the covered time" {
  expect sum_of(0.69, 0.67, 0) == [41, 41, 0, 82]
  expect sum_of(0.69, 0, 0.67) == [41, 0, 41, 82]
  expect sum_of(0.01, 0.01, 0) == [1, 0, 0, 1]
}
