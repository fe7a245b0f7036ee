import ../catalog/jobs { catalog, job }
import ./chores { Chore }
import ./hours { Hours, WeeklyHours }

// A part with no hours has no chore.
fn sum_of(covered: Hours, elsewhere: Hours, yours: Hours) -> List<Int> {
  var chores = List<Chore>()
  if WeeklyHours.of(covered) is some(hours) { chores.push(Chore { duty: :register, hours }) }
  if WeeklyHours.of(elsewhere) is some(hours) { chores.push(Chore { duty: :books, hours }) }
  if WeeklyHours.of(yours) is some(hours) { chores.push(Chore { duty: :floors, hours, who: :me }) }
  sum = WeekSum.of(Week.of(catalog, chores, job("Cashier")))
  [sum.covered, sum.elsewhere, sum.yours, sum.entered]
}

test "a figure with one chore is that chore's nearest minute" {
  expect sum_of(0, 0, 0) == [0, 0, 0, 0]
  expect sum_of(17.69, 0.75, 0) == [1061, 45, 0, 1106]
  expect sum_of(0.33, 0.67, 1.01) == [20, 40, 61, 121]
}

test "the total is the figures added up, even where the decimals would come to another minute" {
  expect sum_of(1, 0.69, 0.67) == [60, 41, 40, 141]
  expect sum_of(1, 0.67, 0.69) == [60, 40, 41, 141]
  expect sum_of(1, 0.69, 0.69) == [60, 41, 41, 142]
  expect sum_of(1, 0.33, 0.31) == [60, 20, 19, 99]
  expect sum_of(0.33, 0.33, 0.33) == [20, 20, 20, 60]
}

test "a figure is no time only if it has no chores" {
  expect sum_of(0.69, 0.67, 0) == [41, 40, 0, 81]
  expect sum_of(0.69, 0, 0.67) == [41, 0, 40, 81]
  expect sum_of(0.01, 0.01, 0) == [1, 1, 0, 2]
}
