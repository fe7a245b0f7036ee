import ../catalog/jobs { catalog, job }
import ./chores { Who }

const office_chores: List<Chore> = [
  Chore { duty: :phone, hours: 2.25 },
  Chore { duty: :books, hours: 3 },
  Chore { duty: :floors, hours: 1.5 },
  Chore { duty: :email, hours: 4 },
]

test "chores are split by whether they're usual work that the occupation is qualified for" {
  fit = Fit.of(job("Office Assistant"), office_chores)
  expect fit.covered.map(chore => chore.duty) == [:phone, :email]
  expect fit.uncovered.map(chore => chore.duty) == [:books, :floors]
  expect (fit.covered_hours, fit.uncovered_hours, fit.entered_hours) == (6.25, 4.5, 10.75)
}

test "usual work that the occupation isn't qualified for doesn't count as offered" {
  // The phone is 18% and email is 20%. The 3% for the books is left out.
  expect Fit.of(job("Office Assistant"), office_chores).offered_percent == 38
}

test "a week's pay is for the covered hours only" {
  // 6.25 hours at $18.50 is $115.625.
  expect Fit.of(job("Office Assistant"), office_chores).weekly_pay() == 115.63
}

test "an empty list offers nothing and costs nothing" {
  for occupation in catalog {
    fit = Fit.of(occupation, [])
    expect (fit.entered_hours, fit.offered_percent, fit.weekly_pay()) == (0, 0, 0)
  }
}

test "an extra is paid at the hire's rate, and adds nothing to the usual work offered" {
  fit = Fit.of(job("Office Assistant"), office_chores.map(it => Chore { ..it, who: :hire }))
  expect fit.covered.map(chore => chore.duty) == [:phone, :floors, :email]
  expect fit.uncovered.map(chore => chore.duty) == [:books]

  // 7.75 hours at $18.50 is $143.375.
  expect (fit.offered_percent, fit.weekly_pay()) == (38, 143.38)
}

test "no hire covers a chore that she keeps or sends outside" {
  who = each(Who.me, Who.outside)
  for occupation in catalog {
    expect Fit.of(occupation, office_chores.map(it => Chore { ..it, who })).covered.is_empty()
  }
}
