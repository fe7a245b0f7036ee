import ../catalog/jobs { catalog, job }
import ./ranking { made_up, without_repeats }

fn helpers_of(week: Week) -> List<Text> {
  week.helpers.map(it => "{it.occupation.title} {it.weekly_pay()}")
}

const mixed: List<Chore> = [
  Chore { duty: :register, hours: 10 },
  Chore { duty: :social, hours: 2, who: :hire },
  Chore { duty: :deliver, hours: 4, who: :hire },
  Chore { duty: :shelves, hours: 3, who: :outside },
  Chore { duty: :books, hours: 5, who: :me },
  Chore { duty: :wiring, hours: 1, also_needs: :food },
]

test "each choice puts its chore in its place, and only the hire and the helpers are paid" {
  week = Week.of(catalog, mixed, job("Shop Assistant"))
  expect week.hire?.covered == mixed[..2]
  expect helpers_of(week) == ["Delivery Driver 76.00", "Stock Clerk 51.00"]
  expect week.elsewhere() == [mixed[2], mixed[3], mixed[5]]
  expect week.yours == [mixed[4]] and week.unpriced == [mixed[5]]
  expect (total_hours(week.covered()), total_hours(week.elsewhere())) == (12, 8)

  // The hire has 12 hours at $16.50.
  expect (week.cost(), week.yearly_cost()) == (325, 16_900)
}

test "with no hire, the helpers get all that she doesn't keep" {
  week = Week.of(catalog, mixed, none)
  expect helpers_of(week)
    == ["Market Seller 252.00", "Stock Clerk 51.00", "Social Media Assistant 40.00"]
  expect (total_hours(week.covered()), total_hours(week.elsewhere()), week.cost()) == (0, 20, 343)
}

test "one helper takes an outside chore together with one that the hire leaves" {
  chores = [Chore { duty: :invoices, hours: 2, who: :outside }, Chore { duty: :tax, hours: 1 }]
  expect helpers_of(Week.of(catalog, chores, job("Cashier"))) == ["Bookkeeper 84.00"]
}

test "a helper may have the hire's title, and each one's pay is rounded before they're added" {
  both = made_up("Both", 10.5, [(:floors, 50), (:phone, 50)])
  chores = [
    Chore { duty: :floors, hours: 0.01 },
    Chore { duty: :phone, hours: 0.01, who: :outside },
  ]
  week = Week.of([both], chores, both)
  expect helpers_of(week) == ["Both 0.11"] and week.cost() == 0.22
}

test "an empty week, or one that she keeps, costs nothing" (drawn: List<Chore>) {
  chores = without_repeats(drawn).map(chore => Chore { ..chore, who: :me })
  week = Week.of(catalog, chores, job("Shop Manager"))
  expect week.cost() == 0 and week.yours == chores and week.unpriced.is_empty()
}
