import ../catalog/jobs { catalog }
import ./ranking { made_up }

test "a few hours of bookkeeping make a shop assistant into an administrator" {
  chores = [
    Chore { duty: :register, hours: 10 },
    Chore { duty: :shelves, hours: 4 },
    Chore { duty: :books, hours: 3 },
  ]
  found = costly_duty(catalog, chores, :balanced) else panic("nothing was found")
  expect found.chore.duty == :books
  expect found.costlier.occupation.title == "Shop Administrator"
  expect found.cheaper.occupation.title == "Shop Assistant"

  // The rate falls from $24 to $16.50, for the other 14 hours.
  expect (found.hourly_saving(), found.weekly_saving()) == (7.5, 105)
}

test "of two costly duties, the one that saves more each week is named" {
  jobs = [
    made_up("Both", 30, [(:floors, 25), (:phone, 25), (:tax, 50)]),
    made_up("Floors", 10, [(:floors, 100)]),
    made_up("Phone", 20, [(:phone, 100)]),
  ]

  // Dropping the phone saves $20 on 1 hour, and dropping the floors saves $10 on 3 hours.
  chores = [Chore { duty: :phone, hours: 3 }, Chore { duty: :floors, hours: 1 }]
  expect costly_duty(jobs, chores, :hours)?.chore.duty == :floors
}

test "no duty is named when it would take two to lower the pay" {
  chores = [
    Chore { duty: :register, hours: 10 },
    Chore { duty: :shelves, hours: 10 },
    Chore { duty: :books, hours: 3 },
    Chore { duty: :payroll, hours: 3 },
  ]
  expect costly_duty(catalog, chores, :hours) is none
}

test "an empty list, or a list of one, has no costly duty" {
  expect costly_duty(catalog, [], :balanced) is none
  expect costly_duty(catalog, [Chore.usual(:wiring)], :balanced) is none
}
