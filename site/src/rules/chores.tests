test "a duty that's added again keeps its first hours" {
  var list = ChoreList()
  expect list.add(Chore { duty: :floors, hours: 2 })
  expect not list.add(Chore { duty: :floors, hours: 5 })
  expect total_hours(list.chores) == 2
}

test "a change touches only the chore that it names" {
  var list = ChoreList()
  for duty in [Duty.floors, :register, :phone] { list.add(Chore.usual(duty)) }
  list.set_hours(:register, 7.5)
  list.set_also_needs(:register, :alcohol)
  list.remove(:floors)
  list.set_hours(:floors, 9)
  expect list.chores == [
    Chore { duty: :register, hours: 7.5, also_needs: :alcohol },
    Chore { duty: :phone, hours: 2 },
  ]
}

test "who does a chore stays through other changes, and when its duty is added again" {
  var list = ChoreList()
  for duty in [Duty.floors, :books] { list.add(Chore.usual(duty)) }
  list.set_who(:books, :me)
  list.set_who(:phone, :hire)
  list.set_hours(:books, 5)
  list.set_also_needs(:books, :first_aid)
  list.add(Chore.usual(:books))
  expect list.chores == [
    Chore { duty: :floors, hours: 2, who: :undecided },
    Chore { duty: :books, hours: 5, also_needs: :first_aid, who: :me },
  ]
}

test "a list that was saved before there was a choice lets the page decide" {
  saved = `{"chores":[{"duty":"floors","hours":2,"also_needs":"food"}]}`
  expect json.decode<ChoreList>(saved).chores
    == [Chore { duty: :floors, hours: 2, also_needs: :food, who: :undecided }]
}

test "her own and the outside chores aren't for a hire" {
  chores = Who.all.map(who => Chore { duty: :floors, hours: 1, who })
  expect for_hire(chores).map(chore => chore.who) == [:undecided, :hire]
}

test "the owner's mark adds to the catalog's, and never repeats it" {
  expect Chore { duty: :floors, hours: 1 }.needs().is_empty()
  expect Chore { duty: :deliver, hours: 1, also_needs: :food }.needs() == [:food, :driving]
  expect Chore { duty: :deliver, hours: 1, also_needs: :driving }.needs() == [:driving]
}

test "a saved list that has a duty twice isn't read" {
  once = `{"chores":[{"duty":"floors","hours":2}]}`
  twice = `{"chores":[{"duty":"floors","hours":2},{"duty":"floors","hours":1}]}`
  expect json.try_decode<ChoreList>(once) is not none
  expect json.try_decode<ChoreList>(twice) is none
}

test "a saved list is read only if its hours are in range" {
  for (hours, is_read) in [
    ("0.01", true), ("60", true), ("0", false), ("-1", false), ("60.01", false),
  ] {
    saved = `{"chores":[{"duty":"floors","hours":` + hours + "}]}"
    expect (json.try_decode<ChoreList>(saved) is not none) == is_read
  }
}

test "every duty starts with hours that a chore may have" {
  for duty in Duty.all { expect Chore.usual(duty).hours == Hours(duty.usual_hours) }
}
