import ../catalog/jobs { catalog }
import ./chores { Who }
import ./ranking { without_repeats }

test "chores that one helper can take are kept together, and an impossible one is left over" {
  impossible = Chore { duty: :wiring, hours: 1, also_needs: :food }
  chores = [Chore.usual(:windows), Chore.usual(:books), impossible, Chore.usual(:tax)]
  placed = place_elsewhere(catalog, chores)
  expect placed.helpers.map(it => it.occupation.title) == ["Bookkeeper", "Cleaner"]
  expect placed.helpers.map(it => it.covered_hours) == [4, 1]
  expect placed.unpriced == [impossible]
}

test "each chore goes to one place, and is unpriced only if nobody covers it" (drawn: List<Chore>) {
  chores = without_repeats(drawn)
  placed = place_elsewhere(catalog, chores)
  for chore in chores {
    is_possible = catalog.any(occupation => occupation.covers(chore, role: :helper))
    expect placed.helpers.count(it => it.covered.has(chore)) == (if is_possible { 1 } else { 0 })
    expect placed.unpriced.has(chore) == not is_possible
  }
}

test "one helper who can take everything is better than two who'd suit their parts more" {
  chores = [Chore.usual(:floors), Chore.usual(:dishes), Chore.usual(:coffee)]
  expect place_elsewhere(catalog, chores).helpers.map(it => it.occupation.title) == ["Barista"]
}

test "each helper takes as many of the hours that are left as anyone could" (drawn: List<Chore>) {
  var left = without_repeats(drawn)
  for helper in place_elsewhere(catalog, left).helpers {
    most = catalog
      .map(job => left.filter(chore => job.covers(chore, role: :helper)).sum(chore => chore.hours))
      .max()
    expect most == helper.covered_hours
    left.retain(chore => not helper.covered.has(chore))
  }
}

test "a helper takes only usual work, whoever the chore was meant for" {
  who = each(Who.hire, Who.outside)
  chores = [Chore { duty: :deliver, hours: 4, who }, Chore { duty: :tax, hours: 1, who }]
  expect place_elsewhere(catalog, chores).helpers.map(it => (it.occupation.title, it.covered))
    == [("Delivery Driver", [chores[0]]), ("Bookkeeper", [chores[1]])]
}
