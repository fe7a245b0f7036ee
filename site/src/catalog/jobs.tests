import ../rules/chores { Chore }

pub fn job(title: Str) -> Occupation {
  catalog.first_where(it => it.title == title) else panic("no occupation is called {title}")
}

test "each occupation's usual work makes a whole week, with no duty in it twice" {
  for occupation in catalog {
    expect occupation.usual_work.sum(share => share.percent) == 100
    expect Set.of(occupation.usual_work.map(share => share.duty)).size == occupation.usual_work.size
  }
}

test "titles are distinct, since the page tells occupations apart by them" {
  expect Set.of(catalog.map(it => it.title)).size == catalog.size
}

test "typical pay lies inside its range" {
  for occupation in catalog {
    expect 0 < occupation.pay.low < occupation.pay.typical < occupation.pay.high
  }
}

test "some occupation covers every duty" {
  for duty in Duty.all { expect catalog.any(it => it.covers(Chore.usual(duty))) }
}

test "helping with a duty doesn't cover it, without the qualification" {
  (assistant, books) = (job("Office Assistant"), Chore.usual(:books))
  expect assistant.does(:books) and not assistant.covers(books)
  expect assistant.lacks(books) == [:bookkeeping]
  expect job("Bookkeeper").covers(books)
}

test "a qualification doesn't cover a duty outside the usual work" {
  expect not job("Caretaker").covers(Chore.usual(:deliver))
  expect job("Caretaker").lacks(Chore.usual(:deliver)).is_empty()
}

test "a chore that's marked twice needs both qualifications" {
  catering = Chore { duty: :deliver, hours: 3, also_needs: :food }
  expect catalog.filter(it => it.covers(catering)).map(it => it.title) == ["Market Seller"]
}

// The claims take the catalog's word for which duties are marked, and for who is qualified.
test "each duty that needs a qualification is covered by just these occupations" {
  marked = Duty.all.filter(duty => duty.needs is not none).map(duty => {
    titles = catalog.filter(it => it.covers(Chore.usual(duty))).map(it => it.title)
    "{duty.name} needs {duty.needs?.name else ""}: {titles.join(", ")}"
  })

  expect marked == [
    "alcohol needs alcohol: Shop Manager, Wine Shop Associate",
    "deliver needs driving: Market Seller, Delivery Driver, Florist",
    "forklift needs forklift: Warehouse Hand",
    "coffee needs food: Barista, Counter Server, Café Baker",
    "food_prep needs food: Barista, Counter Server, Café Baker",
    "baking needs food: Café Baker",
    "wiring needs electrical: Maintenance Electrician",
    "books needs bookkeeping: Shop Administrator, Bookkeeper",
    "payroll needs bookkeeping: Shop Administrator, Bookkeeper",
    "tax needs bookkeeping: Bookkeeper",
  ]
}
