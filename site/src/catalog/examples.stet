// Lists to try the page with.
import ../rules/chores { Chore, ChoreList }
import ../rules/hours { WeeklyHours }
import ./duties { Duty }

pub table Example | label: Str {
  gift_shop       | "Gift shop"
  cafe            | "Café"
  flower_shop     | "Flower shop"
  online_shop     | "Online shop"
}

pub fn Example.list(self) -> ChoreList {
  match self {
    :gift_shop => list_of([
      (:register, 10), (:advise, 4), (:shelves, 3), (:packing, 3), (:books, 3), (:floors, 1),
      (:social, 2),
    ])
    :cafe => list_of([
      (:coffee, 12), (:register, 6), (:dishes, 4), (:baking, 4), (:floors, 2), (:payroll, 1),
    ])
    :flower_shop => list_of([
      (:flowers, 9), (:plants, 3), (:register, 5), (:phone, 2), (:deliver, 4), (:invoices, 1.5),
    ])
    :online_shop => list_of([
      (:packing, 10), (:post_office, 2.5), (:gift_wrap, 2), (:count_stock, 1), (:email, 3),
      (:tax, 0.5),
    ])
  }
}

pub fn Example.matching(list: ChoreList) -> Example? {
  Example.all.first_where(it => it.list() == list)
}

// What the owner adds is her own, so it takes the place of an example that she hasn't touched.
pub fn without_example(list: ChoreList) -> ChoreList {
  // A list that differs from the examples in any way is never thrown out.
  claim result == list or result.chores.is_empty() and Example.all.any(it => it.list() == list)

  // Nor are an example's hours ever added to hers.
  claim every example: Example {
    if example.list() == list { result.chores.is_empty() }
  }

  if Example.matching(list) is none { list } else { ChoreList() }
}

pub fn with_picked(duty: Duty, list: ChoreList) -> ChoreList {
  spec is_example = any example: Example { example.list() == list }

  // Nothing of an example is kept, not even its hours for this duty.
  claim if is_example { result.chores == [Chore.usual(duty)] }

  // Her own chores all stay as they were, and only a new duty joins them.
  claim if not is_example and list.has(duty) { result == list }
  claim if not is_example and not list.has(duty) {
    result.chores == list.chores + [Chore.usual(duty)]
  }

  var own = without_example(list)
  own.add(Chore.usual(duty))
  own
}

fn list_of(entries: [(Duty, WeeklyHours)]) -> ChoreList {
  var list = ChoreList()
  for (duty, hours) in entries { list.add(Chore { duty, hours }) }
  list
}
