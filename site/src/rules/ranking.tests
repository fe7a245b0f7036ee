import ../catalog/duties { Duty }
import ../catalog/jobs { catalog }
import ./chores { ChoreList }
import ./occupations { Pay, Share }

pub fn made_up(title: Str, hourly: Dollars, work: [(Duty, u8)]) -> Occupation {
  Occupation {
    title,
    summary: "",
    pay: Pay { low: hourly, typical: hourly, high: hourly },
    qualifications: [],
    usual_work: work.map(((duty, percent)) => Share { duty, percent }),
  }
}

pub fn without_repeats(chores: [Chore]) -> List<Chore> {
  var list = ChoreList()
  for chore in chores { list.add(chore) }
  list.chores
}

fn titles(jobs: [Occupation], chores: [Chore], priority: Priority) -> List<Text> {
  rank(jobs, chores, priority).map(fit => fit.occupation.title)
}

test "each priority puts a different job first" {
  chores = [
    Chore { duty: :register, hours: 7 },
    Chore { duty: :floors, hours: 2 },
    Chore { duty: :trash, hours: 1 },
  ]

  // The percentages of hours covered and usual work offered are 100 and 30, 90 and 60, 20 and 100.
  jobs = [
    made_up("Wide", 20, [(:register, 10), (:floors, 10), (:trash, 10), (:phone, 70)]),
    made_up("Middling", 20, [(:register, 50), (:floors, 10), (:phone, 40)]),
    made_up("Narrow", 20, [(:floors, 100)]),
    made_up("Unrelated", 10, [(:phone, 100)]),
  ]
  expect titles(jobs, chores, :hours) == ["Wide", "Middling", "Narrow"]
  expect titles(jobs, chores, :balanced) == ["Middling", "Wide", "Narrow"]
  expect titles(jobs, chores, :usual_work) == ["Narrow", "Middling", "Wide"]
}

test "overall, a point of hours is worth exactly two of usual work" {
  chores = [Chore { duty: :register, hours: 9 }, Chore { duty: :floors, hours: 1 }]
  all_hours = made_up("All hours", 30, [(:register, 20), (:floors, 20), (:phone, 60)])

  // It's ten points ahead on hours, so the other job needs more than twenty on usual work.
  level = made_up("Level", 10, [(:register, 60), (:phone, 40)])
  ahead = made_up("Ahead", 10, [(:register, 61), (:phone, 39)])
  expect titles([level, all_hours, ahead], chores, :balanced) == ["Ahead", "All hours", "Level"]
}

test "a tie goes to the cheaper job, and then to the earlier one" {
  jobs = [("Dear", 30), ("First", 20), ("Second", 20)].map(
    ((title, hourly)) => made_up(title, Dollars(hourly), [(:floors, 100)])
  )
  expect titles(jobs, [Chore.usual(:floors)], :balanced) == ["First", "Second", "Dear"]
}

test "a job that would cover only extras isn't ranked" {
  jobs = [made_up("Phone", 10, [(:phone, 100)]), made_up("Floors", 20, [(:floors, 100)])]
  extra = Chore { duty: :social, hours: 9, who: :hire }
  expect titles(jobs, [extra, Chore.usual(:floors)], :balanced) == ["Floors"]
  expect titles(jobs, [extra], :balanced).is_empty()
}

test "no chores rank no jobs" { expect best_fit(catalog, [], :balanced) is none }

test "scores fall down the ranking, when worked out the plain way" (drawn: List<Chore>) {
  chores = without_repeats(drawn)
  var previous = 300.0
  for fit in rank(catalog, chores, :balanced) {
    var hours = 0.0, offered = 0.0
    for chore in chores {
      share = fit.occupation.usual_work.first_where(it => it.duty == chore.duty)
      if chore.who is :me | :outside or share is none and chore.who != :hire { continue }
      if not chore.needs().all(needed => fit.occupation.qualifications.has(needed)) { continue }
      hours += F64(chore.hours)
      offered += F64(share?.percent else 0)
    }

    plain_score = 200.0 * hours / chores.sum(chore => F64(chore.hours)) + offered
    expect plain_score <= previous + 0.000_001 and F64(fit.offered_percent) == offered
    previous = plain_score
  }
}
