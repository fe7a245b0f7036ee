import ../catalog/jobs { job }
import ./chores { Who }

fn for_each_choice(title: Str) -> List<Obstacle?> {
  Who.all.map(who => obstacle(job(title), Chore { duty: :books, hours: 3, who }))
}

test "her choice is the obstacle if she made one, and otherwise a missing qualification is" {
  expect for_each_choice("Office Assistant") == [:unqualified, :unqualified, :outside, :yours]
  expect for_each_choice("Bookkeeper") == [none, none, :outside, :yours]
}

test "a chore that isn't their usual work has no obstacle" {
  expect obstacle(job("Cashier"), Chore.usual(:social)) is none
}
