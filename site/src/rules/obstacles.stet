// Why a title couldn't have a chore, even if it were their usual work.
import ./chores { Chore }
import ./fit { is_qualified }
import ./occupations { Occupation }

pub table Obstacle | label: Str {
  yours            | "You keep it"
  outside          | "Outside help"
  unqualified      | "Not qualified"
}

// Her own choice comes first, since it holds whatever the title is.
pub fn obstacle(occupation: Occupation, chore: Chore) -> Obstacle? {
  claim (result == :yours) == (chore.who == :me)
  claim (result == :outside) == (chore.who == :outside)
  claim if chore.who is :undecided | :hire { (result is none) == is_qualified(occupation, chore) }

  // She's never told that a title can't have a chore that it covers.
  claim if occupation.covers(chore) { result is none }

  match chore.who {
    :me => :yours
    :outside => :outside
    :undecided | :hire => if occupation.lacks(chore).is_empty() { none } else { :unqualified }
  }
}
