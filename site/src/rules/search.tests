fn first(query: Str) -> Duty? { search(query).first()?.duty }

test "every wording finds its own duty first" {
  var misses = List<Text>()
  for duty in Duty.all {
    for wording in wordings(duty) {
      if first(wording) != duty { misses.push(wording) }
    }
  }

  expect misses == []
}

test "words that aren't in the catalog as they stand still find the duty" {
  cases: List<(Str, Duty)> = [
    ("I need someone to mop", :floors),
    ("vacuuming", :floors),
    ("answering phones", :phone),
    ("posting on insta", :social),
    ("do the books", :books),
    ("bookeeping", :books),
    ("inventroy", :count_stock),
    ("clean toilets", :restroom),
    ("take the bins out", :trash),
    ("packing up Etsy orders", :packing),
    ("moppin", :floors),
    ("till", :register),
  ]
  expect cases.filter(((query, duty)) => first(query) != duty) == []
}

test "a verb that several duties share doesn't lead to the wrong one" {
  cases: List<(Str, Duty)> = [
    ("wash the floor", :floors),
    ("wash floors", :floors),
    ("serve coffee", :coffee),
    ("deliver orders", :deliver),
    ("selling at markets", :markets),
  ]
  expect cases.filter(((query, duty)) => first(query) != duty) == []
}

test "a chore is found by what's worked on, whichever verb is used for it" {
  cases: List<(Str, Str, Duty)> = [
    ("clean wash scrub wipe", "floor floors", :floors),
    ("clean wash scrub wipe", "toilet bathroom restroom", :restroom),
    ("clean wash scrub wipe", "dishes pots pans cups", :dishes),
    ("clean wash scrub wipe", "mirrors", :windows),
    ("make serve sell", "coffee espresso lattes tea smoothies", :coffee),
    ("make serve sell", "sandwiches lunch salads soup", :food_prep),
    ("pour serve sell", "wine beer liquor", :alcohol),
  ]
  var misses = List<Text>()
  for (verbs, things, duty) in cases {
    for verb in verbs.words() {
      for thing in things.words() {
        if first("{verb} the {thing}") != duty { misses.push("{verb} the {thing}") }
      }
    }
  }

  expect misses == []
}

test "where a word is in several duties' wordings, the rest of the search settles it" {
  cases: List<(Str, Duty)> = [
    ("bills", :bills),
    ("bill clients", :invoices),
    ("calls", :phone),
    ("call suppliers", :reorder),
    ("shifts", :schedule),
    ("shift pallets", :forklift),
    ("software updates", :computers),
    ("cake deliveries", :deliver),
    ("supplier deliveries", :unpack),
    ("put away deliveries", :unpack),
    ("books", :books),
    ("book", :bookings),
    ("quick clean", :floors),
    ("I can't clean", :floors),
  ]
  expect cases.filter(((query, duty)) => first(query) != duty) == []
}

test "a result says which wording matched" {
  expect search("hoover").map(it => it.wording) == ["hoover"]
}

test "nothing is found for a blank or for nonsense" {
  for query in ["", "   ", "the", "zzzz", "?!"] { expect search(query).is_empty() }
}

test "a search never lists a duty twice" (one: Duty, other: Duty, noise: Text) {
  found = search("{wordings(one).join(" ")} {other.label} {noise}")
  expect Set.of(found.map(it => it.duty)).size == found.size
}

test "a common verb doesn't outweigh what it's done to" {
  expect first("make the tea") == :coffee
  expect not search("make the tea").any(it => it.duty == :deliver)
}

// The first half may be one letter, as in "e-mail", and the second has at least two.
test "every wording finds its own duty, with a space or a hyphen inside any of its words" {
  var misses = List<Text>()
  for duty in Duty.all {
    for wording in wordings(duty) {
      for at in 1..wording.size - 1 {
        if not wording.bytes[at - 1..at + 2].all(byte => byte is 'a'..='z' | 'A'..='Z') { continue }
        split = "{wording[..at]}{if at % 2 == 0 { " " } else { "-" }}{wording[at..]}"
        if first(split) != duty { misses.push(split) }
      }
    }
  }

  expect (misses.size, misses.first()) == (0, none)
}

test "one slip is forgiven in a long word, but not two, and not in a short one" {
  for typed in ["invantor", "invetor", "invenntor", "invnetor"] {
    expect likeness(typed, "inventor") == mistyped_points
  }

  expect likeness("invantar", "inventor") == 0
  expect likeness("map", "mop") == 0
}

test "a telling word outweighs a common one, and a closer likeness outweighs a tie-breaker" {
  expect telling_word_weight * mistyped_points > common_word_weight * same_stem_points
  step = min(same_stem_points - partly_typed_points, partly_typed_points - mistyped_points)
  expect 0 < same_word_points < step and 0 < left_over_penalty < step
}

fn best_score(query: Str) -> Int? { search(query).first()?.score }

test "a score is each word's weighted likeness, with the tie-breakers" {
  // Each of these earns its likeness three times in "hoover", and once for any wording.
  expect best_score("hoover") == 4 * 40 + 6
  expect best_score("hoovering") == 4 * 40
  expect best_score("hoov") == 4 * 30
  expect best_score("hoovar") == 4 * 20

  // "Work the till" has a word left over.
  expect best_score("till") == 4 * 40 + 6 - 6

  // "Scrub" is common, so it counts only once in "scrub the toilet".
  expect best_score("scrub") == 2 * 40 + 6 - 6
}
