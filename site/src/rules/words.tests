test "the forms of a word share a stem" {
  for forms in ["mop mops mopping mopped", "bake bakes baking", "delivery deliveries deliver"] {
    expect stems(forms).size == 1
  }
}

test "case, accents, punctuation and filler are dropped" {
  expect stems("Do the CAFÉ's floors!") == stems("cafe floor")
  expect stems("to the, 3 … 🧹").is_empty()
}

test "a contraction is written out, even inside quotation marks" {
  expect all_words("'I won’t', she'd said").join(" ") == "i will not she would said"
  expect key_words("I can't, but the shop's cans aren't 'mine'") == ["but", "shop", "mine"]
}

test "one slip is forgiven in a long word, but not two, and not in a short one" {
  for typed in ["invantor", "invetor", "invenntor", "invnetor"] {
    expect likeness(typed, "inventor") == 2
  }

  expect likeness("invantar", "inventor") == 0
  expect likeness("map", "mop") == 0
}

test "any two words can be compared" (a: Text, b: Text) {
  expect is_one_slip_apart(a, b) == is_one_slip_apart(b, a)
}

test "halves of a known word are joined, but not other words, or what follows an apostrophe" {
  known = stems("stocktake wedding")
  expect close_up("We'd need some one for Stock-taking and stock checks", known)
    == "we would need someone for stocktaking and stock checks"
}
