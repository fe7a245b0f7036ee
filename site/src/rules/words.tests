test "the forms of a word share a stem" {
  for forms in ["mop mops mopping mopped", "bake bakes baking", "delivery deliveries deliver"] {
    expect stems(forms).size == 1
  }
}

test "a plural with its own meaning is another word than its singular, but has the same stem" {
  for (plural, singular) in [("books", "book"), ("filings", "filing"), ("takings", "taking")] {
    expect key_words(plural) != key_words(singular) and stems(plural) == stems(singular)
  }
}

test "the plurals that no ending fits are spelled as their singulars are" {
  expect key_words("ads ups buses people persons") == key_words("ad up bus person person")
}

test "case, accents, punctuation and filler are dropped" {
  expect stems("Do the CAFÉ's floors!") == stems("cafe floor")
  expect stems("to the, 3 … 🧹").is_empty()
}

test "a contraction is written out, even inside quotation marks" {
  expect all_words("'I won’t', she'd said").join(" ") == "i will not she would said"
  expect key_words("I can't, but the shop's cans aren't 'mine'") == ["but", "shop", "mine"]
}

test "any two words can be compared" (a: Text, b: Text) {
  expect is_one_slip_apart(a, b) == is_one_slip_apart(b, a)
}

test "halves of a known word are joined, but not other words, or what follows an apostrophe" {
  known = stems("stocktake wedding")
  expect close_up("We'd need some one for Stock-taking and stock checks", known)
    == "we would need someone for stocktaking and stock checks"
}
