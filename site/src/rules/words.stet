// Compares words loosely, so that "mopping", "mops" and "mop" all mean the same.
//
// A word is cut down in two steps, since the search uses the result of each. Its shared spelling
// hides only its number, so "booking" and "bookings" are the very same word. Its stem then hides
// the other endings too, so those two still match "book", though a little less well.
import text_search

// These say nothing about which duty is meant.
const filler: List<Text> = [
  "a", "all", "am", "an", "and", "are", "at", "be", "can", "could", "do", "doing", "for", "had",
  "has", "have", "i", "in", "is", "it", "m", "me", "might", "my", "need", "not", "of", "on", "or",
  "our", "quick", "re", "s", "shall", "should", "some", "someone", "the", "thing", "to", "us", "we",
  "will", "with", "would",
]

// These are in the wordings of many duties, so they say little about which one is meant.
const common: List<Text> =
  stems("check clean help keep make off out put run scrub sell serve shop store take up wash wipe")

pub fn is_common(word_stem: Str) -> Bool { common.has(word_stem) }

// These are word endings, and are replaced in this order. One that could stand for several words,
// as "'d" does for "would" and "had", stands only for filler.
const contractions: List<(Text, Text)> = [
  ("'ve", " have"), ("'ll", " will"), ("'d", " would"), ("'re", " are"), ("'m", " am"),
  ("'s", " is"), ("cannot", "can not"), ("can't", "can not"), ("won't", "will not"),
  ("shan't", "shall not"), ("ain't", "is not"), ("n't", " not"),
]

// Returns every word, without case or accents, and with contractions written out.
fn all_words(text: Str) -> List<Text> {
  var spaced = ""
  for byte in text_search.fold(text).bytes {
    spaced.push(if byte is 'a'..='z' | '\'' { byte } else { ' ' })
  }

  // An apostrophe that ends a word may close a quotation.
  spaced = "{spaced} ".replace("' ", " ")
  for (short, long) in contractions { spaced = spaced.replace("{short} ", "{long} ") }
  spaced.replace("'", " ").words().list().map(word => Text(word))
}

// Joins two words that are halves of a known one, as in "stock take" and "e-mails".
pub fn close_up(text: Str, known_stems: [Text]) -> Text {
  var words = List<Text>()
  for word in all_words(text) {
    // One letter is likelier to stand by itself, and "plan t" isn't "plant".
    if word.size > 1 and words.last() is some(last) and is_known(last + word, known_stems) {
      words[words.size - 1].add(word)
    } else {
      words.push(word)
    }
  }

  words.join(" ")
}

fn is_known(word: Str, known_stems: [Text]) -> Bool {
  spelling = shared_spelling(word)
  filler.has(spelling) or known_stems.has(stem(spelling))
}

// Returns the words that carry meaning. The search sees only these, so it can't tell a plural from
// its singular.
pub fn key_words(text: Str) -> List<Text> {
  all_words(text).map(word => shared_spelling(word)).filter(word => not filler.has(word))
}

// The first that fits is used.
const number_endings: List<(Text, Text)> = [
  ("ies", "y"), ("ie", "y"), ("ches", "ch"), ("shes", "sh"), ("sses", "ss"), ("xes", "x"),
  ("ss", "ss"), ("s", ""), ("lf", "lve"), ("af", "ave"), ("men", "man"),
]

// Spells a singular and its plural alike. It needn't be a real word, as "cooky" isn't.
fn shared_spelling(word: Str) -> Text {
  if has_own_meaning(word) { return word }
  if irregular_spelling(word) is some(spelling) { return spelling }
  for (ending, shared) in number_endings {
    root = word.strip_suffix(ending) else continue

    // A short word's ending is seldom a plural's, as "has" and "bus" show.
    if word.size > 3 and root.size >= 2 { return "{root}{shared}" }
  }

  word
}

// These plurals don't mean what "book", "filing" and "taking" do.
fn has_own_meaning(word: Str) -> Bool { word is "books" | "filings" | "takings" }

// The catalog's plurals that the endings get wrong.
table irregular_spelling(word: Str) -> Str? {
  // These are too short to lose an ending. So is "IDs", which is left since "id" may be "I'd".
  "ads"                 => "ad"
  "ups"                 => "up"

  // Taking "es" off after any "s" would also take it off "expenses".
  "buses"               => "bus"

  // This plural is another word.
  "person" or "persons" => "people"
  else                  => none
}

// Returns the stems of a text's key words, each once.
pub fn stems(text: Str) -> List<Text> {
  var found = List<Text>()
  for word in key_words(text) {
    if not found.has(stem(word)) { found.push(stem(word)) }
  }

  found
}

// A stem needn't be a real word. It only has to be the same for each form, as "bak" is for "bake",
// "bakes" and "baking". It's made from a shared spelling.
fn stem(word: Str) -> Text {
  var root: Text = word

  // A plural still has its "s" here if it has its own meaning, and "books" has to match "book" too.
  for ending in ["s", "ing", "ed", "e", "y"] {
    if root.size - ending.size >= 3 and root.ends_with(ending) {
      root.truncate(root.size - ending.size)
    }
  }

  // "Mopping" has doubled a letter.
  if root.size > 3 and root[root.size - 1] == root[root.size - 2] { root.truncate(root.size - 1) }
  root
}

// Whether someone who typed this stem may be partway through a word that has the known one.
pub fn is_partly_typed(typed: Str, known: Str) -> Bool {
  if known.starts_with(typed) { return true }

  // Someone who's partway through "mopping" has typed more than its stem.
  known.size >= 3 and typed.strip_prefix(known) is some(rest) and is_part_of_ending(rest)
}

fn is_part_of_ending(rest: Str) -> Bool {
  rest.size <= 3 and (rest.ends_with("i") or rest.ends_with("in"))
}

// One slip in a short word often makes another word, as "map" is for "mop".
pub fn is_mistyped(typed: Str, known: Str) -> Bool {
  typed.size >= 5 and known.size >= 4 and is_one_slip_apart(typed, known)
}

// Whether one letter is wrong, missing or extra, or two neighbors are swapped.
fn is_one_slip_apart(a: [u8], b: [u8]) -> Bool {
  var at = 0
  while at < a.size and at < b.size and a[at] == b[at] { at += 1 }
  if at == a.size or at == b.size { return (a.size - b.size).abs() <= 1 }
  if a[at + 1..] == b[at + 1..] or a[at + 1..] == b[at..] or a[at..] == b[at + 1..] { return true }

  a.size == b.size and a[at] == b[at + 1] and a[at + 1] == b[at] and a[at + 2..] == b[at + 2..]
}
