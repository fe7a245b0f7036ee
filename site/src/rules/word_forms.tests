// Words that mean the same find the same duty, whether they're searched for or pasted.
import ../catalog/duties { Duty }
import ../catalog/wordings { wordings }
import ./pasted_lines { read_list }
import ./search { search }

// These are the catalog's wordings, in lower case and with only spaces between their words.
const phrases: List<Text> = Duty.all
  .flat_map(duty => wordings(duty))
  .map(it => it.lower_ascii().replace("-", " ").replace("' ", " "))

// The duty that's found by a search, and then the one for a pasted line.
fn duties_for(words: Str, time: Str = "for 2h") -> List<Duty?> {
  [search(words).first()?.duty] + read_list("{words} {time}").map(line => line.duty)
}

test "everyday wordings find their duty, whether they're searched for or pasted" {
  cases: List<(Str, Duty)> = [
    ("check in deliveries", :unpack),
    ("book appointments", :bookings),
    ("stocktake", :count_stock),
    ("take stock", :count_stock),
    ("markets", :markets),
    ("market stall", :markets),
    ("marketing", :social),
    ("electrical repairs", :wiring),
    ("shelve books", :shelves),
    ("go to the bank", :cash_up),
    ("check people out", :register),
    ("QuickBooks", :books),
  ]
  expect cases.filter(((words, duty)) => duties_for(words, time: "2h") != [duty, duty]) == []
}

fn expect_same_duty(one: Str, other: Str) {
  expect [(one, other)].filter(_ => duties_for(one) != duties_for(other)) == []
}

// README.md gives these as the exceptions. The last three tell of a time, in a pasted line.
const changes_meaning: List<Text> = [
  "book", "books", "filing", "filings", "ids", "taking", "takings", "time", "times", "quarterly",
]

// Gives the plural of a singular and the singular of a plural, taking any word for a noun.
fn in_other_number(word: Str) -> Text? {
  if word.size < 3 or word.has('\'') or changes_meaning.has(word) { return none }
  match word {
    "shelves" => "shelf"
    "leaves" => "leaf"
    "people" => "person"
    "handyman" => "handymen"
    "bus" => "buses"
    "cookies" | "smoothies" => word.trim_suffix("s")
    _ if word.ends_with("ies") => "{word.trim_suffix("ies")}y"
    _ if ["ches", "shes", "sses", "xes"].any(it => word.ends_with(it)) => word.trim_suffix("es")
    _ if ["ch", "sh", "ss", "x"].any(it => word.ends_with(it)) => "{word}es"
    _ if word.ends_with("s") => word.trim_suffix("s")
    _ if word.ends_with("y") and not "aeiou".has(word[word.size - 2]) =>
      "{word.trim_suffix("y")}ies"
    else => "{word}s"
  }
}

const vocabulary: List<Text> = phrases.join(" ").words().list().map(word => Text(word))

test "each word of the catalog finds the same duty as a singular and as a plural" {
  set_time_limit(2m)
  for word in Set.of(vocabulary) { expect_same_duty(word, in_other_number(word) else continue) }
}

test "each wording finds the same duty with any one of its words in the other number" {
  set_time_limit(2m)
  for phrase in phrases {
    words = phrase.words().list().map(word => Text(word))
    for at, word in words {
      changed = in_other_number(word) else continue
      expect_same_duty(phrase, (words[..at] + [changed] + words[at + 1..]).join(" "))
    }
  }
}

// The "and" keeps them from being halves of one word, as "back up" is and "backs up" isn't.
test "a singular and its plural find the same duty beside any other word" (
  first: u16,
  second: u16,
) {
  (word, beside) = (vocabulary[first % vocabulary.size], vocabulary[second % vocabulary.size])
  changed = in_other_number(word) else return
  expect_same_duty("{word} and {beside}", "{changed} and {beside}")
  expect_same_duty("{beside} and {word}", "{beside} and {changed}")
}

const contractions: List<(Text, Text)> = [
  ("I'd", "I would"), ("we'd", "we had"), ("I'll", "I will"), ("they'll", "they shall"),
  ("I'm", "I am"), ("you're", "you are"), ("we've", "we have"), ("it's", "it is"),
  ("she's", "she has"), ("let's", "let us"), ("I can't", "I cannot"), ("we can't", "we can not"),
  ("I don't", "I do not"), ("he doesn't", "he does not"), ("I didn't", "I did not"),
  ("I won't", "I will not"), ("I shan't", "I shall not"), ("it isn't", "it is not"),
  ("we aren't", "we are not"), ("I ain't", "I am not"), ("it wasn't", "it was not"),
  ("we weren't", "we were not"), ("I haven't", "I have not"), ("she hasn't", "she has not"),
  ("I couldn't", "I could not"), ("I needn't", "I need not"), ("I mustn't", "I must not"),
  ("I shouldn't've", "I should not have"), ("who'd", "who would"), ("THAT'LL", "that will"),
]

fn expect_same_written_out(choice: Int, words: Str) {
  (short, long) = contractions[choice % contractions.size]
  for apostrophe in ["'", "’"] {
    contracted = short.replace("'", apostrophe)
    expect_same_duty("{contracted} {words}", "{long} {words}")
    expect_same_duty("{words} {contracted}", "{words} {long}")
  }
}

// A stray match shows most where there's little or nothing to outweigh it.
test "each contraction finds the same duty as its words written out" {
  for choice in 0..contractions.size {
    for words in ["", "books", "till", "clean", "shop"] { expect_same_written_out(choice, words) }
  }
}

test "a contraction and its words written out find the same duty beside any other word" (
  choice: u8,
  at: u16,
) {
  expect_same_written_out(choice, vocabulary[at % vocabulary.size])
}
