// Picks out a pasted line's chore from the words that are left once its time is read.
import ./search { is_in_catalog }
import ./time_words { is_aside, leading_period, leads_to_occasion }
import ./times { Reading }
import ./tokens { is_mark, is_number, tokenize }
import ./words { key_words }

// An aside never names a chore, but one that the catalog uses helps to tell which, as in "take
// stock". Any other would mislead the search, which takes "only" for the start of "online".
table Kind         | is_searched_for: Bool | can_name_a_chore: Bool {
  plain            | true                  | true
  aside_in_catalog | true                  | false
  aside            | false                 | false
}

fn kind_of(word: Str) -> Kind {
  if not is_aside(word) { :plain } else if is_in_catalog(word) { :aside_in_catalog } else { :aside }
}

// Returns the words that the line's duty is found by.
pub fn chore_words(reading: Reading) -> Text {
  reading.other_words.filter(word => kind_of(word).is_searched_for).join(" ")
}

// Whether the text has a word that isn't about time, even one that the catalog doesn't know.
pub fn names_a_chore(text: Str) -> Bool {
  other_words = Reading.of(text).other_words
  without_occasions(text)
    .any(word => other_words.has(word) and kind_of(word).can_name_a_chore and not is_filler(word))
}

// Returns the tokens that aren't part of an occasion, which says when or how often in words that
// could be a chore's. It's the one word of "after the delivery", or all of "per customer order".
fn without_occasions(text: Str) -> List<Text> {
  tokens = tokenize(text)
  var others = List<Text>(), is_occasion = false
  if is_all_occasion(text, tokens) { return others }
  for token in tokens {
    if is_occasion and is_filler(token) { continue }
    if not is_occasion { others.push(token) }
    is_occasion = leads_to_occasion(token)
  }

  others
}

// A period after "per" ends by itself, and a chore may follow it, as in "per week: mop 1h".
fn is_all_occasion(text: Str, tokens: [Text]) -> Bool {
  key_words(text).first() == "per" and leading_period(tokens) is none
}

fn is_filler(token: Str) -> Bool {
  not is_number(token) and not is_mark(token) and key_words(token).is_empty()
}
