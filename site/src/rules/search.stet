// Finds duties by everyday words.
import ../catalog/duties { Duty }
import ../catalog/wordings { wordings }
import ./words { close_up, is_common, is_mistyped, is_partly_typed, key_words, stems }

// All the figures of a duty's score are here. Only their proportions matter, and search.tests says
// which have to outweigh which.
//
// Each typed word earns points for how like it is to a known one.
const same_stem_points = 40
const partly_typed_points = 30
const mistyped_points = 20

// In a duty's closest wording those points are multiplied, so that even a mistyped "floor" counts
// for more than "clean", which many duties have.
const telling_word_weight = 3
const common_word_weight = 1

// They count again for the best match in any of its wordings, as in "vacuum and sweep".
const any_wording_weight = 1

// These two are for telling close matches apart, so each is less than a step in likeness. The very
// same word earns more than its stem alone, as "books" does over "bookings", and a wording loses
// points for each of its words that wasn't typed.
const same_word_points = 6
const left_over_penalty = 6

// A duty that was found, and the one of its wordings that came closest.
pub data Found { duty: Duty, wording: Text, score: Int }

data Phrase { wording: Text, words: List<Text>, stems: List<Text> }

const known_stems: List<Text> = stems(Duty.all.flat_map(duty => wordings(duty)).join(" "))

pub fn is_in_catalog(word: Str) -> Bool { stems(word).any(it => known_stems.has(it)) }

fn Phrase.new(wording: Str) -> Phrase {
  closed = close_up(wording, known_stems)
  Phrase { wording, words: key_words(closed), stems: stems(closed) }
}

// The phrases for each duty, in the order of `Duty.all`.
const index: List<List<Phrase>> = Duty.all.map(duty => wordings(duty).map(it => Phrase(it)))

// Returns the duties that match, best first. A duty is there once, however many of its wordings do.
pub fn search(query: Str) -> List<Found> {
  typed = Phrase(query)
  var found = Duty.all.filter_map(duty => closest_wording(duty, typed))
  found.sort_by(it => -it.score)

  // A result that's far behind the best shares only a stray word with the query.
  best_score = found.first()?.score else 0
  found.filter(it => it.score * 2 > best_score)
}

fn closest_wording(duty: Duty, typed: Phrase) -> Found? {
  known = index[Int(duty)]
  closest = try known.max_by(phrase => phrase_score(phrase, typed))
  score = phrase_score(closest, typed)
  if score == 0 { return none }

  in_any_wording =
    typed.stems.sum(word => known.map(phrase => best_likeness(word, phrase)).max() else 0)
  Found { duty, wording: closest.wording, score: score + any_wording_weight * in_any_wording }
}

fn phrase_score(phrase: Phrase, typed: Phrase) -> Int {
  matched = typed.stems.sum(word => weight(word) * best_likeness(word, phrase))
  same_words = typed.words.count(word => phrase.words.has(word))
  left_over = phrase.stems.count(known => typed.stems.all(word => likeness(word, known) == 0))
  max(0, matched + same_word_points * same_words - left_over_penalty * left_over)
}

fn weight(word_stem: Str) -> Int {
  if is_common(word_stem) { common_word_weight } else { telling_word_weight }
}

fn best_likeness(word: Str, phrase: Phrase) -> Int {
  phrase.stems.map(known => likeness(word, known)).max() else 0
}

// Returns the points for how well a typed stem matches a known one, which are 0 if it doesn't.
fn likeness(typed: Str, known: Str) -> Int {
  claim never panics

  if typed == known { return same_stem_points }
  if is_partly_typed(typed, known) { return partly_typed_points }
  if is_mistyped(typed, known) { mistyped_points } else { 0 }
}
