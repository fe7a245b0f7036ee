// Finds duties by everyday words.
import ../catalog/duties { Duty }
import ../catalog/wordings { wordings }
import ./words { close_up, key_words, likeness, stems, weight }

// A duty that was found, and the one of its wordings that came closest.
pub data Found { duty: Duty, wording: Text, score: Int }

data Phrase { wording: Text, words: List<Text>, stems: List<Text> }

const known_stems: List<Text> = stems(Duty.all.flat_map(duty => wordings(duty)).join(" "))

pub fn is_in_catalog(word: Str) -> Bool { stems(word).any(it => known_stems.has(it)) }

fn Phrase.new(wording: Str) -> Phrase {
  closed = close_up(wording, known_stems)
  Phrase { wording, words: key_words(closed), stems: stems(closed) }
}

// The phrases for each duty, in the order of `Duty.all`.
const index: List<List<Phrase>> = Duty.all.map(duty => wordings(duty).map(it => Phrase(it)))

// Returns the duties that match, best first. A duty is there once, however many of its wordings do.
pub fn search(query: Str) -> List<Found> {
  typed = Phrase(query)
  var found = Duty.all.filter_map(duty => closest_wording(duty, typed))
  found.sort_by(it => -it.score)

  // A result that's far behind the best shares only a stray word with the query.
  best_score = found.first()?.score else 0
  found.filter(it => it.score * 2 > best_score)
}

fn closest_wording(duty: Duty, typed: Phrase) -> Found? {
  known = index[Int(duty)]
  closest = try known.max_by(phrase => phrase_score(phrase, typed))
  score = phrase_score(closest, typed)
  if score == 0 { return none }

  // Words from a duty's other wordings count a little too, as in "vacuum and sweep".
  elsewhere = typed.stems.sum(word => known.map(phrase => best_likeness(word, phrase)).max() else 0)
  Found { duty, wording: closest.wording, score: score + 10 * elsewhere }
}

// Among phrases that match equally well, the one with the fewest words left over is closest.
fn phrase_score(phrase: Phrase, typed: Phrase) -> Int {
  matched = typed.stems.sum(word => weight(word) * best_likeness(word, phrase))
  left_over = phrase.stems.count(known => typed.stems.all(word => likeness(word, known) == 0))

  // "Books" and "bookings" share a stem, so the very same word counts for a little more.
  same = typed.words.count(word => phrase.words.has(word))
  max(0, 10 * matched + 6 * same - 6 * left_over)
}

fn best_likeness(word: Str, phrase: Phrase) -> Int {
  phrase.stems.map(known => likeness(word, known)).max() else 0
}
