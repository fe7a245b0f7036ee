// The words that go around a pasted time, as "just" and "once" do in "just once a year". They don't
// change the time, and by themselves they name no chore.
import ./doubts { is_count_word, is_hedge, is_short_day, leads_to_clock_time }

const how_much = "almost altogether average avg barely circa couple duration easily eleven est"
  + " estimated exactly extra fewer full half ish least less like long max maximum minimum more most"
  + " nearly no one over part plus several so than thereabouts tops total twelve under up"

const how_often = "again also always currently generally ideally just likely mainly mostly never"
  + " normally now occasionally often once only perhaps possibly preferably probably rarely"
  + " regularly sometimes typically usually"

const when = "across any between during early end except first last lunchtime mid nd next p pa pcm"
  + " pm pw rd round second shift spread st start third through throughout thru time weekend when"
  + " whenever"

const talk = "as but busy done give guess happens if lasts may necessary needed reckon required say"
  + " spend spent take takes that then think this"

const asides: List<Text> =
  "{how_much} {how_often} {when} {talk}".words().list().map(word => Text(word))

pub fn is_aside(token: Str) -> Bool {
  // The rest of a contraction such as "that's" is filler.
  word = token.cut('\'').0
  asides.has(word)
    or is_hedge(word)
    or is_count_word(word)
    or is_short_day(word)
    or leads_to_clock_time(word)
}

// The word after one of these says when, as in "after closing" and "5 min per customer".
pub fn leads_to_occasion(word: Str) -> Bool {
  word is "before" | "after" | "during" | "until" | "per" | "each" | "every"
}
