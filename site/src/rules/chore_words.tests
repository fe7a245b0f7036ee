fn searched_for(line: Str) -> Text { chore_words(Reading.of(line)) }

test searched_for {
  "mop the floors, 20 min a day" => "mop the floors"
  "usually 2h, Saturday only"    => ""
  "take stock, about 2h"         => "take stock"
  "after closing, ironing"       => "closing ironing"
}

test names_a_chore {
  "laundry daily"             => true
  "usually 2h, Saturday only" => false

  // "Take" is searched for, but it's an aside.
  "I take 2h"                 => false

  // The words of an occasion name no chore, but those after it do.
  "after the delivery"        => false
  "after closing, ironing"    => true
  "after 6, vacuum"           => true
  "per customer order"        => false
  "per week: mop 1h"          => true
}
