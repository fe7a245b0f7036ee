// Drafts the duty list for a job ad.
import unicode
import ../catalog/duties { Qualification, labels_differ }
import ./chores { Chore }
import ./fit { Fit }
import ./minutes { nearest_minutes, spelled_out, total_minutes }
import ./money { price }

// An applicant would expect any duty that's at least this percentage of the usual week.
const expected_percent = 10

const duties_heading = "What you'll do each week"
const needs_heading = "What you'll need"
const left_out_heading = "Not part of this job"

// A duty's time is apart from its words, so that the page can keep it on one line.
pub data Line { words: Text, time: Text? = none }
pub data Section { heading: Text, lines: List<Line> }
pub data Draft { headline: Text, terms: Text, sections: List<Section> }

pub fn Draft.of(fit: Fit, shop_name: Str) -> Draft {
  // Nobody could answer the ad and then be given a duty that they aren't qualified for.
  claim every chore in fit.covered {
    (if chore.duty.needs is some(needed) { result.lists(needs_heading, needed.label) })
      and (if chore.also_needs is some(needed) { result.lists(needs_heading, needed.label) })
  }

  // Nor is anyone put off by a qualification that none of its duties needs.
  claim every section in result.sections {
    if section.heading == needs_heading {
      every line in section.lines {
        any it: Qualification { line == Line { words: it.label } and is_needed(fit, it) }
      }
    }
  }

  // It has a line for each covered chore, with its hours, and for no other.
  claim every chore in fit.covered {
    any section in result.sections {
      section.heading == duties_heading and section.lines.has(duty_line(chore))
    }
  }

  claim every section in result.sections {
    if section.heading == duties_heading { section.lines.size == fit.covered.size }
  }

  // Its weekly time is those lines' times added up.
  claim every minutes: Int {
    if minutes == fit.covered.sum(it => nearest_minutes(it.hours)) {
      result.terms.starts_with("{spelled_out(minutes)} a week,")
    }
  }

  // It never says that one of them isn't part of the job.
  claim every chore in fit.covered { not result.lists(left_out_heading, chore.duty.label) }

  (title, pay, shop) = (fit.occupation.title, fit.occupation.pay, unicode.trim(shop_name))
  weekly_time = spelled_out(total_minutes(fit.covered))
  sections = [
    Section { heading: duties_heading, lines: longest_first(fit).map(chore => duty_line(chore)) },
    Section { heading: needs_heading, lines: required(fit).map(it => Line { words: it.label }) },
    Section { heading: left_out_heading, lines: expected_but_not_offered(fit) },
  ]

  Draft {
    headline: if shop.is_empty() { "{title} wanted" } else { "{title} wanted at {shop}" },
    terms: "{weekly_time} a week, at {price(pay.low)} to {price(pay.high)} an hour",
    sections: sections.filter(section => not section.lines.is_empty()),
  }
}

spec fn Draft.lists(self, heading: Str, words: Str) -> Bool {
  any section in @sections {
    section.heading == heading and any line in section.lines { line.words == words }
  }
}

spec fn is_needed(fit: Fit, qualification: Qualification) -> Bool {
  any chore in fit.covered {
    chore.duty.needs == qualification or chore.also_needs == qualification
  }
}

fn duty_line(chore: Chore) -> Line {
  Line { words: chore.duty.label, time: spelled_out(nearest_minutes(chore.hours)) }
}

fn longest_first(fit: Fit) -> List<Chore> {
  claim is_permutation(result, fit.covered)

  fit.covered.sorted_by(chore => -chore.hours)
}

// The ad asks only for what its own duties need, and not for all that the occupation usually has.
fn required(fit: Fit) -> List<Qualification> {
  claim every it: Qualification { result.has(it) == is_needed(fit, it) }

  Qualification.all.filter(it => fit.covered.any(chore => chore.needs().has(it)))
}

fn expected_but_not_offered(fit: Fit) -> List<Line> {
  claim every chore in fit.covered {
    every line in result { line.words != chore.duty.label }
  }

  prove every chore in fit.covered {
    every share in fit.occupation.usual_work {
      if share.duty.label == chore.duty.label { share.duty == chore.duty }
    }
  } by {
    labels_differ(share.duty, chore.duty)
  }

  fit.occupation.usual_work
    .filter(share => share.percent >= expected_percent and not fit.offers(share.duty))
    .map(share => Line { words: share.duty.label })
}

fn Line.plain_text(self) -> Text {
  if @time is some(time) { "{@words} ({time})" } else { @words }
}

pub fn Draft.plain_text(self) -> Text {
  // What's copied or downloaded has every line of the draft, and nothing else.
  claim result.bytes == "{@headline}\n{@terms}\n".bytes + @sections.flat_map(it => written(it))

  var text = "{@headline}\n{@terms}\n"
  for section in @sections {
    text.add("\n{section.heading}\n")
    for line in section.lines { text.add("- {line.plain_text()}\n") }
  }

  text
}

spec fn written(section: Section) -> [u8] {
  "\n{section.heading}\n".bytes + section.lines.flat_map(line => written_line(line))
}

spec fn written_line(line: Line) -> [u8] {
  if line.time is some(time) { "- {line.words} ({time})\n".bytes } else { "- {line.words}\n".bytes }
}
