// Drafts the duty list for a job ad.
import unicode
import ../catalog/duties { Qualification }
import ./chores { Chore }
import ./fit { Fit }
import ./hours { in_words }
import ./money { price }

// An applicant would expect any duty that's at least this percentage of the usual week.
const expected_percent = 10

pub data Section { heading: Text, lines: List<Text> }
pub data Draft { headline: Text, terms: Text, sections: List<Section> }

pub fn Draft.of(fit: Fit, shop_name: Str) -> Draft {
  (title, pay, shop) = (fit.occupation.title, fit.occupation.pay, unicode.trim(shop_name))
  sections = [
    Section {
      heading: "What you'll do each week",
      lines: longest_first(fit).map(chore => "{chore.duty.label} ({in_words(chore.hours)})"),
    },
    Section { heading: "What you'll need", lines: required(fit).map(it => Text(it.label)) },
    Section { heading: "Not part of this job", lines: expected_but_not_offered(fit) },
  ]

  Draft {
    headline: if shop.is_empty() { "{title} wanted" } else { "{title} wanted at {shop}" },
    terms: "{in_words(fit.covered_hours)} a week, at {price(pay.low)} to {price(pay.high)} an hour",
    sections: sections.filter(section => not section.lines.is_empty()),
  }
}

fn longest_first(fit: Fit) -> List<Chore> {
  claim is_permutation(result, fit.covered)

  fit.covered.sorted_by(chore => -chore.hours)
}

// The ad asks only for what its own duties need, and not for all that the occupation usually has.
fn required(fit: Fit) -> List<Qualification> {
  Qualification.all.filter(it => fit.covered.any(chore => chore.needs().has(it)))
}

fn expected_but_not_offered(fit: Fit) -> List<Text> {
  fit.occupation.usual_work
    .filter(share => share.percent >= expected_percent and not fit.offers(share.duty))
    .map(share => Text(share.duty.label))
}

pub fn Draft.plain_text(self) -> Text {
  var text = "{@headline}\n{@terms}\n"
  for section in @sections {
    text.add("\n{section.heading}\n")
    for line in section.lines { text.add("- {line}\n") }
  }

  text
}
