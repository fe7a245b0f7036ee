import ../catalog/jobs { job }
import ./ranking { made_up }

test "a draft has the covered duties, longest first, and only the qualifications that they need" {
  fit = Fit.of(job("Market Seller"), [
    Chore { duty: :deliver, hours: 1 },
    Chore { duty: :books, hours: 9 },
    Chore { duty: :markets, hours: 6.5 },
  ])
  expect Draft.of(fit, "  Bramble & Co ").plain_text() == """
    Market Seller wanted at Bramble & Co
    7 h 30 min a week, at $16 to $22 an hour

    What you'll do each week
    - Staff the market stall (6 h 30 min)
    - Deliver to customers (1 hour)

    What you'll need
    - Driver's license

    Not part of this job
    - Run the register
    - Help customers choose

    """
}

test "the weekly time is added up from the duties' minutes" {
  fit = Fit.of(job("Shop Assistant"), [
    Chore { duty: :register, hours: 0.69 },
    Chore { duty: :floors, hours: 0.69 },
  ])
  draft = Draft.of(fit, "")
  expect draft.terms == "1 h 22 min a week, at $15 to $19 an hour"
  expect draft.sections[0].lines.map(line => line.time else "") == ["41 min", "41 min"]
}

test "a draft has no empty sections, and does without a shop's name" {
  draft = Draft.of(Fit.of(job("Cashier"), [Chore.usual(:register)]), " ")
  expect draft.headline == "Cashier wanted"
  expect draft.sections.map(it => it.heading) == ["What you'll do each week"]
}

test "a qualification that the owner asked for is in the draft" {
  fit = Fit.of(job("Keyholder"), [Chore { duty: :open_close, hours: 3, also_needs: :first_aid }])
  expect required(fit) == [:first_aid]
}

test "a draft rules out the usual work that isn't offered, from a tenth of the week up" {
  work = made_up("Helper", 20, [(:floors, 81), (:phone, 10), (:trash, 9)])
  draft = Draft.of(Fit.of(work, [Chore.usual(:floors)]), "")
  expect draft.sections[1]
    == Section { heading: "Not part of this job", lines: [Line { words: "Answer the phone" }] }
}
