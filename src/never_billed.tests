// Rule 3, where a list passed over a dispute, and both a credit note and a later receipt paid the
// invoice. These tests start from the files, and include the books that the proof leaves out.
import random { Rng }
import ./chase
import ./rows { Rows }
import ./standing { Standing }
import ./worlds { date_of, in_cents }

const report_day = 179

fn standing_on(books: Rows) -> Standing {
  ledger = books.books().ledger_on(date_of(report_day).day_number())
  standing.assess(ledger.accounts["Ann"], ledger.day)
}

// Adds an invoice with terms of its own. It has a cent for each of `dues`, due on that day.
fn with_invoice(take books: Rows, id: Str, dues: [Int]) -> Rows {
  for due, cents in dues.group_by(day => day) {
    books.terms.push("{id},net,0,{due + 100},{cents.size}")
  }

  books.invoices.push("{id},Ann,{date_of(-100)},{in_cents(dues.size)},{id}")
  books
}

fn any_dues(edit rng: Rng, installments: Int) -> List<Int> {
  var dues = List<Int>()
  for _ in 0..installments { dues.grow_by(4 + rng.below(20), rng.below(260) - 40) }
  dues.sorted()
}

fn payment(id: Str, day: Int, cents: Int, names: Str) -> Text {
  "{id},Ann,{date_of(day)},{in_cents(cents)},{names}"
}

test "a passed-over dispute ranks no higher than never billed, after a note and a receipt" (
  seed: u64,
) {
  var rng = random.new(seed)
  (dues, other_dues) = (any_dues(edit rng, 2 + rng.below(4)), any_dues(edit rng, 1 + rng.below(2)))

  // Of A's cents, the list sees the note and the earlier receipt paid, and passes over the next.
  quarter = dues.size / 4
  earlier = rng.below(quarter + 1)
  (note, later, disputed) = (1 + rng.below(quarter), 1 + rng.below(quarter), 1 + rng.below(quarter))
  list_day = rng.below(report_day)
  (note_day, later_day) =
    (rng.below(report_day + 1), list_day + 1 + rng.below(report_day - list_day))
  less_than_all = rng.below(dues.size + other_dues.size - earlier - note - later)

  // A large invoice that was paid on the day leaves room to slip.
  var books = Rows {
    invoices: ["P,Ann,{date_of(0)},100.00,NET30"],
    receipts: [
      payment("R0", 30, 10_000, "P"),
      payment("R1", rng.below(list_day + 1), earlier, "A"),
      payment("R2", list_day, less_than_all, "A;B"),
      payment("R3", later_day, later, "A"),
    ],
    credit_notes: [payment("N", note_day, note, "A")],
  }

  books = with_invoice(with_invoice(books, "B", other_dues), "Z", any_dues(edit rng, 1))
  start = earlier + note
  unbilled = standing_on(with_invoice(books, "A", dues[..start] + dues[start + disputed..]))
  books.disputes.push("A,{date_of(rng.below(report_day))},,{in_cents(disputed)}")
  held = standing_on(with_invoice(books, "A", dues))

  expect held.to_chase <= unbilled.to_chase and held.old_debt <= unbilled.old_debt

  // These are proved unless `later_day < note_day and later > note`. There they can fail, as the
  // next test shows, though a million draws found no such books.
  expect held.slippage <= unbilled.slippage
  expect chase.priority(held) <= chase.priority(unbilled)
}

// This is the open question in NOTES.md. It shows what the program does, and not what rule 3 asks.
test "a smaller note after that receipt can leave the dispute with more slippage" {
  books = Rows {
    terms: ["NET30,net,0,30,1", "A,net,1,0,1", "A,net,5,0,1", "A,net,6,0,1"],
    invoices: ["B,Ann,2026-02-28,50000.00,NET30", "Z,Ann,2026-05-10,100.00,NET30"],
    receipts: ["R1,Ann,2026-03-30,50000.00,A;B", "R2,Ann,2026-06-28,200.00,A"],
    credit_notes: ["N,Ann,2026-06-29,100.00,A"],
  }

  unbilled = standing_on(Rows { ..books, invoices: books.invoices + ["A,Ann,2026-01-28,300.00,A"] })
  held = standing_on(Rows {
    ..books,
    terms: books.terms + ["A,net,2,0,1"],
    invoices: books.invoices + ["A,Ann,2026-01-28,400.00,A"],
    disputes: ["A,2026-03-01,,100.00"],
  })

  expect (unbilled.to_chase, unbilled.slippage, chase.priority(unbilled)) == (100, 10, 133.33)
  expect (held.to_chase, held.slippage, chase.priority(held)) == (100, 19, 163.33)
}
