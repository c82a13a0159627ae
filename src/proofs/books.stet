// Shows that nothing dated after the report date affects the ledger, which is all that the report
// is made from.
part of books

spec fn is_after(row: Row, column: Str, day: Day) -> Bool {
  row.get(column) is some(cell) and Date.read(cell) is some(date) and time.epoch_day(date) > day
}

spec fn is_later(row: Row, journal: Journal, day: Day) -> Bool {
  is_after(row, if journal is :disputes { "opened" } else { "date" }, day)
}

// For proofs, which can't call a function that edits. It's none if the row has a mistake.
fn entered(draft: Draft, journal: Journal, row: Row, stages: Terms) -> Draft? {
  claim if result is some(next) { next.day == draft.day }

  var next = copy draft
  enter(edit next, journal, row, stages) catch _ { return none }
  next
}

// It's optional only so that a proof can use it without showing that it returns.
fn closed(draft: Draft) -> Ledger? { (copy draft).close() }

spec fn after_rows(draft: Draft, journal: Journal, rows: [Row], stages: Terms) -> Draft? {
  decreases rows.size

  first = rows.first() else return draft
  after_rows(try entered(draft, journal, first, stages), journal, rows[1..], stages)
}

spec fn after_rest(draft: Draft, journal: Journal, reader: Reader, stages: Terms) -> Draft? {
  after_rows(draft, journal, try reader.rows_left(), stages)
}

// It's none if the file lacks a column, or its headings aren't valid CSV.
fn opened(sheet: Sheet) -> Reader? {
  sheet.open() catch _ { return none }
}

spec fn rows_of(sheet: Sheet) -> [Row]? { (try opened(sheet)).rows_left() }

spec fn after_sheet(draft: Draft, journal: Journal, sheet: Sheet, stages: Terms) -> Draft? {
  after_rows(draft, journal, try rows_of(sheet), stages)
}

spec fn after_books(books: Books, stages: Terms, start: Draft) -> Ledger? {
  invoiced = try after_sheet(start, :invoices, books.sheet(:invoices), stages)
  received = try after_sheet(invoiced, :credits(:receipt), books.sheet(:receipts), stages)
  credited = try after_sheet(received, :credits(:credit_note), books.sheet(:credit_notes), stages)
  returned = try after_sheet(credited, :returns, books.sheet(:returns), stages)
  refunded = try after_sheet(returned, :refunds, books.sheet(:refunds), stages)
  closed(try after_sheet(refunded, :disputes, books.sheet(:disputes), stages))
}

spec fn is_open_on(row: Row, day: Day) -> Bool {
  row.get("closed") == "" or is_after(row, "closed", day)
}

// The rows are the same, or are the same dispute, which neither has closed by the report date.
spec fn rows_agree(a: Row, b: Row, journal: Journal, day: Day) -> Bool {
  a == b
    or (journal is :disputes
      and a.get("invoice") == b.get("invoice")
      and a.get("opened") == b.get("opened")
      and a.get("amount") == b.get("amount")
      and is_open_on(a, day)
      and is_open_on(b, day))
}

spec fn known_rows(rows: [Row], journal: Journal, day: Day) -> [Row] {
  rows.filter(row => not is_later(row, journal, day))
}

spec fn all_agree(a: [Row], b: [Row], journal: Journal, day: Day) -> Bool {
  a.size == b.size and every at in 0..a.size { rows_agree(a[at], b[at], journal, day) }
}

// Both are valid CSV, and agree once the later rows are left out, whatever those hold.
spec fn sheets_agree(a: Sheet, b: Sheet, journal: Journal, day: Day) -> Bool {
  rows_of(a) is some(rows)
    and rows_of(b) is some(others)
    and all_agree(known_rows(rows, journal, day), known_rows(others, journal, day), journal, day)
}

pub spec fn agree_until(a: Books, b: Books, day: Day) -> Bool {
  a.sheet(:terms) == b.sheet(:terms)
    and sheets_agree(a.sheet(:invoices), b.sheet(:invoices), :invoices, day)
    and sheets_agree(a.sheet(:receipts), b.sheet(:receipts), :credits(:receipt), day)
    and sheets_agree(a.sheet(:credit_notes), b.sheet(:credit_notes), :credits(:credit_note), day)
    and sheets_agree(a.sheet(:returns), b.sheet(:returns), :returns, day)
    and sheets_agree(a.sheet(:refunds), b.sheet(:refunds), :refunds, day)
    and sheets_agree(a.sheet(:disputes), b.sheet(:disputes), :disputes, day)
}

fn is_accepted(books: Books, day: Day) -> Bool {
  _ = books.ledger_on(day) catch _ { return false }
  true
}

// If one set of books is accepted then so is the other, with the same accounts and warnings.
pub proof fn later_records_change_nothing(a: Books, b: Books, day: Day) {
  require agree_until(a, b, day)
  claim if a.ledger_on(day) returns ledger and b.ledger_on(day) returns other {
    identical(ledger, other)
  }

  claim if a.ledger_on(day) returns _ and is_accepted(b, day) returns accepted { accepted }

  if read_terms(a.sheet(:terms)) returns stages { books_give_the_same(a, b, stages, Draft(day)) }
}

proof fn books_give_the_same(a: Books, b: Books, stages: Terms, start: Draft) {
  require agree_until(a, b, start.day)
  claim identical(after_books(a, stages, start), after_books(b, stages, start))

  sheets_give_the_same(start, :invoices, a.sheet(:invoices), b.sheet(:invoices), stages)
  invoiced = after_sheet(start, :invoices, a.sheet(:invoices), stages) else return
  sheets_give_the_same(invoiced, :credits(:receipt), a.sheet(:receipts), b.sheet(:receipts), stages)
  received = after_sheet(invoiced, :credits(:receipt), a.sheet(:receipts), stages) else return
  sheets_give_the_same(
    received,
    :credits(:credit_note),
    a.sheet(:credit_notes),
    b.sheet(:credit_notes),
    stages,
  )
  credited =
    after_sheet(received, :credits(:credit_note), a.sheet(:credit_notes), stages) else return
  sheets_give_the_same(credited, :returns, a.sheet(:returns), b.sheet(:returns), stages)
  returned = after_sheet(credited, :returns, a.sheet(:returns), stages) else return
  sheets_give_the_same(returned, :refunds, a.sheet(:refunds), b.sheet(:refunds), stages)
  refunded = after_sheet(returned, :refunds, a.sheet(:refunds), stages) else return
  sheets_give_the_same(refunded, :disputes, a.sheet(:disputes), b.sheet(:disputes), stages)
}

proof fn sheets_give_the_same(draft: Draft, journal: Journal, a: Sheet, b: Sheet, stages: Terms) {
  require sheets_agree(a, b, journal, draft.day)
  claim identical(after_sheet(draft, journal, a, stages), after_sheet(draft, journal, b, stages))
  claim if after_sheet(draft, journal, a, stages) is some(next) { next.day == draft.day }

  rows = rows_of(a) else return
  others = rows_of(b) else return
  later_rows_are_skipped(draft, journal, rows, stages)
  later_rows_are_skipped(draft, journal, others, stages)
  rows_give_the_same(
    draft,
    journal,
    known_rows(rows, journal, draft.day),
    known_rows(others, journal, draft.day),
    stages,
  )
}

proof fn later_rows_are_skipped(draft: Draft, journal: Journal, rows: [Row], stages: Terms) {
  decreases rows.size
  claim identical(
    after_rows(draft, journal, rows, stages),
    after_rows(draft, journal, known_rows(rows, journal, draft.day), stages),
  )
  claim if after_rows(draft, journal, rows, stages) is some(next) { next.day == draft.day }

  first = rows.first() else return

  next = entered(draft, journal, first, stages) else return
  later_rows_are_skipped(next, journal, rows[1..], stages)
}

proof fn rows_give_the_same(draft: Draft, journal: Journal, a: [Row], b: [Row], stages: Terms) {
  require all_agree(a, b, journal, draft.day)
  decreases a.size
  claim identical(after_rows(draft, journal, a, stages), after_rows(draft, journal, b, stages))

  if a.is_empty() { return }
  later_closing_is_ignored(draft, journal, a[0], b[0], stages)
  next = entered(draft, journal, a[0], stages) else return
  rows_give_the_same(next, journal, a[1..], b[1..], stages)
}

proof fn later_closing_is_ignored(draft: Draft, journal: Journal, a: Row, b: Row, stages: Terms) {
  require rows_agree(a, b, journal, draft.day)
  claim identical(entered(draft, journal, a, stages), entered(draft, journal, b, stages))
}
