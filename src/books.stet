// Turns the input files into a ledger. A row that's dated after the report date is dropped before
// its other cells are read, so that not even a mistake in it can affect the report.
import time { Date }
import ./account { CreditKind, Invoice }
import ./entries {
  CreditEntry, CreditKey, DisputeEntry, Entry, Reference, Refund, Refusal, ReturnEntry,
}
import ./ledger { Draft, Ledger }
import ./limits { Limits }
import ./money { Amount }
import ./sheet { Problem, Reader, Row, Sheet }
import ./terms { Day, Rule, Stage }

part proofs/books

// The files, in the order that they're entered. A record comes after those that it refers to.
pub table File | may_be_absent: Bool | journal: Journal?      | headings: Str {
  terms        | false               | none                   | "terms,rule,months,days,share"
  invoices     | false               | :invoices              | "invoice,customer,date,amount,terms"
  receipts     | false               | :credits(:receipt)     | "receipt,customer,date,amount,invoices"
  credit_notes | false               | :credits(:credit_note) | "credit_note,customer,date,amount,invoices"
  returns      | true                | :returns               | "receipt,customer,date"
  refunds      | true                | :refunds               | "refund,customer,date,amount,receipt,credit_note"
  disputes     | false               | :disputes              | "invoice,opened,closed,amount"
  limits       | true                | none                   | "customer,limit"
}

pub fn File.full_name(self) -> Text { "{@name}.csv" }

// What the rows of a file are, if they have dates.
pub type Journal = invoices | credits(CreditKind) | returns | refunds | disputes

fn Journal.date_column(self) -> Str {
  if self is :disputes { "opened" } else { "date" }
}

type RowDate = known(Date) | after_report | unreadable

fn Journal.date_of(self, row: Row, report_day: Day) -> RowDate {
  cell = row.get(@date_column()) else return :unreadable
  date = Date.read(cell) else return :unreadable
  if date.day_number() > report_day { :after_report } else { :known(date) }
}

// The payment terms, by name.
type Terms = Map<Text, List<Stage>>

// The text of each file that's there.
pub data Books { texts: Map<File, Text> }

// A file that's absent has no rows.
fn Books.sheet(self, file: File) -> Sheet {
  Sheet {
    name: file.full_name(),
    columns: file.headings.split(',').list(),
    text: if @texts.get(file) is some(text) { text } else { file.headings },
  }
}

// These are kept out of the ledger, since a later row can move another to a different line.
pub fn Books.swallow_warnings(self, day: Day) -> List<Text> {
  File.all.flat_map(file => @sheet(file).swallow_warnings(row => {
    file.journal is some(journal) and journal.date_of(row, day) is :after_report
  }))
}

pub fn Books.ledger_on(self, day: Day) -> Ledger {
  claim if succeeds { result.day == day and read_terms(@sheet(:terms)) returns _ }
  claim if read_terms(@sheet(:terms)) returns stages {
    if succeeds {
      identical(after_books(self, stages, Draft(day)), some(result))
    } else {
      after_books(self, stages, Draft(day)) is none
    }
  }

  stages = read_terms(@sheet(:terms))
  var draft = Draft(day)
  for file in File.all {
    if file.journal is some(journal) { read_journal(edit draft, journal, @sheet(file), stages) }
  }

  draft.close()
}

// Rows that have the same name are the installments of one set of terms.
fn read_terms(sheet: Sheet) -> Terms {
  var stages = Terms(), reader = sheet.open()
  while reader.next() {
    (name, stage) = read_stage(reader.row()) catch problem { fail reader.mistake(problem) }
    stages.get_or_insert(name, []).push(stage)
  }

  stages
}

fn read_stage(row: Row) -> (Text, Stage) {
  name: Text = row.name("terms")
  stage = Stage {
    rule: Rule.from_name(row.cell("rule").lower_ascii())
      else fail row.expected("rule", "net, eom or net_eom"),
    months: row.whole_number("months", least: 0),
    days: row.whole_number("days", least: 0),
    share: row.whole_number("share", least: 1),
  }

  (name, stage)
}

pub fn Books.credit_limits(self) -> Limits {
  sheet = @sheet(:limits)
  var limits = Limits(), reader = sheet.open()
  while reader.next() {
    add_limit(edit limits, reader.row()) catch problem { fail reader.mistake(problem) }
  }

  limits
}

fn add_limit(edit limits: Limits, row: Row) {
  customer = row.name("customer")
  if limits.has(customer) {
    fail Problem { text: "this customer already has a limit on an earlier line" }
  }

  limits[customer] = row.amount("limit")
}

fn read_journal(edit draft: Draft, journal: Journal, sheet: Sheet, stages: Terms) {
  claim draft.day == old draft.day
  claim if succeeds {
    identical(after_sheet(old draft, journal, sheet, stages), some(draft))
  }

  claim if fails { after_sheet(old draft, journal, sheet, stages) is none }

  var reader = sheet.open()
  while reader.next() {
    invariant identical(
      after_rest(draft, journal, reader, stages),
      after_sheet(old draft, journal, sheet, stages),
    )

    enter(edit draft, journal, reader.row(), stages) catch problem { fail reader.mistake(problem) }
  }
}

fn enter(edit draft: Draft, journal: Journal, row: Row, stages: Terms) {
  claim draft.day == old draft.day
  claim if is_later(row, journal, old draft.day) { succeeds and identical(draft, old draft) }

  date = match journal.date_of(row, draft.day) {
    :known(known) => known
    :after_report => return
    :unreadable => fail row.not_a_date(journal.date_column())
  }

  entry = read_entry(row, journal, date, stages, draft.day)
  draft.add(entry) catch Refusal(refusal) { fail Problem { text: refusal.message } }
}

fn read_entry(row: Row, journal: Journal, date: Date, stages: Terms, report_day: Day) -> Entry {
  day = date.day_number()
  match journal {
    :invoices => {
      invoice = read_invoice(row, date, stages)
      :invoice(row.name("customer"), invoice)
    }
    :credits(kind) => read_credit(row, kind, day)
    :returns => :returned(read_return(row, day))
    :refunds => :refund(read_refund(row, day))
    :disputes => :dispute(read_dispute(row, day, report_day))
  }
}

fn read_invoice(row: Row, issued: Date, stages: Terms) -> Invoice {
  id = row.name("invoice")
  agreed = stages.get(row.cell("terms")) else fail row.expected("terms", "a name in terms.csv")
  installments = terms.schedule(agreed, issued, row.amount("amount"))
    else fail Problem { text: "it would fall due after the year 9999" }
  Invoice { id, date: issued.day_number(), installments }
}

fn read_credit(row: Row, kind: CreditKind, date: Day) -> Entry {
  amount = row.amount("amount")
  id = row.name(kind.name)
  key = CreditKey { kind, customer: row.name("customer"), id }
  :credit(key, CreditEntry { date, amount, references: read_references(row, amount) })
}

// Reads a cell such as "A1; A2" or "A1=60.00; A2=40.00".
fn read_references(row: Row, total: Amount) -> List<Reference> {
  var references = List<Reference>(), unassigned = total
  cell = row.cell("invoices")
  if cell.is_empty() { return references }

  // These are kept until the draft is closed, so they shouldn't have room to spare.
  references.reserve(cell.count(";") + 1)
  for item in cell.split(';') {
    if item.is_blank() { continue }
    (invoice, digits) = item.cut('=')
    amount = digits.map(text => money.parse_amount(text.trim()) else fail malformed(row))
    if invoice.is_blank() { fail malformed(row) }
    if references.first() is some(first) and (first.amount is none) != (amount is none) {
      fail Problem { text: "give an amount for every invoice that's named, or for none" }
    }

    if amount is some(part) {
      if part > unassigned {
        fail Problem { text: "the invoices' amounts add up to more than {total}" }
      }

      unassigned -= part
    }

    references.push(Reference { invoice: invoice.trim(), amount })
  }

  references
}

fn malformed(row: Row) -> Problem {
  row.expected("invoices", "a list such as A1;A2 or A1=60.00;A2=40.00")
}

fn read_return(row: Row, date: Day) -> ReturnEntry {
  ReturnEntry { receipt: row.name("receipt"), customer: row.name("customer"), date }
}

fn read_refund(row: Row, date: Day) -> Refund {
  if row.is_blank("receipt") == row.is_blank("credit_note") {
    fail Problem { text: "fill in exactly one of receipt and credit_note" }
  }

  kind: CreditKind = if row.is_blank("receipt") { :credit_note } else { :receipt }
  id = row.name("refund")
  source = CreditKey { kind, customer: row.name("customer"), id: row.cell(kind.name) }
  Refund { id, date, amount: row.amount("amount"), source }
}

// A dispute that's closed after the report date is still open on it.
fn read_dispute(row: Row, opened: Day, report_day: Day) -> DisputeEntry {
  closed: Day? = if row.is_blank("closed") { none } else { row.date("closed").day_number() }
  if closed is some(end) and end < opened {
    fail Problem { text: "it's closed before it's opened" }
  }

  DisputeEntry {
    invoice: row.name("invoice"),
    opened,
    closed: if closed is some(end) and end <= report_day { end } else { none },
    amount: if row.is_blank("amount") { none } else { row.amount("amount") },
  }
}
