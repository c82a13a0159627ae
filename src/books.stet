// Turns the input files into a ledger. A row that's dated after the report date is dropped before
// its other cells are read, so that not even a mistake in it can affect the report.
import time { Date }
import ./account { CreditKind, Invoice }
import ./ledger { CreditEntry, DisputeEntry, Ledger, Reference, Refund, Refusal, ReturnEntry }
import ./limits { Limits }
import ./money { Amount }
import ./sheet { Problem, Reader, Row, Sheet }
import ./terms { Day, Rule, Stage }

part proofs/books

// A file that may be absent is then read as one with no rows.
pub const no_returns = Sheet { name: "returns.csv", text: "receipt,customer,date" }

pub const no_refunds = Sheet {
  name: "refunds.csv",
  text: "refund,customer,date,amount,receipt,credit_note",
}

pub const no_limits = Sheet { name: "limits.csv", text: "customer,limit" }

pub data Books {
  terms: Sheet,
  invoices: Sheet,
  receipts: Sheet,
  credit_notes: Sheet,
  disputes: Sheet,
  returns: Sheet = no_returns,
  refunds: Sheet = no_refunds,
  limits: Sheet = no_limits,
}

// The payment terms, by name.
type Terms = Map<Text, List<Stage>>

// The files whose rows have dates.
type Journal = invoices | credits(CreditKind) | returns | refunds | disputes

fn Journal.columns(self) -> List<Str> {
  match self {
    :invoices => ["invoice", "customer", "date", "amount", "terms"]
    :credits(kind) => [kind.name, "customer", "date", "amount", "invoices"]
    :returns => ["receipt", "customer", "date"]
    :refunds => ["refund", "customer", "date", "amount", "receipt", "credit_note"]
    :disputes => ["invoice", "opened", "closed", "amount"]
  }
}

fn Journal.date_column(self) -> Str {
  if self is :disputes { "opened" } else { "date" }
}

// These are kept out of the ledger, since a later row can move another to a different line.
pub fn Books.swallow_warnings(self, day: Day) -> List<Text> {
  @terms.swallow_warnings(_ => false)
    + warnings_for(:invoices, @invoices, day)
    + warnings_for(:credits(:receipt), @receipts, day)
    + warnings_for(:credits(:credit_note), @credit_notes, day)
    + warnings_for(:returns, @returns, day)
    + warnings_for(:refunds, @refunds, day)
    + warnings_for(:disputes, @disputes, day)
    + @limits.swallow_warnings(_ => false)
}

fn warnings_for(journal: Journal, sheet: Sheet, day: Day) -> List<Text> {
  sheet.swallow_warnings(row => {
    row.get(journal.date_column()) is some(cell)
      and Date.read(cell) is some(date)
      and date.day_number() > day
  })
}

pub fn Books.ledger_on(self, day: Day) -> Ledger {
  claim if succeeds { result.day == day and read_terms(@terms) returns _ }
  claim if read_terms(@terms) returns stages {
    if succeeds {
      identical(after_books(self, stages, Ledger.new(day)), some(result))
    } else {
      after_books(self, stages, Ledger.new(day)) is none
    }
  }

  stages = read_terms(@terms)
  var ledger = Ledger.new(day)
  read_journal(edit ledger, :invoices, @invoices, stages)
  read_journal(edit ledger, :credits(:receipt), @receipts, stages)
  read_journal(edit ledger, :credits(:credit_note), @credit_notes, stages)
  read_journal(edit ledger, :returns, @returns, stages)
  read_journal(edit ledger, :refunds, @refunds, stages)
  ledger.match_names()
  read_journal(edit ledger, :disputes, @disputes, stages)
  ledger
}

// Rows that have the same name are the installments of one set of terms.
fn read_terms(sheet: Sheet) -> Terms {
  var stages = Terms(), reader = sheet.open(["terms", "rule", "months", "days", "share"])
  while reader.next() {
    (name, stage) = read_stage(reader.row()) catch problem { fail reader.mistake(problem) }
    stages.get_or_insert(name, []).push(stage)
  }

  stages
}

fn read_stage(row: Row) -> (Text, Stage) {
  name: Text = row.name("terms")
  stage = Stage {
    rule: Rule.from_name(row.cell("rule").lower_ascii())
      else fail row.expected("rule", "net, eom or net_eom"),
    months: row.whole_number("months", least: 0),
    days: row.whole_number("days", least: 0),
    share: row.whole_number("share", least: 1),
  }

  (name, stage)
}

pub fn Books.credit_limits(self) -> Limits {
  var limits = Limits(), reader = @limits.open(["customer", "limit"])
  while reader.next() {
    add_limit(edit limits, reader.row()) catch problem { fail reader.mistake(problem) }
  }

  limits
}

fn add_limit(edit limits: Limits, row: Row) {
  customer = row.name("customer")
  if limits.has(customer) {
    fail Problem { text: "this customer already has a limit on an earlier line" }
  }

  limits[customer] = row.amount("limit")
}

fn read_journal(edit ledger: Ledger, journal: Journal, sheet: Sheet, stages: Terms) {
  claim ledger.day == old ledger.day
  claim if succeeds {
    identical(after_sheet(old ledger, journal, sheet, stages), some(ledger))
  }

  claim if fails { after_sheet(old ledger, journal, sheet, stages) is none }

  var reader = sheet.open(journal.columns())
  while reader.next() {
    invariant identical(
      after_rest(ledger, journal, reader, stages),
      after_sheet(old ledger, journal, sheet, stages),
    )

    enter(edit ledger, journal, reader.row(), stages) catch problem { fail reader.mistake(problem) }
  }
}

fn enter(edit ledger: Ledger, journal: Journal, row: Row, stages: Terms) {
  claim ledger.day == old ledger.day
  claim if is_later(row, journal, old ledger.day) { succeeds and identical(ledger, old ledger) }

  date = row.date(journal.date_column())
  day = date.day_number()
  if day > ledger.day { return }

  {
    match journal {
      :invoices => {
        invoice = read_invoice(row, date, stages)
        ledger.add_invoice(row.name("customer"), invoice)
      }
      :credits(kind) => ledger.add_credit(read_credit(row, kind, day))
      :returns => ledger.add_return(read_return(row, day))
      :refunds => ledger.add_refund(read_refund(row, day))
      :disputes => ledger.add_dispute(read_dispute(row, day, ledger.day))
    }
  } catch Refusal(refusal) {
    fail Problem { text: refusal.message }
  }
}

fn read_invoice(row: Row, issued: Date, stages: Terms) -> Invoice {
  id = row.name("invoice")
  agreed = stages.get(row.cell("terms")) else fail row.expected("terms", "a name in terms.csv")
  installments = terms.schedule(agreed, issued, row.amount("amount"))
    else fail Problem { text: "it would fall due after the year 9999" }
  Invoice { id, date: issued.day_number(), installments }
}

fn read_credit(row: Row, kind: CreditKind, date: Day) -> CreditEntry {
  amount = row.amount("amount")
  CreditEntry {
    kind,
    id: row.name(kind.name),
    customer: row.name("customer"),
    date,
    amount,
    references: read_references(row, amount),
  }
}

// Reads a cell such as "A1; A2" or "A1=60.00; A2=40.00".
fn read_references(row: Row, total: Amount) -> List<Reference> {
  var references = List<Reference>(), unassigned = total
  for item in row.cell("invoices").split(';') {
    if item.is_blank() { continue }
    (invoice, digits) = item.cut('=')
    amount = digits.map(text => money.parse_amount(text.trim()) else fail malformed(row))
    if invoice.is_blank() { fail malformed(row) }
    if references.first() is some(first) and (first.amount is none) != (amount is none) {
      fail Problem { text: "give an amount for every invoice that's named, or for none" }
    }

    if amount is some(part) {
      if part > unassigned {
        fail Problem { text: "the invoices' amounts add up to more than {total}" }
      }

      unassigned -= part
    }

    references.push(Reference { invoice: invoice.trim(), amount })
  }

  references
}

fn malformed(row: Row) -> Problem {
  row.expected("invoices", "a list such as A1;A2 or A1=60.00;A2=40.00")
}

fn read_return(row: Row, date: Day) -> ReturnEntry {
  ReturnEntry { receipt: row.name("receipt"), customer: row.name("customer"), date }
}

fn read_refund(row: Row, date: Day) -> Refund {
  if row.is_blank("receipt") == row.is_blank("credit_note") {
    fail Problem { text: "fill in exactly one of receipt and credit_note" }
  }

  kind: CreditKind = if row.is_blank("receipt") { :credit_note } else { :receipt }
  Refund {
    id: row.name("refund"),
    customer: row.name("customer"),
    date,
    amount: row.amount("amount"),
    kind,
    source: row.cell(kind.name),
  }
}

// A dispute that's closed after the report date is still open on it.
fn read_dispute(row: Row, opened: Day, report_day: Day) -> DisputeEntry {
  closed: Day? = if row.is_blank("closed") { none } else { row.date("closed").day_number() }
  if closed is some(end) and end < opened {
    fail Problem { text: "it's closed before it's opened" }
  }

  DisputeEntry {
    invoice: row.name("invoice"),
    opened,
    closed: if closed is some(end) and end <= report_day { end } else { none },
    amount: if row.is_blank("amount") { none } else { row.amount("amount") },
  }
}
