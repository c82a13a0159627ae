// Turns the input files into a ledger. A row that's dated after the report date is dropped before
// its other cells are read, so that not even a mistake in it can affect the report.
import ./account { CreditKind, Invoice }
import ./ledger { CreditEntry, DisputeEntry, Ledger, Reference }
import ./money { Amount }
import ./sheet { Row, Sheet }
import ./terms { Day, Rule, Stage }

pub data Books {
  terms: Sheet,
  invoices: Sheet,
  receipts: Sheet,
  credit_notes: Sheet,
  disputes: Sheet,
}

pub fn Books.ledger_on(self, day: Day) -> Ledger {
  claim if succeeds { result.day == day }

  stages = read_terms(@terms)
  var ledger = Ledger.new(day)
  read_invoices(edit ledger, @invoices, stages)
  read_credits(edit ledger, @receipts, :receipt)
  read_credits(edit ledger, @credit_notes, :credit_note)
  read_disputes(edit ledger, @disputes)
  ledger
}

// Rows that have the same name are the installments of one set of terms.
fn read_terms(sheet: Sheet) -> Map<Text, List<Stage>> {
  var stages = Map<Text, List<Stage>>()
  sheet.each_row(["terms", "rule", "months", "days", "share"], row => {
    name = row.name("terms")
    stage = Stage {
      rule: Rule.from_name(row.cell("rule").lower_ascii())
        else fail row.expected("rule", "net, eom or net_eom"),
      months: row.whole_number("months", least: 0),
      days: row.whole_number("days", least: 0),
      share: row.whole_number("share", least: 1),
    }

    stages.get_or_insert(name, []).push(stage)
  })

  stages
}

fn read_invoices(edit ledger: Ledger, sheet: Sheet, stages: Map<Text, List<Stage>>) {
  claim ledger.day == old ledger.day

  sheet.each_row(["invoice", "customer", "date", "amount", "terms"], row => {
    issued = row.date("date")
    if issued.day_number() > ledger.day { return }

    id = row.name("invoice")
    agreed = stages.get(row.cell("terms")) else fail row.expected("terms", "a name in terms.csv")
    installments = terms.schedule(agreed, issued, row.amount("amount"))
      else fail row.mistake("it would fall due after the year 9999")
    customer = row.name("customer")
    ledger.add_invoice(customer, Invoice {
      id,
      date: issued.day_number(),
      installments,
    }) catch refusal {
      fail row.mistake(refusal.message)
    }
  })
}

fn read_credits(edit ledger: Ledger, sheet: Sheet, kind: CreditKind) {
  claim ledger.day == old ledger.day

  sheet.each_row([kind.name, "customer", "date", "amount", "invoices"], row => {
    date = row.date("date").day_number()
    if date > ledger.day { return }

    amount = row.amount("amount")
    entry = CreditEntry {
      kind,
      id: row.name(kind.name),
      customer: row.name("customer"),
      date,
      amount,
      references: read_references(row, amount),
    }

    ledger.add_credit(entry) catch refusal { fail row.mistake(refusal.message) }
  })
}

// Reads a cell such as "A1; A2" or "A1=60.00; A2=40.00".
fn read_references(row: Row, total: Amount) -> List<Reference> {
  var references = List<Reference>(), unassigned = total
  for item in row.cell("invoices").split(';') {
    if item.is_blank() { continue }
    (invoice, digits) = item.cut('=')
    amount = digits.map(text => money.parse_amount(text.trim()) else fail malformed(row))
    if invoice.is_blank() { fail malformed(row) }
    if references.first() is some(first) and (first.amount is none) != (amount is none) {
      fail row.mistake("give an amount for every invoice that's named, or for none")
    }

    if amount is some(part) {
      if part > unassigned {
        fail row.mistake("the invoices' amounts add up to more than {total}")
      }

      unassigned -= part
    }

    references.push(Reference { invoice: invoice.trim(), amount })
  }

  references
}

fn malformed(row: Row) -> sheet.Mistake {
  row.expected("invoices", "a list such as A1;A2 or A1=60.00;A2=40.00")
}

fn read_disputes(edit ledger: Ledger, sheet: Sheet) {
  claim ledger.day == old ledger.day

  sheet.each_row(["invoice", "opened", "closed", "amount"], row => {
    opened = row.date("opened").day_number()
    if opened > ledger.day { return }

    closed: Day? = if row.is_blank("closed") { none } else { row.date("closed").day_number() }
    if closed is some(end) and end < opened { fail row.mistake("it's closed before it's opened") }
    entry = DisputeEntry {
      invoice: row.name("invoice"),
      opened,
      closed: if closed is some(end) and end <= ledger.day { end } else { none },
      amount: if row.is_blank("amount") { none } else { row.amount("amount") },
    }

    ledger.add_dispute(entry) catch refusal { fail row.mistake(refusal.message) }
  })
}
