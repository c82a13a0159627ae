// Matches the names on a receipt or a credit note with the customer's invoices.
import time { Date }
import ./account { Credit, Invoice, Target }
import ./cash_book { CreditRecord }
import ./entries { CreditEntry, CreditKey }
import ./invoice_book { InvoiceBook }

spec fn is_named_by(entry: CreditEntry, target: Target, invoices: [Invoice]) -> Bool {
  target.invoice < invoices.size and any reference in entry.references {
    reference.invoice == invoices[target.invoice].id
      and target.limit == (reference.amount else entry.amount)
  }
}

// Nothing is left of money that has all gone back. Any other credit is smaller by its refunds, and
// can only pay the invoices that it names.
pub spec fn counts_as(record: CreditRecord, credit: Credit, invoices: [Invoice]) -> Bool {
  entry = record.entry
  credit.date == entry.date
    and if record.is_returned or record.refunded == entry.amount {
      credit.is_nothing()
    } else {
      credit.amount == entry.amount - (record.refunded else 0)
        and (credit.targets is none) == entry.references.is_empty()
        and every target in (credit.targets else []) { is_named_by(entry, target, invoices) }
    }
}

pub fn credit_for(
  key: CreditKey,
  record: CreditRecord,
  book: InvoiceBook,
  edit warnings: List<Text>,
) -> Credit {
  claim result.kind == key.kind and result.id == key.id
  claim counts_as(record, result, book.of(key.customer))

  (kind, id, date) = (key.kind, key.id, record.entry.date)
  if record.has_all_gone_back() { return Credit { kind, id, date, amount: 0, targets: none } }
  Credit {
    kind,
    id,
    date,
    amount: record.less_refunds(),
    targets: if record.entry.references.is_empty() {
      none
    } else {
      targets_of(key, record.entry, book, edit warnings)
    },
    refunded: record.refunded else 0,
  }
}

// An invoice with a later date has to look just like one that doesn't exist, so a name that isn't
// found gets a warning, and isn't an error.
fn targets_of(
  key: CreditKey,
  entry: CreditEntry,
  book: InvoiceBook,
  edit warnings: List<Text>,
) -> List<Target> {
  claim every target in result { is_named_by(entry, target, book.of(key.customer)) }

  var targets = List<Target>()
  for reference in entry.references {
    if book.find(key.customer, reference.invoice) is some(position) {
      targets.push(Target { invoice: position, limit: reference.amount else entry.amount })
    } else {
      warnings.push(
        "{key.kind.title} {key.id} names {reference.invoice}, but {key.customer} has no such "
          + "invoice by {Date.from_day_number(book.day)}"
      )
    }
  }

  targets
}
