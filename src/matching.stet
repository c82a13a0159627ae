// Matches the names on a receipt or a credit note with the customer's invoices.
import time { Date }
import ./account { Credit, CreditKind, Invoice, Purpose, Target }
import ./cash_book { CreditRecord }
import ./entries { CreditEntry, CreditKey }
import ./invoice_book { InvoiceBook }
import ./money { Amount }

// Nothing is left of money that has all gone back. Any other credit is smaller by its refunds, and
// can only pay the invoices that it names.
pub spec fn counts_as(record: CreditRecord, credit: Credit, invoices: [Invoice]) -> Bool {
  entry = record.entry
  if credit.date != entry.date { return false }
  if record.is_returned or record.refunded == entry.amount { return credit.purpose is :gone_back }
  credit.amount == entry.amount - (record.refunded else 0)
    and is_named_by(entry, credit.purpose, invoices)
}

spec fn is_named_by(entry: CreditEntry, purpose: Purpose, invoices: [Invoice]) -> Bool {
  if entry.references.is_empty() { return purpose is :on_account }
  match purpose {
    :in_order(targets) => every target in targets {
      has_reference(entry, target.invoice, target.limit, invoices)
    }
    :list(listed) => every at in listed { has_reference(entry, at, none, invoices) }
    :on_account | :gone_back => false
  }
}

spec fn has_reference(entry: CreditEntry, at: Size, amount: Amount?, invoices: [Invoice]) -> Bool {
  at < invoices.size and any reference in entry.references {
    reference.invoice == invoices[at].id and reference.amount == amount
  }
}

pub fn credit_for(
  key: CreditKey,
  record: CreditRecord,
  book: InvoiceBook,
  edit warnings: List<Text>,
) -> Credit {
  claim result.kind == key.kind and result.id == key.id
  claim counts_as(record, result, book.of(key.customer))

  (kind, id, date) = (key.kind, key.id, record.entry.date)
  if record.has_all_gone_back() {
    return Credit { kind, id, date, amount: 0, purpose: :gone_back }
  }

  purpose: Purpose = if record.entry.references.is_empty() {
    :on_account
  } else {
    purpose_of(kind, targets_of(key, record.entry, book, edit warnings))
  }

  Credit { kind, id, date, amount: record.less_refunds(), purpose }
}

// A credit note is never a list, or naming a cancelled invoice would change its turn.
fn purpose_of(kind: CreditKind, take targets: List<Target>) -> Purpose {
  spec found = old targets
  claim if kind is :receipt and found.size >= 2 and every target in found { target.limit is none } {
    result is :list(listed)
      and (every at: Size { listed.has(at) == found.any(target => target.invoice == at) })
      and every later in 0..listed.size { not listed[..later].has(listed[later]) }
  } else {
    result is :in_order(same) and same == found
  }

  is_list = kind is :receipt and targets.size >= 2 and targets.all(target => target.limit is none)
  if not is_list { return :in_order(targets) }

  var listed = targets.map(target => target.invoice).sorted()
  listed.dedup()
  :list(listed)
}

// An invoice with a later date has to look just like one that doesn't exist, so a name that isn't
// found gets a warning, and isn't an error.
fn targets_of(
  key: CreditKey,
  entry: CreditEntry,
  book: InvoiceBook,
  edit warnings: List<Text>,
) -> List<Target> {
  claim every target in result {
    has_reference(entry, target.invoice, target.limit, book.of(key.customer))
  }

  var targets = List<Target>()
  for reference in entry.references {
    if book.find(key.customer, reference.invoice) is some(position) {
      targets.push(Target { invoice: position, limit: reference.amount })
    } else {
      warnings.push(
        "{key.kind.title} {key.id} names {reference.invoice}, but {key.customer} has no such "
          + "invoice by {Date.from_day_number(book.day)}"
      )
    }
  }

  targets
}
