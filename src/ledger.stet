// Every customer's account as it stood at the end of the report date. Invoices are added first,
// since the other records refer to them.
import time { Date }
import ./account { Account, Credit, CreditKind, Dispute, Invoice, Target }
import ./money { Amount }
import ./terms { Day }

// This keeps every sum within 64 bits, even when it's multiplied by a number of days.
const max_total: Amount = 100_000_000_000_000

pub table Refusal | message: Str {
  duplicate       | "this number is already used on an earlier line"
  too_much        | "the amounts add up to more than 100 trillion"
}

// An invoice that a receipt or a credit note names, with the amount for it if one is given.
pub data Reference { invoice: Text, amount: Amount? }

pub data CreditEntry {
  kind: CreditKind,
  id: Text,
  customer: Text,
  date: Day,
  amount: Amount,
  references: List<Reference>,
}

// With no amount, the whole invoice is disputed.
pub data DisputeEntry { invoice: Text, opened: Day, closed: Day?, amount: Amount? }

type Place { customer: Text, position: Size }

pub type Ledger {
  pub readonly day: Day,
  pub readonly accounts: Map<Text, Account> = Map(),
  pub readonly warnings: List<Text> = [],
  places: Map<Text, Place> = Map(),  // by invoice number
  credit_ids: Set<(CreditKind, Text, Text)> = Set(),
  total: Amount = 0,
}
  // Nothing dated after the report date gets in.
  claim every _, account in @accounts { account.has_nothing_after(@day) }

pub fn Ledger.new(day: Day) -> Ledger { Ledger { day } }

pub fn Ledger.add_invoice(edit self, customer: Str, take invoice: Invoice) {
  proved require invoice.has_nothing_after(@day)
  claim @day == old @day

  if @places.has(invoice.id) { fail Refusal.duplicate }
  count(edit @total, invoice.amount())
  edit account = @accounts.get_or_insert_by(customer, () => Account { customer })
  @places[invoice.id] = Place { customer, position: account.invoices.size }
  account.invoices.push(invoice)
}

pub fn Ledger.add_credit(edit self, entry: CreditEntry) {
  proved require entry.date <= @day
  claim @day == old @day

  // Two customers may well use the same check number.
  key = (entry.kind, entry.customer, entry.id)
  if @credit_ids.has(key) { fail Refusal.duplicate }
  count(edit @total, entry.amount)
  @credit_ids.add(key)

  // An invoice with a later date has to look just like one that doesn't exist, so neither is an
  // error.
  var targets = List<Target>()
  for reference in entry.references {
    if @places.get(reference.invoice) is some(place) and place.customer == entry.customer {
      targets.push(Target { invoice: place.position, limit: reference.amount else entry.amount })
    } else {
      @warnings.push(
        "{entry.kind.title} {entry.id} names {reference.invoice}, but {entry.customer} has no such "
          + "invoice by {Date.from_day_number(@day)}"
      )
    }
  }

  edit account =
    @accounts.get_or_insert_by(entry.customer, () => Account { customer: entry.customer })
  account.credits.push(Credit {
    kind: entry.kind,
    id: entry.id,
    date: entry.date,
    amount: entry.amount,
    targets: if entry.references.is_empty() { none } else { targets },
  })
}

pub fn Ledger.add_dispute(edit self, entry: DisputeEntry) {
  proved require entry.opened <= @day and (entry.closed else @day) <= @day
  claim @day == old @day

  place = @places.get(entry.invoice) else {
    @warnings.push(
      "a dispute names {entry.invoice}, but there is no such invoice by {Date.from_day_number(@day)}"
    )
    return
  }

  edit invoice = @accounts[place.customer].invoices[place.position]
  amount = entry.amount else Amount(invoice.amount())
  count(edit @total, amount)
  invoice.disputes.push(Dispute { opened: entry.opened, closed: entry.closed, amount })
}

fn count(edit total: Amount, amount: Amount) {
  if amount > max_total - total { fail Refusal.too_much }
  total += amount
}
