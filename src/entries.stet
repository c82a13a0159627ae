// What one row of the books says, and why the ledger may refuse it.
import ./account { CreditKind, Invoice }
import ./money { Amount }
import ./terms { Day }

pub type Entry =
  | invoice(customer: Text, Invoice)
  | dispute(DisputeEntry)
  | credit(CreditKey, CreditEntry)
  | returned(ReturnEntry)
  | refund(Refund)

// With no amount, the whole invoice is disputed.
pub data DisputeEntry { invoice: Text, opened: Day, closed: Day?, amount: Amount? }

// Which receipt or credit note is meant. Two customers may well use the same check number.
pub data CreditKey { kind: CreditKind, customer: Text, id: Text }

pub data CreditEntry { date: Day, amount: Amount, references: List<Reference> }

// An invoice that a receipt or a credit note names, with the amount for it if one is given.
pub data Reference { invoice: Text, amount: Amount? }

pub data ReturnEntry { receipt: Text, customer: Text, date: Day }

// Money that we paid back out of one of the customer's receipts or credit notes.
pub data Refund { id: Text, date: Day, amount: Amount, source: CreditKey }

pub spec fn Entry.has_nothing_after(self, day: Day) -> Bool {
  match self {
    :invoice(_, invoice) => invoice.has_nothing_after(day)
    :dispute(dispute) => dispute.opened <= day and (dispute.closed else day) <= day
    :credit(_, credit) => credit.date <= day
    :returned(returned) => returned.date <= day
    :refund(refund) => refund.date <= day
  }
}

pub table Refusal | message: Str {
  duplicate       | "this number is already used on an earlier line"
  no_such_credit  | "this customer has no such receipt or credit note dated on or before this row"
  returned_twice  | "this receipt is already returned on an earlier line"
  over_refunded   | "the refunds add up to more than the receipt or credit note"
  too_much        | "the amounts add up to more than 100 trillion"
}

// This keeps every sum within 64 bits, even when it's multiplied by a number of days.
pub const max_total: Amount = 100_000_000_000_000

// Adds to the total of all the amounts that have been entered.
pub fn count(edit total: Amount, amount: Amount) {
  if amount > max_total - total { fail Refusal.too_much }
  total += amount
}
