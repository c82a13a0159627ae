// What's left once the money that names invoices has been applied.
import ./account { CreditKind, due_in, total_of }
import ./money { Amount, Money }
import ./terms { Day, Installment }

part proofs/remitted

pub data Remitted {
  owed: List<Amount>,  // what's left of each invoice
  leftovers: List<Leftover>,
  reductions: List<Reduction>,  // in the order that they were applied
}

// The part of a credit that the invoices it names didn't need.
pub data Leftover { kind: CreditKind, id: Text, amount: Amount }

// What a credit note took off an invoice that it names. `invoice` is a position in the account's
// invoices, and `owed_before` is what the money applied before the note had left of it.
pub data Reduction { invoice: Size, date: Day, amount: Amount, owed_before: Amount }
  where amount <= owed_before
