// One customer's records, before any money is applied.
import ./money { Amount, Money }
import ./terms { Day, Installment }

part proofs/account

pub data Dispute { opened: Day, closed: Day?, amount: Amount }

pub data Invoice {
  id: Text,
  date: Day,
  installments: List<Installment>,
  disputes: List<Dispute> = [],
} where every at in 1..installments.size { installments[at - 1].due <= installments[at].due }

pub fn Invoice.amount(self) -> Money { @installments.sum(part => part.amount) }

pub fn Invoice.due_by(self, day: Int) -> Money {
  claim result == due_in(@installments, day)

  @installments.sum(part => if part.due <= day { part.amount } else { 0 })
}

// The total of the disputes that weren't settled by the end of `day`. That includes any which were
// raised later, since the customer's reason for holding the money back was there all along.
pub fn Invoice.unsettled_on(self, day: Int) -> Money {
  claim result == unsettled_in(@disputes, day)

  @disputes.sum(dispute => if dispute.closed is some(end) and end <= day {
    0
  } else {
    dispute.amount
  })
}

// The ledger leaves a dispute open if it's closed after the report date.
pub fn Invoice.in_open_dispute(self) -> Amount {
  claim result == open_in(@disputes)

  @disputes.sum(dispute => if dispute.closed is none { dispute.amount } else { 0 })
}

pub table CreditKind | title: Str {
  credit_note        | "credit note"
  receipt            | "receipt"
}

// An invoice that a credit names, and the most that it may get. `invoice` is a position in the
// account's invoices.
pub data Target { invoice: Size, limit: Amount }

// `targets` is none if the credit names no invoice. It's empty if the invoices that it names
// aren't in the account, and then the credit stays unapplied.
pub data Credit {
  kind: CreditKind,
  id: Text,
  date: Day,
  amount: Amount,  // less what has gone back
  targets: List<Target>?,
  refunded: Amount = 0,
}

pub data Account { customer: Text, invoices: List<Invoice> = [], credits: List<Credit> = [] }

pub fn Account.amounts(self) -> List<Amount> {
  claim result.size == @invoices.size
  claim every at, invoice in @invoices { result[at] == total_of(invoice.installments) }
  claim result.sum() == @invoices.sum(invoice => total_of(invoice.installments))

  @invoices.map(invoice => Amount(invoice.amount()))
}

// What was invoiced, less what was received or credited.
pub fn Account.balance(self) -> Money {
  claim result == @exact_balance()

  @invoices.sum(invoice => invoice.amount()) - @credits.sum(credit => credit.amount)
}
