// One customer's records, before any money is applied.
import ./money { Amount, Money }
import ./terms { Day, Installment }

part proofs/account

pub data Dispute { opened: Day, closed: Day?, amount: Amount }

pub data Invoice {
  id: Text,
  date: Day,
  installments: List<Installment>,
  disputes: List<Dispute> = [],
} where every at in 1..installments.size { installments[at - 1].due <= installments[at].due }

pub fn Invoice.amount(self) -> Money { @installments.sum(part => part.amount) }

pub fn Invoice.due_by(self, day: Int) -> Money {
  claim result == due_in(@installments, day)

  @installments.sum(part => if part.due <= day { part.amount } else { 0 })
}

// The total of the disputes that weren't settled by the end of `day`. That includes any which were
// raised later, since the customer's reason for holding the money back was there all along.
pub fn Invoice.unsettled_on(self, day: Int) -> Money {
  claim result == unsettled_in(@disputes, day)

  @disputes.sum(dispute => if dispute.closed is some(end) and end <= day {
    0
  } else {
    dispute.amount
  })
}

// The ledger leaves a dispute open if it's closed after the report date.
pub fn Invoice.in_open_dispute(self) -> Amount {
  claim result == open_in(@disputes)

  @disputes.sum(dispute => if dispute.closed is none { dispute.amount } else { 0 })
}

pub table CreditKind | title: Str {
  credit_note        | "credit note"
  receipt            | "receipt"
}

// An invoice that a credit names, and the amount that it gives for it, if any. `invoice` is a
// position in the account's invoices.
pub data Target { invoice: Size, limit: Amount? }

// What a receipt or a credit note is for. A list is a receipt that names several invoices without
// amounts, so that we have to guess how to divide it.
pub type Purpose =
  | on_account              // it names no invoice
  | in_order(List<Target>)  // empty if no name was found, and then it stays unapplied
  | list(List<Size>)        // the positions of the invoices, once each and lowest first
  | gone_back               // it was returned, or refunded in full

// `amount` is less what has gone back.
pub data Credit { kind: CreditKind, id: Text, date: Day, amount: Amount, purpose: Purpose }
  where (kind is :receipt or purpose is not :list(_)) and (amount == 0 or purpose is not :gone_back)

pub fn Credit.listed(self) -> [Size] {
  claim result == listed_in(self)

  if @purpose is :list(listed) { listed } else { [] }
}

pub data Account { customer: Text, invoices: List<Invoice> = [], credits: List<Credit> = [] }

pub fn Account.amounts(self) -> List<Amount> {
  claim result.size == @invoices.size
  claim every at, invoice in @invoices { result[at] == total_of(invoice.installments) }
  claim result.sum() == @invoices.sum(invoice => total_of(invoice.installments))

  @invoices.map(invoice => Amount(invoice.amount()))
}

// The money that names no invoice.
pub fn Account.unnamed_money(self) -> Amount {
  claim result == unnamed_in(@credits)

  @credits.sum(credit => if credit.purpose is :on_account { credit.amount } else { 0 })
}

// What was invoiced, less what was received or credited.
pub fn Account.balance(self) -> Money {
  claim result == @exact_balance()

  @invoices.sum(invoice => invoice.amount()) - @credits.sum(credit => credit.amount)
}
