// One customer's records, before any money is applied.
import ./money { Amount, Money }
import ./terms { Day, Installment }

// The installments are earliest first.
pub data Invoice { id: Text, date: Day, installments: List<Installment> }

pub fn Invoice.amount(self) -> Money { @installments.sum(part => part.amount) }

pub table CreditKind | title: Str {
  credit_note        | "credit note"
  receipt            | "receipt"
}

// An invoice that a credit names, and the most that it may get. `invoice` is a position in the
// account's invoices.
pub data Target { invoice: Size, limit: Amount }

// `targets` is none if the credit names no invoice. It's empty if the invoices that it names
// aren't in the account, and then the credit stays unapplied.
pub data Credit { kind: CreditKind, id: Text, date: Day, amount: Amount, targets: List<Target>? }

pub data Account { customer: Text, invoices: List<Invoice> = [], credits: List<Credit> = [] }

// What was invoiced, less what was received or credited.
pub fn Account.balance(self) -> Money {
  @invoices.sum(invoice => invoice.amount()) - @credits.sum(credit => credit.amount)
}

pub spec fn Account.has_nothing_after(self, day: Day) -> Bool {
  (every invoice in @invoices { invoice.date <= day })
    and every credit in @credits { credit.date <= day }
}
