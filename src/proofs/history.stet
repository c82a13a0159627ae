// What's proved of the history that slippage is measured on.
part of history

pub spec fn paid_by(payments: [Payment], day: Int) -> Money {
  payments.sum(payment => if payment.date <= day { payment.amount } else { 0 })
}

pub spec fn credited_by(credits: [Credit], day: Int) -> Money {
  credits.sum(credit => if credit.date <= day { credit.amount } else { 0 })
}

// The bills are the same, except that disputes may hold more of each.
pub spec fn disputes_more(before: [Bill], after: [Bill]) -> Bool {
  before.size == after.size and every at in 0..before.size {
    before[at].received == after[at].received
      and before[at].invoice.installments == after[at].invoice.installments
      and every day: Int {
        unsettled_in(before[at].invoice.disputes, day)
          <= unsettled_in(after[at].invoice.disputes, day)
      }
  }
}

// A dispute doesn't change what was billed or what was paid.
pub proof fn disputes_carry_over(
  before: Account,
  after: Account,
  reductions: [Reduction],
  unpaid: [Amount],
) {
  require unpaid.size == before.invoices.size
  require adds_disputes(before.invoices, after.invoices), before.credits == after.credits
  claim if History(before, reductions, unpaid) returns was
      and History(after, reductions, unpaid) returns now {
    disputes_more(was.bills, now.bills) and was.payments == now.payments
  }

  prove every day: Int {
    every at in 0..before.invoices.size {
      unsettled_in(before.invoices[at].disputes, day)
        <= unsettled_in(after.invoices[at].disputes, day)
    }
  }
}

// If no receipt names an invoice, and the credit notes that do leave none of it owed, then none of
// it ever falls due.
pub proof fn cancelled_is_never_due(account: Account, amounts: [Amount], at: Size) {
  require at < amounts.size == account.invoices.size
  require amounts[at] == total_of(account.invoices[at].installments)
  require not account.credits.any(credit => remittance.is_receipt_for(credit, at))
  claim if remittance.apply_named(account) returns remitted and remitted.owed[at] == 0 {
    if History(account, remitted.reductions, remitted.owed) returns past {
      every day: Int { due_in(past.bills[at].invoice.installments, day) == 0 }
    }
  }
}
