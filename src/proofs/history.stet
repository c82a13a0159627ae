// What's proved of the history that slippage is measured on.
part of history

pub spec fn paid_by(payments: [Payment], day: Int) -> Money {
  payments.sum(payment => if payment.date <= day { payment.amount } else { 0 })
}

pub spec fn credited_by(credits: [Credit], day: Int) -> Money {
  credits.sum(credit => if credit.date <= day { credit.amount } else { 0 })
}

// A dispute doesn't change what was billed or what was paid. It may move a list's money from one
// invoice to another, but never takes more from one than it holds of it.
pub proof fn disputes_carry_over(
  before: Account,
  after: Account,
  was_left: Remitted,
  left: Remitted,
) {
  require adds_disputes(before.invoices, after.invoices), before.credits == after.credits
  require left.reductions == was_left.reductions
  require aging.owes_no_more_undisputed(after.invoices, left.owed, before.invoices, was_left.owed)
  claim if History(before, was_left) returns was and History(after, left) returns now {
    was.payments == now.payments
      and every at, bill in now.bills { habits.disputes_the_rest(bill, was.bills[at], 0) }
  }

  prove every day: Int {
    every at in 0..before.invoices.size {
      unsettled_in(before.invoices[at].disputes, day)
        <= unsettled_in(after.invoices[at].disputes, day)
    }
  }
}

// If no receipt names an invoice, and the credit notes that do leave none of it owed, then none of
// it ever falls due.
pub proof fn cancelled_is_never_due(account: Account, at: Size) {
  require at < account.invoices.size
  require not account.credits.any(credit => is_receipt_for(credit, at))
  claim if remittance.apply_named(account) returns remitted and remitted.owed[at] == 0 {
    if History(account, remitted) returns past {
      every day: Int { due_in(past.bills[at].invoice.installments, day) == 0 }
    }
  }
}
