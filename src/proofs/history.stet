// What's proved of the history that slippage is measured on.
part of history

// A dispute doesn't change what was billed or what was paid.
pub proof fn disputes_carry_over(before: Account, after: Account, reductions: [Reduction]) {
  require adds_disputes(before.invoices, after.invoices), before.credits == after.credits
  claim if History(before, reductions) returns was and History(after, reductions) returns now {
    adds_disputes(was.invoices, now.invoices) and was.payments == now.payments
  }
}

// If no receipt names an invoice, and the credit notes that do leave none of it owed, then none of
// it ever falls due.
pub proof fn cancelled_is_never_due(account: Account, amounts: [Amount], at: Size) {
  require at < amounts.size == account.invoices.size
  require amounts[at] == total_of(account.invoices[at].installments)
  require not account.credits.any(credit => remittance.is_receipt_for(credit, at))
  claim if remittance.apply_named(amounts, account.credits) returns remitted
      and remitted.owed[at] == 0 {
    if History(account, remitted.reductions) returns past {
      every day: Int { due_in(past.invoices[at].installments, day) == 0 }
    }
  }
}
