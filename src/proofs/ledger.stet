// The terms that the claims about closing a draft use.
part of ledger

spec fn listed_under<T>(lists: Map<Text, List<T>>, customer: Str) -> [T] {
  if lists.get(customer) is some(items) { items } else { [] }
}

spec fn invoices_in(accounts: Map<Text, Account>, customer: Str) -> [Invoice] {
  if accounts.get(customer) is some(account) { account.invoices } else { [] }
}

spec fn credits_in(accounts: Map<Text, Account>, customer: Str) -> [Credit] {
  if accounts.get(customer) is some(account) { account.credits } else { [] }
}

spec fn Ledger.invoices_of(self, customer: Str) -> [Invoice] { invoices_in(@accounts, customer) }

spec fn Ledger.credits_of(self, customer: Str) -> [Credit] { credits_in(@accounts, customer) }

// The customer's refunds from receipts that were returned.
spec fn owed_by(
  customer: Str,
  refunds: [Refund],
  records: Map<CreditKey, CreditRecord>,
) -> [Refund] {
  refunds.filter(refund => {
    refund.source.customer == customer
      and records.get(refund.source) is some(record)
      and record.is_returned
  })
}

// `after` is `before`, followed by a debt for each refund.
spec fn adds_debts(before: [Invoice], after: [Invoice], refunds: [Refund]) -> Bool {
  after.size == before.size + refunds.size
    and before.is_prefix_of(after)
    and every at, refund in refunds { is_debt_for(after[before.size + at], refund) }
}

// There's one credit for each of the customer's records.
spec fn has_credits(
  customer: Text,
  credits: [Credit],
  records: Map<CreditKey, CreditRecord>,
  invoices: [Invoice],
) -> Bool {
  are_unique(credits)
    and (every credit in credits {
      records.get(CreditKey { kind: credit.kind, customer, id: credit.id }) is some(record)
        and counts_as(record, credit, invoices)
    })
    and every key, _ in records {
      key.customer != customer
        or any credit in credits { credit.kind == key.kind and credit.id == key.id }
    }
}
