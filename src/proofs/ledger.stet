// The terms that the claims about returns and refunds use.
part of ledger

spec fn Ledger.balance_of(self, customer: Str) -> Money {
  if @accounts.get(customer) is some(account) { account.exact_balance() } else { 0 }
}

// The ledger's claims say that this finds every credit, and only the one with that number.
spec fn Ledger.credit_called(self, kind: CreditKind, customer: Text, id: Text) -> Credit? {
  @credits_of(customer).get(try @credit_positions.get((kind, customer, id)))
}

spec fn Ledger.is_returned(self, kind: CreditKind, customer: Text, id: Text) -> Bool {
  kind is :receipt and @returns.has((customer, id))
}

// The credit's whole amount, less its refunds so far.
spec fn Ledger.refundable(self, customer: Text, credit: Credit) -> Money {
  if not @is_returned(credit.kind, customer, credit.id) { return credit.amount }
  @returns[(customer, credit.id)].amount - credit.refunded
}

// A credit keeps its date and its list, unless nothing is left of it.
spec fn is_refunded(was: Credit, now: Credit, amount: Money, is_returned: Bool) -> Bool {
  now.date == was.date
    and now.refunded == was.refunded + amount
    and if is_returned {
      now.amount == was.amount and now.targets == was.targets
    } else if amount == was.amount {
      now.is_nothing()
    } else {
      now.amount == was.amount - amount and now.targets == was.targets
    }
}

spec fn is_debt_for(invoice: Invoice, refund: Refund) -> Bool {
  invoice.id == "refund " + refund.id
    and invoice.date == refund.date
    and invoice.installments == [Installment { due: refund.date, amount: refund.amount }]
    and invoice.disputes.is_empty()
}

// Every credit but that one is just as it was.
spec fn Ledger.keeps_other_credits(
  self,
  before: Ledger,
  kind: CreditKind,
  customer: Text,
  id: Text,
) -> Bool {
  every other: Text {
    (was, now) = (before.credits_of(other), @credits_of(other))
    was.size == now.size and every at, credit in was {
      now[at] == credit or (other == customer and credit.kind == kind and credit.id == id)
    }
  }
}

// No amount has changed, and a credit that named no invoice still names none.
spec fn Ledger.differs_only_in_targets(self, before: Ledger) -> Bool {
  every customer: Text {
    (was, now) = (before.credits_of(customer), @credits_of(customer))
    @invoices_of(customer) == before.invoices_of(customer)
      and was.size == now.size
      and every at, credit in was {
        now[at] == Credit { ..credit, targets: now[at].targets }
          and (now[at].targets is none) == (credit.targets is none)
      }
  }
}
