// The terms that the claims about an account use. Their arithmetic is exact.
part of account

pub spec fn Account.exact_balance(self) -> Money {
  @invoices.sum(invoice => invoice.installments.sum(part => part.amount))
    - @credits.sum(credit => credit.amount)
}

pub spec fn Account.has_nothing_after(self, day: Day) -> Bool {
  (every invoice in @invoices { invoice.has_nothing_after(day) })
    and every credit in @credits { credit.date <= day }
}

pub spec fn Invoice.has_nothing_after(self, day: Day) -> Bool {
  @date <= day
    and every dispute in @disputes { dispute.opened <= day and (dispute.closed else day) <= day }
}

pub spec fn is_list(credit: Credit) -> Bool { credit.purpose is :list(_) }

pub spec fn listed_in(credit: Credit) -> [Size] {
  if credit.purpose is :list(listed) { listed } else { [] }
}

pub spec fn is_listed(credit: Credit, invoice: Int) -> Bool {
  listed_in(credit).any(at => at == invoice)
}

pub spec fn targets_in(credit: Credit) -> [Target] {
  if credit.purpose is :in_order(targets) { targets } else { [] }
}

pub spec fn names(credit: Credit, invoice: Int) -> Bool {
  targets_in(credit).any(target => target.invoice == invoice) or is_listed(credit, invoice)
}

pub spec fn is_receipt_for(credit: Credit, invoice: Int) -> Bool {
  credit.kind is :receipt and names(credit, invoice)
}

pub spec fn unnamed_in(credits: [Credit]) -> Money {
  credits.sum(credit => if credit.purpose is :on_account { credit.amount } else { 0 })
}

pub spec fn Account.has_unique_credits(self) -> Bool { are_unique(@credits) }

pub spec fn are_unique(credits: [Credit]) -> Bool {
  every later in 0..credits.size {
    every earlier in 0..later {
      credits[earlier].kind != credits[later].kind or credits[earlier].id != credits[later].id
    }
  }
}

pub spec fn total_of(parts: [Installment]) -> Money { parts.sum(part => part.amount) }

pub spec fn is_part_of(owed: [Amount], invoices: [Invoice]) -> Bool {
  owed.size == invoices.size
    and every at, invoice in invoices { owed[at] <= total_of(invoice.installments) }
}

pub spec fn due_in(parts: [Installment], day: Int) -> Money {
  parts.sum(part => if part.due <= day { part.amount } else { 0 })
}

pub spec fn unsettled_in(disputes: [Dispute], day: Int) -> Money {
  disputes.sum(dispute => if dispute.closed is some(end) and end <= day {
    0
  } else {
    dispute.amount
  })
}

pub spec fn open_in(disputes: [Dispute]) -> Money {
  disputes.sum(dispute => if dispute.closed is none { dispute.amount } else { 0 })
}

// The invoices are the same, and each still has the disputes that it had. It may have more.
pub spec fn adds_disputes(before: [Invoice], after: [Invoice]) -> Bool {
  before.size == after.size and every at in 0..before.size {
    after[at] == Invoice { ..before[at], disputes: after[at].disputes }
      and before[at].disputes.is_prefix_of(after[at].disputes)
  }
}

// Disputes that are added count on any day for at least as much as those of them that are open.
pub proof fn open_disputes_are_unsettled(before: [Dispute], after: [Dispute]) {
  require before.is_prefix_of(after)
  claim open_in(before) <= open_in(after)
  claim every day: Int {
    0 <= unsettled_in(before, day) - open_in(before) <= unsettled_in(after, day) - open_in(after)
  }
}
