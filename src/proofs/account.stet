// The terms that the claims about an account use. Their arithmetic is exact.
part of account

pub spec fn Account.exact_balance(self) -> Money {
  @invoices.sum(invoice => invoice.installments.sum(part => part.amount))
    - @credits.sum(credit => credit.amount)
}

pub spec fn Account.has_nothing_after(self, day: Day) -> Bool {
  (every invoice in @invoices { invoice.has_nothing_after(day) })
    and every credit in @credits { credit.date <= day }
}

pub spec fn Invoice.has_nothing_after(self, day: Day) -> Bool {
  @date <= day
    and every dispute in @disputes { dispute.opened <= day and (dispute.closed else day) <= day }
}

// What's left of a receipt or a note that has all gone back.
pub spec fn Credit.is_nothing(self) -> Bool { @amount == 0 and @targets is none }

pub spec fn Account.has_unique_credits(self) -> Bool { are_unique(@credits) }

pub spec fn are_unique(credits: [Credit]) -> Bool {
  every later in 0..credits.size {
    every earlier in 0..later {
      credits[earlier].kind != credits[later].kind or credits[earlier].id != credits[later].id
    }
  }
}

pub spec fn total_of(parts: [Installment]) -> Money { parts.sum(part => part.amount) }

pub spec fn due_in(parts: [Installment], day: Int) -> Money {
  parts.sum(part => if part.due <= day { part.amount } else { 0 })
}

pub spec fn unsettled_in(disputes: [Dispute], day: Int) -> Money {
  disputes.sum(dispute => if dispute.closed is some(end) and end <= day {
    0
  } else {
    dispute.amount
  })
}

pub spec fn open_in(disputes: [Dispute]) -> Money {
  disputes.sum(dispute => if dispute.closed is none { dispute.amount } else { 0 })
}

// The invoices are the same, and each still has the disputes that it had. It may have more.
pub spec fn adds_disputes(before: [Invoice], after: [Invoice]) -> Bool {
  before.size == after.size and every at in 0..before.size {
    after[at] == Invoice { ..before[at], disputes: after[at].disputes }
      and before[at].disputes.is_prefix_of(after[at].disputes)
  }
}

pub proof fn more_disputes_hold_more(before: [Invoice], after: [Invoice], day: Int) {
  require adds_disputes(before, after)
  claim every at in 0..before.size {
    unsettled_in(before[at].disputes, day) <= unsettled_in(after[at].disputes, day)
  }
}

// Disputes that are added count on any day for at least as much as those of them that are open.
pub proof fn open_disputes_are_unsettled(before: [Dispute], after: [Dispute]) {
  require before.is_prefix_of(after)
  claim open_in(before) <= open_in(after)
  claim every day: Int {
    0 <= unsettled_in(before, day) - open_in(before) <= unsettled_in(after, day) - open_in(after)
  }
}
