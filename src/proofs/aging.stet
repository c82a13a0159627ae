// What's proved of a customer's bands and of the amount to chase.
part of aging

spec fn owed_in(debts: [Debt]) -> Money { debts.sum(debt => debt.undisputed + debt.disputed) }

spec fn Debt.exactly_in_band(self, band: Band, day: Day) -> Money {
  if band_of(day - @due) == band { @undisputed + @disputed } else { 0 }
}

proof fn each_debt_is_in_one_band(aging: Aging) {
  claim owed_in(aging.debts)
    == aging.exact_band(:current)
      + aging.exact_band(:up_to_30)
      + aging.exact_band(:up_to_60)
      + aging.exact_band(:up_to_90)
      + aging.exact_band(:over_90)
}

// The bands, less unapplied credit, equal the balance.
pub proof fn bands_reconcile(account: Account, day: Day) {
  claim if age(account, day) returns aging {
    aging.in_band(:current)
        + aging.in_band(:up_to_30)
        + aging.in_band(:up_to_60)
        + aging.in_band(:up_to_90)
        + aging.in_band(:over_90)
        - aging.unapplied()
      == account.balance()
  }

  if age(account, day) returns aging {
    // The debts reconcile.
    prove owed_in(aging.debts) - aging.exact_unapplied() == account.exact_balance()

    // The bands only divide them up.
    each_debt_is_in_one_band(aging)
  }
}

pub spec fn chase_in(aging: Aging) -> Money {
  max(overdue_in(aging.debts, aging.day) - aging.remitted.left_over() - aging.on_account, 0)
}

pub spec fn old_debt_in(aging: Aging) -> Money {
  max(overdue_in(aging.debts, aging.day - 90) - aging.exact_unapplied(), 0)
}

// What's owed and not disputed, whether it's due or not, less unapplied credit.
pub spec fn undisputed_in(aging: Aging) -> Money {
  max(overdue_in(aging.debts, never_due) - aging.exact_unapplied(), 0)
}

// No invoice owes more outside its disputes than in the other books, whichever disputes count.
pub spec fn owes_no_more_undisputed(
  invoices: [Invoice],
  owed: [Amount],
  others: [Invoice],
  other_owed: [Amount],
) -> Bool {
  invoices.size == owed.size == others.size == other_owed.size and every at in 0..invoices.size {
    every day: Int {
      owed[at] - unsettled_in(invoices[at].disputes, day)
        <= max(other_owed[at] - unsettled_in(others[at].disputes, day), 0)
    }
  }
}

// No less of each invoice is still to fall due than in the other books, on any day.
pub spec fn falls_due_no_sooner(invoices: [Invoice], others: [Invoice]) -> Bool {
  invoices.size == others.size and every at in 0..invoices.size {
    every day: Int {
      total_of(invoices[at].installments) - due_in(invoices[at].installments, day)
        >= total_of(others[at].installments) - due_in(others[at].installments, day)
    }
  }
}

// The named money has left no more owed outside disputes in `now` than in `was`, and no less over.
pub spec fn leaves_no_more_undisputed(
  account: Account,
  now: Aging,
  other: Account,
  was: Aging,
) -> Bool {
  owes_no_more_undisputed(account.invoices, now.remitted.owed, other.invoices, was.remitted.owed)
    and now.remitted.left_over() >= was.remitted.left_over()
}

proof fn overdue_falls(
  invoices: [Invoice],
  owed: [Amount],
  others: [Invoice],
  other_owed: [Amount],
  day: Int,
  cutoff: Int,
  count: Int,
) {
  require owes_no_more_undisputed(invoices, owed, others, other_owed),
    falls_due_no_sooner(invoices, others)
  require is_part_of(owed, invoices), is_part_of(other_owed, others)
  claim overdue_on(invoices, owed, day, cutoff, count)
    <= overdue_on(others, other_owed, day, cutoff, count)

  if count > 0 {
    overdue_falls(invoices, owed, others, other_owed, day, cutoff, count - 1)
  }
}

pub proof fn no_more_is_chased(account: Account, now: Aging, other: Account, was: Aging) {
  require leaves_no_more_undisputed(account, now, other, was),
    falls_due_no_sooner(account.invoices, other.invoices)
  require is_part_of(now.remitted.owed, account.invoices),
    is_part_of(was.remitted.owed, other.invoices),
    now.day == was.day
  require is_settled(now, account.invoices, unnamed_in(account.credits))
  require is_settled(was, other.invoices, unnamed_in(account.credits))
  claim chase_in(now) <= chase_in(was)
  claim old_debt_in(now) <= old_debt_in(was)
  claim undisputed_in(now) <= undisputed_in(was)

  (invoices, others, day) = (account.invoices, other.invoices, now.day)
  overdue_falls(invoices, now.remitted.owed, others, was.remitted.owed, day, day, invoices.size)
  overdue_falls(
    invoices,
    now.remitted.owed,
    others,
    was.remitted.owed,
    day,
    day - 90,
    invoices.size,
  )
  overdue_falls(
    invoices, now.remitted.owed, others, was.remitted.owed, day, never_due, invoices.size,
  )
}

// The disputes of `b` are the first of those of `a`, on each invoice.
pub proof fn lists_leave_no_more_undisputed(a: ListInputs, b: ListInputs) {
  require lists.disputes_more(a, b)
  require every at in 0..a.invoices.size {
    b.invoices[at].disputes.is_prefix_of(a.invoices[at].disputes)
  }

  claim owes_no_more_undisputed(a.invoices, a.outcome().owed, b.invoices, b.outcome().owed)
  claim a.outcome().left >= b.outcome().left

  lists.disputes_leave_no_more_owed(a, b)
  prove every at in 0..a.invoices.size {
    every day: Int {
      a.outcome().owed[at] - unsettled_in(a.invoices[at].disputes, day)
        <= max(b.outcome().owed[at] - unsettled_in(b.invoices[at].disputes, day), 0)
    }
  }
}

pub proof fn disputes_never_add_to_chase(before: Account, after: Account, day: Day) {
  require adds_disputes(before.invoices, after.invoices), before.credits == after.credits
  claim if age(before, day) returns was and age(after, day) returns now {
    chase_in(now) <= chase_in(was)
      and old_debt_in(now) <= old_debt_in(was)
      and undisputed_in(now) <= undisputed_in(was)
  }

  // Nor do they move a credit note, or leave more owed outside disputes, which slippage relies on.
  claim if age(before, day) returns was and age(after, day) returns now {
    now.remitted.reductions == was.remitted.reductions
      and leaves_no_more_undisputed(after, now, before, was)
  }

  if age(before, day) returns was
      and age(after, day) returns now
      and before.amounts() returns amounts
      and after.amounts() returns same
      and in_order_of_use(before.credits) returns ordered {
    prove amounts == same
    a = list_inputs(after.invoices, amounts, ordered)
    b = list_inputs(before.invoices, amounts, ordered)
    prove every at in 0..amounts.size {
      open_in(before.invoices[at].disputes) <= open_in(after.invoices[at].disputes)
    } by {
      open_disputes_are_unsettled(before.invoices[at].disputes, after.invoices[at].disputes)
    }

    lists_leave_no_more_undisputed(a, b)
    no_more_is_chased(after, now, before, was)
  }
}

// Nobody is chased for more than they owe outside disputes, or for anything that isn't late.
pub proof fn chasing_is_fair(account: Account, day: Day) {
  claim if age(account, day) returns aging {
    aging.to_chase() <= max(account.balance() - aging.disputed(), 0)
  }

  claim if age(account, day) returns aging {
    aging.to_chase() <= max(account.balance() - aging.in_band(:current), 0)
  }
}

pub spec fn Aging.exact_band(self, band: Band) -> Money {
  opaque
  @debts.sum(debt => debt.exactly_in_band(band, @day))
}

pub spec fn Aging.exact_unapplied(self) -> Money { @remitted.left_over() + @on_account }

pub spec fn Aging.exact_disputed(self) -> Money { @debts.sum(debt => debt.disputed) }

// What's owed that's more than so many days late.
spec fn later_than(debts: [Debt], day: Day, days: Int) -> Money {
  overdue_in(debts, day - days) + disputed_in(debts, day - days)
}

// The edges of the bands, as their headings give them.
pub proof fn bands_have_their_edges(debts: [Debt], day: Day) {
  claim debts.sum(debt => debt.exactly_in_band(:current, day))
    == overdue_in(debts, never_due) + disputed_in(debts, never_due) - later_than(debts, day, 0)
  claim debts.sum(debt => debt.exactly_in_band(:up_to_30, day))
    == later_than(debts, day, 0) - later_than(debts, day, 30)
  claim debts.sum(debt => debt.exactly_in_band(:up_to_60, day))
    == later_than(debts, day, 30) - later_than(debts, day, 60)
  claim debts.sum(debt => debt.exactly_in_band(:up_to_90, day))
    == later_than(debts, day, 60) - later_than(debts, day, 90)
  claim debts.sum(debt => debt.exactly_in_band(:over_90, day)) == later_than(debts, day, 90)

  if not debts.is_empty() { bands_have_their_edges(debts[..debts.size - 1], day) }
}

pub spec fn has_same_figures(a: Aging, b: Aging, band: Band) -> Bool {
  a.exact_band(band) == b.exact_band(band)
    and a.exact_unapplied() == b.exact_unapplied()
    and a.exact_disputed() == b.exact_disputed()
    and chase_in(a) == chase_in(b)
    and old_debt_in(a) == old_debt_in(b)
}

pub proof fn totals_fix_the_figures(a: Aging, b: Aging, band: Band) {
  require a.day == b.day, a.exact_unapplied() == b.exact_unapplied()
  require every cutoff: Int { overdue_in(a.debts, cutoff) == overdue_in(b.debts, cutoff) }
  require every cutoff: Int { disputed_in(a.debts, cutoff) == disputed_in(b.debts, cutoff) }
  claim has_same_figures(a, b, band)

  bands_have_their_edges(a.debts, a.day)
  bands_have_their_edges(b.debts, b.day)
  prove a.exact_disputed() == disputed_in(a.debts, never_due)
  prove b.exact_disputed() == disputed_in(b.debts, never_due)
  prove a.exact_band(band) == b.exact_band(band) by { cases band }
}
