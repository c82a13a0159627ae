// What's proved of a customer's bands and of the amount to chase.
part of aging

spec fn owed_in(debts: [Debt]) -> Money { debts.sum(debt => debt.undisputed + debt.disputed) }

spec fn Debt.exactly_in_band(self, band: Band, day: Day) -> Money {
  if band_of(day - @due) == band { @undisputed + @disputed } else { 0 }
}

proof fn each_debt_is_in_one_band(aging: Aging) {
  claim owed_in(aging.debts)
    == aging.exact_band(:current)
      + aging.exact_band(:up_to_30)
      + aging.exact_band(:up_to_60)
      + aging.exact_band(:up_to_90)
      + aging.exact_band(:over_90)
}

// The bands, less unapplied credit, equal the balance.
pub proof fn bands_reconcile(account: Account, day: Day) {
  claim if age(account, day) returns aging {
    aging.in_band(:current)
        + aging.in_band(:up_to_30)
        + aging.in_band(:up_to_60)
        + aging.in_band(:up_to_90)
        + aging.in_band(:over_90)
        - aging.unapplied()
      == account.balance()
  }

  if age(account, day) returns aging {
    // The debts reconcile.
    prove owed_in(aging.debts) - aging.exact_unapplied() == account.exact_balance()

    // The bands only divide them up.
    each_debt_is_in_one_band(aging)
  }
}

pub spec fn chase_in(aging: Aging) -> Money {
  max(
    overdue_in(aging.debts, aging.day)
      - aging.leftovers.sum(left => left.amount)
      - aging.on_account,
    0,
  )
}

pub spec fn old_debt_in(aging: Aging) -> Money {
  max(overdue_in(aging.debts, aging.day - 90) - aging.exact_unapplied(), 0)
}

// What's owed and not disputed, whether it's due or not, less unapplied credit.
pub spec fn undisputed_in(aging: Aging) -> Money {
  max(overdue_in(aging.debts, never_due) - aging.exact_unapplied(), 0)
}

proof fn overdue_falls(
  before: [Invoice],
  after: [Invoice],
  owed: [Amount],
  day: Int,
  cutoff: Int,
  count: Int,
) {
  require adds_disputes(before, after)
  claim overdue_on(after, owed, day, cutoff, count) <= overdue_on(before, owed, day, cutoff, count)

  if count > 0 { overdue_falls(before, after, owed, day, cutoff, count - 1) }
}

pub proof fn disputes_never_add_to_chase(before: Account, after: Account, day: Day) {
  require adds_disputes(before.invoices, after.invoices), before.credits == after.credits
  claim if age(before, day) returns was and age(after, day) returns now {
    chase_in(now) <= chase_in(was)
      and old_debt_in(now) <= old_debt_in(was)
      and undisputed_in(now) <= undisputed_in(was)
  }

  // Nor do they change where the named money went, which slippage relies on.
  claim if age(before, day) returns was and age(after, day) returns now {
    now.reductions == was.reductions and now.unpaid == was.unpaid
  }

  if before.amounts() returns x and after.amounts() returns y { prove x == y }
  if age(before, day) returns was {
    overdue_falls(before.invoices, after.invoices, was.unpaid, day, day, before.invoices.size)
    overdue_falls(before.invoices, after.invoices, was.unpaid, day, day - 90, before.invoices.size)
    overdue_falls(before.invoices, after.invoices, was.unpaid, day, never_due, before.invoices.size)
  }
}

// Nobody is chased for more than they owe outside disputes, or for anything that isn't late.
pub proof fn chasing_is_fair(account: Account, day: Day) {
  claim if age(account, day) returns aging {
    aging.to_chase() <= max(account.balance() - aging.disputed(), 0)
  }

  claim if age(account, day) returns aging {
    aging.to_chase() <= max(account.balance() - aging.in_band(:current), 0)
  }
}

pub spec fn Aging.exact_band(self, band: Band) -> Money {
  opaque
  @debts.sum(debt => debt.exactly_in_band(band, @day))
}

pub spec fn Aging.exact_unapplied(self) -> Money {
  @leftovers.sum(left => left.amount) + @on_account
}

pub spec fn Aging.exact_disputed(self) -> Money { @debts.sum(debt => debt.disputed) }

// What's owed that's more than so many days late.
spec fn later_than(debts: [Debt], day: Day, days: Int) -> Money {
  overdue_in(debts, day - days) + disputed_in(debts, day - days)
}

// The edges of the bands, as their headings give them.
pub proof fn bands_have_their_edges(debts: [Debt], day: Day) {
  claim debts.sum(debt => debt.exactly_in_band(:current, day))
    == overdue_in(debts, never_due) + disputed_in(debts, never_due) - later_than(debts, day, 0)
  claim debts.sum(debt => debt.exactly_in_band(:up_to_30, day))
    == later_than(debts, day, 0) - later_than(debts, day, 30)
  claim debts.sum(debt => debt.exactly_in_band(:up_to_60, day))
    == later_than(debts, day, 30) - later_than(debts, day, 60)
  claim debts.sum(debt => debt.exactly_in_band(:up_to_90, day))
    == later_than(debts, day, 60) - later_than(debts, day, 90)
  claim debts.sum(debt => debt.exactly_in_band(:over_90, day)) == later_than(debts, day, 90)

  if not debts.is_empty() { bands_have_their_edges(debts[..debts.size - 1], day) }
}

pub spec fn has_same_figures(a: Aging, b: Aging, band: Band) -> Bool {
  a.exact_band(band) == b.exact_band(band)
    and a.exact_unapplied() == b.exact_unapplied()
    and a.exact_disputed() == b.exact_disputed()
    and chase_in(a) == chase_in(b)
    and old_debt_in(a) == old_debt_in(b)
}

pub proof fn totals_fix_the_figures(a: Aging, b: Aging, band: Band) {
  require a.day == b.day, a.exact_unapplied() == b.exact_unapplied()
  require every cutoff: Int { overdue_in(a.debts, cutoff) == overdue_in(b.debts, cutoff) }
  require every cutoff: Int { disputed_in(a.debts, cutoff) == disputed_in(b.debts, cutoff) }
  claim has_same_figures(a, b, band)

  bands_have_their_edges(a.debts, a.day)
  bands_have_their_edges(b.debts, b.day)
  prove a.exact_disputed() == disputed_in(a.debts, never_due)
  prove b.exact_disputed() == disputed_in(b.debts, never_due)
  prove a.exact_band(band) == b.exact_band(band) by { cases band }
}
