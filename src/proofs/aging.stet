// What's proved of a customer's bands and of the amount to chase.
part of aging

spec fn owed_in(debts: [Debt]) -> Money { debts.sum(debt => debt.undisputed + debt.disputed) }

spec fn Debt.exactly_in_band(self, band: Band, day: Day) -> Money {
  if band_of(day - @due) == band { @undisputed + @disputed } else { 0 }
}

proof fn each_debt_is_in_one_band(debts: [Debt], day: Day) {
  claim owed_in(debts)
    == debts.sum(debt => debt.exactly_in_band(:current, day))
      + debts.sum(debt => debt.exactly_in_band(:up_to_30, day))
      + debts.sum(debt => debt.exactly_in_band(:up_to_60, day))
      + debts.sum(debt => debt.exactly_in_band(:up_to_90, day))
      + debts.sum(debt => debt.exactly_in_band(:over_90, day))
}

// The bands, less unapplied credit, equal the balance.
pub proof fn bands_reconcile(account: Account, day: Day) {
  claim if age(account, day) returns aging {
    aging.in_band(:current)
        + aging.in_band(:up_to_30)
        + aging.in_band(:up_to_60)
        + aging.in_band(:up_to_90)
        + aging.in_band(:over_90)
        - aging.unapplied()
      == account.balance()
  }

  if age(account, day) returns aging {
    // The debts reconcile.
    prove owed_in(aging.debts) - aging.leftovers.sum(left => left.amount) - aging.on_account
      == account.exact_balance()

    // The bands only divide them up.
    each_debt_is_in_one_band(aging.debts, day)
  }
}

pub spec fn chase_in(aging: Aging) -> Money {
  max(
    overdue_in(aging.debts, aging.day)
      - aging.leftovers.sum(left => left.amount)
      - aging.on_account,
    0,
  )
}

proof fn overdue_falls(before: [Invoice], after: [Invoice], owed: [Amount], day: Int, count: Int) {
  require adds_disputes(before, after)
  claim overdue_on(after, owed, day, day, count) <= overdue_on(before, owed, day, day, count)

  account.more_disputes_hold_more(before, after, day)
  if count > 0 { overdue_falls(before, after, owed, day, count - 1) }
}

pub proof fn disputes_never_add_to_chase(before: Account, after: Account, day: Day) {
  require adds_disputes(before.invoices, after.invoices), before.credits == after.credits
  claim if age(before, day) returns was and age(after, day) returns now {
    chase_in(now) <= chase_in(was)
  }

  // Nor do they change where the named money went, which slippage relies on.
  claim if age(before, day) returns was and age(after, day) returns now {
    now.reductions == was.reductions and now.unpaid == was.unpaid
  }

  if before.amounts() returns x and after.amounts() returns y { prove x == y }
  if age(before, day) returns was {
    overdue_falls(before.invoices, after.invoices, was.unpaid, day, before.invoices.size)
  }
}

// Nobody is chased for more than they owe outside disputes, or for anything that isn't late.
pub proof fn chasing_is_fair(account: Account, day: Day) {
  claim if age(account, day) returns aging {
    aging.to_chase() <= max(account.balance() - aging.disputed(), 0)
  }

  claim if age(account, day) returns aging {
    aging.to_chase() <= max(account.balance() - aging.in_band(:current), 0)
  }
}
