// Shows that adding a dispute never raises a customer's place on the chase list.
part of chase

// Whatever the limits, and whatever disputes are added to an account, its balance stays the same,
// everyone who was ahead of it on the chase list stays ahead, and if it wasn't on the list it stays
// off.
pub proof fn disputes_never_raise_a_place(
  before: Account,
  after: Account,
  day: Day,
  limits: Limits,
  other: Entry,
) {
  require before.customer == after.customer, before.credits == after.credits
  require adds_disputes(before.invoices, after.invoices)
  claim if assess(before, day) returns was and assess(after, day) returns now {
    now.balance == was.balance and has_no_higher_figure(now, was)
  }

  claim if assess(before, day) returns was and assess(after, day) returns now {
    if entry_for(was, limits) returns old_entry and entry_for(now, limits) returns new_entry {
      not is_ahead(other, old_entry) or is_ahead(other, new_entry)
    }
  }

  aging.disputes_never_add_to_chase(before, after, day)
  if aging.age(before, day) returns aged and aging.age(after, day) returns disputed {
    disputes_carry_over(before, after, aged.remitted, disputed.remitted)
    if History(before, aged.remitted) returns was
        and History(after, disputed.remitted) returns now {
      habits.disputes_never_add_slippage(now, was, day)
    }
  }

  if assess(before, day) returns was and assess(after, day) returns now {
    no_higher_figure_ranks_no_higher(now, was)
  }
}

// A dispute doesn't change what was billed or what was paid. It may move a list's money from one
// invoice to another, but never takes more from one than it holds of it.
proof fn disputes_carry_over(before: Account, after: Account, was_left: Remitted, left: Remitted) {
  require adds_disputes(before.invoices, after.invoices), before.credits == after.credits
  require left.reductions == was_left.reductions
  require aging.owes_no_more_undisputed(after.invoices, left.owed, before.invoices, was_left.owed)
  claim if History(before, was_left) returns was and History(after, left) returns now {
    was.payments == now.payments
      and every at, bill in now.bills { habits.is_more_disputed(bill, was.bills[at]) }
  }

  prove every day: Int {
    every at in 0..before.invoices.size {
      unsettled_in(before.invoices[at].disputes, day)
        <= unsettled_in(after.invoices[at].disputes, day)
    }
  }
}
