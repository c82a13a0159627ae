// Shows that a disputed amount ranks a customer no higher than if it had never been billed.
part of chase

// The part of invoice `at` that one set of books disputes and the other leaves out. It's the
// `amount` that follows the first `paid` of the invoice.
pub data Omission { at: Size, paid: Amount, amount: Amount }

// The accounts are the same, except that `unbilled` lacks that part, and an open dispute that
// covers it.
pub spec fn leaves_out(disputed: Account, unbilled: Account, part: Omission) -> Bool {
  if not (part.at < disputed.invoices.size == unbilled.invoices.size) { return false }
  (whole, smaller) = (disputed.invoices[part.at], unbilled.invoices[part.at])
  dispute = whole.disputes.last() else return false
  disputed.customer == unbilled.customer
    and disputed.credits == unbilled.credits
    and (every at, invoice in disputed.invoices {
      at == part.at or invoice == unbilled.invoices[at]
    })
    and whole.disputes == smaller.disputes + [dispute]
    and dispute.closed is none
    and dispute.amount >= part.amount
    and total_of(smaller.installments) == total_of(whole.installments) - part.amount
    and every day: Int {
      due_in(smaller.installments, day)
        == less_part(due_in(whole.installments, day), part.paid, part.amount)
    }
}

// The part is the earliest of what's unpaid, which is what the aged table shows as disputed.
pub spec fn is_first_unpaid(part: Omission, account: Account, aged: Aging) -> Bool {
  part.at < aged.unpaid.size == account.invoices.size
    and part.paid == total_of(account.invoices[part.at].installments) - aged.unpaid[part.at]
    and part.amount <= aged.unpaid[part.at]
}

// The disputed amount is in the balance, but isn't chased and adds no slippage. Everyone who would
// be ahead of the customer without it is still ahead.
pub proof fn disputed_ranks_as_never_billed(
  disputed: Account,
  unbilled: Account,
  part: Omission,
  day: Day,
  limits: Limits,
  other: Entry,
) {
  require leaves_out(disputed, unbilled, part)
  claim if assess(disputed, day) returns now
      and assess(unbilled, day) returns without
      and is_first_unpaid(part, disputed, now.aging) {
    now.balance == without.balance + part.amount and is_no_worse(now, without)
  }

  claim if assess(disputed, day) returns now
      and assess(unbilled, day) returns without
      and is_first_unpaid(part, disputed, now.aging) {
    if entry_for(now, limits) returns entry and entry_for(without, limits) returns entry_without {
      not is_ahead(other, entry_without) or is_ahead(other, entry)
    }
  }

  if assess(disputed, day) returns now
      and assess(unbilled, day) returns without
      and is_first_unpaid(part, disputed, now.aging) {
    money_goes_the_same_way(disputed, unbilled, part, day)
    balance_has_the_part(disputed, unbilled, part)
    no_more_is_chased(disputed, unbilled, part, now.aging, without.aging)
    if History(disputed, now.aging.reductions, now.aging.unpaid) returns past
        and History(unbilled, without.aging.reductions, without.aging.unpaid) returns past_without {
      histories_differ_by_the_part(disputed, unbilled, part, now.aging, without.aging)
      habits.disputes_never_add_slippage(past, past_without, day)
    }

    // No figure is higher, so neither is the priority.
    prove now.slippage <= without.slippage
    no_worse_ranks_no_higher(now, without)
  }
}

spec fn Omission.on(self, at: Int) -> Money {
  if at == @at { @amount } else { 0 }
}

spec fn owes_more(owed: [Amount], without: [Amount], part: Omission) -> Bool {
  part.at < owed.size == without.size
    and every at in 0..owed.size { owed[at] == without[at] + part.on(at) }
}

// One invoice, with its installments in each set of books, on one day.
spec data View { at: Int, whole: List<Installment>, smaller: List<Installment>, day: Int }

// The same money has gone to the same invoices, and has only reached what comes before the part.
spec fn is_in_step(now: Applied, without: Applied, part: Omission, view: View) -> Bool {
  (at, day) = (view.at, view.day)
  if not (owes_more(now.owed, without.owed, part) and 0 <= at < now.owed.size) { return false }
  taken = taken_off(now.reductions, at)
  now.left == without.left
    and reduced_by(now.reductions, day) == reduced_by(without.reductions, day)
    and taken == taken_off(without.reductions, at)
    and now.owed[at] + taken <= total_of(view.whole)
    and total_of(view.smaller) == total_of(view.whole) - part.on(at)
    and billed_by(view.smaller, without.reductions, at, day)
      == less_part(billed_by(view.whole, now.reductions, at, day), part.paid - taken, part.on(at))
}

// Money has yet to reach the part.
spec fn is_short_of(part: Omission, now: Applied, view: View) -> Bool {
  part.at < now.owed.size
    and now.owed[part.at] >= part.amount
    and (view.at != part.at or total_of(view.whole) - now.owed[part.at] <= part.paid)
}

proof fn target_keeps_step(
  now: Applied,
  without: Applied,
  credit: Credit,
  target: Target,
  part: Omission,
  view: View,
) {
  require is_in_step(now, without, part, view),
    is_short_of(part, after_target(now, credit, target), view)
  claim is_in_step(
    after_target(now, credit, target),
    after_target(without, credit, target),
    part,
    view,
  )
}

proof fn targets_keep_step(
  now: Applied,
  without: Applied,
  credit: Credit,
  targets: [Target],
  part: Omission,
  view: View,
) {
  require is_in_step(now, without, part, view),
    is_short_of(part, after_targets(now, credit, targets), view)
  claim is_in_step(
    after_targets(now, credit, targets),
    after_targets(without, credit, targets),
    part,
    view,
  )

  last = targets.last() else return
  earlier = targets[..targets.size - 1]
  targets_keep_step(now, without, credit, earlier, part, view)
  target_keeps_step(
    after_targets(now, credit, earlier),
    after_targets(without, credit, earlier),
    credit,
    last,
    part,
    view,
  )
}

proof fn credits_keep_step(
  amounts: [Amount],
  smaller: [Amount],
  credits: [Credit],
  part: Omission,
  view: View,
) {
  require is_in_step(after_credits(amounts, []), after_credits(smaller, []), part, view)
  require is_short_of(part, after_credits(amounts, credits), view)
  claim is_in_step(after_credits(amounts, credits), after_credits(smaller, credits), part, view)

  last = credits.last() else return
  earlier = credits[..credits.size - 1]
  credits_keep_step(amounts, smaller, earlier, part, view)
  if last.targets is some(targets) {
    now = Applied { ..after_credits(amounts, earlier), left: last.amount }
    without = Applied { ..after_credits(smaller, earlier), left: last.amount }
    targets_keep_step(now, without, last, targets, part, view)
  }
}

spec fn agrees_on(
  disputed: Account,
  unbilled: Account,
  part: Omission,
  now: Aging,
  without: Aging,
  at: Int,
  day: Int,
) -> Bool {
  0 <= at < disputed.invoices.size == unbilled.invoices.size
    and is_in_step(
      Applied {
        owed: now.unpaid,
        reductions: now.reductions,
        left: now.leftovers.sum(left => left.amount),
      },
      Applied {
        owed: without.unpaid,
        reductions: without.reductions,
        left: without.leftovers.sum(left => left.amount),
      },
      part,
      View {
        at,
        whole: disputed.invoices[at].installments,
        smaller: unbilled.invoices[at].installments,
        day,
      },
    )
}

spec fn agrees(
  disputed: Account,
  unbilled: Account,
  part: Omission,
  now: Aging,
  without: Aging,
) -> Bool {
  every at in 0..disputed.invoices.size {
    every day: Int { agrees_on(disputed, unbilled, part, now, without, at, day) }
  }
}

proof fn money_goes_the_same_way(disputed: Account, unbilled: Account, part: Omission, day: Day) {
  require leaves_out(disputed, unbilled, part)
  claim if aging.age(disputed, day) returns now
      and aging.age(unbilled, day) returns without
      and is_first_unpaid(part, disputed, now) {
    agrees(disputed, unbilled, part, now, without)
      and agrees_on(disputed, unbilled, part, now, without, part.at, day)
  }

  if aging.age(disputed, day) returns now
      and aging.age(unbilled, day) returns without
      and is_first_unpaid(part, disputed, now)
      and disputed.amounts() returns amounts
      and unbilled.amounts() returns smaller
      and in_order_of_use(disputed.credits) returns ordered {
    prove owes_more(amounts, smaller, part)
    prove every at in 0..amounts.size {
      every when: Int { agrees_on(disputed, unbilled, part, now, without, at, when) }
    } by {
      view = View {
        at,
        whole: disputed.invoices[at].installments,
        smaller: unbilled.invoices[at].installments,
        day: when,
      }

      credits_keep_step(amounts, smaller, ordered, part, view)
    }
  }
}

proof fn balance_has_the_part(disputed: Account, unbilled: Account, part: Omission) {
  require leaves_out(disputed, unbilled, part)
  claim disputed.exact_balance() == unbilled.exact_balance() + part.amount
}

proof fn no_more_is_overdue(
  disputed: Account,
  unbilled: Account,
  part: Omission,
  owed: [Amount],
  without: [Amount],
  day: Day,
  cutoff: Int,
  count: Int,
) {
  require leaves_out(disputed, unbilled, part),
    owes_more(owed, without, part),
    count <= owed.size == disputed.invoices.size
  require part.paid == total_of(disputed.invoices[part.at].installments) - owed[part.at]
  claim overdue_on(disputed.invoices, owed, day, cutoff, count)
    <= overdue_on(unbilled.invoices, without, day, cutoff, count)

  if count <= 0 { return }
  no_more_is_overdue(disputed, unbilled, part, owed, without, day, cutoff, count - 1)
}

proof fn no_more_is_chased(
  disputed: Account,
  unbilled: Account,
  part: Omission,
  now: Aging,
  without: Aging,
) {
  require leaves_out(disputed, unbilled, part), is_first_unpaid(part, disputed, now)
  require now.day == without.day,
    agrees_on(disputed, unbilled, part, now, without, part.at, now.day)
  require aging.is_settled(now, disputed.invoices, unnamed_in(disputed.credits))
  require aging.is_settled(without, unbilled.invoices, unnamed_in(disputed.credits))
  claim aging.chase_in(now) <= aging.chase_in(without)
  claim aging.old_debt_in(now) <= aging.old_debt_in(without)
  claim aging.undisputed_in(now) <= aging.undisputed_in(without)

  (day, count) = (now.day, disputed.invoices.size)
  no_more_is_overdue(disputed, unbilled, part, now.unpaid, without.unpaid, day, day, count)
  no_more_is_overdue(disputed, unbilled, part, now.unpaid, without.unpaid, day, day - 90, count)
  no_more_is_overdue(
    disputed, unbilled, part, now.unpaid, without.unpaid, day, aging.never_due, count,
  )
}

proof fn histories_differ_by_the_part(
  disputed: Account,
  unbilled: Account,
  part: Omission,
  now: Aging,
  without: Aging,
) {
  require leaves_out(disputed, unbilled, part),
    is_first_unpaid(part, disputed, now),
    without.unpaid.size == now.unpaid.size
  require agrees(disputed, unbilled, part, now, without)
  claim if History(disputed, now.reductions, now.unpaid) returns past
      and History(unbilled, without.reductions, without.unpaid) returns past_without {
    (every at in 0..past.bills.size { disputes_the_rest(past.bills[at], past_without.bills[at]) })
      and every day: Int {
        history.paid_by(past.payments, day) == history.paid_by(past_without.payments, day)
      }
  }

  if History(disputed, now.reductions, now.unpaid) returns past
      and History(unbilled, without.reductions, without.unpaid) returns past_without {
    prove every day: Int {
      history.paid_by(past.payments, day) == history.paid_by(past_without.payments, day)
    } by {
      prove agrees_on(disputed, unbilled, part, now, without, part.at, day)
    }

    prove every at in 0..past.bills.size {
      disputes_the_rest(past.bills[at], past_without.bills[at])
    } by {
      (bill, other) = (past.bills[at], past_without.bills[at])
      prove agrees_on(disputed, unbilled, part, now, without, at, 0)
      prove every day: Int {
        due_in(other.invoice.installments, day)
          == less_part(due_in(bill.invoice.installments, day), bill.received, part.on(at))
      } by {
        prove agrees_on(disputed, unbilled, part, now, without, at, day)
      }
    }
  }
}
