// Shows that a disputed amount ranks a customer no higher than if it had never been billed.
part of chase

// The part of invoice `at` that one set of books disputes and the other leaves out. It's the
// `amount` that follows the first `paid` of the invoice.
pub data Omission { at: Size, paid: Amount, amount: Amount }

// The accounts are the same, except that `unbilled` lacks that part, and an open dispute that
// covers it.
pub spec fn leaves_out(disputed: Account, unbilled: Account, part: Omission) -> Bool {
  if not (part.at < disputed.invoices.size == unbilled.invoices.size) { return false }
  (whole, smaller) = (disputed.invoices[part.at], unbilled.invoices[part.at])
  dispute = whole.disputes.last() else return false
  disputed.customer == unbilled.customer
    and disputed.credits == unbilled.credits
    and (every at, invoice in disputed.invoices {
      at == part.at or invoice == unbilled.invoices[at]
    })
    and lists.are_due_alike(whole, smaller)
    and whole.disputes == smaller.disputes + [dispute]
    and dispute.closed is none
    and dispute.amount >= part.amount
    and total_of(smaller.installments) == total_of(whole.installments) - part.amount
    and every day: Int {
      due_in(smaller.installments, day)
        == less_part(due_in(whole.installments, day), part.paid, part.amount)
    }
}

// The part is still owed, and is the earliest of what's unpaid. That's what the aged table shows as
// disputed, unless a list passed over it. Then it may be earlier, where the first such list saw it.
// If that list saw less paid than the other named money pays, no note may have reduced the invoice.
pub spec fn is_held_by_the_dispute(part: Omission, account: Account, aged: Aging) -> Bool {
  part.at < aged.remitted.owed.size == account.invoices.size
    and part.amount <= aged.remitted.owed[part.at]
    and if account.amounts() returns amounts and in_order_of_use(account.credits) returns ordered {
      is_passed_over(part, list_inputs(account.invoices, amounts, ordered))
    }
}

spec fn is_passed_over(part: Omission, inputs: ListInputs) -> Bool {
  (at, before) = (part.at, inputs.before)
  if not (at < before.owed.size == inputs.invoices.size) { return false }
  paid = total_of(inputs.invoices[at].installments) - before.owed[at]
  (part.paid == paid or (part.paid < paid and taken_off(before.reductions, at) == 0))
    and every receipt in inputs.receipts {
      not is_listed(receipt, at)
        or part.paid <= paid - paid_after(inputs.received, at, receipt.date)
    }
}

// The disputed amount is in the balance, but isn't chased and adds no slippage. Everyone who would
// be ahead of the customer without it is still ahead.
pub proof fn disputed_ranks_as_never_billed(
  disputed: Account,
  unbilled: Account,
  part: Omission,
  day: Day,
  limits: Limits,
  other: Entry,
) {
  require leaves_out(disputed, unbilled, part)
  claim if assess(disputed, day) returns now
      and assess(unbilled, day) returns without
      and is_held_by_the_dispute(part, disputed, now.aging) {
    now.balance == without.balance + part.amount and has_no_higher_figure(now, without)
  }

  claim if assess(disputed, day) returns now
      and assess(unbilled, day) returns without
      and is_held_by_the_dispute(part, disputed, now.aging) {
    if entry_for(now, limits) returns entry and entry_for(without, limits) returns entry_without {
      not is_ahead(other, entry_without) or is_ahead(other, entry)
    }
  }

  if assess(disputed, day) returns now
      and assess(unbilled, day) returns without
      and is_held_by_the_dispute(part, disputed, now.aging) {
    money_goes_alike(disputed, unbilled, part, day)
    balance_has_the_part(disputed, unbilled, part)
    aging.no_more_is_chased(disputed, now.aging, unbilled, without.aging)
    if History(disputed, now.aging.remitted) returns past
        and History(unbilled, without.aging.remitted) returns past_without {
      histories_differ_by_the_part(disputed, unbilled, part, now.aging, without.aging)
      habits.disputed_part_adds_no_slippage(past, past_without, part.start_in(now.aging), day)
    }

    // No figure is higher, so neither is the priority.
    prove now.slippage <= without.slippage
    no_higher_figure_ranks_no_higher(now, without)
  }
}

spec fn Omission.on(self, at: Int) -> Money {
  if at == @at { @amount } else { 0 }
}

// How much of the invoice comes before the part, once the credit notes are taken off it.
spec fn Omission.start_in(self, aged: Aging) -> Money {
  @paid - taken_off(aged.remitted.reductions, @at)
}

spec fn owes_more(owed: [Amount], without: [Amount], part: Omission) -> Bool {
  part.at < owed.size == without.size
    and every at in 0..owed.size { owed[at] == without[at] + part.on(at) }
}

// One invoice, with its installments in each set of books, on one day.
spec data InvoiceOnDay { at: Int, whole: List<Installment>, smaller: List<Installment>, day: Int }

// The credit notes have taken the same amounts off the invoice, and only from before the part.
spec fn is_billed_alike(
  now: [Reduction],
  without: [Reduction],
  part: Omission,
  view: InvoiceOnDay,
) -> Bool {
  (at, day) = (view.at, view.day)
  taken = taken_off(now, at)
  reduced_by(now, day) == reduced_by(without, day)
    and taken == taken_off(without, at)
    and (at != part.at or taken <= part.paid)
    and total_of(view.smaller) == total_of(view.whole) - part.on(at)
    and billed_by(view.smaller, without, at, day)
      == less_part(billed_by(view.whole, now, at, day), part.paid - taken, part.on(at))
}

// The same money has gone to the same invoices.
spec fn is_in_step(now: Applied, without: Applied, part: Omission, view: InvoiceOnDay) -> Bool {
  owes_more(now.owed, without.owed, part)
    and 0 <= view.at < now.owed.size
    and now.left == without.left
    and now.owed[view.at] + taken_off(now.reductions, view.at) <= total_of(view.whole)
    and is_billed_alike(now.reductions, without.reductions, part, view)
}

// The part is still owed, and no credit note has gone beyond it.
spec fn is_short_of(part: Omission, now: Applied, view: InvoiceOnDay) -> Bool {
  part.at < now.owed.size
    and now.owed[part.at] >= part.amount
    and (view.at != part.at
      or total_of(view.whole) - now.owed[part.at] <= part.paid
      or taken_off(now.reductions, part.at) == 0)
}

proof fn target_keeps_step(
  now: Applied,
  without: Applied,
  credit: Credit,
  target: Target,
  part: Omission,
  view: InvoiceOnDay,
) {
  require is_in_step(now, without, part, view),
    is_short_of(part, after_target(now, credit, target), view)
  claim is_in_step(
    after_target(now, credit, target),
    after_target(without, credit, target),
    part,
    view,
  )
}

proof fn targets_keep_step(
  now: Applied,
  without: Applied,
  credit: Credit,
  targets: [Target],
  part: Omission,
  view: InvoiceOnDay,
) {
  require is_in_step(now, without, part, view),
    is_short_of(part, after_targets(now, credit, targets), view)
  claim is_in_step(
    after_targets(now, credit, targets),
    after_targets(without, credit, targets),
    part,
    view,
  )
  claim received_from(now, credit, targets) == received_from(without, credit, targets)

  last = targets.last() else return
  earlier = targets[..targets.size - 1]
  targets_keep_step(now, without, credit, earlier, part, view)
  target_keeps_step(
    after_targets(now, credit, earlier),
    after_targets(without, credit, earlier),
    credit,
    last,
    part,
    view,
  )
}

proof fn notes_are_never_undone(now: Applied, credit: Credit, targets: [Target], at: Int) {
  claim taken_off(now.reductions, at)
    <= taken_off(after_targets(now, credit, targets).reductions, at)

  if not targets.is_empty() {
    notes_are_never_undone(now, credit, targets[..targets.size - 1], at)
  }
}

proof fn credits_keep_step(
  amounts: [Amount],
  smaller: [Amount],
  credits: [Credit],
  part: Omission,
  view: InvoiceOnDay,
) {
  require is_in_step(after_credits(amounts, []), after_credits(smaller, []), part, view)
  require is_short_of(part, after_credits(amounts, credits), view)
  claim is_in_step(after_credits(amounts, credits), after_credits(smaller, credits), part, view)
  claim received_in(amounts, credits) == received_in(smaller, credits)

  last = credits.last() else return
  earlier = credits[..credits.size - 1]
  now = Applied { ..after_credits(amounts, earlier), left: last.amount }
  without = Applied { ..after_credits(smaller, earlier), left: last.amount }
  notes_are_never_undone(now, last, targets_in(last), part.at)
  credits_keep_step(amounts, smaller, earlier, part, view)
  if last.purpose is :in_order(targets) {
    targets_keep_step(now, without, last, targets, part, view)
  }
}

spec fn view_of(disputed: Account, unbilled: Account, at: Int, day: Int) -> InvoiceOnDay {
  if not (0 <= at < disputed.invoices.size == unbilled.invoices.size) {
    return InvoiceOnDay { at, whole: [], smaller: [], day }
  }

  InvoiceOnDay {
    at,
    whole: disputed.invoices[at].installments,
    smaller: unbilled.invoices[at].installments,
    day,
  }
}

spec fn agrees(
  disputed: Account,
  unbilled: Account,
  part: Omission,
  now: Aging,
  without: Aging,
) -> Bool {
  aging.leaves_no_more_undisputed(disputed, now, unbilled, without)
    and part.at < now.remitted.owed.size
    and part.paid <= total_of(disputed.invoices[part.at].installments) - now.remitted.owed[part.at]
    and every at in 0..disputed.invoices.size {
      every day: Int {
        is_billed_alike(
          now.remitted.reductions,
          without.remitted.reductions,
          part,
          view_of(disputed, unbilled, at, day),
        )
      }
    }
}

proof fn lists_pass_over_the_part(
  disputed: Account,
  unbilled: Account,
  part: Omission,
  a: ListInputs,
  b: ListInputs,
) {
  require leaves_out(disputed, unbilled, part), is_passed_over(part, a)
  require a.invoices == disputed.invoices,
    b.invoices == unbilled.invoices,
    a.is_sound(),
    b.is_sound()
  require a.receipts == b.receipts, a.received == b.received, a.before.left == b.before.left
  require owes_more(a.before.owed, b.before.owed, part), part.amount <= a.outcome().owed[part.at]
  claim lists.disputes_more(a, b)

  lists.payment_in_full_pays_off(a)
}

proof fn money_goes_alike(disputed: Account, unbilled: Account, part: Omission, day: Day) {
  require leaves_out(disputed, unbilled, part)
  claim if aging.age(disputed, day) returns now
      and aging.age(unbilled, day) returns without
      and is_held_by_the_dispute(part, disputed, now) {
    agrees(disputed, unbilled, part, now, without)
  }

  if aging.age(disputed, day) returns now
      and aging.age(unbilled, day) returns _
      and is_held_by_the_dispute(part, disputed, now)
      and disputed.amounts() returns amounts
      and unbilled.amounts() returns smaller
      and in_order_of_use(disputed.credits) returns ordered {
    a = list_inputs(disputed.invoices, amounts, ordered)
    b = list_inputs(unbilled.invoices, smaller, ordered)
    prove owes_more(amounts, smaller, part)
    prove every at in 0..amounts.size {
      every when: Int {
        is_in_step(a.before, b.before, part, view_of(disputed, unbilled, at, when))
      }
    } by {
      credits_keep_step(amounts, smaller, ordered, part, view_of(disputed, unbilled, at, when))
    }

    credits_keep_step(amounts, smaller, ordered, part, view_of(disputed, unbilled, part.at, day))
    lists_pass_over_the_part(disputed, unbilled, part, a, b)
    aging.lists_leave_no_more_undisputed(a, b)
  }
}

proof fn balance_has_the_part(disputed: Account, unbilled: Account, part: Omission) {
  require leaves_out(disputed, unbilled, part)
  claim disputed.exact_balance() == unbilled.exact_balance() + part.amount
}

proof fn histories_differ_by_the_part(
  disputed: Account,
  unbilled: Account,
  part: Omission,
  now: Aging,
  without: Aging,
) {
  require leaves_out(disputed, unbilled, part), agrees(disputed, unbilled, part, now, without)
  claim if History(disputed, now.remitted) returns past
      and History(unbilled, without.remitted) returns past_without {
    (every at in 0..past.bills.size {
      disputes_the_rest(past.bills[at], past_without.bills[at], part.start_in(now))
    })
      and every day: Int {
        history.paid_by(past.payments, day) == history.paid_by(past_without.payments, day)
      }
  }

  if History(disputed, now.remitted) returns past
      and History(unbilled, without.remitted) returns past_without {
    prove every day: Int {
      history.paid_by(past.payments, day) == history.paid_by(past_without.payments, day)
    }

    prove every at in 0..past.bills.size {
      disputes_the_rest(past.bills[at], past_without.bills[at], part.start_in(now))
    } by {
      (bill, other) = (past.bills[at], past_without.bills[at])
      prove is_billed_alike(
        now.remitted.reductions,
        without.remitted.reductions,
        part,
        view_of(disputed, unbilled, at, 0),
      )
      prove every day: Int {
        due_in(other.invoice.installments, day)
          == less_part(due_in(bill.invoice.installments, day), part.start_in(now), part.on(at))
      } by {
        prove is_billed_alike(
          now.remitted.reductions,
          without.remitted.reductions,
          part,
          view_of(disputed, unbilled, at, day),
        )
      }
    }
  }
}
