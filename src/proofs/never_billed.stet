// Shows that a disputed amount ranks a customer no higher than if it had never been billed.
part of chase

// The part of invoice `at` that one set of books disputes and the other leaves out. It's the
// `amount` that follows the first `paid` of the invoice.
pub data Omission { at: Size, paid: Amount, amount: Amount }

// The accounts are the same, except that `unbilled` lacks that part, and an open dispute that
// covers it.
pub spec fn leaves_out(disputed: Account, unbilled: Account, part: Omission) -> Bool {
  if not (part.at < disputed.invoices.size == unbilled.invoices.size) { return false }
  (whole, smaller) = (disputed.invoices[part.at], unbilled.invoices[part.at])
  dispute = whole.disputes.last() else return false
  disputed.customer == unbilled.customer
    and disputed.credits == unbilled.credits
    and (every at, invoice in disputed.invoices {
      at == part.at or invoice == unbilled.invoices[at]
    })
    and lists.are_due_alike(whole, smaller)
    and whole.disputes == smaller.disputes + [dispute]
    and dispute.closed is none
    and dispute.amount >= part.amount
    and total_of(smaller.installments) == total_of(whole.installments) - part.amount
    and every day: Int {
      due_in(smaller.installments, day)
        == less_part(due_in(whole.installments, day), part.paid, part.amount)
    }
}

// The part is still owed, and is the earliest of what's unpaid. That's what the aged table shows as
// disputed, unless a list passed over it. Then it may be earlier, where the first such list saw it.
pub spec fn is_held_by_the_dispute(part: Omission, account: Account, aged: Aging) -> Bool {
  part.at < aged.remitted.owed.size == account.invoices.size
    and part.amount <= aged.remitted.owed[part.at]
    and if account.amounts() returns amounts and in_order_of_use(account.credits) returns ordered {
      is_passed_over(part, list_inputs(account.invoices, amounts, ordered))
    }
}

spec fn is_passed_over(part: Omission, inputs: ListInputs) -> Bool {
  (at, before) = (part.at, inputs.before)
  if not (at < before.owed.size == inputs.invoices.size) { return false }
  paid = total_of(inputs.invoices[at].installments) - before.owed[at]
  part.paid <= paid and every receipt in inputs.receipts {
    not is_listed(receipt, at) or part.paid <= paid - paid_after(inputs.received, at, receipt.date)
  }
}

// No credit note came off the invoice beyond the start of the part. One can only do that if a list
// passed over the part, and receipts dated after the list then paid more than the note, ahead of
// it. Rule 3 can fail there, as NOTES.md shows.
pub spec fn has_no_note_beyond(part: Omission, account: Account, aged: Aging) -> Bool {
  account.invoices.get(part.at) is some(invoice)
    and taken_beyond(part, total_of(invoice.installments), aged.remitted.reductions) == 0
}

spec fn taken_beyond(part: Omission, total: Money, reductions: [Reduction]) -> Money {
  reductions.sum(note => if note.invoice == part.at and total - note.owed_before > part.paid {
    note.amount
  } else {
    0
  })
}

// The disputed amount is in the balance, but isn't chased. Unless a note came off beyond it, it
// adds no slippage, and everyone who would be ahead of the customer without it is still ahead.
pub proof fn disputed_ranks_as_never_billed(
  disputed: Account,
  unbilled: Account,
  part: Omission,
  day: Day,
  limits: Limits,
  other: Entry,
) {
  require leaves_out(disputed, unbilled, part)
  claim if assess(disputed, day) returns now
      and assess(unbilled, day) returns without
      and is_held_by_the_dispute(part, disputed, now.aging) {
    now.balance == without.balance + part.amount
      and now.to_chase <= without.to_chase
      and now.old_debt <= without.old_debt
      and undisputed_balance(now) <= max(undisputed_balance(without), 0)
  }

  claim if assess(disputed, day) returns now
      and assess(unbilled, day) returns without
      and is_held_by_the_dispute(part, disputed, now.aging)
      and has_no_note_beyond(part, disputed, now.aging) {
    has_no_higher_figure(now, without)
  }

  claim if assess(disputed, day) returns now
      and assess(unbilled, day) returns without
      and is_held_by_the_dispute(part, disputed, now.aging)
      and has_no_note_beyond(part, disputed, now.aging) {
    if entry_for(now, limits) returns entry and entry_for(without, limits) returns entry_without {
      not is_ahead(other, entry_without) or is_ahead(other, entry)
    }
  }

  if assess(disputed, day) returns now
      and assess(unbilled, day) returns without
      and is_held_by_the_dispute(part, disputed, now.aging) {
    money_goes_alike(disputed, unbilled, part, day)
    balance_has_the_part(disputed, unbilled, part)
    aging.no_more_is_chased(disputed, now.aging, unbilled, without.aging)
    if not has_no_note_beyond(part, disputed, now.aging) { return }

    if History(disputed, now.aging.remitted) returns past
        and History(unbilled, without.aging.remitted) returns past_without {
      histories_differ_by_the_part(disputed, unbilled, part, now.aging, without.aging)
      habits.disputed_part_adds_no_slippage(
        past,
        past_without,
        part.start_in(disputed, now.aging),
        day,
      )
    }

    // No figure is higher, so neither is the priority.
    prove now.slippage <= without.slippage
    no_higher_figure_ranks_no_higher(now, without)
  }
}

spec fn Omission.on(self, at: Int) -> Money {
  if at == @at { @amount } else { 0 }
}

// How much of an invoice of `total` comes before the part, once the credit notes are taken off it.
// A note that reaches the part leaves it starting where the note did.
spec fn start_after(part: Omission, total: Money, reductions: [Reduction]) -> Money {
  note = reductions.last() else return part.paid
  earlier = reductions[..reductions.size - 1]
  start = start_after(part, total, earlier)
  if note.invoice != part.at or note.amount == 0 { return start }
  max(start - note.amount, total - taken_off(earlier, part.at) - note.owed_before)
}

spec fn Omission.start_in(self, account: Account, aged: Aging) -> Money {
  invoice = account.invoices.get(@at) else return 0
  start_after(self, total_of(invoice.installments), aged.remitted.reductions)
}

spec fn owes_more(owed: [Amount], without: [Amount], part: Omission) -> Bool {
  part.at < owed.size == without.size
    and every at in 0..owed.size { owed[at] == without[at] + part.on(at) }
}

// One invoice, with its installments in each set of books, on one day.
spec data InvoiceOnDay { at: Int, whole: List<Installment>, smaller: List<Installment>, day: Int }

// The credit notes have taken the same amounts off the invoice. Unless one went beyond the part,
// that's all that the schedules still differ by.
spec fn is_billed_alike(
  now: Applied,
  without: Applied,
  part: Omission,
  view: InvoiceOnDay,
) -> Bool {
  (at, day, total) = (view.at, view.day, total_of(view.whole))
  taken = taken_off(now.reductions, at)
  start = start_after(part, total, now.reductions)
  reduced_by(now.reductions, day) == reduced_by(without.reductions, day)
    and taken == taken_off(without.reductions, at)
    and total_of(view.smaller) == total - part.on(at)
    and (at != part.at
      or max(part.paid - taken, 0) <= start <= max(part.paid, total - owed_on(now, at)) - taken)
    and ((at == part.at and taken_beyond(part, total, now.reductions) > 0)
      or billed_by(view.smaller, without.reductions, at, day)
        == less_part(billed_by(view.whole, now.reductions, at, day), start, part.on(at)))
}

// The same money has gone to the same invoices.
spec fn is_in_step(now: Applied, without: Applied, part: Omission, view: InvoiceOnDay) -> Bool {
  owes_more(now.owed, without.owed, part)
    and 0 <= view.at < now.owed.size
    and now.left == without.left
    and now.owed[view.at] + taken_off(now.reductions, view.at) <= total_of(view.whole)
    and is_billed_alike(now, without, part, view)
}

spec fn is_still_owed(part: Omission, now: Applied) -> Bool {
  part.at < now.owed.size and now.owed[part.at] >= part.amount
}

proof fn target_keeps_step(
  now: Applied,
  without: Applied,
  credit: Credit,
  target: Target,
  part: Omission,
  view: InvoiceOnDay,
) {
  require is_in_step(now, without, part, view),
    is_still_owed(part, after_target(now, credit, target))
  claim is_in_step(
    after_target(now, credit, target),
    after_target(without, credit, target),
    part,
    view,
  )
}

proof fn targets_keep_step(
  now: Applied,
  without: Applied,
  credit: Credit,
  targets: [Target],
  part: Omission,
  view: InvoiceOnDay,
) {
  require is_in_step(now, without, part, view),
    is_still_owed(part, after_targets(now, credit, targets))
  claim is_in_step(
    after_targets(now, credit, targets),
    after_targets(without, credit, targets),
    part,
    view,
  )
  claim received_from(now, credit, targets) == received_from(without, credit, targets)

  last = targets.last() else return
  earlier = targets[..targets.size - 1]
  targets_keep_step(now, without, credit, earlier, part, view)
  target_keeps_step(
    after_targets(now, credit, earlier),
    after_targets(without, credit, earlier),
    credit,
    last,
    part,
    view,
  )
}

proof fn credits_keep_step(
  amounts: [Amount],
  smaller: [Amount],
  credits: [Credit],
  part: Omission,
  view: InvoiceOnDay,
) {
  require is_in_step(after_credits(amounts, []), after_credits(smaller, []), part, view)
  require is_still_owed(part, after_credits(amounts, credits))
  claim is_in_step(after_credits(amounts, credits), after_credits(smaller, credits), part, view)
  claim received_in(amounts, credits) == received_in(smaller, credits)

  last = credits.last() else return
  earlier = credits[..credits.size - 1]
  now = Applied { ..after_credits(amounts, earlier), left: last.amount }
  without = Applied { ..after_credits(smaller, earlier), left: last.amount }
  credits_keep_step(amounts, smaller, earlier, part, view)
  if last.purpose is :in_order(targets) {
    targets_keep_step(now, without, last, targets, part, view)
  }
}

spec fn view_of(disputed: Account, unbilled: Account, at: Int, day: Int) -> InvoiceOnDay {
  if not (0 <= at < disputed.invoices.size == unbilled.invoices.size) {
    return InvoiceOnDay { at, whole: [], smaller: [], day }
  }

  InvoiceOnDay {
    at,
    whole: disputed.invoices[at].installments,
    smaller: unbilled.invoices[at].installments,
    day,
  }
}

spec fn agrees(
  disputed: Account,
  unbilled: Account,
  part: Omission,
  now: Aging,
  without: Aging,
) -> Bool {
  aging.leaves_no_more_undisputed(disputed, now, unbilled, without)
    and part.at < now.remitted.owed.size
    and part.paid <= total_of(disputed.invoices[part.at].installments) - now.remitted.owed[part.at]
    and every at in 0..disputed.invoices.size {
      every day: Int {
        is_billed_alike(
          now.remitted.as_applied(),
          without.remitted.as_applied(),
          part,
          view_of(disputed, unbilled, at, day),
        )
      }
    }
}

proof fn lists_pass_over_the_part(
  disputed: Account,
  unbilled: Account,
  part: Omission,
  a: ListInputs,
  b: ListInputs,
) {
  require leaves_out(disputed, unbilled, part), is_passed_over(part, a)
  require a.invoices == disputed.invoices,
    b.invoices == unbilled.invoices,
    a.is_sound(),
    b.is_sound()
  require a.receipts == b.receipts, a.received == b.received, a.before.left == b.before.left
  require owes_more(a.before.owed, b.before.owed, part), part.amount <= a.outcome().owed[part.at]
  claim lists.disputes_more(a, b)

  lists.payment_in_full_pays_off(a)
}

proof fn money_goes_alike(disputed: Account, unbilled: Account, part: Omission, day: Day) {
  require leaves_out(disputed, unbilled, part)
  claim if aging.age(disputed, day) returns now
      and aging.age(unbilled, day) returns without
      and is_held_by_the_dispute(part, disputed, now) {
    agrees(disputed, unbilled, part, now, without)
  }

  if aging.age(disputed, day) returns now
      and aging.age(unbilled, day) returns _
      and is_held_by_the_dispute(part, disputed, now)
      and disputed.amounts() returns amounts
      and unbilled.amounts() returns smaller
      and in_order_of_use(disputed.credits) returns ordered {
    a = list_inputs(disputed.invoices, amounts, ordered)
    b = list_inputs(unbilled.invoices, smaller, ordered)
    prove owes_more(amounts, smaller, part)
    prove every at in 0..amounts.size {
      every when: Int {
        is_in_step(a.before, b.before, part, view_of(disputed, unbilled, at, when))
      }
    } by {
      credits_keep_step(amounts, smaller, ordered, part, view_of(disputed, unbilled, at, when))
    }

    credits_keep_step(amounts, smaller, ordered, part, view_of(disputed, unbilled, part.at, day))
    lists_pass_over_the_part(disputed, unbilled, part, a, b)
    aging.lists_leave_no_more_undisputed(a, b)
  }
}

proof fn balance_has_the_part(disputed: Account, unbilled: Account, part: Omission) {
  require leaves_out(disputed, unbilled, part)
  claim disputed.exact_balance() == unbilled.exact_balance() + part.amount
}

proof fn histories_differ_by_the_part(
  disputed: Account,
  unbilled: Account,
  part: Omission,
  now: Aging,
  without: Aging,
) {
  require leaves_out(disputed, unbilled, part), agrees(disputed, unbilled, part, now, without)
  require has_no_note_beyond(part, disputed, now)
  claim if History(disputed, now.remitted) returns past
      and History(unbilled, without.remitted) returns past_without {
    (every at in 0..past.bills.size {
      disputes_the_rest(past.bills[at], past_without.bills[at], part.start_in(disputed, now))
    })
      and every day: Int {
        history.paid_by(past.payments, day) == history.paid_by(past_without.payments, day)
      }
  }

  if History(disputed, now.remitted) returns past
      and History(unbilled, without.remitted) returns past_without {
    prove every day: Int {
      history.paid_by(past.payments, day) == history.paid_by(past_without.payments, day)
    }

    prove every at in 0..past.bills.size {
      disputes_the_rest(past.bills[at], past_without.bills[at], part.start_in(disputed, now))
    } by {
      (bill, other) = (past.bills[at], past_without.bills[at])
      prove is_billed_alike(
        now.remitted.as_applied(),
        without.remitted.as_applied(),
        part,
        view_of(disputed, unbilled, at, 0),
      )
      prove every day: Int {
        due_in(other.invoice.installments, day) == less_part(
          due_in(bill.invoice.installments, day),
          part.start_in(disputed, now),
          part.on(at),
        )
      } by {
        prove is_billed_alike(
          now.remitted.as_applied(),
          without.remitted.as_applied(),
          part,
          view_of(disputed, unbilled, at, day),
        )
      }
    }
  }
}
