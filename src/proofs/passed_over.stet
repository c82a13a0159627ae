// Shows that passing over a dispute never leaves more owed outside disputes, or less unapplied.
part of lists

pub spec fn ListInputs.is_sound(self) -> Bool {
  is_part_of(@before.owed, @invoices) and @invoices.size <= Size.max_items()
}

// Payment in full.

spec fn is_paid_down(now: Divided, list: ListedInvoices, turn: Turn) -> Bool {
  at = list.positions.get(turn.entry) else return true
  if not (list.has(at) and at < now.owed.size) { return true }
  now.owed[at]
    <= max(list.held[at], 0)
      + unpaid_and_due_after(list.invoices[at], list.paid_later[at], turn.due)
}

// An installment gets money only once all those ahead of it are paid, and the same goes for leaving
// any unapplied.
proof fn money_goes_in_turn(start: Divided, list: ListedInvoices, turns: [Turn]) {
  require start.left >= 0

  spec end = after_turns(start, list, turns)
  claim end.left >= 0
  claim end.left == 0 or every turn in turns { is_paid_down(end, list, turn) }
  claim total_on(list.positions, end.owed) - end.left
    <= total_on(list.positions, start.owed) - start.left

  last = turns.last() else return
  earlier = turns[..turns.size - 1]
  money_goes_in_turn(start, list, earlier)
  so_far = after_turns(start, list, earlier)
  at = list.positions.get(last.entry) else return
  if at < end.owed.size { total_falls(list.positions, so_far.owed, end.owed, at) }
}

proof fn total_falls(listed: [Size], before: [Amount], after: [Amount], at: Size) {
  require owes_no_more(before, after)
  claim total_on(listed, after) <= total_on(listed, before)
  claim if listed.has(at) and at < before.size {
    total_on(listed, after) <= total_on(listed, before) - (before[at] - after[at])
      and after[at] <= total_on(listed, after)
  }

  claim total_on(listed, after) >= 0

  if not listed.is_empty() { total_falls(listed[..listed.size - 1], before, after, at) }
}

proof fn last_installment_has_a_turn(invoices: [Invoice], listed: [Size], at: Size) {
  require listed.has(at), at < invoices.size, listed.size <= Size.largest()
  require total_of(invoices[at].installments) > 0

  spec parts = invoices[at].installments
  claim any turn in turns_in(invoices, listed) {
    listed.get(turn.entry) == at and due_in(parts, turn.due) == total_of(parts)
  }

  end = listed.size - 1
  if listed[end] == at {
    turn = turns_of(invoices[at], end)[parts.size - 1]
    prove every part in parts { part.due <= turn.due }
  } else {
    last_installment_has_a_turn(invoices, listed[..end], at)
  }
}

// Money stays unapplied only if the listed invoices owe nothing but what's passed over.
pub proof fn nothing_is_kept_back(start: Divided, list: ListedInvoices, at: Size) {
  require start.left >= 0, list.positions.has(at), list.has(at), list.paid_later[at] >= 0
  require is_part_of(start.owed, list.invoices), list.positions.size <= Size.largest()

  spec end = after_turns(start, list, list.turns())
  claim end.left == 0 or end.owed[at] <= max(list.held[at], 0)

  money_goes_in_turn(start, list, list.turns())
  if total_of(list.invoices[at].installments) > 0 {
    last_installment_has_a_turn(list.invoices, list.positions, at)
  }
}

proof fn is_paid_off_by(inputs: ListInputs, count: Int, at: Size) {
  require inputs.is_sound(), 0 <= count <= inputs.receipts.size, at < inputs.invoices.size
  require is_paid_in_full(inputs.receipts[..count], inputs.before.owed, at)
  decreases count
  claim after_receipts(inputs, count).owed[at] == 0

  if is_paid_in_full(inputs.receipts[..count - 1], inputs.before.owed, at) {
    is_paid_off_by(inputs, count - 1, at)
    return
  }

  receipt = inputs.receipts[count - 1]
  list = inputs.invoices_for(receipt)
  start = Divided { ..after_receipts(inputs, count - 1), left: receipt.amount }
  total_falls(list.positions, inputs.before.owed, start.owed, at)
  money_goes_in_turn(start, list, list.turns())
  nothing_is_kept_back(start, list, at)
}

// If a receipt covers all that its invoices owed, they're paid off, disputed or not.
pub proof fn payment_in_full_pays_off(inputs: ListInputs) {
  require inputs.is_sound()
  claim every at, owed in inputs.outcome().owed {
    owed == 0 or not is_paid_in_full(inputs.receipts, inputs.before.owed, at)
  } by {
    if is_paid_in_full(inputs.receipts, inputs.before.owed, at) {
      is_paid_off_by(inputs, inputs.receipts.size, at)
    }
  }
}

// Two sets of books, of which the first has more in dispute.

// Their installments take the same turns, though the amounts may differ.
pub spec fn are_due_alike(a: Invoice, b: Invoice) -> Bool {
  a.id == b.id
    and a.date == b.date
    and a.installments.size == b.installments.size
    and every at, part in a.installments { part.due == b.installments[at].due }
}

// Wherever a receipt asks for less of `a` than of `b`, there's nothing that it could pay on either.
pub spec fn asks_alike(a: Invoice, b: Invoice, later: Money, owed_on_b: Money) -> Bool {
  every due: Int {
    unpaid_and_due_after(a, later, due) == unpaid_and_due_after(b, later, due)
      or owed_on_b <= unpaid_and_due_after(b, later, due) <= unpaid_and_due_after(a, later, due)
  }
}

// Whatever more is owed in `a` is in a dispute that `b` lacks, and that the receipts pass over.
pub spec fn disputes_more(a: ListInputs, b: ListInputs) -> Bool {
  a.is_sound()
    and b.is_sound()
    and a.invoices.size == b.invoices.size
    and a.receipts == b.receipts
    and a.received == b.received
    and a.before.left == b.before.left
    and every at in 0..a.invoices.size {
      extra = a.before.owed[at] - b.before.owed[at]
      are_due_alike(a.invoices[at], b.invoices[at])
        and 0 <= extra <= open_in(a.invoices[at].disputes) - open_in(b.invoices[at].disputes)
        and (extra == 0 or not is_paid_in_full(a.receipts, a.before.owed, at))
        and every receipt in a.receipts {
          not is_listed(receipt, at)
            or asks_alike(
              a.invoices[at],
              b.invoices[at],
              paid_after(a.received, at, receipt.date),
              b.before.owed[at],
            )
        }
    }
}

// No invoice owes more in `a` beyond what's passed over, and no less money is left.
spec fn leaves_no_more_unheld(a: Divided, held: [Money], b: Divided, held_in_b: [Money]) -> Bool {
  a.left >= b.left
    and a.owed.size == b.owed.size == held.size == held_in_b.size
    and every at in 0..held.size {
      held[at] >= 0
        and held_in_b[at] >= 0
        and a.owed[at] - held[at] <= max(b.owed[at] - held_in_b[at], 0)
    }
}

proof fn turns_are_alike(a: [Invoice], b: [Invoice], listed: [Size]) {
  require a.size == b.size, every at in 0..a.size { are_due_alike(a[at], b[at]) }
  claim turns_in(a, listed) == turns_in(b, listed)

  last = listed.last() else return
  turns_are_alike(a, b, listed[..listed.size - 1])
  if last < a.size {
    prove turns_of(a[last], listed.size - 1) == turns_of(b[last], listed.size - 1)
  }
}

proof fn turns_leave_no_more_unheld(
  a: Divided,
  list: ListedInvoices,
  b: Divided,
  other: ListedInvoices,
  turns: [Turn],
) {
  require leaves_no_more_unheld(a, list.held, b, other.held),
    list.positions == other.positions,
    list.paid_later == other.paid_later
  require list.invoices.size == other.invoices.size == list.paid_later.size == a.owed.size
  require every at in list.positions {
    at >= a.owed.size
      or asks_alike(list.invoices[at], other.invoices[at], list.paid_later[at], b.owed[at])
  }

  claim leaves_no_more_unheld(
    after_turns(a, list, turns),
    list.held,
    after_turns(b, other, turns),
    other.held,
  )

  last = turns.last() else return
  turns_leave_no_more_unheld(a, list, b, other, turns[..turns.size - 1])
  at = list.positions.get(last.entry) else return
  if at >= a.owed.size { return }

  // The turn pays both invoices down to the same amount, or pays neither.
  more = unpaid_and_due_after(list.invoices[at], list.paid_later[at], last.due)
  less = unpaid_and_due_after(other.invoices[at], list.paid_later[at], last.due)
  prove more == less or b.owed[at] <= less <= more
}

spec fn ListInputs.held(self) -> [Money] { held_in(@invoices, @before.owed, @receipts) }

proof fn receipts_leave_no_more_unheld(a: ListInputs, b: ListInputs, count: Int) {
  require disputes_more(a, b), 0 <= count <= a.receipts.size
  decreases count
  claim leaves_no_more_unheld(
    after_receipts(a, count),
    a.held(),
    after_receipts(b, count),
    b.held(),
  )

  if count == 0 {
    prove every at in 0..a.invoices.size {
      0 <= b.held()[at] <= a.held()[at] - (a.before.owed[at] - b.before.owed[at])
    }

    return
  }

  receipts_leave_no_more_unheld(a, b, count - 1)
  receipt = a.receipts[count - 1]
  (list, other) = (a.invoices_for(receipt), b.invoices_for(receipt))
  turns_are_alike(a.invoices, b.invoices, list.positions)
  turns_leave_no_more_unheld(
    Divided { ..after_receipts(a, count - 1), left: receipt.amount },
    list,
    Divided { ..after_receipts(b, count - 1), left: receipt.amount },
    other,
    list.turns(),
  )
}

pub proof fn disputes_leave_no_more_owed(a: ListInputs, b: ListInputs) {
  require disputes_more(a, b)

  spec now = a.outcome()
  spec other = b.outcome()
  claim now.left >= other.left
  claim every at in 0..a.invoices.size {
    now.owed[at] - open_in(a.invoices[at].disputes)
      <= max(other.owed[at] - open_in(b.invoices[at].disputes), 0)
  }

  receipts_leave_no_more_unheld(a, b, a.receipts.size)

  // Where a dispute wasn't passed over, nothing is owed at all.
  payment_in_full_pays_off(a)
  payment_in_full_pays_off(b)
}
