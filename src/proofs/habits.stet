// Shows that no dispute adds to a customer's slippage. The spec functions restate the measure in
// exact arithmetic, and the lemmas follow a dispute's effect up through them.
part of habits

// Any day that a period can reach.
pub type Near = Int where -10_000_000 <= it <= 10_000_000

spec fn net_due(invoice: Invoice, last: Int, day: Int, disputes: Disputes) -> Money {
  excused = if disputes is :excused { unsettled_in(invoice.disputes, day) } else { 0 }
  max(due_in(invoice.installments, last) - excused, 0)
}

spec fn share_in(bill: Bill, first: Int, last: Int, day: Int, disputes: Disputes) -> Money {
  excused = if disputes is :excused { unsettled_in(bill.invoice.disputes, day) } else { 0 }
  earlier = due_in(bill.invoice.installments, first - 1)
  max(
    due_in(bill.invoice.installments, last) - max(earlier, min(bill.received, earlier) + excused),
    0,
  )
}

spec fn period_in(bills: [Bill], first: Int, last: Int, day: Int, disputes: Disputes) -> Money {
  bills.sum(bill => share_in(bill, first, last, day, disputes))
}

spec fn all_due(bills: [Bill], last: Int, day: Int, disputes: Disputes) -> Money {
  bills.sum(bill => net_due(bill.invoice, last, day, disputes))
}

spec fn behind_in(history: History, start: Int, day: Int, disputes: Disputes) -> Money {
  last = min(day, start + period_days - 1)
  (due, paid) = (all_due(history.bills, last, day, disputes), paid_by(history.payments, day))
  max(min(due - paid, period_in(history.bills, start, last, day, disputes)), 0)
}

spec fn cent_days_in(history: History, start: Int, end: Int, disputes: Disputes) -> Int {
  decreases end - start
  claim result >= 0

  if end <= start { return 0 }
  cent_days_in(history, start, end - 1, disputes)
    + behind_in(history, start, end - 1, disputes).units
}

spec fn weight_in(bills: [Bill], start: Int, disputes: Disputes) -> Int {
  period_in(bills, start, start + period_days - 1, start, disputes).units
}

spec fn late_by_in(bills: [Bill], start: Int, days: Int) -> Int {
  decreases days
  claim result >= 0

  if days <= 0 { return 0 }
  late_by_in(bills, start, days - 1)
    + period_in(bills, start, start + period_days - days, start, :counted).units
}

// The average lateness of the period before the one that ends at `day`.
spec fn usual_days_in(history: History, day: Int) -> Int {
  start = day - 2 * period_days
  cents = weight_in(history.bills, start, :excused)
  if cents == 0 { 0 } else { cent_days_in(history, start, day, :counted) / cents }
}

// The recent cent-days, beyond those of paying as late as usual.
spec fn excess_in(history: History, day: Int) -> Int {
  start = day - period_days
  usual = late_by_in(history.bills, start, min(usual_days_in(history, day), period_days))
  max(cent_days_in(history, start, day, :excused) - usual, 0)
}

pub spec fn slippage_in(history: History, day: Int) -> Int {
  cents = weight_in(history.bills, day - period_days, :counted)
  if cents == 0 or weight_in(history.bills, day - 2 * period_days, :excused) == 0 { return 0 }
  excess_in(history, day) / cents
}

// With disputes excused, no more fell due on `bills` than on `others`, and with them counted, no
// less.
pub spec fn is_eased(bills: [Bill], others: [Bill], first: Int, last: Int, day: Int) -> Bool {
  period_in(bills, first, last, day, :excused) <= period_in(others, first, last, day, :excused)
    and period_in(bills, first, last, day, :counted)
      >= period_in(others, first, last, day, :counted)
    and all_due(bills, last, day, :excused) <= all_due(others, last, day, :excused)
    and all_due(bills, last, day, :counted) >= all_due(others, last, day, :counted)
}

pub spec fn are_paid_alike(history: History, other: History) -> Bool {
  every day: Int {
    paid_by(history.payments, day) == paid_by(other.payments, day)
  }
}

pub spec fn is_no_slower(history: History, other: History) -> Bool {
  are_paid_alike(history, other) and every first: Near {
    every last: Near {
      every day: Near { is_eased(history.bills, other.bills, first, last, day) }
    }
  }
}

proof fn cent_days_are_eased(history: History, other: History, start: Near, end: Near) {
  require is_no_slower(history, other), start <= end
  decreases end - start
  claim cent_days_in(history, start, end, :excused) <= cent_days_in(other, start, end, :excused)
  claim cent_days_in(history, start, end, :counted) >= cent_days_in(other, start, end, :counted)

  if end <= start { return }
  cent_days_are_eased(history, other, start, end - 1)
  prove is_eased(history.bills, other.bills, start, min(end, start + period_days) - 1, end - 1)
}

proof fn later_habit_allows_more(
  history: History,
  other: History,
  day: Day,
  days: Int,
  fewer: Int,
) {
  require is_no_slower(history, other), fewer <= days <= period_days
  decreases days

  spec start = day - period_days
  claim late_by_in(history.bills, start, days) >= late_by_in(other.bills, start, fewer)

  if days <= 0 { return }
  later_habit_allows_more(history, other, day, days - 1, min(fewer, days - 1))
}

proof fn nothing_due_is_never_late(history: History, start: Int, end: Int) {
  require weight_in(history.bills, start, :counted) == 0, end <= start + period_days
  decreases end - start
  claim cent_days_in(history, start, end, :excused) == 0

  if end <= start { return }
  nothing_due_is_never_late(history, start, end - 1)
}

proof fn quotient_falls(top: Int, bottom: Int, lower_top: Int, higher_bottom: Int) {
  require 0 <= lower_top <= top, 0 < bottom <= higher_bottom
  claim lower_top / higher_bottom <= top / bottom
}

pub proof fn no_slower_slips_no_more(history: History, other: History, day: Day) {
  require is_no_slower(history, other)
  claim slippage_in(history, day) <= slippage_in(other, day)

  recent = day - period_days
  earlier = recent - period_days

  // The recent period can only gain weight and lose days.
  prove is_eased(history.bills, other.bills, recent, day - 1, recent)
  cent_days_are_eased(history, other, recent, day)

  // The earlier one can only lose weight and gain days.
  prove is_eased(history.bills, other.bills, earlier, recent - 1, earlier)
  cent_days_are_eased(history, other, earlier, day)

  prove weight_in(history.bills, earlier, :excused) >= 0
    and weight_in(other.bills, recent, :counted) >= 0
  if weight_in(history.bills, earlier, :excused) == 0 { return }
  if weight_in(other.bills, recent, :counted) == 0 {
    nothing_due_is_never_late(other, recent, day)
    return
  }

  // So the usual lateness can only rise, which leaves less of the recent lateness beyond it.
  quotient_falls(
    cent_days_in(history, earlier, day, :counted),
    weight_in(history.bills, earlier, :excused),
    cent_days_in(other, earlier, day, :counted),
    weight_in(other.bills, earlier, :excused),
  )
  later_habit_allows_more(
    history,
    other,
    day,
    min(usual_days_in(history, day), period_days),
    min(usual_days_in(other, day), period_days),
  )
  quotient_falls(
    excess_in(other, day),
    weight_in(other.bills, recent, :counted),
    excess_in(history, day),
    weight_in(history.bills, recent, :counted),
  )
}

// Whatever `bill` has that `other` lacks is in dispute, and follows its first `start`, which was
// received. No more of it is owed outside disputes.
pub spec fn disputes_the_rest(bill: Bill, other: Bill, start: Money) -> Bool {
  total = total_of(bill.invoice.installments)
  rest = total - total_of(other.invoice.installments)
  rest >= 0 and (rest == 0 or 0 <= start <= bill.received) and every day: Int {
    held = unsettled_in(bill.invoice.disputes, day)
    held_with_rest = unsettled_in(other.invoice.disputes, day) + rest
    due_in(other.invoice.installments, day)
        == less_part(due_in(bill.invoice.installments, day), start, rest)
      and held >= held_with_rest
      and bill.received + held >= min(other.received + held_with_rest, total)
  }
}

proof fn bills_are_eased(
  bills: [Bill],
  others: [Bill],
  start: Money,
  first: Near,
  last: Near,
  day: Near,
) {
  require bills.size == others.size
  require every at in 0..bills.size { disputes_the_rest(bills[at], others[at], start) }
  claim is_eased(bills, others, first, last, day)

  if bills.is_empty() { return }
  end = bills.size - 1
  bills_are_eased(bills[..end], others[..end], start, first, last, day)
  (bill, other) = (bills[end], others[end])
  prove unsettled_in(other.invoice.disputes, day) >= 0
    and due_in(bill.invoice.installments, first - 1) >= 0
}

// `history` has a disputed part that `other` lacks, after the first `start` of its bill.
pub proof fn disputed_part_adds_no_slippage(
  history: History,
  other: History,
  start: Money,
  day: Day,
) {
  require history.bills.size == other.bills.size
  require every at in 0..history.bills.size {
    disputes_the_rest(history.bills[at], other.bills[at], start)
  }

  require are_paid_alike(history, other)
  claim slippage_in(history, day) <= slippage_in(other, day)

  prove every first: Near {
    every last: Near {
      every when: Near { is_eased(history.bills, other.bills, first, last, when) }
    }
  } by {
    bills_are_eased(history.bills, other.bills, start, first, last, when)
  }

  no_slower_slips_no_more(history, other, day)
}

// The same was billed, no less of it is disputed, and no more is owed outside disputes.
pub spec fn is_more_disputed(bill: Bill, other: Bill) -> Bool {
  total = total_of(bill.invoice.installments)
  total == total_of(other.invoice.installments) and every day: Int {
    (held, other_held) =
      (unsettled_in(bill.invoice.disputes, day), unsettled_in(other.invoice.disputes, day))
    due_in(bill.invoice.installments, day) == due_in(other.invoice.installments, day)
      and held >= other_held
      and bill.received + held >= min(other.received + other_held, total)
  }
}

pub proof fn disputes_never_add_slippage(history: History, other: History, day: Day) {
  require history.bills.size == other.bills.size
  require every at in 0..history.bills.size { is_more_disputed(history.bills[at], other.bills[at]) }
  require are_paid_alike(history, other)
  claim slippage_in(history, day) <= slippage_in(other, day)

  // No bill has a part that the other lacks, so it doesn't matter where that's said to start.
  disputed_part_adds_no_slippage(history, other, start: 0, day: day)
}

pub spec fn is_alike(a: Bill, b: Bill) -> Bool {
  a.received == b.received and a.invoice.disputes == b.invoice.disputes and every day: Int {
    due_in(a.invoice.installments, day) == due_in(b.invoice.installments, day)
  }
}

// `bills` is `others` with one more at `extra`, which is for nothing.
pub spec fn has_empty_bill(bills: [Bill], others: [Bill], extra: Size) -> Bool {
  extra < bills.size == others.size + 1
    and total_of(bills[extra].invoice.installments) == 0
    and every at, other in others {
      is_alike(bills[if at < extra { at } else { at + 1 }], other)
    }
}

proof fn alike_bills_add_up_alike(
  bills: [Bill],
  others: [Bill],
  first: Near,
  last: Near,
  day: Near,
  disputes: Disputes,
) {
  require bills.size == others.size, every at, other in others { is_alike(bills[at], other) }
  claim period_in(bills, first, last, day, disputes)
    == period_in(others, first, last, day, disputes)
  claim all_due(bills, last, day, disputes) == all_due(others, last, day, disputes)

  if bills.is_empty() { return }
  end = bills.size - 1
  alike_bills_add_up_alike(bills[..end], others[..end], first, last, day, disputes)
}

proof fn empty_bill_adds_nothing(
  bills: [Bill],
  others: [Bill],
  extra: Size,
  first: Near,
  last: Near,
  day: Near,
  disputes: Disputes,
) {
  require has_empty_bill(bills, others, extra)
  claim period_in(bills, first, last, day, disputes)
    == period_in(others, first, last, day, disputes)
  claim all_due(bills, last, day, disputes) == all_due(others, last, day, disputes)

  alike_bills_add_up_alike(bills.without(extra), others, first, last, day, disputes)
}

spec fn add_up_alike(bills: [Bill], others: [Bill]) -> Bool {
  every first: Near {
    every last: Near {
      every day: Near {
        is_eased(bills, others, first, last, day) and is_eased(others, bills, first, last, day)
      }
    }
  }
}

proof fn same_totals_slip_alike(history: History, other: History, day: Day) {
  require add_up_alike(history.bills, other.bills), are_paid_alike(history, other)
  claim slippage_in(history, day) == slippage_in(other, day)

  no_slower_slips_no_more(history, other, day)
  no_slower_slips_no_more(other, history, day)
}

// It doesn't matter which payments made up each day's total.
pub proof fn same_bills_slip_alike(history: History, other: History, day: Day) {
  require history.bills.size == other.bills.size, are_paid_alike(history, other)
  require every at, bill in other.bills { is_alike(history.bills[at], bill) }
  claim slippage_in(history, day) == slippage_in(other, day)

  prove every first: Near {
    every last: Near {
      every when: Near {
        is_eased(history.bills, other.bills, first, last, when)
          and is_eased(other.bills, history.bills, first, last, when)
      }
    }
  } by {
    alike_bills_add_up_alike(history.bills, other.bills, first, last, when, :counted)
    alike_bills_add_up_alike(history.bills, other.bills, first, last, when, :excused)
  }

  same_totals_slip_alike(history, other, day)
}

pub proof fn empty_bill_changes_nothing(history: History, other: History, extra: Size, day: Day) {
  require has_empty_bill(history.bills, other.bills, extra), are_paid_alike(history, other)
  claim slippage_in(history, day) == slippage_in(other, day)

  prove every first: Near {
    every last: Near {
      every when: Near {
        is_eased(history.bills, other.bills, first, last, when)
          and is_eased(other.bills, history.bills, first, last, when)
      }
    }
  } by {
    empty_bill_adds_nothing(history.bills, other.bills, extra, first, last, when, :counted)
    empty_bill_adds_nothing(history.bills, other.bills, extra, first, last, when, :excused)
  }

  same_totals_slip_alike(history, other, day)
}
