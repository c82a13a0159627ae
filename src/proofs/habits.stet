// Shows that no dispute adds to a customer's slippage. The spec functions restate the measure in
// exact arithmetic, and the lemmas follow a dispute's effect up through them.
part of habits

spec fn net_due(invoice: Invoice, last: Int, day: Int, disputes: Disputes) -> Money {
  excused = if disputes is :excused { unsettled_in(invoice.disputes, day) } else { 0 }
  max(due_in(invoice.installments, last) - excused, 0)
}

spec fn share_in(bill: Bill, first: Int, last: Int, day: Int, disputes: Disputes) -> Money {
  excused = if disputes is :excused { unsettled_in(bill.invoice.disputes, day) } else { 0 }
  earlier = due_in(bill.invoice.installments, first - 1)
  max(
    due_in(bill.invoice.installments, last) - max(earlier, min(bill.received, earlier) + excused),
    0,
  )
}

spec fn period_in(bills: [Bill], first: Int, last: Int, day: Int, disputes: Disputes) -> Money {
  bills.sum(bill => share_in(bill, first, last, day, disputes))
}

spec fn behind_in(history: History, start: Int, day: Int, disputes: Disputes) -> Money {
  due = history.bills.sum(bill => net_due(bill.invoice, day, day, disputes))
  paid = history.payments.sum(payment => if payment.date <= day { payment.amount } else { 0 })
  max(min(due - paid, period_in(history.bills, start, day, day, disputes)), 0)
}

spec fn cent_days_in(history: History, start: Int, end: Int, disputes: Disputes) -> Int {
  decreases end - start
  claim result >= 0

  if end <= start { return 0 }
  cent_days_in(history, start, end - 1, disputes)
    + behind_in(history, start, end - 1, disputes).units
}

spec fn weight_in(bills: [Bill], start: Int, disputes: Disputes) -> Int {
  period_in(bills, start, start + period_days - 1, start, disputes).units
}

spec fn average_in(history: History, start: Int, days: Disputes, weight: Disputes) -> Int {
  cents = weight_in(history.bills, start, weight)
  if cents == 0 {
    0
  } else {
    cent_days_in(history, start, start + period_days, days) / cents
  }
}

spec fn slippage_in(history: History, day: Int) -> Int {
  recent = day - period_days
  earlier = recent - period_days
  if weight_in(history.bills, recent, :counted) == 0 { return 0 }
  if weight_in(history.bills, earlier, :excused) == 0 { return 0 }
  max(
    average_in(history, recent, :excused, :counted)
      - average_in(history, earlier, :counted, :excused),
    0,
  )
}

// An amount can only fall if disputes are excused, and stays as it was if they're counted.
spec fn is_eased(before: Int, after: Int, disputes: Disputes) -> Bool {
  0 <= after <= before and (disputes is :excused or after == before)
}

proof fn period_is_eased(
  before: [Bill],
  after: [Bill],
  first: Int,
  last: Int,
  day: Int,
  disputes: Disputes,
) {
  require disputes_more(before, after), first <= last
  claim is_eased(
    period_in(before, first, last, day, disputes).units,
    period_in(after, first, last, day, disputes).units,
    disputes,
  )
  claim is_eased(
    before.sum(bill => net_due(bill.invoice, last, day, disputes)).units,
    after.sum(bill => net_due(bill.invoice, last, day, disputes)).units,
    disputes,
  )

  if before.is_empty() { return }
  end = before.size - 1
  period_is_eased(before[..end], after[..end], first, last, day, disputes)
  prove unsettled_in(before[end].invoice.disputes, day)
    <= unsettled_in(after[end].invoice.disputes, day)
}

proof fn cent_days_are_eased(
  before: History,
  after: History,
  start: Int,
  end: Int,
  disputes: Disputes,
) {
  require disputes_more(before.bills, after.bills), before.payments == after.payments
  decreases end - start
  claim is_eased(
    cent_days_in(before, start, end, disputes),
    cent_days_in(after, start, end, disputes),
    disputes,
  )

  if end <= start { return }
  cent_days_are_eased(before, after, start, end - 1, disputes)
  period_is_eased(before.bills, after.bills, start, end - 1, end - 1, disputes)
}

proof fn quotient_falls(top: Int, bottom: Int, lower_top: Int, higher_bottom: Int) {
  require 0 <= lower_top <= top, 0 < bottom <= higher_bottom
  claim lower_top / higher_bottom <= top / bottom
}

pub proof fn disputes_never_add_slippage(before: History, after: History, day: Day) {
  require disputes_more(before.bills, after.bills), before.payments == after.payments
  claim if slippage(before, day) returns was and slippage(after, day) returns now { now <= was }

  recent = day - period_days
  earlier = recent - period_days

  // The recent average keeps its weight, and can only lose days.
  period_is_eased(before.bills, after.bills, recent, day - 1, recent, :counted)
  cent_days_are_eased(before, after, recent, day, :excused)

  // The earlier one keeps its days, and can only lose weight.
  cent_days_are_eased(before, after, earlier, recent, :counted)
  period_is_eased(before.bills, after.bills, earlier, recent - 1, earlier, :excused)
  if weight_in(after.bills, recent, :counted) > 0
      and weight_in(after.bills, earlier, :excused) > 0 {
    quotient_falls(
      cent_days_in(before, recent, day, :excused),
      weight_in(before.bills, recent, :counted),
      cent_days_in(after, recent, day, :excused),
      weight_in(after.bills, recent, :counted),
    )
    quotient_falls(
      cent_days_in(after, earlier, recent, :counted),
      weight_in(after.bills, earlier, :excused),
      cent_days_in(before, earlier, recent, :counted),
      weight_in(before.bills, earlier, :excused),
    )
  }
}
