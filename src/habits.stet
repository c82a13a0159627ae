// Measures whether a customer is paying later than they used to.
//
// The account is treated as a running total: on each day, it's behind by whatever has fallen due
// and isn't covered by the money so far. So a customer who has stopped paying shows up too. The
// invoices that a receipt named only matter in finding which installments are in dispute.
import ./account { Invoice, due_in, total_of, unsettled_in }
import ./history { Bill, History, paid_by }
import ./money { Money }
import ./remittance { less_part }
import ./terms { Day }

part proofs/habits

const period_days = 90

type Disputes = counted | excused

// How many days later the customer paid what fell due in the last 90 days than what fell due in the
// 90 before. It's 0 if they're no slower, or if there's nothing to compare.
pub fn slippage(history: History, day: Day) -> Size {
  claim result == slippage_in(history, day)

  // Leaving disputes out of both averages isn't safe. It could make the earlier period look better,
  // and so the customer look worse. Instead a disputed amount adds weight but no days to the recent
  // average, and days but no weight to the earlier one.
  start = day - period_days
  recent = average_days_late(history, start, days: :excused, weight: :counted) else return 0
  earlier =
    average_days_late(history, start - period_days, days: :counted, weight: :excused) else return 0
  max(recent - earlier, 0)
}

// The whole days that the average cent was late, of those that fell due in the period. Days after
// the period don't count, so that an earlier one is measured just as the latest is.
fn average_days_late(history: History, start: Int, days: Disputes, weight: Disputes) -> Int? {
  claim (result is none) == (weight_in(history.bills, start, weight) == 0)
  claim if result is some(late) { late == average_in(history, start, days, weight) }

  end = start + period_days
  fell_due = due_in_period(history.bills, start, end - 1, start, weight)
  if fell_due == 0 { return none }

  var cent_days = 0
  for day in start..end {
    invariant cent_days == cent_days_in(history, start, day, days)

    cent_days += behind_on(history, start, day, days).units
  }

  cent_days / fell_due.units
}

// How much of what fell due since `start` was still unpaid at the end of `day`.
fn behind_on(history: History, start: Int, day: Int, disputes: Disputes) -> Money {
  claim result == behind_in(history, start, day, disputes)

  due = history.bills.sum(bill => due_by(bill.invoice, day, held(bill.invoice, day, disputes)))
  paid = history.payments.sum(payment => if payment.date <= day { payment.amount } else { 0 })
  max(min(due - paid, due_in_period(history.bills, start, day, day, disputes)), 0)
}

// What fell due from `first` to `last`, less anything that's excused on `day`.
fn due_in_period(bills: [Bill], first: Int, last: Int, day: Int, disputes: Disputes) -> Money {
  claim result == period_in(bills, first, last, day, disputes)

  bills.sum(bill => {
    // A dispute passes over the earlier installments that receipts have paid. If it held those
    // instead, the ones that are really in dispute would count as late.
    earlier = bill.invoice.due_by(first - 1)
    excused = min(bill.received, earlier) + held(bill.invoice, day, disputes)
    due_by(bill.invoice, last, max(earlier, excused))
  })
}

fn held(invoice: Invoice, day: Int, disputes: Disputes) -> Money {
  match disputes {
    :counted => 0
    :excused => invoice.unsettled_on(day)
  }
}

// An excused amount comes off the earliest installments.
fn due_by(invoice: Invoice, day: Int, excused: Money) -> Money {
  max(invoice.due_by(day) - excused, 0)
}
