// Measures whether a customer is paying later than they used to.
//
// The account is treated as a running total: on each day, it's behind by whatever has fallen due
// and isn't covered by the money so far. So a customer who has stopped paying shows up too. The
// invoices that a receipt named only matter in finding which installments are in dispute.
import ./account { Invoice, due_in, total_of, unsettled_in }
import ./history { Bill, History, paid_by }
import ./money { Money }
import ./remitted { less_part }
import ./terms { Day }

part proofs/habits

const period_days = 90

type Disputes = counted | excused

// How many days later the customer has paid what fell due in the last 90 days than if they had kept
// to their average of the 90 before. It's 0 if they're no slower, or if there's nothing to compare.
pub fn slippage(history: History, day: Day) -> Size {
  claim result == slippage_in(history, day)

  // Leaving disputes out of both periods isn't safe. It could make the earlier one look better, and
  // so the customer look worse. Instead a disputed amount adds weight but no days to the recent
  // period, and days but no weight to the earlier one.
  start = day - period_days
  recent = fell_due(history.bills, start, :counted)
  earlier = fell_due(history.bills, start - period_days, :excused)
  if recent == 0 or earlier == 0 { return 0 }

  usual_days = cent_days_late(history, start - period_days, day, :counted) / earlier.units
  usual = cent_days_if_late_by(history.bills, start, usual_days)
  max(cent_days_late(history, start, day, :excused) - usual, 0) / recent.units
}

fn fell_due(bills: [Bill], start: Int, disputes: Disputes) -> Money {
  claim result.units == weight_in(bills, start, disputes)

  due_in_period(bills, start, start + period_days - 1, start, disputes)
}

// Adds up the days that each cent which fell due in the period was late, as far as `report_day`.
fn cent_days_late(history: History, start: Int, report_day: Int, disputes: Disputes) -> Int {
  claim result == cent_days_in(history, start, report_day, disputes)

  var cent_days = 0
  for day in start..report_day { cent_days += behind_on(history, start, day, disputes).units }

  cent_days
}

// What that would come to by the period's end, if each cent were paid `days` late. One that fell
// due near the end hasn't had time to be that late.
fn cent_days_if_late_by(bills: [Bill], start: Int, days: Int) -> Int {
  claim result == late_by_in(bills, start, min(days, period_days))

  var cent_days = 0
  for waited in 0..min(days, period_days) {
    last = start + period_days - 1 - waited
    cent_days += due_in_period(bills, start, last, start, :counted).units
  }

  cent_days
}

// How much of what fell due in the period was due and still unpaid at the end of `day`.
fn behind_on(history: History, start: Int, day: Int, disputes: Disputes) -> Money {
  claim result == behind_in(history, start, day, disputes)

  last = min(day, start + period_days - 1)

  // Both totals come from one pass, since a large account's bills don't fit in the cache.
  var due: Money = 0, in_period: Money = 0
  for done, bill in history.bills {
    invariant due == all_due(history.bills[..done], last, day, disputes)
    invariant in_period == period_in(history.bills[..done], start, last, day, disputes)

    due += due_by(bill.invoice, last, held(bill.invoice, day, disputes))
    in_period += due_on_bill(bill, start, last, day, disputes)
  }

  paid = history.payments.sum(payment => if payment.date <= day { payment.amount } else { 0 })
  max(min(due - paid, in_period), 0)
}

// What fell due from `first` to `last`, less anything that's excused on `day`.
fn due_in_period(bills: [Bill], first: Int, last: Int, day: Int, disputes: Disputes) -> Money {
  claim result == period_in(bills, first, last, day, disputes)

  bills.sum(bill => due_on_bill(bill, first, last, day, disputes))
}

// A dispute passes over the earlier installments that receipts have paid. If it held those instead,
// the ones that are really in dispute would count as late.
fn due_on_bill(bill: Bill, first: Int, last: Int, day: Int, disputes: Disputes) -> Money {
  earlier = bill.invoice.due_by(first - 1)
  excused = min(bill.received, earlier) + held(bill.invoice, day, disputes)
  due_by(bill.invoice, last, max(earlier, excused))
}

fn held(invoice: Invoice, day: Int, disputes: Disputes) -> Money {
  match disputes {
    :counted => 0
    :excused => invoice.unsettled_on(day)
  }
}

// An excused amount comes off the earliest installments.
fn due_by(invoice: Invoice, day: Int, excused: Money) -> Money {
  max(invoice.due_by(day) - excused, 0)
}
