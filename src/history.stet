// An account as slippage sees it. Whatever a credit note takes off an invoice that it names was
// never billed, so it doesn't fall due, and it isn't money paid.
import ./account { Account, Credit, Invoice, due_in, total_of }
import ./money { Amount, Money, draw }
import ./remitted { Reduction, Remitted, billed_by, reduced_by, taken_off }
import ./terms { Day, Installment }

part proofs/history

pub data Payment { date: Day, amount: Money }

pub data Bill {
  invoice: Invoice,  // less what credit notes took off it
  received: Amount,  // what the receipts that name it paid of it
}

pub type History { pub readonly bills: List<Bill>, pub readonly payments: List<Payment> }

pub fn History.new(account: Account, remitted: Remitted) -> History {
  require remitted.owed.size == account.invoices.size

  spec reductions = remitted.reductions
  claim result.bills.size == account.invoices.size
  claim every at, invoice in account.invoices {
    result.bills[at].invoice.disputes == invoice.disputes
  }

  claim every at, bill in result.bills {
    bill.received == total_of(bill.invoice.installments) - remitted.owed[at]
  }

  claim less_reductions(schedules_of(account.invoices), reductions) returns _
  claim every at, bill in result.bills {
    bill.invoice.installments == less_reductions(schedules_of(account.invoices), reductions)[at]
  }

  claim result.payments == payments_of(account.credits, reductions)

  claim every at, invoice in account.invoices {
    every day: Int {
      due_in(result.bills[at].invoice.installments, day)
        == billed_by(invoice.installments, reductions, at, day)
    }
  }

  claim every day: Int {
    paid_by(result.payments, day) == credited_by(account.credits, day) - reduced_by(reductions, day)
  }

  // Each reduction comes off its own invoice and off the money paid, in full and just once.
  claim every at, invoice in account.invoices {
    total_of(result.bills[at].invoice.installments)
      == total_of(invoice.installments) - taken_off(reductions, at)
  }

  claim result.payments.sum(payment => payment.amount)
    == account.credits.sum(credit => credit.amount) - reductions.sum(reduction => reduction.amount)

  var bills = List<Bill>()
  schedules = less_reductions(schedules_of(account.invoices), remitted.reductions)
  for at, installments in take schedules {
    invoice = Invoice { ..account.invoices[at], installments }
    bills.push(Bill { received: invoice.amount() - remitted.owed[at], invoice })
  }

  History { bills, payments: payments_of(account.credits, remitted.reductions) }
}

// Each reduction is taken back out of its note, which leaves the part that's unapplied.
fn payments_of(credits: [Credit], reductions: [Reduction]) -> List<Payment> {
  claim result.sum(payment => payment.amount)
    == credits.sum(credit => credit.amount) - reductions.sum(reduction => reduction.amount)
  claim every day: Int {
    paid_by(result, day) == credited_by(credits, day) - reduced_by(reductions, day)
  }

  credits.map(credit => Payment { date: credit.date, amount: credit.amount })
    + reductions.map(reduction => Payment { date: reduction.date, amount: -reduction.amount })
}

fn schedules_of(invoices: [Invoice]) -> List<List<Installment>> {
  invoices.map(invoice => invoice.installments)
}

fn less_reductions(
  take schedules: List<List<Installment>>,
  reductions: [Reduction],
) -> List<List<Installment>> {
  proved require every parts in schedules {
    every at in 1..parts.size { parts[at - 1].due <= parts[at].due }
  }

  claim result.size == (old schedules).size
  claim every at, parts in old schedules {
    every day: Int {
      due_in(result[at], day) == billed_by(parts, reductions, at, day)
    }
  }

  claim every at, parts in old schedules {
    total_of(result[at]) == total_of(parts) - taken_off(reductions, at)
  }

  for done, reduction in reductions {
    invariant every at, parts in old schedules {
      every day: Int {
        due_in(schedules[at], day) == billed_by(parts, reductions[..done], at, day)
      }
    }

    edit parts = schedules[reduction.invoice]
    paid = parts.sum(part => part.amount) - reduction.owed_before
    take_off(edit parts, reduction.amount, paid)
  }

  schedules
}

// Takes an amount off the earliest installments that `paid` leaves unpaid.
fn take_off(edit parts: List<Installment>, amount: Amount, paid: Amount) {
  proved require every at in 1..parts.size { parts[at - 1].due <= parts[at].due }
  claim parts.size == (old parts).size
    and every at, part in parts { part.due == (old parts)[at].due }
  claim total_of(parts) == total_of(old parts) - min(max(total_of(old parts) - paid, 0), amount)
  claim every day: Int {
    due_in(parts, day)
      == due_in(old parts, day) - min(max(due_in(old parts, day) - paid, 0), amount)
  }

  var money: Amount = paid, left: Amount = amount
  for at in 0..parts.size {
    invariant money == max(paid - total_of((old parts)[..at]), 0)
    invariant left == max(amount - max(total_of((old parts)[..at]) - paid, 0), 0)
    invariant every day: Int {
      due_in(parts, day)
        == due_in(old parts, day) - min(max(due_in((old parts)[..at], day) - paid, 0), amount)
    }

    edit part = parts[at]
    unpaid = part.amount - draw(edit money, part.amount)
    part.amount -= draw(edit left, unpaid)
  }
}
