// An account as slippage sees it. Whatever a credit note takes off an invoice that it names was
// never billed, so it doesn't fall due, and it isn't money paid.
import ./account { Account, Credit, Invoice, adds_disputes, due_in, total_of }
import ./money { Amount, Money, draw }
import ./remittance { Reduction, taken_off }
import ./terms { Day, Installment }

part proofs/history

pub data Payment { date: Day, amount: Money }

pub type History {
  pub readonly invoices: List<Invoice>,  // less what credit notes took off them
  pub readonly payments: List<Payment>,
}

pub fn History.new(account: Account, reductions: [Reduction]) -> History {
  claim result.invoices.size == account.invoices.size
  claim every at, invoice in account.invoices { result.invoices[at].disputes == invoice.disputes }
  claim less_reductions(schedules_of(account.invoices), reductions) returns _
  claim schedules_of(result.invoices) == less_reductions(schedules_of(account.invoices), reductions)
  claim result.payments == payments_of(account.credits, reductions)

  // Each reduction comes off its own invoice and off the money paid, in full and just once.
  claim every at, invoice in account.invoices {
    total_of(result.invoices[at].installments)
      == total_of(invoice.installments) - taken_off(reductions, at)
  }

  claim result.payments.sum(payment => payment.amount)
    == account.credits.sum(credit => credit.amount) - reductions.sum(reduction => reduction.amount)

  var invoices = List<Invoice>()
  schedules = less_reductions(schedules_of(account.invoices), reductions)
  for at, installments in take schedules {
    invoices.push(Invoice { ..account.invoices[at], installments })
  }

  History { invoices, payments: payments_of(account.credits, reductions) }
}

// Each reduction is taken back out of its note, which leaves the part that's unapplied.
fn payments_of(credits: [Credit], reductions: [Reduction]) -> List<Payment> {
  credits.map(credit => Payment { date: credit.date, amount: credit.amount })
    + reductions.map(reduction => Payment { date: reduction.date, amount: -reduction.amount })
}

fn schedules_of(invoices: [Invoice]) -> List<List<Installment>> {
  invoices.map(invoice => invoice.installments)
}

fn less_reductions(
  take schedules: List<List<Installment>>,
  reductions: [Reduction],
) -> List<List<Installment>> {
  proved require every parts in schedules {
    every at in 1..parts.size { parts[at - 1].due <= parts[at].due }
  }

  claim result.size == (old schedules).size
  claim every at, parts in old schedules {
    total_of(result[at]) == total_of(parts) - taken_off(reductions, at)
  }

  for reduction in reductions {
    edit parts = schedules[reduction.invoice]
    paid = parts.sum(part => part.amount) - reduction.owed_before
    take_off(edit parts, reduction.amount, paid)
  }

  schedules
}

// Takes an amount off the earliest installments that `paid` leaves unpaid.
fn take_off(edit parts: List<Installment>, amount: Amount, paid: Amount) {
  proved require every at in 1..parts.size { parts[at - 1].due <= parts[at].due }
  claim parts.size == (old parts).size
    and every at, part in parts { part.due == (old parts)[at].due }
  claim total_of(parts) == total_of(old parts) - min(max(total_of(old parts) - paid, 0), amount)
  claim every day: Int {
    due_in(parts, day)
      == due_in(old parts, day) - min(max(due_in(old parts, day) - paid, 0), amount)
  }

  var money: Amount = paid, left: Amount = amount
  for at in 0..parts.size {
    invariant money == max(paid - total_of((old parts)[..at]), 0)
    invariant left == max(amount - max(total_of((old parts)[..at]) - paid, 0), 0)
    invariant every day: Int {
      due_in(parts, day)
        == due_in(old parts, day) - min(max(due_in((old parts)[..at], day) - paid, 0), amount)
    }

    edit part = parts[at]
    unpaid = part.amount - draw(edit money, part.amount)
    part.amount -= draw(edit left, unpaid)
  }
}
