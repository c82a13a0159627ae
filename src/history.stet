// An account as slippage sees it. Whatever a credit note takes off an invoice that it names was
// never billed, so it doesn't fall due, and it isn't money paid.
import ./account { Account, Credit, Invoice, adds_disputes }
import ./money { Amount, Money, draw }
import ./remittance { Reduction }
import ./terms { Day, Installment }

pub data Payment { date: Day, amount: Money }

pub type History {
  pub readonly invoices: List<Invoice>,  // less what credit notes took off them
  pub readonly payments: List<Payment>,
}

pub fn History.new(account: Account, reductions: [Reduction]) -> History {
  claim result.invoices.size == account.invoices.size
  claim every at, invoice in account.invoices { result.invoices[at].disputes == invoice.disputes }
  claim less_reductions(schedules_of(account.invoices), reductions) returns _
  claim schedules_of(result.invoices) == less_reductions(schedules_of(account.invoices), reductions)
  claim result.payments == payments_of(account.credits, reductions)

  var invoices = List<Invoice>()
  schedules = less_reductions(schedules_of(account.invoices), reductions)
  for at, installments in take schedules {
    invoices.push(Invoice { ..account.invoices[at], installments })
  }

  History { invoices, payments: payments_of(account.credits, reductions) }
}

// Each reduction is taken back out of its note, which leaves the part that's unapplied.
fn payments_of(credits: [Credit], reductions: [Reduction]) -> List<Payment> {
  credits.map(credit => Payment { date: credit.date, amount: credit.amount })
    + reductions.map(reduction => Payment { date: reduction.date, amount: -reduction.amount })
}

fn schedules_of(invoices: [Invoice]) -> List<List<Installment>> {
  invoices.map(invoice => invoice.installments)
}

fn less_reductions(
  take schedules: List<List<Installment>>,
  reductions: [Reduction],
) -> List<List<Installment>> {
  claim result.size == (old schedules).size

  for reduction in reductions {
    edit parts = schedules[reduction.invoice]
    paid = parts.sum(part => part.amount) - reduction.owed_before
    take_off(edit parts, reduction.amount, paid)
  }

  schedules
}

// Takes an amount off the earliest installments that `paid` leaves unpaid.
fn take_off(edit parts: List<Installment>, amount: Amount, paid: Amount) {
  var money: Amount = paid, left: Amount = amount
  for edit part in parts {
    unpaid = part.amount - draw(edit money, part.amount)
    part.amount -= draw(edit left, unpaid)
  }
}

// A dispute doesn't change what was billed or what was paid.
pub proof fn disputes_carry_over(before: Account, after: Account, reductions: [Reduction]) {
  require adds_disputes(before.invoices, after.invoices), before.credits == after.credits
  claim if History(before, reductions) returns was and History(after, reductions) returns now {
    adds_disputes(was.invoices, now.invoices) and was.payments == now.payments
  }

  if schedules_of(before.invoices) returns x and schedules_of(after.invoices) returns y {
    prove x == y
  }
}
