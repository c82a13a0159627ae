// Works out what one customer owes on a day, and how late it is.
import ./account {
  Account, Invoice, adds_disputes, due_in, is_part_of, open_disputes_are_unsettled, open_in,
  total_of, unnamed_in, unsettled_in,
}
import ./lists { ListInputs }
import ./money { Amount, Money, draw }
import ./remittance { in_order_of_use, list_inputs }
import ./remitted { Remitted }
import ./terms { Day, Installment }

part proofs/aging, proofs/oldest

pub table Band | title: Str {
  current      | "Current"
  up_to_30     | "1-30"
  up_to_60     | "31-60"
  up_to_90     | "61-90"
  over_90      | "Over 90"
}

// A debt isn't late on the day that it falls due.
pub table band_of(days_late: Int) -> Band {
  ..=0    => :current
  1..=30  => :up_to_30
  31..=60 => :up_to_60
  61..=90 => :up_to_90
  else    => :over_90
}

// An installment, and how much of it is still owed.
pub data Debt {
  invoice: Text,
  issued: Day,
  due: Day,
  amount: Amount,
  undisputed: Amount,
  disputed: Amount,
}

pub fn Debt.owed(self) -> Amount { @undisputed + @disputed }

fn Debt.in_band(self, band: Band, day: Day) -> Amount {
  if band_of(day - @due) == band { @owed() } else { 0 }
}

pub data Aging {
  day: Day,
  remitted: Remitted,
  debts: List<Debt>,   // oldest first
  on_account: Amount,  // money that names no invoice, and found nothing left to pay
}

pub fn Aging.in_band(self, band: Band) -> Money {
  claim result == @exact_band(band)

  @debts.sum(debt => debt.in_band(band, @day))
}

pub fn Aging.unapplied(self) -> Money {
  claim result == @exact_unapplied()

  @remitted.leftovers.sum(left => left.amount) + @on_account
}

pub fn Aging.disputed(self) -> Money {
  claim result == @exact_disputed()

  @debts.sum(debt => debt.disputed)
}

// What's overdue and not in dispute, less any credit that the customer has.
pub fn Aging.to_chase(self) -> Amount {
  claim result == chase_in(self)

  @to_chase_beyond(0)
}

// The same, for just what's over 90 days overdue.
pub fn Aging.old_debt(self) -> Amount {
  claim result == old_debt_in(self)

  @to_chase_beyond(90)
}

fn Aging.to_chase_beyond(self, days_late: Size) -> Amount {
  claim result == max(overdue_in(@debts, @day - days_late) - @exact_unapplied(), 0)

  cutoff = @day - days_late
  overdue = @debts.sum(debt => if debt.due < cutoff { debt.undisputed } else { 0 })
  max(overdue - @unapplied(), 0)
}

pub fn age(account: Account, day: Day) -> Aging {
  claim result.day == day
  claim owed_in(result.debts) - result.remitted.left_over() - result.on_account
    == account.exact_balance()
  claim account.amounts() returns _ and in_order_of_use(account.credits) returns _
  claim list_inputs(account.invoices, account.amounts(), in_order_of_use(account.credits)).outcome()
    == result.remitted.as_applied()
  claim is_part_of(result.remitted.owed, account.invoices)
  claim is_settled(result, account.invoices, unnamed_in(account.credits))
  claim chase_in(result) == max(
    overdue_on(account.invoices, result.remitted.owed, day, day, account.invoices.size)
      - result.remitted.left_over()
      - unnamed_in(account.credits),
    0,
  )
  claim oldest_first(account.invoices, result.remitted.owed, day) returns _
  claim is_paid_in_order(
    oldest_first(account.invoices, result.remitted.owed, day),
    result.debts,
    unnamed_in(account.credits),
  )

  settle(account.invoices, remittance.apply_named(account), account.unnamed_money(), day)
}

fn settle(invoices: [Invoice], take remitted: Remitted, unnamed: Amount, day: Day) -> Aging {
  proved require is_part_of(remitted.owed, invoices)

  spec owed = (old remitted).owed
  claim result.day == day and result.remitted == old remitted
  claim owed_in(result.debts) - result.on_account == owed.sum() - unnamed
  claim is_settled(result, invoices, unnamed)
  claim oldest_first(invoices, owed, day) returns _
  claim is_paid_in_order(oldest_first(invoices, owed, day), result.debts, unnamed)

  var debts = oldest_first(invoices, remitted.owed, day)
  on_account = pay_in_order(edit debts, unnamed)
  Aging { day, remitted, debts, on_account }
}

// Every installment, as it stands after the money that names its invoice.
fn oldest_first(invoices: [Invoice], owed: [Amount], day: Day) -> List<Debt> {
  proved require is_part_of(owed, invoices)
  claim every later in 0..result.size {
    every earlier in 0..later { not is_older(result[later], result[earlier]) }
  }

  claim owed_in(result) == owed.sum()
  claim every cutoff: Int {
    overdue_in(result, cutoff) == overdue_on(invoices, owed, day, cutoff, invoices.size)
  }

  claim every cutoff: Int {
    disputed_in(result, cutoff) == disputed_on(invoices, owed, day, cutoff, invoices.size)
  }

  var debts = List<Debt>()
  for at, invoice in invoices {
    invariant owed_in(debts) == owed[..at].sum()
    invariant every cutoff: Int {
      overdue_in(debts, cutoff) == overdue_on(invoices, owed, day, cutoff, at)
    }

    invariant every cutoff: Int {
      disputed_in(debts, cutoff) == disputed_on(invoices, owed, day, cutoff, at)
    }

    debts.append(debts_of(invoice, invoice.amount() - owed[at], day))
  }

  debts.sort_by(debt => (debt.due, debt.issued, debt.invoice[..]))
  debts
}

// Money that names an invoice pays its earliest installments, and a dispute holds the earliest of
// what's left.
fn debts_of(invoice: Invoice, paid: Amount, day: Day) -> List<Debt> {
  claim result.size == invoice.installments.size and every at, part in invoice.installments {
    debt = result[at]
    debt.invoice == invoice.id
      and debt.issued == invoice.date
      and debt.due == part.due
      and debt.amount == part.amount
  }

  claim every cutoff: Int {
    overdue_in(result, cutoff) == max(
      unpaid_before(invoice.installments, paid, cutoff) - unsettled_in(invoice.disputes, day),
      0,
    )
  }

  claim every cutoff: Int {
    disputed_in(result, cutoff)
      == min(unpaid_before(invoice.installments, paid, cutoff), unsettled_in(invoice.disputes, day))
  }

  claim owed_in(result) == max(invoice.installments.sum(part => part.amount) - paid, 0)

  in_dispute = invoice.unsettled_on(day)
  var debts = List<Debt>(), money: Amount = paid, to_hold: Amount = in_dispute
  for at, part in invoice.installments {
    invariant money == max(paid - invoice.installments[..at].sum(done => done.amount), 0)
    invariant owed_in(debts) == max(invoice.installments[..at].sum(done => done.amount) - paid, 0)
    invariant to_hold == max(in_dispute - owed_in(debts), 0)
    invariant every cutoff: Int {
      overdue_in(debts, cutoff)
        == max(unpaid_before(invoice.installments[..at], paid, cutoff) - in_dispute, 0)
    }

    invariant every cutoff: Int {
      disputed_in(debts, cutoff)
        == min(unpaid_before(invoice.installments[..at], paid, cutoff), in_dispute)
    }

    unpaid = part.amount - draw(edit money, part.amount)
    disputed = draw(edit to_hold, unpaid)
    debts.push(Debt {
      invoice: invoice.id,
      issued: invoice.date,
      due: part.due,
      amount: part.amount,
      undisputed: unpaid - disputed,
      disputed,
    })
  }

  debts
}

// Pays the debts in order, and returns the money that's left. If it went to a disputed amount
// first, the customer would be chased for the same sum on a newer invoice.
fn pay_in_order(edit debts: List<Debt>, money: Amount) -> Amount {
  proved require every at in 1..debts.size { debts[at - 1].due <= debts[at].due }
  claim is_paid_in_order(old debts, debts, money)
  claim every cutoff: Int {
    overdue_in(debts, cutoff) == max(overdue_in(old debts, cutoff) - money, 0)
  }

  claim every cutoff: Int {
    disputed_in(debts, cutoff)
      == max(disputed_in(old debts, cutoff) - max(money - overdue_in(old debts, never_due), 0), 0)
  }

  claim result
    == max(money - overdue_in(old debts, never_due) - disputed_in(old debts, never_due), 0)
  claim owed_in(debts) - result == owed_in(old debts) - money

  spare = pay_undisputed(edit debts, money)
  pay_disputed(edit debts, spare)
}

fn pay_undisputed(edit debts: List<Debt>, money: Amount) -> Amount {
  proved require every at in 1..debts.size { debts[at - 1].due <= debts[at].due }
  claim debts.size == (old debts).size
  claim every at, debt in old debts {
    debts[at] == Debt { ..debt, undisputed: debts[at].undisputed }
      and debts[at].undisputed
        == left_of(debt.undisputed, money - (old debts)[..at].sum(older => older.undisputed))
  }

  claim every cutoff: Int {
    overdue_in(debts, cutoff) == max(overdue_in(old debts, cutoff) - money, 0)
  }

  claim every cutoff: Int { disputed_in(debts, cutoff) == disputed_in(old debts, cutoff) }
  claim result == max(money - (old debts).sum(debt => debt.undisputed), 0)
  claim owed_in(debts) - result == owed_in(old debts) - money

  var left: Amount = money
  for at in 0..debts.size {
    invariant owed_in(debts) - left == owed_in(old debts) - money
    invariant every cutoff: Int {
      overdue_in(debts, cutoff)
        == overdue_in(old debts, cutoff) - min(overdue_in((old debts)[..at], cutoff), money)
    }

    invariant left == max(money - (old debts)[..at].sum(debt => debt.undisputed), 0)

    edit debt = debts[at]
    debt.undisputed -= draw(edit left, debt.undisputed)
  }

  left
}

fn pay_disputed(edit debts: List<Debt>, money: Amount) -> Amount {
  proved require every at in 1..debts.size { debts[at - 1].due <= debts[at].due }
  claim debts.size == (old debts).size
  claim every at, debt in old debts {
    debts[at] == Debt { ..debt, disputed: debts[at].disputed }
      and debts[at].disputed
        == left_of(debt.disputed, money - (old debts)[..at].sum(older => older.disputed))
  }

  claim every cutoff: Int {
    disputed_in(debts, cutoff) == max(disputed_in(old debts, cutoff) - money, 0)
  }

  claim every cutoff: Int { overdue_in(debts, cutoff) == overdue_in(old debts, cutoff) }
  claim result == max(money - (old debts).sum(debt => debt.disputed), 0)
  claim owed_in(debts) - result == owed_in(old debts) - money

  var left: Amount = money
  for at in 0..debts.size {
    invariant owed_in(debts) - left == owed_in(old debts) - money
    invariant every cutoff: Int {
      disputed_in(debts, cutoff)
        == disputed_in(old debts, cutoff) - min(disputed_in((old debts)[..at], cutoff), money)
    }

    invariant left == max(money - (old debts)[..at].sum(debt => debt.disputed), 0)

    edit debt = debts[at]
    debt.disputed -= draw(edit left, debt.disputed)
  }

  left
}
