// Works out what one customer owes on a day, and how late it is.
import ./account { Account, Invoice, adds_disputes, due_in, total_of, unsettled_in }
import ./money { Amount, Money, draw }
import ./remittance { Leftover, Reduction, Remitted }
import ./terms { Day, Installment }

part proofs/aging

pub table Band | title: Str {
  current      | "Current"
  up_to_30     | "1-30"
  up_to_60     | "31-60"
  up_to_90     | "61-90"
  over_90      | "Over 90"
}

// A debt isn't late on the day that it falls due.
pub table band_of(days_late: Int) -> Band {
  ..=0    => :current
  1..=30  => :up_to_30
  31..=60 => :up_to_60
  61..=90 => :up_to_90
  else    => :over_90
}

// An installment, and how much of it is still owed.
pub data Debt {
  invoice: Text,
  issued: Day,
  due: Day,
  amount: Amount,
  undisputed: Amount,
  disputed: Amount,
}

pub fn Debt.owed(self) -> Amount { @undisputed + @disputed }

fn Debt.in_band(self, band: Band, day: Day) -> Amount {
  if band_of(day - @due) == band { @owed() } else { 0 }
}

pub data Aging {
  day: Day,
  debts: List<Debt>,  // oldest first
  leftovers: List<Leftover>,
  on_account: Amount,           // money that names no invoice, and found nothing left to pay
  reductions: List<Reduction>,  // what credit notes took off the invoices that they name
  unpaid: List<Amount>,         // what's left of each invoice after the money that names it
}

pub fn Aging.in_band(self, band: Band) -> Money {
  claim result == @debts.sum(debt => debt.exactly_in_band(band, @day))

  @debts.sum(debt => debt.in_band(band, @day))
}

pub fn Aging.unapplied(self) -> Money { @leftovers.sum(left => left.amount) + @on_account }

pub fn Aging.disputed(self) -> Money { @debts.sum(debt => debt.disputed) }

// What's overdue and not in dispute, less any credit that the customer has.
pub fn Aging.to_chase(self) -> Amount {
  claim result == chase_in(self)

  overdue = @debts.sum(debt => if debt.due < @day { debt.undisputed } else { 0 })
  max(overdue - @unapplied(), 0)
}

pub fn age(account: Account, day: Day) -> Aging {
  claim result.day == day
  claim owed_in(result.debts) - result.leftovers.sum(left => left.amount) - result.on_account
    == account.exact_balance()
  claim apply_named(account) returns _
  claim chase_in(result) == chase_for(account.invoices, apply_named(account), day)
  claim result.reductions == apply_named(account).reductions
  claim result.unpaid == apply_named(account).owed

  settle(account.invoices, apply_named(account), day)
}

fn apply_named(account: Account) -> Remitted {
  claim result.owed.size == account.invoices.size
  claim every at, invoice in account.invoices { result.owed[at] <= total_of(invoice.installments) }
  claim result.owed.sum() - result.leftovers.sum(left => left.amount) - result.on_account
    == account.exact_balance()

  remittance.apply_named(amounts_of(account.invoices), account.credits)
}

fn amounts_of(invoices: [Invoice]) -> List<Amount> {
  claim result.size == invoices.size
  claim every at, invoice in invoices { result[at] == total_of(invoice.installments) }
  claim result.sum() == invoices.sum(invoice => total_of(invoice.installments))

  invoices.map(invoice => Amount(invoice.amount()))
}

fn settle(invoices: [Invoice], remitted: Remitted, day: Day) -> Aging {
  proved require remitted.owed.size == invoices.size
  proved require every at, invoice in invoices {
    remitted.owed[at] <= total_of(invoice.installments)
  }

  claim result.day == day and result.leftovers == remitted.leftovers
  claim result.reductions == remitted.reductions and result.unpaid == remitted.owed
  claim owed_in(result.debts) - result.on_account == remitted.owed.sum() - remitted.on_account
  claim max(overdue_in(result.debts, day) - result.on_account, 0)
    == max(overdue_on(invoices, remitted.owed, day, invoices.size) - remitted.on_account, 0)

  var debts = List<Debt>()
  for at, invoice in invoices {
    invariant overdue_in(debts, day) == overdue_on(invoices, remitted.owed, day, at)

    debts.append(debts_of(invoice, invoice.amount() - remitted.owed[at], day))
  }

  debts.sort_by(debt => (debt.due, debt.issued, debt.invoice[..]))

  // If this money went to a disputed amount first, the customer would be chased for the same sum on
  // a newer invoice.
  spare = pay_undisputed(edit debts, remitted.on_account)
  on_account = pay_disputed(edit debts, spare)
  Aging {
    day,
    debts,
    leftovers: remitted.leftovers,
    on_account,
    reductions: remitted.reductions,
    unpaid: remitted.owed,
  }
}

// Money that names an invoice pays its earliest installments, and a dispute holds the earliest of
// what's left.
fn debts_of(invoice: Invoice, paid: Amount, day: Day) -> List<Debt> {
  claim overdue_in(result, day)
    == max(due_in(invoice.installments, day - 1) - paid - unsettled_in(invoice.disputes, day), 0)
  claim owed_in(result) == max(invoice.installments.sum(part => part.amount) - paid, 0)

  in_dispute = invoice.unsettled_on(day)
  var debts = List<Debt>(), money: Amount = paid, to_hold: Amount = in_dispute
  for at, part in invoice.installments {
    invariant money == max(paid - invoice.installments[..at].sum(done => done.amount), 0)
    invariant owed_in(debts) == max(invoice.installments[..at].sum(done => done.amount) - paid, 0)
    invariant to_hold == max(in_dispute - owed_in(debts), 0)
    invariant overdue_in(debts, day)
      == max(due_in(invoice.installments[..at], day - 1) - paid - in_dispute, 0)

    unpaid = part.amount - draw(edit money, part.amount)
    disputed = draw(edit to_hold, unpaid)
    debts.push(Debt {
      invoice: invoice.id,
      issued: invoice.date,
      due: part.due,
      amount: part.amount,
      undisputed: unpaid - disputed,
      disputed,
    })
  }

  debts
}

// Pays the debts in order, and returns the money that's left.
fn pay_undisputed(edit debts: List<Debt>, money: Amount) -> Amount {
  proved require every at in 1..debts.size { debts[at - 1].due <= debts[at].due }
  claim every day: Day {
    overdue_in(debts, day) == max(overdue_in(old debts, day) - money, 0)
  }

  claim result == max(money - (old debts).sum(debt => debt.undisputed), 0)
  claim owed_in(debts) - result == owed_in(old debts) - money

  var left: Amount = money
  for at in 0..debts.size {
    invariant owed_in(debts) - left == owed_in(old debts) - money
    invariant every day: Day {
      overdue_in(debts, day)
        == overdue_in(old debts, day) - min(overdue_in((old debts)[..at], day), money)
    }

    invariant left == max(money - (old debts)[..at].sum(debt => debt.undisputed), 0)

    edit debt = debts[at]
    debt.undisputed -= draw(edit left, debt.undisputed)
  }

  left
}

fn pay_disputed(edit debts: List<Debt>, money: Amount) -> Amount {
  claim every day: Day { overdue_in(debts, day) == overdue_in(old debts, day) }
  claim result <= money
  claim owed_in(debts) - result == owed_in(old debts) - money

  var left: Amount = money
  for edit debt in debts { debt.disputed -= draw(edit left, debt.disputed) }
  left
}
