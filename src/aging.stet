// Works out what one customer owes on a day, and how late it is.
import ./account { Account, Invoice }
import ./money { Amount, Money }
import ./remittance { Leftover }
import ./terms { Day }

pub table Band | title: Str {
  current      | "Current"
  up_to_30     | "1-30"
  up_to_60     | "31-60"
  up_to_90     | "61-90"
  over_90      | "Over 90"
}

// A debt isn't late on the day that it falls due.
pub table band_of(days_late: Int) -> Band {
  ..=0    => :current
  1..=30  => :up_to_30
  31..=60 => :up_to_60
  61..=90 => :up_to_90
  else    => :over_90
}

// An installment, and how much of it is still owed.
pub data Debt {
  invoice: Text,
  issued: Day,
  due: Day,
  amount: Amount,
  undisputed: Amount,
  disputed: Amount,
}

pub fn Debt.owed(self) -> Amount { @undisputed + @disputed }

fn Debt.in_band(self, band: Band, day: Day) -> Amount {
  if band_of(day - @due) == band { @owed() } else { 0 }
}

pub data Aging {
  day: Day,
  debts: List<Debt>,  // oldest first
  leftovers: List<Leftover>,
  on_account: Amount,  // money that names no invoice, and found nothing left to pay
}

pub fn Aging.in_band(self, band: Band) -> Money {
  claim result == @debts.sum(debt => debt.exactly_in_band(band, @day))

  @debts.sum(debt => debt.in_band(band, @day))
}

pub fn Aging.unapplied(self) -> Money { @leftovers.sum(left => left.amount) + @on_account }

pub fn Aging.disputed(self) -> Money { @debts.sum(debt => debt.disputed) }

// What's overdue and not in dispute, less any credit that the customer has.
pub fn Aging.to_chase(self) -> Amount {
  overdue = @debts.sum(debt => if debt.due < @day { debt.undisputed } else { 0 })
  max(overdue - @unapplied(), 0)
}

pub fn age(account: Account, day: Day) -> Aging {
  claim result.day == day
  claim owed_in(result.debts) - result.leftovers.sum(left => left.amount) - result.on_account
    == account.exact_balance()

  amounts = account.invoices.map(invoice => Amount(invoice.amount()))
  remitted = remittance.apply_named(amounts, account.credits)
  var debts = List<Debt>()
  for at, invoice in account.invoices {
    invariant owed_in(debts) == remitted.owed[..at].sum()

    paid = amounts[at] - remitted.owed[at]
    debts.append(debts_of(invoice, paid, invoice.unsettled_on(day)))
  }

  debts.sort_by(debt => (debt.due, debt.issued, debt.invoice[..]))

  // If this money went to a disputed amount first, the customer would be chased for the same sum on
  // a newer invoice.
  spare = pay_undisputed(edit debts, remitted.on_account)
  on_account = pay_disputed(edit debts, spare)
  prove amounts.sum()
    == account.invoices.sum(invoice => invoice.installments.sum(part => part.amount))
  prove owed_in(debts) - on_account == remitted.owed.sum() - remitted.on_account
  Aging { day, debts, leftovers: remitted.leftovers, on_account }
}

// Money that names an invoice pays its earliest installments, and a dispute holds the earliest of
// what's left.
fn debts_of(invoice: Invoice, paid: Amount, in_dispute: Amount) -> List<Debt> {
  claim owed_in(result) == max(invoice.installments.sum(part => part.amount) - paid, 0)

  var debts = List<Debt>(), money: Amount = paid, to_hold: Amount = in_dispute
  for at, part in invoice.installments {
    invariant money == max(paid - invoice.installments[..at].sum(done => done.amount), 0)
    invariant owed_in(debts) == max(invoice.installments[..at].sum(done => done.amount) - paid, 0)

    unpaid = part.amount - draw(edit money, part.amount)
    disputed = draw(edit to_hold, unpaid)
    debts.push(Debt {
      invoice: invoice.id,
      issued: invoice.date,
      due: part.due,
      amount: part.amount,
      undisputed: unpaid - disputed,
      disputed,
    })
  }

  debts
}

// Pays the debts in order, and returns the money that's left.
fn pay_undisputed(edit debts: List<Debt>, money: Amount) -> Amount {
  claim owed_in(debts) - result == owed_in(old debts) - money

  var left: Amount = money
  for edit debt in debts { debt.undisputed -= draw(edit left, debt.undisputed) }
  left
}

fn pay_disputed(edit debts: List<Debt>, money: Amount) -> Amount {
  claim owed_in(debts) - result == owed_in(old debts) - money

  var left: Amount = money
  for edit debt in debts { debt.disputed -= draw(edit left, debt.disputed) }
  left
}

// Takes what's wanted from a fund, or all that it has, and returns how much that was.
fn draw(edit fund: Amount, wanted: Amount) -> Amount {
  taken = min(fund, wanted)
  fund -= taken
  taken
}

spec fn owed_in(debts: [Debt]) -> Money { debts.sum(debt => debt.undisputed + debt.disputed) }

spec fn Debt.exactly_in_band(self, band: Band, day: Day) -> Money {
  if band_of(day - @due) == band { @undisputed + @disputed } else { 0 }
}

proof fn each_debt_is_in_one_band(debts: [Debt], day: Day) {
  claim owed_in(debts)
    == debts.sum(debt => debt.exactly_in_band(:current, day))
      + debts.sum(debt => debt.exactly_in_band(:up_to_30, day))
      + debts.sum(debt => debt.exactly_in_band(:up_to_60, day))
      + debts.sum(debt => debt.exactly_in_band(:up_to_90, day))
      + debts.sum(debt => debt.exactly_in_band(:over_90, day))
}

// The bands, less unapplied credit, equal the balance.
pub proof fn bands_reconcile(account: Account, day: Day) {
  claim if age(account, day) returns aging {
    aging.in_band(:current)
        + aging.in_band(:up_to_30)
        + aging.in_band(:up_to_60)
        + aging.in_band(:up_to_90)
        + aging.in_band(:over_90)
        - aging.unapplied()
      == account.balance()
  }

  if age(account, day) returns aging { each_debt_is_in_one_band(aging.debts, day) }
}
