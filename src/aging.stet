// Works out what one customer owes on a day, and how late it is.
import ./account { Account, Invoice }
import ./money { Amount, Money }
import ./remittance { Leftover }
import ./terms { Day }

pub table Band | title: Str {
  current      | "Current"
  up_to_30     | "1-30"
  up_to_60     | "31-60"
  up_to_90     | "61-90"
  over_90      | "Over 90"
}

// A debt isn't late on the day that it falls due.
pub table band_of(days_late: Int) -> Band {
  ..=0    => :current
  1..=30  => :up_to_30
  31..=60 => :up_to_60
  61..=90 => :up_to_90
  else    => :over_90
}

// An installment, and how much of it is still owed.
pub data Debt { invoice: Text, issued: Day, due: Day, amount: Amount, owed: Amount }

fn Debt.in_band(self, band: Band, day: Day) -> Amount {
  if band_of(day - @due) == band { @owed } else { 0 }
}

pub data Aging {
  day: Day,
  debts: List<Debt>,  // oldest first
  leftovers: List<Leftover>,
  on_account: Amount,  // money that names no invoice, and found nothing left to pay
}

pub fn Aging.in_band(self, band: Band) -> Money { @debts.sum(debt => debt.in_band(band, @day)) }

pub fn Aging.unapplied(self) -> Money { @leftovers.sum(left => left.amount) + @on_account }

pub fn age(account: Account, day: Day) -> Aging {
  // The bands, less unapplied credit, equal the balance.
  claim result.in_band(:current)
      + result.in_band(:up_to_30)
      + result.in_band(:up_to_60)
      + result.in_band(:up_to_90)
      + result.in_band(:over_90)
      - result.unapplied()
    == account.invoices.sum(invoice => invoice.amount())
      - account.credits.sum(credit => credit.amount)

  amounts = account.invoices.map(invoice => Amount(invoice.amount()))
  remitted = remittance.apply_named(amounts, account.credits)
  var debts = List<Debt>()
  for at, invoice in account.invoices {
    invariant debts.sum(debt => debt.owed) == remitted.owed[..at].sum()

    debts.append(debts_of(invoice, amounts[at] - remitted.owed[at]))
  }

  debts.sort_by(debt => (debt.due, debt.issued, debt.invoice[..]))
  on_account = pay_oldest(edit debts, remitted.on_account)
  prove amounts.sum() == account.invoices.sum(invoice => invoice.amount())
  prove debts.sum(debt => debt.owed) - on_account == remitted.owed.sum() - remitted.on_account
  aging = Aging { day, debts, leftovers: remitted.leftovers, on_account }
  proof each_debt_is_in_one_band(aging.debts, day)
  prove aging.in_band(:current)
      + aging.in_band(:up_to_30)
      + aging.in_band(:up_to_60)
      + aging.in_band(:up_to_90)
      + aging.in_band(:over_90)
    == aging.debts.sum(debt => debt.owed)
  aging
}

proof fn each_debt_is_in_one_band(debts: [Debt], day: Day) {
  claim debts.sum(debt => debt.owed)
    == debts.sum(debt => debt.in_band(:current, day))
      + debts.sum(debt => debt.in_band(:up_to_30, day))
      + debts.sum(debt => debt.in_band(:up_to_60, day))
      + debts.sum(debt => debt.in_band(:up_to_90, day))
      + debts.sum(debt => debt.in_band(:over_90, day))
}

// Money that names an invoice pays its earliest installments.
fn debts_of(invoice: Invoice, paid: Amount) -> List<Debt> {
  claim result.sum(debt => debt.owed) == max(invoice.amount() - paid, 0)

  var debts = List<Debt>(), money = paid
  for at, part in invoice.installments {
    invariant money == max(paid - invoice.installments[..at].sum(done => done.amount), 0)
    invariant debts.sum(debt => debt.owed)
      == max(invoice.installments[..at].sum(done => done.amount) - paid, 0)

    payment = min(money, part.amount)
    money -= payment
    debts.push(Debt {
      invoice: invoice.id,
      issued: invoice.date,
      due: part.due,
      amount: part.amount,
      owed: part.amount - payment,
    })
  }

  debts
}

// Pays the debts in order, and returns the money that's left.
fn pay_oldest(edit debts: List<Debt>, money: Amount) -> Amount {
  claim debts.sum(debt => debt.owed) - result == (old debts).sum(debt => debt.owed) - money

  var left = money
  for edit debt in debts {
    payment = min(left, debt.owed)
    debt.owed -= payment
    left -= payment
  }

  left
}
