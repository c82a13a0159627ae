// Shows that money which names no invoice pays the oldest debt, and disputed amounts last.
part of aging

// Every due date is before this.
pub const never_due = 3_000_000

spec fn is_older(a: Debt, b: Debt) -> Bool {
  if a.due != b.due { return a.due < b.due }
  if a.issued != b.issued { return a.issued < b.issued }
  a.invoice < b.invoice
}

// What's left of a debt once the money that reaches it is paid.
spec fn left_of(debt: Money, money: Money) -> Money { max(debt - max(money, 0), 0) }

// Each undisputed amount gets what those ahead of it leave. Each disputed one gets what's left
// after all the undisputed ones, and the disputed ones ahead of it.
spec fn is_paid_in_order(before: [Debt], after: [Debt], money: Money) -> Bool {
  spare = money - before.sum(debt => debt.undisputed)
  before.size == after.size and every at, debt in before {
    after[at] == Debt { ..debt, undisputed: after[at].undisputed, disputed: after[at].disputed }
      and after[at].undisputed
        == left_of(debt.undisputed, money - before[..at].sum(older => older.undisputed))
      and after[at].disputed
        == left_of(debt.disputed, spare - before[..at].sum(older => older.disputed))
  }
}

// What's undisputed, and fell due before the cutoff.
pub spec fn overdue_in(debts: [Debt], cutoff: Int) -> Money {
  debts.sum(debt => if debt.due < cutoff { debt.undisputed } else { 0 })
}

pub spec fn disputed_in(debts: [Debt], cutoff: Int) -> Money {
  debts.sum(debt => if debt.due < cutoff { debt.disputed } else { 0 })
}

pub spec fn unpaid_before(parts: [Installment], paid: Money, cutoff: Int) -> Money {
  max(due_in(parts, cutoff - 1) - paid, 0)
}

// The same two totals for the first `count` invoices, before money on account is applied.
pub spec fn overdue_on(
  invoices: [Invoice],
  owed: [Amount],
  day: Int,
  cutoff: Int,
  count: Int,
) -> Money {
  if count <= 0 or count > invoices.size or count > owed.size { return 0 }
  invoice = invoices[count - 1]
  unpaid =
    unpaid_before(invoice.installments, total_of(invoice.installments) - owed[count - 1], cutoff)
  overdue_on(invoices, owed, day, cutoff, count - 1)
    + max(unpaid - unsettled_in(invoice.disputes, day), 0)
}

pub spec fn disputed_on(
  invoices: [Invoice],
  owed: [Amount],
  day: Int,
  cutoff: Int,
  count: Int,
) -> Money {
  if count <= 0 or count > invoices.size or count > owed.size { return 0 }
  invoice = invoices[count - 1]
  unpaid =
    unpaid_before(invoice.installments, total_of(invoice.installments) - owed[count - 1], cutoff)
  disputed_on(invoices, owed, day, cutoff, count - 1)
    + min(unpaid, unsettled_in(invoice.disputes, day))
}

// The rule again, for all that fell due before any one day. This fixes each band, without the list.
pub spec fn is_settled(aging: Aging, invoices: [Invoice], money: Money) -> Bool {
  (owed, day, count) = (aging.remitted.owed, aging.day, invoices.size)
  spare = max(money - overdue_on(invoices, owed, day, never_due, count), 0)
  aging.on_account == max(spare - disputed_on(invoices, owed, day, never_due, count), 0)
    and (every cutoff: Int {
      overdue_in(aging.debts, cutoff)
        == max(overdue_on(invoices, owed, day, cutoff, count) - money, 0)
    })
    and every cutoff: Int {
      disputed_in(aging.debts, cutoff)
        == max(disputed_on(invoices, owed, day, cutoff, count) - spare, 0)
    }
}

proof fn money_reaches_each_in_turn(
  before: [Debt],
  after: [Debt],
  money: Money,
  one: Size,
  other: Size,
) {
  require is_paid_in_order(before, after, money), one < before.size, other < before.size
  claim if other < one and after[one].undisputed != before[one].undisputed {
    after[other].undisputed == 0
  }

  claim if after[one].disputed != before[one].disputed {
    after[other].undisputed == 0 and (other >= one or after[other].disputed == 0)
  }
}

// `listed` has the debts before the money that names no invoice, and `aged` has them after it.
pub proof fn nothing_is_paid_out_of_turn(account: Account, day: Day, one: Size, other: Size) {
  claim if age(account, day) returns aged
      and oldest_first(account.invoices, aged.remitted.owed, day) returns listed
      and one < listed.size
      and other < listed.size {
    (was, now, rest) = (listed[one], aged.debts[one], aged.debts[other])

    // Nothing is paid while an older undisputed amount is owed.
    (now.undisputed == was.undisputed or not is_older(rest, now) or rest.undisputed == 0)
      // No disputed amount is paid while an undisputed one is owed, or an older disputed one.
      and (now.disputed == was.disputed or rest.undisputed == 0)
      and (now.disputed == was.disputed or not is_older(rest, now) or rest.disputed == 0)
  }

  if age(account, day) returns aged
      and oldest_first(account.invoices, aged.remitted.owed, day) returns listed
      and one < listed.size
      and other < listed.size {
    money_reaches_each_in_turn(listed, aged.debts, unnamed_in(account.credits), one, other)
  }
}

// None of that money is kept back while anything is owed.
pub proof fn nothing_is_kept_back(account: Account, day: Day) {
  claim if age(account, day) returns aged { aged.on_account == 0 or owed_in(aged.debts) == 0 }
}
