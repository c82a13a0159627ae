// Shows that a cancelled invoice leaves every figure in the report as if it had never been sent.
part of chase

pub proof fn cancelled_is_as_never_sent(
  account: Account,
  without: Account,
  gone: Size,
  day: Day,
  band: Band,
) {
  require account.has_unique_credits(),
    is_cancelled(account, gone),
    never_had(account, without, gone)

  // The line in the aged table.
  claim if assess(account, day) returns now and assess(without, day) returns never_sent {
    now.balance == never_sent.balance
      and now.aging.exact_band(band) == never_sent.aging.exact_band(band)
      and now.aging.exact_unapplied() == never_sent.aging.exact_unapplied()
      and now.aging.exact_disputed() == never_sent.aging.exact_disputed()
  }

  // All that the chase list goes by.
  claim if assess(account, day) returns now and assess(without, day) returns never_sent {
    now.customer == never_sent.customer
      and now.to_chase == never_sent.to_chase
      and now.old_debt == never_sent.old_debt
      and now.slippage == never_sent.slippage
  }

  if assess(account, day) returns now and assess(without, day) returns never_sent {
    prove matches_throughout(account, without, now.aging, never_sent.aging, gone) by {
      prove every at in 0..account.invoices.size {
        every when: Int {
          only_it_differs(
            account,
            without,
            now.aging,
            never_sent.aging,
            gone,
            other_at(account, gone, at, when),
          )
        }
      } by {
        cancelling_moves_no_other_money(
          account,
          without,
          gone,
          day,
          other_at(account, gone, at, when),
        )
      }
    }

    balances_match(account, without, gone)
    debts_match(account, without, gone, now.aging, never_sent.aging, band)
    if History(account, now.aging.remitted) returns past
        and History(without, never_sent.aging.remitted) returns past_without {
      histories_match(account, without, gone, now.aging, never_sent.aging)
      habits.empty_bill_changes_nothing(past, past_without, gone, day)
    }
  }
}

spec fn other_at(account: Account, gone: Size, at: Int, day: Int) -> Other {
  invoice = account.invoices.get(place_before(at, gone)) else return Other { at, parts: [], day }
  Other { at, parts: invoice.installments, day }
}

spec fn matches_throughout(
  account: Account,
  without: Account,
  now: Aging,
  never_sent: Aging,
  gone: Size,
) -> Bool {
  every at in 0..account.invoices.size {
    every day: Int {
      only_it_differs(account, without, now, never_sent, gone, other_at(account, gone, at, day))
    }
  }
}

proof fn credits_add_up(amounts: [Amount], credits: [Credit], gone: Size) {
  require gone < amounts.size, has_no_receipt(credits, gone)

  spec rest = credits_without(amounts, credits, gone)
  spec given = amounts[gone] - owed_on(after_credits(amounts, credits), gone)
  claim rest.sum(credit => credit.amount) == credits.sum(credit => credit.amount) - given
  claim unnamed_in(rest) == unnamed_in(credits)

  last = credits.last() else return
  earlier = credits[..credits.size - 1]
  credits_add_up(amounts, earlier, gone)
  credit_keeps_its_turn(last, after_credits(amounts, earlier), gone)
}

proof fn balances_match(account: Account, without: Account, gone: Size) {
  require is_cancelled(account, gone), never_had(account, without, gone)
  require account.amounts() returns _, in_order_of_use(account.credits) returns _
  claim account.exact_balance() == without.exact_balance()
  claim unnamed_in(account.credits) == unnamed_in(without.credits)

  if account.amounts() returns amounts and in_order_of_use(account.credits) returns ordered {
    credits_add_up(amounts, ordered, gone)
  }
}

proof fn totals_match(
  invoices: [Invoice],
  owed: [Amount],
  rest: [Amount],
  gone: Size,
  day: Int,
  cutoff: Int,
  count: Int,
) {
  require gone < invoices.size,
    invoices.size == owed.size == rest.size + 1,
    owed[gone] == 0,
    count <= invoices.size
  require every at, amount in rest { amount == owed[place_before(at, gone)] }

  spec fewer = if count > gone { count - 1 } else { count }
  claim overdue_on(invoices, owed, day, cutoff, count)
    == overdue_on(invoices.without(gone), rest, day, cutoff, fewer)
  claim disputed_on(invoices, owed, day, cutoff, count)
    == disputed_on(invoices.without(gone), rest, day, cutoff, fewer)

  if count <= 0 { return }
  totals_match(invoices, owed, rest, gone, day, cutoff, count - 1)
}

proof fn debts_match(
  account: Account,
  without: Account,
  gone: Size,
  now: Aging,
  never_sent: Aging,
  band: Band,
) {
  require never_had(account, without, gone),
    now.day == never_sent.day,
    now.remitted.owed.size == account.invoices.size
  require only_it_differs(account, without, now, never_sent, gone, other_at(account, gone, 0, 0))
  require aging.is_settled(now, account.invoices, unnamed_in(account.credits))
  require aging.is_settled(never_sent, without.invoices, unnamed_in(account.credits))
  claim aging.has_same_figures(now, never_sent, band)

  (invoices, count) = (account.invoices, account.invoices.size)
  prove every cutoff: Int {
    overdue_on(invoices, now.remitted.owed, now.day, cutoff, count)
        == overdue_on(without.invoices, never_sent.remitted.owed, now.day, cutoff, count - 1)
      and disputed_on(invoices, now.remitted.owed, now.day, cutoff, count)
        == disputed_on(without.invoices, never_sent.remitted.owed, now.day, cutoff, count - 1)
  } by {
    totals_match(
      invoices, now.remitted.owed, never_sent.remitted.owed, gone, now.day, cutoff, count,
    )
  }

  aging.totals_fix_the_figures(now, never_sent, band)
}

proof fn histories_match(
  account: Account,
  without: Account,
  gone: Size,
  now: Aging,
  never_sent: Aging,
) {
  require is_cancelled(account, gone),
    never_had(account, without, gone),
    matches_throughout(account, without, now, never_sent, gone)
  require now.remitted.owed.size == account.invoices.size,
    never_sent.remitted.owed.size == without.invoices.size
  claim if History(account, now.remitted) returns past
      and History(without, never_sent.remitted) returns past_without {
    habits.has_empty_bill(past.bills, past_without.bills, gone) and every day: Int {
      paid_by(past.payments, day) == paid_by(past_without.payments, day)
    }
  }

  if History(account, now.remitted) returns past
      and History(without, never_sent.remitted) returns past_without {
    prove every day: Int {
      paid_by(past.payments, day) == paid_by(past_without.payments, day)
    } by {
      prove only_it_differs(
        account,
        without,
        now,
        never_sent,
        gone,
        other_at(account, gone, 0, day),
      )
    }

    prove only_it_differs(account, without, now, never_sent, gone, other_at(account, gone, 0, 0))
    prove every at, bill in past_without.bills {
      habits.is_alike(past.bills[place_before(at, gone)], bill)
    } by {
      was_at = place_before(at, gone)
      prove without.invoices[at] == account.invoices[was_at]
      prove only_it_differs(account, without, now, never_sent, gone, other_at(account, gone, at, 0))
      prove every day: Int {
        due_in(past.bills[was_at].invoice.installments, day)
          == due_in(bill.invoice.installments, day)
      }
    }
  }
}
