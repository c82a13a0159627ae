// Shows that a receipt or a note that has all gone back leaves every figure in the report as if it
// had never been entered.
part of chase

spec fn still_held(credits: [Credit]) -> [Credit] {
  credits.filter(credit => credit.purpose is not :gone_back)
}

// The accounts are the same, apart from credits that nothing is left of.
pub spec fn differ_in_what_went_back(a: Account, b: Account) -> Bool {
  a.customer == b.customer
    and a.invoices == b.invoices
    and is_permutation(still_held(a.credits), still_held(b.credits))
}

pub proof fn gone_back_leaves_no_trace(account: Account, without: Account, day: Day, band: Band) {
  require account.has_unique_credits(), without.has_unique_credits()
  require differ_in_what_went_back(account, without)

  // The line in the aged table, and all that the chase list goes by.
  claim if assess(account, day) returns now and assess(without, day) returns never_entered {
    now.customer == never_entered.customer
      and now.balance == never_entered.balance
      and aging.has_same_figures(now.aging, never_entered.aging, band)
      and now.to_chase == never_entered.to_chase
      and now.old_debt == never_entered.old_debt
      and now.slippage == never_entered.slippage
  }

  if assess(account, day) returns now and assess(without, day) returns never_entered {
    named_money_matches(account, without, day)
    money_adds_up_alike(account.credits, without.credits, day)
    aging.totals_fix_the_figures(now.aging, never_entered.aging, band)
    slippage_matches(account, without, now.aging.remitted, never_entered.aging.remitted, day)
  }
}

proof fn money_adds_up_alike(a: [Credit], b: [Credit], day: Int) {
  require is_permutation(still_held(a), still_held(b))
  claim a.sum(credit => credit.amount) == b.sum(credit => credit.amount)
  claim unnamed_in(a) == unnamed_in(b) and credited_by(a, day) == credited_by(b, day)

  nothing_adds_nothing(a, day)
  nothing_adds_nothing(b, day)
}

proof fn nothing_adds_nothing(credits: [Credit], day: Int) {
  spec held = still_held(credits)
  claim held.sum(credit => credit.amount) == credits.sum(credit => credit.amount)
  claim unnamed_in(held) == unnamed_in(credits)
  claim credited_by(held, day) == credited_by(credits, day)

  if not credits.is_empty() { nothing_adds_nothing(credits[..credits.size - 1], day) }
}

proof fn nothing_pays_nothing(amounts: [Amount], credits: [Credit]) {
  claim after_credits(amounts, still_held(credits)) == after_credits(amounts, credits)
  claim received_in(amounts, still_held(credits)) == received_in(amounts, credits)
  claim still_held(credits).filter(is_list) == credits.filter(is_list)

  if not credits.is_empty() { nothing_pays_nothing(amounts, credits[..credits.size - 1]) }
}

proof fn held_stay_in_turn(credits: [Credit]) {
  require is_in_turn(credits)
  claim is_in_turn(still_held(credits))

  if not credits.is_empty() { held_stay_in_turn(credits[..credits.size - 1]) }
}

proof fn named_money_matches(a: Account, b: Account, day: Day) {
  require a.has_unique_credits(), b.has_unique_credits(), differ_in_what_went_back(a, b)
  claim if aging.age(a, day) returns aged and aging.age(b, day) returns other {
    aged.remitted.as_applied() == other.remitted.as_applied()
  }

  if a.amounts() returns amounts
      and in_order_of_use(a.credits) returns ordered
      and in_order_of_use(b.credits) returns others {
    // Unique numbers leave no ties, so there's only one order that the rest can be in.
    prove is_in_turn(ordered) and is_in_turn(others)
    held_stay_in_turn(ordered)
    held_stay_in_turn(others)
    permutation_sorted(still_held(ordered), still_held(others), (x, y) => goes_before(x, y))
    nothing_pays_nothing(amounts, ordered)
    nothing_pays_nothing(amounts, others)
  }
}

proof fn slippage_matches(a: Account, b: Account, left: Remitted, same: Remitted, day: Day) {
  require differ_in_what_went_back(a, b), left.owed.size == a.invoices.size
  require left.as_applied() == same.as_applied()
  claim if History(a, left) returns past and History(b, same) returns other {
    habits.slippage_in(past, day) == habits.slippage_in(other, day)
  }

  if History(a, left) returns past and History(b, same) returns other {
    prove every when: Int { credited_by(a.credits, when) == credited_by(b.credits, when) } by {
      money_adds_up_alike(a.credits, b.credits, when)
    }

    habits.same_bills_slip_alike(past, other, day)
  }
}
