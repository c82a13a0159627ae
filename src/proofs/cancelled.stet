// Shows that an invoice which credit notes cancel leaves all other money where it would have gone.
part of chase

spec fn given_by(targets: [Target], gone: Int) -> Money {
  targets.sum(target => if target.invoice == gone { target.limit } else { 0 })
}

// How much of a credit is meant for the invoice at `gone`.
pub spec fn meant_for(credit: Credit, gone: Int) -> Money {
  if credit.targets is some(targets) { given_by(targets, gone) } else { 0 }
}

// Only credit notes name the invoice, none of them can choose how much to give it, and together
// they come to its amount.
pub spec fn is_cancelled(account: Account, gone: Size) -> Bool {
  gone < account.invoices.size
    and (every credit in account.credits { is_plain_note(credit, gone) })
    and account.credits.sum(credit => meant_for(credit, gone))
      == total_of(account.invoices[gone].installments)
}

spec fn is_plain_note(credit: Credit, gone: Int) -> Bool {
  targets = credit.targets else return true
  not names(credit, gone)
    or (credit.kind is :credit_note and targets.sum(target => target.limit) <= credit.amount)
}

// The invoice and its disputes are gone. So are the notes that were just for it, and any other
// note is that much smaller.
pub spec fn never_had(account: Account, without: Account, gone: Size) -> Bool {
  gone < account.invoices.size
    and without.customer == account.customer
    and without.invoices == account.invoices.without(gone)
    and without.credits == credits_without(account.credits, gone)
}

spec fn credits_without(credits: [Credit], gone: Size) -> [Credit] {
  credits
    .filter(credit => not is_just_for(credit, gone))
    .map(credit => credit_without(credit, gone))
}

spec fn is_just_for(credit: Credit, gone: Size) -> Bool {
  names(credit, gone)
    and meant_for(credit, gone) == credit.amount
    and credit.targets is some(targets)
    and targets_without(targets, gone).size == 0
}

spec fn credit_without(credit: Credit, gone: Size) -> Credit {
  targets = credit.targets else return credit
  Credit {
    ..credit,
    amount: max(credit.amount - given_by(targets, gone), 0),
    targets: targets_without(targets, gone),
  }
}

// Later invoices move up a place.
spec fn targets_without(targets: [Target], gone: Size) -> [Target] {
  targets.filter(target => target.invoice != gone).map(target => moved_up(target, gone))
}

spec fn moved_up(target: Target, gone: Size) -> Target {
  if target.invoice > gone { Target { ..target, invoice: target.invoice - 1 } } else { target }
}

spec fn applied_in(aged: Aging) -> Applied {
  Applied {
    owed: aged.unpaid,
    reductions: aged.reductions,
    left: aged.leftovers.sum(left => left.amount),
  }
}

// Nothing is owed on the cancelled invoice, and the one at `other` is just as it would have been.
spec fn only_it_differs(
  account: Account,
  now: Aging,
  without: Aging,
  gone: Size,
  other: Other,
) -> Bool {
  gone < account.invoices.size
    and others_match(applied_in(now), applied_in(without), gone, other)
    and applied_in(now).left == applied_in(without).left
    and progress(applied_in(now), applied_in(without), gone, other.day) == Progress {
      owed: 0,
      taken: total_of(account.invoices[gone].installments),
      dated_by: meant_by(account.credits, gone, other.day),
    }
}

pub proof fn cancelling_moves_no_other_money(
  account: Account,
  without: Account,
  gone: Size,
  day: Day,
  other: Other,
) {
  require account.has_unique_credits(),
    is_cancelled(account, gone),
    never_had(account, without, gone)
  claim if aging.age(account, day) returns now and aging.age(without, day) returns never_sent {
    only_it_differs(account, now, never_sent, gone, other)
  }

  if aging.age(account, day) returns now
      and aging.age(without, day) returns never_sent
      and account.amounts() returns amounts
      and without.amounts() returns fewer
      and in_order_of_use(account.credits) returns ordered
      and in_order_of_use(without.credits) returns rest {
    order_is_kept(account.credits, without.credits, gone)
    credits_match(amounts, fewer, ordered, gone, other)
    prove applied_in(now) == after_credits(amounts, ordered)
    prove applied_in(never_sent) == after_credits(fewer, rest)
    prove meant_by(ordered, gone, other.day) == meant_by(account.credits, gone, other.day)
  }
}

// The order in which credits are used.

proof fn targets_split(targets: [Target], gone: Size) {
  claim targets.sum(target => target.limit)
    == targets_without(targets, gone).sum(target => target.limit) + given_by(targets, gone)
  claim targets.any(target => target.invoice == gone) or given_by(targets, gone) == 0
  claim 0 <= given_by(targets, gone) <= targets.sum(target => target.limit)
}

proof fn credit_keeps_its_turn(credit: Credit, gone: Size) {
  require is_plain_note(credit, gone)
  claim goes_last(credit_without(credit, gone)) == goes_last(credit)
  claim credit_without(credit, gone).amount == credit.amount - meant_for(credit, gone)

  if credit.targets is some(targets) { targets_split(targets, gone) }
}

spec fn is_in_turn(credits: [Credit]) -> Bool {
  every later in 0..credits.size {
    every earlier in 0..later { goes_before(credits[earlier], credits[later]) }
  }
}

proof fn last_credit_splits_off(credits: [Credit], gone: Size) {
  require credits.size > 0
  claim credits_without(credits, gone)
    == credits_without(credits[..credits.size - 1], gone)
      + if is_just_for(credits[credits.size - 1], gone) {
        []
      } else {
        [credit_without(credits[credits.size - 1], gone)]
      }
}

proof fn rest_stay_ahead(credits: [Credit], next: Credit, gone: Size) {
  require is_plain_note(next, gone)
  require every credit in credits { is_plain_note(credit, gone) and goes_before(credit, next) }
  claim every credit in credits_without(credits, gone) {
    goes_before(credit, credit_without(next, gone))
  }

  last = credits.last() else return
  rest_stay_ahead(credits[..credits.size - 1], next, gone)
  credit_keeps_its_turn(last, gone)
  credit_keeps_its_turn(next, gone)
}

proof fn rest_stay_in_turn(credits: [Credit], gone: Size) {
  require is_in_turn(credits), every credit in credits { is_plain_note(credit, gone) }
  claim is_in_turn(credits_without(credits, gone))

  last = credits.last() else return
  rest_stay_in_turn(credits[..credits.size - 1], gone)
  rest_stay_ahead(credits[..credits.size - 1], last, gone)
  last_credit_splits_off(credits, gone)
}

proof fn order_is_kept(credits: [Credit], others: [Credit], gone: Size) {
  require are_unique(credits), every credit in credits { is_plain_note(credit, gone) }
  require others == credits_without(credits, gone)
  claim if in_order_of_use(credits) returns ordered and in_order_of_use(others) returns rest {
    rest == credits_without(ordered, gone)
  }

  if in_order_of_use(credits) returns ordered and in_order_of_use(others) returns rest {
    // Unique numbers leave no ties, so there's only one order that the rest can be in.
    prove is_in_turn(ordered)
    rest_stay_in_turn(ordered, gone)
    permutation_sorted(rest, credits_without(ordered, gone), (a, b) => goes_before(a, b))
  }
}

// Where the money goes.

// One of the other invoices, by its place in the smaller account, on one day.
pub spec data Other { at: Int, parts: List<Installment>, day: Int }

spec fn place_before(at: Int, gone: Int) -> Int {
  if at < gone { at } else { at + 1 }
}

// The other invoices have had the same money, and the same notes.
spec fn others_match(now: Applied, without: Applied, gone: Size, other: Other) -> Bool {
  was_at = place_before(other.at, gone)
  gone < now.owed.size == without.owed.size + 1
    and (every at, owed in without.owed { owed == now.owed[place_before(at, gone)] })
    and taken_off(now.reductions, was_at) == taken_off(without.reductions, other.at)
    and billed_by(other.parts, now.reductions, was_at, other.day)
      == billed_by(other.parts, without.reductions, other.at, other.day)
}

// How far the notes have got with the cancelled invoice.
spec data Progress { owed: Money, taken: Money, dated_by: Money }

spec fn progress(now: Applied, without: Applied, gone: Size, day: Int) -> Progress {
  Progress {
    owed: now.owed.get(gone) else 0,
    taken: taken_off(now.reductions, gone),
    dated_by: reduced_by(now.reductions, day) - reduced_by(without.reductions, day),
  }
}

spec fn Progress.plus(self, amount: Money, dated_by: Money) -> Progress {
  Progress { owed: @owed - amount, taken: @taken + amount, dated_by: @dated_by + dated_by }
}

spec fn if_by(date: Int, day: Int, amount: Money) -> Money {
  if date <= day { amount } else { 0 }
}

proof fn other_target_matches(
  now: Applied,
  without: Applied,
  credit: Credit,
  target: Target,
  gone: Size,
  other: Other,
) {
  require others_match(now, without, gone, other), target.invoice != gone
  require now.left == without.left or target.limit <= min(now.left, without.left)

  spec next = after_target(now, credit, target)
  spec next_without = after_target(without, credit_without(credit, gone), moved_up(target, gone))
  claim others_match(next, next_without, gone, other)
  claim progress(next, next_without, gone, other.day) == progress(now, without, gone, other.day)
  claim next.left - next_without.left == now.left - without.left
    and next.left >= now.left - target.limit

  prove target.invoice == place_before(moved_up(target, gone).invoice, gone)
}

proof fn gone_target_matches(
  now: Applied,
  without: Applied,
  credit: Credit,
  target: Target,
  gone: Size,
  other: Other,
) {
  require others_match(now, without, gone, other),
    target.invoice == gone,
    credit.kind is :credit_note
  require target.limit <= min(now.left, now.owed[gone])

  spec next = after_target(now, credit, target)
  claim others_match(next, without, gone, other)
  claim progress(next, without, gone, other.day) == progress(now, without, gone, other.day)
    .plus(target.limit, if_by(credit.date, other.day, target.limit))
  claim next.left == now.left - target.limit
}

proof fn targets_match(
  now: Applied,
  without: Applied,
  credit: Credit,
  targets: [Target],
  gone: Size,
  other: Other,
) {
  require others_match(now, without, gone, other), given_by(targets, gone) <= now.owed[gone]
  require (now.left == without.left and every target in targets { target.invoice != gone })
    or (credit.kind is :credit_note
      and targets.sum(target => target.limit)
        <= min(now.left, without.left + given_by(targets, gone)))

  spec next = after_targets(now, credit, targets)
  spec next_without =
    after_targets(without, credit_without(credit, gone), targets_without(targets, gone))
  spec given = given_by(targets, gone)
  claim others_match(next, next_without, gone, other)
  claim progress(next, next_without, gone, other.day)
    == progress(now, without, gone, other.day).plus(given, if_by(credit.date, other.day, given))
  claim next.left - next_without.left == now.left - without.left - given
  claim next.left >= now.left - targets.sum(target => target.limit)

  last = targets.last() else return
  earlier = targets[..targets.size - 1]
  prove targets.sum(target => target.limit) == earlier.sum(target => target.limit) + last.limit
  prove given == given_by(earlier, gone) + if last.invoice == gone { last.limit } else { 0 }
  targets_match(now, without, credit, earlier, gone, other)
  so_far = after_targets(now, credit, earlier)
  so_far_without =
    after_targets(without, credit_without(credit, gone), targets_without(earlier, gone))
  prove next == after_target(so_far, credit, last)
  if last.invoice == gone {
    prove targets_without(targets, gone) == targets_without(earlier, gone)
    gone_target_matches(so_far, so_far_without, credit, last, gone, other)
  } else {
    prove next_without
      == after_target(so_far_without, credit_without(credit, gone), moved_up(last, gone))
    other_target_matches(so_far, so_far_without, credit, last, gone, other)
  }
}

proof fn credit_matches(now: Applied, without: Applied, credit: Credit, gone: Size, other: Other) {
  require others_match(now, without, gone, other), now.left == without.left
  require is_plain_note(credit, gone), meant_for(credit, gone) <= now.owed[gone]

  spec next = after_credit(now, credit)
  spec next_without = if is_just_for(credit, gone) {
    without
  } else {
    after_credit(without, credit_without(credit, gone))
  }

  spec given = meant_for(credit, gone)
  claim others_match(next, next_without, gone, other) and next.left == next_without.left
  claim progress(next, next_without, gone, other.day)
    == progress(now, without, gone, other.day).plus(given, if_by(credit.date, other.day, given))

  targets = credit.targets else return
  targets_split(targets, gone)
  targets_match(
    Applied { ..now, left: credit.amount },
    Applied { ..without, left: credit_without(credit, gone).amount },
    credit,
    targets,
    gone,
    other,
  )
}

spec fn meant_by(credits: [Credit], gone: Int, day: Int) -> Money {
  credits.sum(credit => if_by(credit.date, day, meant_for(credit, gone)))
}

proof fn credits_match(
  amounts: [Amount],
  fewer: [Amount],
  credits: [Credit],
  gone: Size,
  other: Other,
) {
  require gone < amounts.size, fewer == amounts.without(gone)
  require every credit in credits { is_plain_note(credit, gone) }
  require credits.sum(credit => meant_for(credit, gone)) <= amounts[gone]

  spec now = after_credits(amounts, credits)
  spec without = after_credits(fewer, credits_without(credits, gone))
  spec given = credits.sum(credit => meant_for(credit, gone))
  claim others_match(now, without, gone, other) and now.left == without.left
  claim progress(now, without, gone, other.day) == Progress {
    owed: amounts[gone] - given,
    taken: given,
    dated_by: meant_by(credits, gone, other.day),
  }

  last = credits.last() else return
  earlier = credits[..credits.size - 1]
  prove given == earlier.sum(credit => meant_for(credit, gone)) + meant_for(last, gone)
  credits_match(amounts, fewer, earlier, gone, other)
  last_credit_splits_off(credits, gone)
  so_far = after_credits(amounts, earlier)
  so_far_without = after_credits(fewer, credits_without(earlier, gone))
  credit_matches(so_far, so_far_without, last, gone, other)
  prove now == after_credit(so_far, last)
  prove without
    == if is_just_for(last, gone) {
      so_far_without
    } else {
      after_credit(so_far_without, credit_without(last, gone))
    }
}
