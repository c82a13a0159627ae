// Shows that an invoice which credit notes cancel leaves every figure in the report as if it had
// never been sent. The rule comes first, and then its terms and the five steps of its proof.
part of chase

pub proof fn cancelled_is_as_never_sent(
  account: Account,
  without: Account,
  gone: Size,
  day: Day,
  band: Band,
) {
  require account.has_unique_credits(),
    is_cancelled(account, gone),
    never_had(account, without, gone)

  // The line in the aged table.
  claim if assess(account, day) returns now and assess(without, day) returns never_sent {
    now.balance == never_sent.balance
      and now.aging.exact_band(band) == never_sent.aging.exact_band(band)
      and now.aging.exact_unapplied() == never_sent.aging.exact_unapplied()
      and now.aging.exact_disputed() == never_sent.aging.exact_disputed()
  }

  // All that the chase list goes by.
  claim if assess(account, day) returns now and assess(without, day) returns never_sent {
    now.customer == never_sent.customer
      and now.to_chase == never_sent.to_chase
      and now.old_debt == never_sent.old_debt
      and now.slippage == never_sent.slippage
  }

  if assess(account, day) returns now and assess(without, day) returns never_sent {
    prove matches_throughout(account, without, now.aging, never_sent.aging, gone) by {
      prove every at in 0..account.invoices.size {
        every when: Int {
          only_it_differs(
            account,
            without,
            now.aging,
            never_sent.aging,
            gone,
            other_at(account, gone, at, when),
          )
        }
      } by {
        cancelling_moves_no_other_money(
          account,
          without,
          gone,
          day,
          other_at(account, gone, at, when),
        )
      }
    }

    balances_match(account, without, gone)
    debts_match(account, without, gone, now.aging, never_sent.aging, band)
    if History(account, now.aging.remitted) returns past
        and History(without, never_sent.aging.remitted) returns past_without {
      histories_match(account, without, gone, now.aging, never_sent.aging)
      habits.empty_bill_changes_nothing(past, past_without, gone, day)
    }
  }
}

// No receipt names the invoice at `gone`, and the credit notes that do leave none of it owed.
pub spec fn is_cancelled(account: Account, gone: Size) -> Bool {
  gone < account.invoices.size
    and has_no_receipt(account.credits, gone)
    and if account.amounts() returns amounts and in_order_of_use(account.credits) returns ordered {
      owed_on(after_credits(amounts, ordered), gone) == 0
    }
}

spec fn has_no_receipt(credits: [Credit], gone: Size) -> Bool {
  every credit in credits { not is_receipt_for(credit, gone) }
}

// What a credit gives the invoice, if it's the next to be applied.
spec fn given_by(credit: Credit, so_far: Applied, gone: Size) -> Money {
  owed_on(so_far, gone) - owed_on(after_credit(so_far, credit), gone)
}

// The invoice and its disputes are gone. So are the notes that were just for it, and any other
// note is smaller by what it gave the invoice.
pub spec fn never_had(account: Account, without: Account, gone: Size) -> Bool {
  gone < account.invoices.size
    and without.customer == account.customer
    and without.invoices == account.invoices.without(gone)
    and if account.amounts() returns amounts and in_order_of_use(account.credits) returns ordered {
      is_permutation(without.credits, credits_without(amounts, ordered, gone))
    }
}

// `credits` are in the order that they're applied.
spec fn credits_without(amounts: [Amount], credits: [Credit], gone: Size) -> [Credit] {
  last = credits.last() else return []
  earlier = credits[..credits.size - 1]
  given = given_by(last, after_credits(amounts, earlier), gone)
  rest = credits_without(amounts, earlier, gone)
  if is_just_for(last, given, gone) { rest } else { rest + [credit_without(last, given, gone)] }
}

spec fn is_just_for(credit: Credit, given: Money, gone: Size) -> Bool {
  names(credit, gone)
    and given == credit.amount
    and targets_without(targets_in(credit), gone).size == 0
}

spec fn credit_without(credit: Credit, given: Money, gone: Size) -> Credit {
  match credit.purpose {
    :in_order(targets) => Credit {
      ..credit,
      amount: if 0 <= given <= credit.amount { credit.amount - given } else { credit.amount },
      purpose: :in_order(targets_without(targets, gone)),
    }
    :list(listed) => Credit { ..credit, purpose: :list(listed.map(at => place_after(at, gone))) }
    :on_account | :gone_back => credit
  }
}

spec fn targets_without(targets: [Target], gone: Size) -> [Target] {
  targets.filter(target => target.invoice != gone).map(target => target_without(target, gone))
}

spec fn target_without(target: Target, gone: Size) -> Target {
  Target { ..target, invoice: place_after(target.invoice, gone) }
}

// Later invoices move up a place.
spec fn place_after(at: Size, gone: Size) -> Size {
  if at > gone { at - 1 } else { at }
}

// Step 1: all other money goes where it would have gone. This rests on steps 2 to 4.

// Nothing is owed on the cancelled invoice, and the one at `other` is just as it would have been.
spec fn only_it_differs(
  account: Account,
  without: Account,
  now: Aging,
  never_sent: Aging,
  gone: Size,
  other: OtherInvoice,
) -> Bool {
  gone < account.invoices.size
    and others_match(now.remitted.as_applied(), never_sent.remitted.as_applied(), gone, other)
    and now.remitted.left_over() == never_sent.remitted.left_over()
    and progress(now.remitted.as_applied(), never_sent.remitted.as_applied(), gone, other.day)
      == Progress {
        owed: 0,
        taken: total_of(account.invoices[gone].installments),
        dated_by: credited_by(account.credits, other.day) - credited_by(without.credits, other.day),
      }
}

pub proof fn cancelling_moves_no_other_money(
  account: Account,
  without: Account,
  gone: Size,
  day: Day,
  other: OtherInvoice,
) {
  require account.has_unique_credits(),
    is_cancelled(account, gone),
    never_had(account, without, gone)
  claim if aging.age(account, day) returns now and aging.age(without, day) returns never_sent {
    only_it_differs(account, without, now, never_sent, gone, other)
  }

  if account.amounts() returns amounts
      and without.amounts() returns fewer
      and in_order_of_use(account.credits) returns ordered
      and in_order_of_use(without.credits) returns rest {
    order_is_kept(amounts, account.credits, without.credits, gone)
    credits_match(amounts, fewer, ordered, gone, other)
    a = list_inputs(account.invoices, amounts, ordered)
    b = list_inputs(without.invoices, fewer, rest)
    prove every at: Int {
      every when: Int {
        paid_after(a.received, place_before(at, gone), when) == paid_after(b.received, at, when)
      }
    } by {
      credits_match(amounts, fewer, ordered, gone, OtherInvoice { at, parts: [], day: when })
    }

    lists_are_kept(amounts, ordered, gone)
    receipts_match(a, b, gone, a.receipts.size)
  }
}

// Step 2: the order in which credits are used.

proof fn targets_give_what_they_have(now: Applied, credit: Credit, targets: [Target], gone: Size) {
  require now.left >= 0

  spec next = after_targets(now, credit, targets)
  spec given = owed_on(now, gone) - owed_on(next, gone)
  claim given >= 0 and 0 <= next.left <= now.left - given
  claim given == 0 or targets.any(target => target.invoice == gone)

  if targets.is_empty() { return }
  targets_give_what_they_have(now, credit, targets[..targets.size - 1], gone)
}

proof fn credit_keeps_its_turn(credit: Credit, so_far: Applied, gone: Size) {
  require not is_receipt_for(credit, gone)

  spec given = given_by(credit, so_far, gone)
  spec smaller = credit_without(credit, given, gone)
  claim is_list(smaller) == is_list(credit)
  claim smaller.amount == credit.amount - given

  :in_order(targets) = credit.purpose else return
  targets_give_what_they_have(Applied { ..so_far, left: credit.amount }, credit, targets, gone)
}

proof fn rest_stay_ahead(amounts: [Amount], credits: [Credit], next: Credit, gone: Size) {
  require has_no_receipt(credits, gone), every credit in credits { goes_before(credit, next) }
  claim every credit in credits_without(amounts, credits, gone) { goes_before(credit, next) }

  last = credits.last() else return
  earlier = credits[..credits.size - 1]
  rest_stay_ahead(amounts, earlier, next, gone)
  credit_keeps_its_turn(last, after_credits(amounts, earlier), gone)
}

proof fn rest_stay_in_turn(amounts: [Amount], credits: [Credit], gone: Size) {
  require is_in_turn(credits), has_no_receipt(credits, gone)
  claim is_in_turn(credits_without(amounts, credits, gone))

  last = credits.last() else return
  earlier = credits[..credits.size - 1]
  so_far = after_credits(amounts, earlier)
  rest_stay_in_turn(amounts, earlier, gone)
  rest_stay_ahead(amounts, earlier, credit_without(last, given_by(last, so_far, gone), gone), gone)
}

proof fn order_is_kept(amounts: [Amount], credits: [Credit], others: [Credit], gone: Size) {
  require are_unique(credits), has_no_receipt(credits, gone)
  claim if in_order_of_use(credits) returns ordered
      and in_order_of_use(others) returns rest
      and is_permutation(others, credits_without(amounts, ordered, gone)) {
    rest == credits_without(amounts, ordered, gone)
  }

  if in_order_of_use(credits) returns ordered
      and in_order_of_use(others) returns rest
      and is_permutation(others, credits_without(amounts, ordered, gone)) {
    // Unique numbers leave no ties, so there's only one order that the rest can be in.
    prove is_in_turn(ordered)
    rest_stay_in_turn(amounts, ordered, gone)
    permutation_sorted(rest, credits_without(amounts, ordered, gone), (a, b) => goes_before(a, b))
  }
}

// Step 3: the credits that pay their invoices in order.

// One of the other invoices, by its place in the smaller account, on one day.
pub spec data OtherInvoice { at: Int, parts: List<Installment>, day: Int }

spec fn place_before(at: Int, gone: Int) -> Int {
  if at < gone { at } else { at + 1 }
}

// The other invoices have had the same money, and the same notes.
spec fn others_match(now: Applied, without: Applied, gone: Size, other: OtherInvoice) -> Bool {
  was_at = place_before(other.at, gone)
  gone < now.owed.size == without.owed.size + 1
    and (every at, owed in without.owed { owed == now.owed[place_before(at, gone)] })
    and taken_off(now.reductions, was_at) == taken_off(without.reductions, other.at)
    and billed_by(other.parts, now.reductions, was_at, other.day)
      == billed_by(other.parts, without.reductions, other.at, other.day)
}

// Receipts paid the other invoice as much after that day.
spec fn is_received_alike(
  now: [Received],
  without: [Received],
  gone: Size,
  other: OtherInvoice,
) -> Bool {
  paid_after(now, place_before(other.at, gone), other.day)
    == paid_after(without, other.at, other.day)
}

// How far the notes have got with the cancelled invoice.
spec data Progress { owed: Money, taken: Money, dated_by: Money }

spec fn progress(now: Applied, without: Applied, gone: Size, day: Int) -> Progress {
  Progress {
    owed: owed_on(now, gone),
    taken: taken_off(now.reductions, gone),
    dated_by: reduced_by(now.reductions, day) - reduced_by(without.reductions, day),
  }
}

spec fn Progress.plus(self, amount: Money, dated_by: Money) -> Progress {
  Progress { owed: @owed - amount, taken: @taken + amount, dated_by: @dated_by + dated_by }
}

spec fn if_by(date: Int, day: Int, amount: Money) -> Money {
  if date <= day { amount } else { 0 }
}

// `now` has more money left than `without`, by what the credit has yet to give the cancelled
// invoice. Another invoice doesn't touch that, so it gets the same from the smaller credit.
proof fn other_target_matches(
  now: Applied,
  without: Applied,
  credit: Credit,
  target: Target,
  gone: Size,
  other: OtherInvoice,
) {
  require others_match(now, without, gone, other), target.invoice != gone
  require 0 <= now.left - without.left <= after_target(now, credit, target).left

  spec next = after_target(now, credit, target)
  spec next_without = after_target(without, credit, target_without(target, gone))
  claim others_match(next, next_without, gone, other)
  claim progress(next, next_without, gone, other.day) == progress(now, without, gone, other.day)
  claim next.left - next_without.left == now.left - without.left

  prove target.invoice == place_before(target_without(target, gone).invoice, gone)
}

proof fn gone_target_matches(
  now: Applied,
  without: Applied,
  credit: Credit,
  target: Target,
  gone: Size,
  other: OtherInvoice,
) {
  require others_match(now, without, gone, other),
    target.invoice == gone,
    credit.kind is :credit_note

  spec next = after_target(now, credit, target)
  spec given = owed_on(now, gone) - owed_on(next, gone)
  claim others_match(next, without, gone, other)
  claim progress(next, without, gone, other.day)
    == progress(now, without, gone, other.day).plus(given, if_by(credit.date, other.day, given))
  claim next.left == now.left - given
}

proof fn targets_match(
  now: Applied,
  without: Applied,
  credit: Credit,
  smaller: Credit,
  targets: [Target],
  gone: Size,
  other: OtherInvoice,
) {
  spec next = after_targets(now, credit, targets)
  spec next_without = after_targets(without, smaller, targets_without(targets, gone))
  spec given = owed_on(now, gone) - owed_on(next, gone)
  spec yet_to_give = now.left - without.left - given

  require others_match(now, without, gone, other), 0 <= yet_to_give <= next.left
  require smaller.kind == credit.kind, smaller.date == credit.date
  require credit.kind is :credit_note or every target in targets { target.invoice != gone }

  claim others_match(next, next_without, gone, other)
  claim progress(next, next_without, gone, other.day)
    == progress(now, without, gone, other.day).plus(given, if_by(credit.date, other.day, given))
  claim next.left - next_without.left == yet_to_give
  claim is_received_alike(
    received_from(now, credit, targets),
    received_from(without, smaller, targets_without(targets, gone)),
    gone,
    other,
  )

  last = targets.last() else return
  earlier = targets[..targets.size - 1]
  so_far = after_targets(now, credit, earlier)
  so_far_without = after_targets(without, smaller, targets_without(earlier, gone))
  prove next == after_target(so_far, credit, last)
  prove 0 <= owed_on(so_far, gone) - owed_on(next, gone) <= so_far.left - next.left
  targets_match(now, without, credit, smaller, earlier, gone, other)
  if last.invoice == gone {
    gone_target_matches(so_far, so_far_without, credit, last, gone, other)
  } else {
    prove next_without == after_target(so_far_without, smaller, target_without(last, gone))
    other_target_matches(so_far, so_far_without, credit, last, gone, other)
  }
}

proof fn credit_matches(
  now: Applied,
  without: Applied,
  credit: Credit,
  gone: Size,
  other: OtherInvoice,
) {
  require others_match(now, without, gone, other), now.left == without.left
  require not is_receipt_for(credit, gone)

  spec given = given_by(credit, now, gone)
  spec smaller = credit_without(credit, given, gone)
  spec next = after_credit(now, credit)
  spec next_without = if is_just_for(credit, given, gone) {
    without
  } else {
    after_credit(without, smaller)
  }

  claim others_match(next, next_without, gone, other) and next.left == next_without.left
  claim is_received_alike(
    received_from(Applied { ..now, left: credit.amount }, credit, targets_in(credit)),
    received_from(Applied { ..without, left: smaller.amount }, smaller, targets_in(smaller)),
    gone,
    other,
  )
  claim progress(next, next_without, gone, other.day)
    == progress(now, without, gone, other.day).plus(given, if_by(credit.date, other.day, given))

  :in_order(targets) = credit.purpose else return
  start = Applied { ..now, left: credit.amount }
  targets_give_what_they_have(start, credit, targets, gone)
  targets_match(
    start,
    Applied { ..without, left: smaller.amount },
    credit,
    smaller,
    targets,
    gone,
    other,
  )
}

proof fn credits_match(
  amounts: [Amount],
  fewer: [Amount],
  credits: [Credit],
  gone: Size,
  other: OtherInvoice,
) {
  require gone < amounts.size, fewer == amounts.without(gone), has_no_receipt(credits, gone)

  spec rest = credits_without(amounts, credits, gone)
  spec now = after_credits(amounts, credits)
  spec without = after_credits(fewer, rest)
  claim others_match(now, without, gone, other) and now.left == without.left
  claim is_received_alike(received_in(amounts, credits), received_in(fewer, rest), gone, other)
  claim progress(now, without, gone, other.day) == Progress {
    owed: owed_on(now, gone),
    taken: amounts[gone] - owed_on(now, gone),
    dated_by: credited_by(credits, other.day) - credited_by(rest, other.day),
  }

  last = credits.last() else return
  earlier = credits[..credits.size - 1]
  credits_match(amounts, fewer, earlier, gone, other)
  so_far = after_credits(amounts, earlier)
  so_far_without = after_credits(fewer, credits_without(amounts, earlier, gone))
  credit_keeps_its_turn(last, so_far, gone)
  credit_matches(so_far, so_far_without, last, gone, other)
}

// Step 4: the lists, none of which names the cancelled invoice.

// The lists have the same invoices, of which the later ones have moved up a place.
spec fn is_same_list(listed: [Size], without: [Size], gone: Size) -> Bool {
  listed.size == without.size
    and every entry, at in without { listed[entry] == place_before(at, gone) }
}

spec fn are_same_receipts(receipts: [Credit], without: [Credit], gone: Size) -> Bool {
  receipts.size == without.size and every at, receipt in receipts {
    receipt.date == without[at].date
      and receipt.amount == without[at].amount
      and is_same_list(listed_in(receipt), listed_in(without[at]), gone)
  }
}

proof fn lists_are_kept(amounts: [Amount], credits: [Credit], gone: Size) {
  require has_no_receipt(credits, gone)
  claim are_same_receipts(
    credits.filter(is_list),
    credits_without(amounts, credits, gone).filter(is_list),
    gone,
  )

  last = credits.last() else return
  earlier = credits[..credits.size - 1]
  lists_are_kept(amounts, earlier, gone)
  credit_keeps_its_turn(last, after_credits(amounts, earlier), gone)
}

spec fn owes_the_same(owed: [Amount], without: [Amount], gone: Size) -> Bool {
  gone < owed.size == without.size + 1
    and owed[gone] == 0
    and every at, amount in without { amount == owed[place_before(at, gone)] }
}

spec fn lacks_only(a: ListInputs, b: ListInputs, gone: Size) -> Bool {
  gone < a.invoices.size == a.before.owed.size
    and a.invoices.size <= Size.max_items()
    and b.invoices == a.invoices.without(gone)
    and are_same_receipts(a.receipts, b.receipts, gone)
    and owes_the_same(a.before.owed, b.before.owed, gone)
    and a.before.left == b.before.left
    and every at: Int {
      every day: Int {
        paid_after(a.received, place_before(at, gone), day) == paid_after(b.received, at, day)
      }
    }
}

proof fn list_is_the_same(
  a: ListInputs,
  b: ListInputs,
  listed: [Size],
  without: [Size],
  gone: Size,
) {
  require lacks_only(a, b, gone), is_same_list(listed, without, gone)
  claim total_on(listed, a.before.owed) == total_on(without, b.before.owed)
  claim turns_in(a.invoices, listed) == turns_in(b.invoices, without)

  if listed.is_empty() { return }
  end = listed.size - 1
  list_is_the_same(a, b, listed[..end], without[..end], gone)
}

proof fn paid_in_full_alike(a: ListInputs, b: ListInputs, gone: Size, count: Int, at: Size) {
  require lacks_only(a, b, gone), 0 <= count <= a.receipts.size, at < b.invoices.size
  decreases count
  claim is_paid_in_full(a.receipts[..count], a.before.owed, place_before(at, gone))
    == is_paid_in_full(b.receipts[..count], b.before.owed, at)

  if count == 0 { return }
  paid_in_full_alike(a, b, gone, count - 1, at)
  (receipt, other) = (a.receipts[count - 1], b.receipts[count - 1])
  list_is_the_same(a, b, listed_in(receipt), listed_in(other), gone)
}

spec fn lists_the_same(list: ListedInvoices, without: ListedInvoices, gone: Size) -> Bool {
  is_same_list(list.positions, without.positions, gone)
    and list.has(gone)
    and without.invoices.size
      == without.held.size
      == without.paid_later.size
      == list.invoices.size - 1
    and every at, invoice in without.invoices {
      was_at = place_before(at, gone)
      invoice == list.invoices[was_at]
        and without.held[at] == list.held[was_at]
        and without.paid_later[at] == list.paid_later[was_at]
    }
}

spec fn is_divided_alike(now: Divided, without: Divided, gone: Size) -> Bool {
  owes_the_same(now.owed, without.owed, gone) and now.left == without.left
}

proof fn turns_match(
  now: Divided,
  list: ListedInvoices,
  without: Divided,
  other: ListedInvoices,
  turns: [Turn],
  gone: Size,
) {
  require is_divided_alike(now, without, gone), lists_the_same(list, other, gone)
  claim is_divided_alike(after_turns(now, list, turns), after_turns(without, other, turns), gone)

  last = turns.last() else return
  turns_match(now, list, without, other, turns[..turns.size - 1], gone)
  at = other.positions.get(last.entry) else return
  prove list.positions[last.entry] == place_before(at, gone)
}

proof fn receipts_match(a: ListInputs, b: ListInputs, gone: Size, count: Int) {
  require lacks_only(a, b, gone), 0 <= count <= a.receipts.size
  decreases count
  claim is_divided_alike(after_receipts(a, count), after_receipts(b, count), gone)

  if count == 0 { return }
  receipts_match(a, b, gone, count - 1)
  (receipt, other) = (a.receipts[count - 1], b.receipts[count - 1])
  (list, list_without) = (a.invoices_for(receipt), b.invoices_for(other))
  prove every at in 0..b.invoices.size {
    list_without.held[at] == list.held[place_before(at, gone)]
  } by {
    paid_in_full_alike(a, b, gone, a.receipts.size, at)
  }

  list_is_the_same(a, b, list.positions, list_without.positions, gone)
  turns_match(
    Divided { ..after_receipts(a, count - 1), left: receipt.amount },
    list,
    Divided { ..after_receipts(b, count - 1), left: receipt.amount },
    list_without,
    list.turns(),
    gone,
  )
}

// Step 5: from where the money went to the figures.

spec fn other_at(account: Account, gone: Size, at: Int, day: Int) -> OtherInvoice {
  invoice = account.invoices.get(place_before(at, gone))
    else return OtherInvoice { at, parts: [], day }
  OtherInvoice { at, parts: invoice.installments, day }
}

spec fn matches_throughout(
  account: Account,
  without: Account,
  now: Aging,
  never_sent: Aging,
  gone: Size,
) -> Bool {
  every at in 0..account.invoices.size {
    every day: Int {
      only_it_differs(account, without, now, never_sent, gone, other_at(account, gone, at, day))
    }
  }
}

proof fn credits_add_up(amounts: [Amount], credits: [Credit], gone: Size) {
  require gone < amounts.size, has_no_receipt(credits, gone)

  spec rest = credits_without(amounts, credits, gone)
  spec given = amounts[gone] - owed_on(after_credits(amounts, credits), gone)
  claim rest.sum(credit => credit.amount) == credits.sum(credit => credit.amount) - given
  claim unnamed_in(rest) == unnamed_in(credits)

  last = credits.last() else return
  earlier = credits[..credits.size - 1]
  credits_add_up(amounts, earlier, gone)
  credit_keeps_its_turn(last, after_credits(amounts, earlier), gone)
}

proof fn balances_match(account: Account, without: Account, gone: Size) {
  require is_cancelled(account, gone), never_had(account, without, gone)
  require account.amounts() returns _, in_order_of_use(account.credits) returns _
  claim account.exact_balance() == without.exact_balance()
  claim unnamed_in(account.credits) == unnamed_in(without.credits)

  if account.amounts() returns amounts and in_order_of_use(account.credits) returns ordered {
    credits_add_up(amounts, ordered, gone)
  }
}

proof fn totals_match(
  invoices: [Invoice],
  owed: [Amount],
  rest: [Amount],
  gone: Size,
  day: Int,
  cutoff: Int,
  count: Int,
) {
  require gone < invoices.size,
    invoices.size == owed.size == rest.size + 1,
    owed[gone] == 0,
    count <= invoices.size
  require every at, amount in rest { amount == owed[place_before(at, gone)] }

  spec fewer = if count > gone { count - 1 } else { count }
  claim overdue_on(invoices, owed, day, cutoff, count)
    == overdue_on(invoices.without(gone), rest, day, cutoff, fewer)
  claim disputed_on(invoices, owed, day, cutoff, count)
    == disputed_on(invoices.without(gone), rest, day, cutoff, fewer)

  if count <= 0 { return }
  totals_match(invoices, owed, rest, gone, day, cutoff, count - 1)
}

proof fn debts_match(
  account: Account,
  without: Account,
  gone: Size,
  now: Aging,
  never_sent: Aging,
  band: Band,
) {
  require never_had(account, without, gone),
    now.day == never_sent.day,
    now.remitted.owed.size == account.invoices.size
  require only_it_differs(account, without, now, never_sent, gone, other_at(account, gone, 0, 0))
  require aging.is_settled(now, account.invoices, unnamed_in(account.credits))
  require aging.is_settled(never_sent, without.invoices, unnamed_in(account.credits))
  claim aging.has_same_figures(now, never_sent, band)

  (invoices, count) = (account.invoices, account.invoices.size)
  prove every cutoff: Int {
    overdue_on(invoices, now.remitted.owed, now.day, cutoff, count)
        == overdue_on(without.invoices, never_sent.remitted.owed, now.day, cutoff, count - 1)
      and disputed_on(invoices, now.remitted.owed, now.day, cutoff, count)
        == disputed_on(without.invoices, never_sent.remitted.owed, now.day, cutoff, count - 1)
  } by {
    totals_match(
      invoices, now.remitted.owed, never_sent.remitted.owed, gone, now.day, cutoff, count,
    )
  }

  aging.totals_fix_the_figures(now, never_sent, band)
}

proof fn histories_match(
  account: Account,
  without: Account,
  gone: Size,
  now: Aging,
  never_sent: Aging,
) {
  require is_cancelled(account, gone),
    never_had(account, without, gone),
    matches_throughout(account, without, now, never_sent, gone)
  require now.remitted.owed.size == account.invoices.size,
    never_sent.remitted.owed.size == without.invoices.size
  claim if History(account, now.remitted) returns past
      and History(without, never_sent.remitted) returns past_without {
    habits.has_empty_bill(past.bills, past_without.bills, gone) and every day: Int {
      paid_by(past.payments, day) == paid_by(past_without.payments, day)
    }
  }

  if History(account, now.remitted) returns past
      and History(without, never_sent.remitted) returns past_without {
    prove every day: Int {
      paid_by(past.payments, day) == paid_by(past_without.payments, day)
    } by {
      prove only_it_differs(
        account,
        without,
        now,
        never_sent,
        gone,
        other_at(account, gone, 0, day),
      )
    }

    prove only_it_differs(account, without, now, never_sent, gone, other_at(account, gone, 0, 0))
    prove every at, bill in past_without.bills {
      habits.is_alike(past.bills[place_before(at, gone)], bill)
    } by {
      was_at = place_before(at, gone)
      prove without.invoices[at] == account.invoices[was_at]
      prove only_it_differs(account, without, now, never_sent, gone, other_at(account, gone, at, 0))
      prove every day: Int {
        due_in(past.bills[was_at].invoice.installments, day)
          == due_in(bill.invoice.installments, day)
      }
    }
  }
}
