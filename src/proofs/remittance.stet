// Says exactly where named money goes, one credit and one invoice at a time, so that two sets of
// books can be compared.
part of remittance

pub spec fn goes_before(a: Credit, b: Credit) -> Bool {
  if is_list(a) != is_list(b) { return is_list(b) }
  if a.date != b.date { return a.date < b.date }
  if a.kind != b.kind { return a.kind is :credit_note }
  a.id < b.id
}

pub spec fn is_in_turn(credits: [Credit]) -> Bool {
  every later in 0..credits.size {
    every earlier in 0..later { goes_before(credits[earlier], credits[later]) }
  }
}

spec fn paid_in_order(credits: [Credit]) -> Money {
  credits.sum(credit => if credit.purpose is :in_order(_) { credit.amount } else { 0 })
}

proof fn each_has_one_turn(credits: [Credit]) {
  claim credits.sum(credit => credit.amount)
    == unnamed_in(credits)
      + paid_in_order(credits)
      + credits.filter(is_list).sum(credit => credit.amount)
}

// An invoice gets the least of what's left, its limit and what it owes.
pub spec fn payment_to(start: Applied, target: Target) -> Amount {
  owed = start.owed.get(target.invoice) else return 0
  min(min(max(start.left, 0), target.limit else owed), owed)
}

pub spec fn after_target(start: Applied, credit: Credit, target: Target) -> Applied {
  claim owes_no_more(start.owed, result.owed)

  owed_before = start.owed.get(target.invoice) else return start
  amount = payment_to(start, target)
  reduction = Reduction { invoice: target.invoice, date: credit.date, amount, owed_before }
  Applied {
    owed: start.owed.with_item_at(target.invoice, owed_before - amount),
    reductions: if credit.kind is :credit_note {
      start.reductions + [reduction]
    } else {
      start.reductions
    },
    left: start.left - amount,
  }
}

pub spec fn after_targets(start: Applied, credit: Credit, targets: [Target]) -> Applied {
  claim owes_no_more(start.owed, result.owed)

  last = targets.last() else return start
  after_target(after_targets(start, credit, targets[..targets.size - 1]), credit, last)
}

// What one credit leaves is never offered to the invoices that another names. Lists are left to
// their own module.
pub spec fn after_credit(start: Applied, credit: Credit) -> Applied {
  claim owes_no_more(start.owed, result.owed)

  :in_order(targets) = credit.purpose else return start
  end = after_targets(Applied { ..start, left: credit.amount }, credit, targets)
  Applied { ..end, left: start.left + end.left }
}

pub spec fn after_credits(amounts: [Amount], credits: [Credit]) -> Applied {
  claim owes_no_more(amounts, result.owed)

  last = credits.last() else return Applied { owed: amounts, reductions: [], left: 0 }
  after_credit(after_credits(amounts, credits[..credits.size - 1]), last)
}

// What a receipt pays each of these invoices. Only lists need to know.
pub spec fn received_from(start: Applied, credit: Credit, targets: [Target]) -> [Received] {
  last = targets.last() else return []
  earlier = targets[..targets.size - 1]
  so_far = received_from(start, credit, earlier)
  if credit.kind is :credit_note { return so_far }
  amount = payment_to(after_targets(start, credit, earlier), last)
  so_far + [Received { invoice: last.invoice, date: credit.date, amount }]
}

pub spec fn received_in(amounts: [Amount], credits: [Credit]) -> [Received] {
  last = credits.last() else return []
  earlier = credits[..credits.size - 1]
  start = Applied { ..after_credits(amounts, earlier), left: last.amount }
  received_in(amounts, earlier) + received_from(start, last, targets_in(last))
}

// `credits` are in the order of use.
pub spec fn list_inputs(invoices: [Invoice], amounts: [Amount], credits: [Credit]) -> ListInputs {
  ListInputs {
    invoices,
    before: after_credits(amounts, credits),
    received: received_in(amounts, credits),
    receipts: credits.filter(is_list),
  }
}
