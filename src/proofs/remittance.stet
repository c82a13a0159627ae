// Says exactly where named money goes, one credit and one invoice at a time, so that two sets of
// books can be compared.
part of remittance

pub spec fn goes_before(a: Credit, b: Credit) -> Bool {
  if is_list(a) != is_list(b) { return is_list(b) }
  if a.date != b.date { return a.date < b.date }
  if a.kind != b.kind { return a.kind is :credit_note }
  a.id < b.id
}

proof fn each_has_one_turn(credits: [Credit]) {
  claim credits.sum(credit => credit.amount)
    == credits.sum(credit => if is_list(credit) { 0 } else { credit.amount })
      + credits.filter(is_list).sum(credit => credit.amount)
}

// `left` is the money that the invoices named so far didn't take.
pub spec data Applied {
  owed: List<Amount>,
  reductions: List<Reduction>,
  received: List<Received> = [],
  left: Money,
}

// An invoice gets the least of what's left, its limit and what it owes.
pub spec fn after_target(start: Applied, credit: Credit, target: Target) -> Applied {
  claim owes_no_more(start.owed, result.owed)

  owed_before = start.owed.get(target.invoice) else return start
  amount = min(min(max(start.left, 0), target.limit else owed_before), owed_before)
  reduction = Reduction { invoice: target.invoice, date: credit.date, amount, owed_before }
  paid = Received { invoice: target.invoice, date: credit.date, amount }
  Applied {
    owed: start.owed.with_item_at(target.invoice, owed_before - amount),
    reductions: if credit.kind is :credit_note {
      start.reductions + [reduction]
    } else {
      start.reductions
    },
    received: if credit.kind is :receipt { start.received + [paid] } else { start.received },
    left: start.left - amount,
  }
}

pub spec fn after_targets(start: Applied, credit: Credit, targets: [Target]) -> Applied {
  claim owes_no_more(start.owed, result.owed)

  last = targets.last() else return start
  after_target(after_targets(start, credit, targets[..targets.size - 1]), credit, last)
}

// What one credit leaves is never offered to the invoices that another names. Lists are left to
// their own module.
pub spec fn after_credit(start: Applied, credit: Credit) -> Applied {
  claim owes_no_more(start.owed, result.owed)

  :in_order(targets) = credit.purpose else return start
  end = after_targets(Applied { ..start, left: credit.amount }, credit, targets)
  Applied { ..end, left: start.left + end.left }
}

pub spec fn after_credits(amounts: [Amount], credits: [Credit]) -> Applied {
  claim owes_no_more(amounts, result.owed)

  last = credits.last() else return Applied { owed: amounts, reductions: [], left: 0 }
  after_credit(after_credits(amounts, credits[..credits.size - 1]), last)
}

// `credits` are in the order of use.
pub spec fn setting_of(invoices: [Invoice], amounts: [Amount], credits: [Credit]) -> Setting {
  Setting { invoices, before: after_credits(amounts, credits), receipts: credits.filter(is_list) }
}

pub spec fn Remitted.as_applied(self) -> Applied {
  Applied {
    owed: @owed,
    reductions: @reductions,
    received: @received,
    left: @leftovers.sum(left => left.amount),
  }
}

pub spec fn owes_no_more(before: [Amount], after: [Amount]) -> Bool {
  before.size == after.size and every at, owed in before { after[at] <= owed }
}

pub spec fn Applied.is_given_by(
  self,
  owed: [Amount],
  reductions: [Reduction],
  leftovers: [Leftover],
) -> Bool {
  @owed == owed and @reductions == reductions and @left == leftovers.sum(left => left.amount)
}

// How much of invoice `at` had fallen due by `day`, once each reduction has come off the earliest
// installments that were unpaid.
pub spec fn billed_by(parts: [Installment], reductions: [Reduction], at: Int, day: Int) -> Money {
  last = reductions.last() else return due_in(parts, day)
  earlier = reductions[..reductions.size - 1]
  due = billed_by(parts, earlier, at, day)
  if last.invoice != at { return due }
  less_part(due, total_of(parts) - taken_off(earlier, at) - last.owed_before, last.amount)
}

// What's left of the first `due` of an invoice, when the `size` that follows `start` is taken out.
pub spec fn less_part(due: Money, start: Money, size: Money) -> Money {
  due - min(max(due - start, 0), size)
}

pub spec fn reduced_by(reductions: [Reduction], day: Int) -> Money {
  reductions.sum(reduction => if reduction.date <= day { reduction.amount } else { 0 })
}
