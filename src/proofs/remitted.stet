// The terms that the claims about named money use.
part of remitted

// A Remitted as the proofs see it. `left` is the money that the invoices named so far didn't take.
pub spec data Applied { owed: List<Amount>, reductions: List<Reduction>, left: Money }

pub spec fn Remitted.as_applied(self) -> Applied {
  Applied { owed: @owed, reductions: @reductions, left: @left_over() }
}

pub spec fn Remitted.left_over(self) -> Money { @leftovers.sum(left => left.amount) }

pub spec fn owed_on(applied: Applied, at: Int) -> Money { applied.owed.get(at) else 0 }

pub spec fn owes_no_more(before: [Amount], after: [Amount]) -> Bool {
  before.size == after.size and every at, owed in before { after[at] <= owed }
}

pub spec fn taken_off(reductions: [Reduction], invoice: Int) -> Money {
  reductions.sum(reduction => if reduction.invoice == invoice { reduction.amount } else { 0 })
}

// How much of invoice `at` had fallen due by `day`, once each reduction has come off the earliest
// installments that were unpaid.
pub spec fn billed_by(parts: [Installment], reductions: [Reduction], at: Int, day: Int) -> Money {
  last = reductions.last() else return due_in(parts, day)
  earlier = reductions[..reductions.size - 1]
  due = billed_by(parts, earlier, at, day)
  if last.invoice != at { return due }
  less_part(due, total_of(parts) - taken_off(earlier, at) - last.owed_before, last.amount)
}

// What's left of the first `due` of an invoice, when the `size` that follows `start` is taken out.
pub spec fn less_part(due: Money, start: Money, size: Money) -> Money {
  due - min(max(due - start, 0), size)
}

pub spec fn reduced_by(reductions: [Reduction], day: Int) -> Money {
  reductions.sum(reduction => if reduction.date <= day { reduction.amount } else { 0 })
}
