// Says exactly how the receipts that list several invoices are divided, one installment at a time.
part of lists

// All that decides how one customer's lists are divided.
pub spec data ListInputs {
  invoices: List<Invoice>,
  before: Applied,           // what the other named money left
  received: List<Received>,  // what the receipts among it paid, and when
  receipts: List<Credit>,    // the lists, in the order of their use
}

pub spec fn total_on(listed: [Size], owed: [Amount]) -> Money {
  listed.sum(at => owed.get(at) else 0)
}

pub spec fn is_paid_in_full(receipts: [Credit], owed: [Amount], at: Int) -> Bool {
  any receipt in receipts {
    is_listed(receipt, at) and receipt.amount >= total_on(listed_in(receipt), owed)
  }
}

pub spec fn held_in(invoices: [Invoice], owed: [Amount], receipts: [Credit]) -> [Money] {
  opaque

  claim result.size == invoices.size and every at, invoice in invoices {
    result[at] == if is_paid_in_full(receipts, owed, at) { 0 } else { open_in(invoice.disputes) }
  }

  range_list(0, invoices.size).map(at => {
    if invoices.get(at) is some(invoice) and not is_paid_in_full(receipts, owed, at) {
      open_in(invoice.disputes)
    } else {
      0
    }
  })
}

pub spec fn paid_after(received: [Received], invoice: Int, day: Int) -> Money {
  received.sum(paid => if paid.invoice == invoice and paid.date > day { paid.amount } else { 0 })
}

pub spec fn later_in(received: [Received], count: Int, day: Int) -> [Money] {
  opaque

  claim result.size == max(count, 0)
    and every at in 0..count { result[at] == paid_after(received, at, day) }

  range_list(0, count).map(at => paid_after(received, at, day))
}

// The customer's invoices, as one list finds them.
pub spec data ListedInvoices {
  invoices: List<Invoice>,
  positions: List<Size>,    // of those that it names
  held: List<Money>,        // what it passes over on each invoice
  paid_later: List<Money>,  // what receipts dated after it paid of each
}

pub spec fn ListInputs.invoices_for(self, receipt: Credit) -> ListedInvoices {
  ListedInvoices {
    invoices: @invoices,
    positions: listed_in(receipt),
    held: held_in(@invoices, @before.owed, @receipts),
    paid_later: later_in(@received, @invoices.size, receipt.date),
  }
}

pub spec fn ListedInvoices.has(self, at: Int) -> Bool {
  0 <= at < @invoices.size == @held.size and @held.size == @paid_later.size
}

// What falls due on an invoice after `due`, and wasn't paid by later receipts. A list leaves that
// owed until those installments have their turns.
pub spec fn unpaid_and_due_after(invoice: Invoice, paid_later: Money, due: Int) -> Money {
  max(total_of(invoice.installments) - due_in(invoice.installments, due) - paid_later, 0)
}

pub spec fn turns_in(invoices: [Invoice], listed: [Size]) -> [Turn] {
  last = listed.last() else return []
  earlier = turns_in(invoices, listed[..listed.size - 1])
  invoice = invoices.get(last) else return earlier
  earlier + turns_of(invoice, listed.size - 1)
}

pub spec fn turns_of(invoice: Invoice, entry: Int) -> [Turn] {
  if not (0 <= entry <= Size.largest()) { return [] }
  invoice.installments.map(part => Turn {
    due: part.due,
    issued: invoice.date,
    invoice: invoice.id,
    entry,
  })
}

spec fn is_older(a: Turn, b: Turn) -> Bool {
  if a.due != b.due { return a.due < b.due }
  if a.issued != b.issued { return a.issued < b.issued }
  a.invoice < b.invoice
}

pub spec fn oldest_first(turns: [Turn]) -> [Turn] {
  opaque

  claim is_permutation(result, turns)
  claim if turns.size <= Size.max_items() {
    keeps_ties(result, turns, is_older) and result.sorted(is_older)
  }

  if turns.size > Size.max_items() { return turns }  // No real list is so long.
  turns.sorted_by(turn => (turn.due, turn.issued, turn.invoice[..]))
}

// `left` is the money that hasn't been used.
pub spec data Divided { owed: List<Amount>, left: Money }

pub spec fn after_turn(start: Divided, list: ListedInvoices, turn: Turn) -> Divided {
  claim owes_no_more(start.owed, result.owed)

  at = list.positions.get(turn.entry) else return start
  if not (list.has(at) and at < start.owed.size) { return start }
  stays_owed =
    max(list.held[at], 0) + unpaid_and_due_after(list.invoices[at], list.paid_later[at], turn.due)
  amount = min(max(start.left, 0), max(start.owed[at] - stays_owed, 0))
  Divided { owed: start.owed.with_item_at(at, start.owed[at] - amount), left: start.left - amount }
}

pub spec fn after_turns(start: Divided, list: ListedInvoices, turns: [Turn]) -> Divided {
  claim owes_no_more(start.owed, result.owed)

  last = turns.last() else return start
  after_turn(after_turns(start, list, turns[..turns.size - 1]), list, last)
}

pub spec fn ListedInvoices.turns(self) -> [Turn] { oldest_first(turns_in(@invoices, @positions)) }

// What one receipt leaves is never offered to the invoices that another lists.
pub spec fn after_receipt(start: Divided, inputs: ListInputs, receipt: Credit) -> Divided {
  claim owes_no_more(start.owed, result.owed)

  list = inputs.invoices_for(receipt)
  end = after_turns(Divided { ..start, left: receipt.amount }, list, list.turns())
  Divided { ..end, left: start.left + end.left }
}

// After the first `count` of the receipts.
pub spec fn after_receipts(inputs: ListInputs, count: Int) -> Divided {
  decreases count
  claim owes_no_more(inputs.before.owed, result.owed)

  if not (0 < count <= inputs.receipts.size) {
    return Divided { owed: inputs.before.owed, left: inputs.before.left }
  }

  after_receipt(after_receipts(inputs, count - 1), inputs, inputs.receipts[count - 1])
}

pub spec fn ListInputs.outcome(self) -> Applied {
  end = after_receipts(self, @receipts.size)
  Applied { ..@before, owed: end.owed, left: end.left }
}

spec fn paid_to(payments: [Received], at: Int) -> Money {
  payments.sum(paid => if paid.invoice == at { paid.amount } else { 0 })
}
