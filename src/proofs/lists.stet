// Says exactly how the receipts that list several invoices are divided, one installment at a time.
part of lists

// The invoices, what the other named money left of them, and the receipts in the order of use.
pub spec data Setting {
  invoices: List<Invoice>,
  before: Applied,
  received: List<Received>,
  receipts: List<Credit>,
}

pub spec fn total_on(listed: [Size], owed: [Amount]) -> Money {
  listed.sum(at => owed.get(at) else 0)
}

pub spec fn is_paid_in_full(receipts: [Credit], owed: [Amount], at: Int) -> Bool {
  any receipt in receipts {
    is_listed(receipt, at) and receipt.amount >= total_on(listed_in(receipt), owed)
  }
}

pub spec fn held_in(invoices: [Invoice], owed: [Amount], receipts: [Credit]) -> [Money] {
  opaque

  claim result.size == invoices.size and every at, invoice in invoices {
    result[at] == if is_paid_in_full(receipts, owed, at) { 0 } else { open_in(invoice.disputes) }
  }

  range_list(0, invoices.size).map(at => {
    if invoices.get(at) is some(invoice) and not is_paid_in_full(receipts, owed, at) {
      open_in(invoice.disputes)
    } else {
      0
    }
  })
}

pub spec fn paid_after(received: [Received], invoice: Int, day: Int) -> Money {
  received.sum(paid => if paid.invoice == invoice and paid.date > day { paid.amount } else { 0 })
}

pub spec fn later_in(received: [Received], count: Int, day: Int) -> [Money] {
  opaque

  claim result.size == max(count, 0)
    and every at in 0..count { result[at] == paid_after(received, at, day) }

  range_list(0, count).map(at => paid_after(received, at, day))
}

// All that one receipt goes by, apart from what's owed.
pub spec data Sight {
  invoices: List<Invoice>,
  listed: List<Size>,
  held: List<Money>,
  later: List<Money>,
}

pub spec fn Setting.sight_of(self, receipt: Credit) -> Sight {
  Sight {
    invoices: @invoices,
    listed: listed_in(receipt),
    held: held_in(@invoices, @before.owed, @receipts),
    later: later_in(@received, @invoices.size, receipt.date),
  }
}

pub spec fn Sight.has(self, at: Int) -> Bool {
  0 <= at < @invoices.size == @held.size and @held.size == @later.size
}

// What a receipt leaves of an invoice's undisputed installments, once it has paid those due by
// `due`.
pub spec fn to_come(invoice: Invoice, later: Money, due: Int) -> Money {
  max(total_of(invoice.installments) - due_in(invoice.installments, due) - later, 0)
}

pub spec fn turns_in(invoices: [Invoice], listed: [Size]) -> [Turn] {
  last = listed.last() else return []
  earlier = turns_in(invoices, listed[..listed.size - 1])
  invoice = invoices.get(last) else return earlier
  earlier + turns_of(invoice, listed.size - 1)
}

pub spec fn turns_of(invoice: Invoice, entry: Int) -> [Turn] {
  if not (0 <= entry <= Size.largest()) { return [] }
  invoice.installments.map(part => Turn {
    due: part.due,
    issued: invoice.date,
    invoice: invoice.id,
    entry,
  })
}

spec fn is_older(a: Turn, b: Turn) -> Bool {
  if a.due != b.due { return a.due < b.due }
  if a.issued != b.issued { return a.issued < b.issued }
  a.invoice < b.invoice
}

pub spec fn oldest_first(turns: [Turn]) -> [Turn] {
  opaque

  claim is_permutation(result, turns)
  claim if turns.size <= Size.max_items() {
    keeps_ties(result, turns, is_older) and result.sorted(is_older)
  }

  if turns.size > Size.max_items() { return turns }  // No real list is so long.
  turns.sorted_by(turn => (turn.due, turn.issued, turn.invoice[..]))
}

// `left` is the money that hasn't been used.
pub spec data Divided { owed: List<Amount>, left: Money }

pub spec fn after_turn(start: Divided, sight: Sight, turn: Turn) -> Divided {
  claim owes_no_more(start.owed, result.owed)

  at = sight.listed.get(turn.entry) else return start
  if not (sight.has(at) and at < start.owed.size) { return start }
  stays_owed = max(sight.held[at], 0) + to_come(sight.invoices[at], sight.later[at], turn.due)
  amount = min(max(start.left, 0), max(start.owed[at] - stays_owed, 0))
  Divided { owed: start.owed.with_item_at(at, start.owed[at] - amount), left: start.left - amount }
}

pub spec fn after_turns(start: Divided, sight: Sight, turns: [Turn]) -> Divided {
  claim owes_no_more(start.owed, result.owed)

  last = turns.last() else return start
  after_turn(after_turns(start, sight, turns[..turns.size - 1]), sight, last)
}

pub spec fn Sight.turns(self) -> [Turn] { oldest_first(turns_in(@invoices, @listed)) }

// What one receipt leaves is never offered to the invoices that another lists.
pub spec fn after_receipt(start: Divided, setting: Setting, receipt: Credit) -> Divided {
  claim owes_no_more(start.owed, result.owed)

  sight = setting.sight_of(receipt)
  end = after_turns(Divided { ..start, left: receipt.amount }, sight, sight.turns())
  Divided { ..end, left: start.left + end.left }
}

// After the first `count` of the receipts.
pub spec fn after_receipts(setting: Setting, count: Int) -> Divided {
  decreases count
  claim owes_no_more(setting.before.owed, result.owed)

  if not (0 < count <= setting.receipts.size) {
    return Divided { owed: setting.before.owed, left: setting.before.left }
  }

  after_receipt(after_receipts(setting, count - 1), setting, setting.receipts[count - 1])
}

pub spec fn Setting.outcome(self) -> Applied {
  end = after_receipts(self, @receipts.size)
  Applied { ..@before, owed: end.owed, left: end.left }
}

spec fn paid_to(payments: [Received], at: Int) -> Money {
  payments.sum(paid => if paid.invoice == at { paid.amount } else { 0 })
}
