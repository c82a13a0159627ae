// Divides each list, which is a receipt that names several invoices without amounts. It's a guess
// at what the customer meant: the oldest installments that they weren't disputing.
import ./account { Credit, Invoice, due_in, is_listed, is_part_of, listed_in, open_in, total_of }
import ./money { Amount, Money, draw }
import ./remitted { Applied, Leftover, Remitted, owes_no_more }
import ./terms { Day }

part proofs/lists, proofs/passed_over

// What a receipt that isn't a list paid of an invoice that it names.
pub data Received { invoice: Size, date: Day, amount: Amount }

// `remitted` is as the other named money left it, and `receipts` are in the order of their use.
pub fn apply(
  edit remitted: Remitted,
  invoices: [Invoice],
  received: [Received],
  receipts: [Credit],
) {
  proved require remitted.owed.size == invoices.size
  proved require every at in 1..receipts.size { receipts[at - 1].date <= receipts[at].date }

  spec inputs = ListInputs { invoices, before: (old remitted).as_applied(), received, receipts }
  claim inputs.outcome() == remitted.as_applied()

  // No cent is lost or made up.
  claim remitted.owed.sum() - remitted.left_over()
    == inputs.before.owed.sum() - inputs.before.left - receipts.sum(receipt => receipt.amount)

  // An invoice that isn't listed gets nothing.
  claim every at, before in inputs.before.owed {
    remitted.owed[at] == before or receipts.any(receipt => is_listed(receipt, at))
  }

  // No disputed amount is paid, except on an invoice that's paid in full.
  claim every at, before in inputs.before.owed {
    remitted.owed[at] >= min(before, open_in(invoices[at].disputes))
      or is_paid_in_full(receipts, inputs.before.owed, at)
  }

  if receipts.is_empty() { return }

  held = passed_over(invoices, remitted.owed, receipts)
  var later = LaterPayments(received, invoices.size)
  for done, receipt in receipts {
    invariant after_receipts(inputs, done)
      == Divided { owed: remitted.owed, left: remitted.left_over() }
    invariant every at in 0..invoices.size {
      every day: Int {
        (done > 0 and day < receipts[done - 1].date)
          or paid_after(later.payments, at, day) == paid_after(received, at, day)
      }
    }

    later.drop_through(receipt.date)
    left = pay_oldest_first(edit remitted.owed, receipt, invoices, held, later.totals)
    if left > 0 {
      remitted.leftovers.push(Leftover { kind: receipt.kind, id: receipt.id, amount: left })
    }
  }
}

// How much of each invoice the receipts pass over. That's what is in open dispute, unless one of
// them pays the invoice in full. Then none passes over it, or the dispute could send an earlier
// receipt's money to an invoice that isn't due, and leave less credit to set against the chase.
fn passed_over(invoices: [Invoice], owed: [Amount], receipts: [Credit]) -> List<Amount> {
  claim result == held_in(invoices, owed, receipts)

  var held = invoices.map(invoice => invoice.in_open_dispute())
  for done, receipt in receipts {
    invariant held.size == invoices.size and every at, invoice in invoices {
      held[at]
        == if is_paid_in_full(receipts[..done], owed, at) { 0 } else { open_in(invoice.disputes) }
    }

    listed = receipt.listed()
    if receipt.amount >= listed.sum(at => owed[at]) {
      spec before = held
      for cleared, at in listed {
        invariant held.size == before.size and every other: Size {
          other >= held.size
            or held[other] == if listed[..cleared].has(other) { 0 } else { before[other] }
        }

        held[at] = 0
      }
    }
  }

  held
}

// What the other receipts paid after some date, which only moves forward.
type LaterPayments {
  payments: List<Received>,  // latest first
  totals: List<Amount>,      // for each invoice
}
  claim every later in 0..@payments.size {
    every earlier in 0..later { @payments[earlier].date >= @payments[later].date }
  }

  claim every at, total in @totals { total == paid_to(@payments, at) }

fn LaterPayments.new(received: [Received], invoice_count: Size) -> LaterPayments {
  claim result.totals.size == invoice_count
  claim every at: Int {
    every day: Int {
      paid_after(result.payments, at, day) == paid_after(received, at, day)
    }
  }

  payments = received.sorted_by(payment => -payment.date)
  var totals = List.filled(invoice_count, Amount(0))
  for payment in payments { totals[payment.invoice] += payment.amount }

  LaterPayments { payments, totals }
}

fn LaterPayments.drop_through(edit self, day: Day) {
  claim @totals.size == (old @totals).size
  claim every at, total in @totals { total == paid_after(@payments, at, day) }
  claim every at: Int {
    every when: Int {
      when < day or paid_after(@payments, at, when) == paid_after(old @payments, at, when)
    }
  }

  while @payments.last() is some(payment) and payment.date <= day {
    @totals[payment.invoice] -= payment.amount
    _ = @payments.pop()
  }
}

// An installment's place in the queue. `entry` is its invoice's position on the receipt's list.
pub data Turn { due: Day, issued: Day, invoice: Text, entry: Size }

fn turns_for(invoices: [Invoice], listed: [Size]) -> List<Turn> {
  claim result == oldest_first(turns_in(invoices, listed))

  var turns = List<Turn>()
  for entry, at in listed {
    invariant turns == turns_in(invoices, listed[..entry])

    invoice = invoices[at]
    turns.append(invoice.installments.map(part => {
      Turn { due: part.due, issued: invoice.date, invoice: invoice.id, entry }
    }))
  }

  spec as_listed = turns
  turns.sort_by(turn => (turn.due, turn.issued, turn.invoice[..]))
  proof stable_sorts_agree(turns, oldest_first(as_listed), as_listed, is_older)
  turns
}

// Pays each installment in turn, and returns the money that's left. `held` and `later` have what's
// passed over on each invoice, and what later-dated receipts paid of it.
fn pay_oldest_first(
  edit owed: List<Amount>,
  receipt: Credit,
  invoices: [Invoice],
  held: [Amount],
  later: [Amount],
) -> Amount {
  proved require owed.size == invoices.size == held.size == later.size

  spec list = ListedInvoices { invoices, positions: listed_in(receipt), held, paid_later: later }
  spec start = Divided { owed: old owed, left: receipt.amount }
  claim after_turns(start, list, list.turns()) == Divided { owed, left: result }
  claim owed.sum() - result == (old owed).sum() - receipt.amount
  claim every at, before in old owed {
    owed[at] >= min(before, held[at]) and (owed[at] == before or is_listed(receipt, at))
  }

  listed = receipt.listed()
  turns = turns_for(invoices, listed)
  var left: Amount = receipt.amount
  for done, turn in turns {
    invariant after_turns(start, list, turns[..done]) == Divided { owed, left }

    if left == 0 { continue }

    // Once this installment is paid, the invoice owes just its disputes and the installments to
    // come. Later receipts are taken to be for those, and not for this one.
    at = listed[turn.entry]
    not_due = invoices[at].amount() - invoices[at].due_by(turn.due)
    stays_owed = held[at] + max(not_due - later[at], 0)
    owed[at] -= draw(edit left, max(owed[at] - stays_owed, 0))
  }

  left
}
