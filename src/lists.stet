// Divides each receipt that lists several invoices without amounts. It's a guess at what the
// customer meant: the oldest installments that they weren't disputing.
import ./account { Credit, Invoice }
import ./money { Amount, draw }
import ./remittance { Leftover, Received, Remitted }
import ./terms { Day }

// `remitted` is as the other named money left it, and `receipts` are in the order of their use.
pub fn apply(edit remitted: Remitted, invoices: [Invoice], receipts: [Credit]) {
  if receipts.is_empty() { return }

  held = passed_over(invoices, remitted.owed, receipts)
  var later = LaterPayments(remitted.received, invoices.size)
  for receipt in receipts {
    later.drop_through(receipt.date)
    left = pay_oldest_first(edit remitted.owed, receipt, invoices, held, later.totals)
    if left > 0 {
      remitted.leftovers.push(Leftover { kind: receipt.kind, id: receipt.id, amount: left })
    }
  }
}

// The positions of the invoices on a receipt's list, once each.
fn listed_on(receipt: Credit) -> List<Size> {
  var listed = List<Size>(), seen = Set<Size>()
  targets = receipt.targets else return listed
  for target in targets {
    if not seen.has(target.invoice) {
      seen.add(target.invoice)
      listed.push(target.invoice)
    }
  }

  listed
}

// How much of each invoice the receipts pass over. That's what is in open dispute, unless one of
// them pays the invoice in full. Then none passes over it, or the dispute could send an earlier
// receipt's money to an invoice that isn't due, and leave less credit to set against the chase.
fn passed_over(invoices: [Invoice], owed: [Amount], receipts: [Credit]) -> List<Amount> {
  var held = invoices.map(invoice => invoice.in_open_dispute())
  for receipt in receipts {
    listed = listed_on(receipt)
    if receipt.amount >= listed.sum(at => owed[at]) {
      for at in listed { held[at] = 0 }
    }
  }

  held
}

// What the other receipts paid after some date, which only moves forward.
type LaterPayments {
  payments: List<Received>,  // latest first
  totals: List<Amount>,      // for each invoice
}

fn LaterPayments.new(received: [Received], invoice_count: Size) -> LaterPayments {
  payments = received.sorted_by(payment => -payment.date)
  var totals = List.filled(invoice_count, Amount(0))
  for payment in payments { totals[payment.invoice] += payment.amount }

  LaterPayments { payments, totals }
}

fn LaterPayments.drop_through(edit self, day: Day) {
  while @payments.last() is some(payment) and payment.date <= day {
    @totals[payment.invoice] -= payment.amount
    _ = @payments.pop()
  }
}

// An installment's place in the queue. `entry` is its invoice's position on the receipt's list.
data Turn { due: Day, issued: Day, invoice: Text, entry: Size }

fn turns_for(invoices: [Invoice], listed: [Size]) -> List<Turn> {
  var turns = List<Turn>()
  for entry, at in listed {
    invoice = invoices[at]
    turns.append(invoice.installments.map(part => {
      Turn { due: part.due, issued: invoice.date, invoice: invoice.id, entry }
    }))
  }

  turns.sorted_by(turn => (turn.due, turn.issued, turn.invoice[..]))
}

// Pays each installment in turn, and returns the money that's left. `held` and `later` have what's
// passed over on each invoice, and what later-dated receipts paid of it.
fn pay_oldest_first(
  edit owed: List<Amount>,
  receipt: Credit,
  invoices: [Invoice],
  held: [Amount],
  later: [Amount],
) -> Amount {
  listed = listed_on(receipt)
  var left: Amount = receipt.amount
  for turn in turns_for(invoices, listed) {
    if left == 0 { break }

    // Once this installment is paid, the invoice owes just its disputes and the installments to
    // come. Later receipts are taken to be for those, and not for this one.
    at = listed[turn.entry]
    to_come = invoices[at].amount() - invoices[at].due_by(turn.due)
    stays_owed = held[at] + max(to_come - later[at], 0)
    owed[at] -= draw(edit left, max(owed[at] - stays_owed, 0))
  }

  left
}
