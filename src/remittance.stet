// Applies receipts and credit notes to the invoices that they name.
import ./account {
  Account, Credit, Invoice, Target, is_list, is_receipt_for, names, targets_in, total_of,
  unnamed_in,
}
import ./lists { ListInputs, Received }
import ./money { Amount, Money }
import ./remitted { Applied, Leftover, Reduction, Remitted, owes_no_more, taken_off }

part proofs/remittance

pub fn apply_named(account: Account) -> Remitted {
  spec invoices = account.invoices
  spec credits = account.credits

  // No cent is lost or made up.
  claim result.owed.sum() - result.left_over() - unnamed_in(credits) == account.exact_balance()
  claim result.owed.size == invoices.size
  claim every at, invoice in invoices { result.owed[at] <= total_of(invoice.installments) }

  claim account.amounts() returns _ and in_order_of_use(credits) returns _
  claim list_inputs(invoices, account.amounts(), in_order_of_use(credits)).outcome()
    == result.as_applied()

  // An invoice that nothing names gets none of this money.
  claim every at, invoice in invoices {
    result.owed[at] == total_of(invoice.installments) or credits.any(credit => names(credit, at))
  }

  // All that comes off an invoice is a reduction, unless a receipt names it.
  claim every at, invoice in invoices {
    result.owed[at] + taken_off(result.reductions, at) == total_of(invoice.installments)
      or credits.any(credit => is_receipt_for(credit, at))
  }

  ordered = in_order_of_use(account.credits)
  proof each_has_one_turn(ordered)
  var received = List<Received>()
  var remitted = apply_in_order(account.amounts(), ordered, edit received)
  spec all = ordered
  var receipts = take ordered
  receipts.retain(credit => credit.purpose is :list(_))
  prove receipts == all.filter(is_list)
  lists.apply(edit remitted, account.invoices, received, receipts)
  remitted
}

// Applies the credits that pay their invoices in order, and adds what the receipts among them paid
// to `received`. `amounts` has the amount of each invoice.
fn apply_in_order(amounts: [Amount], credits: [Credit], edit received: List<Received>) -> Remitted {
  // No cent is lost or made up.
  claim result.owed.sum() - result.left_over() == amounts.sum() - paid_in_order(credits)
  claim result.owed.size == amounts.size
  claim every at, amount in amounts { result.owed[at] <= amount }

  claim after_credits(amounts, credits) == result.as_applied()
  claim received == old received + received_in(amounts, credits)

  // An invoice that nothing names gets none of this money.
  claim every at, amount in amounts {
    result.owed[at] == amount or credits.any(credit => names(credit, at))
  }

  // All that comes off an invoice is a reduction, unless a receipt names it.
  claim every at, amount in amounts {
    result.owed[at] + taken_off(result.reductions, at) == amount
      or credits.any(credit => is_receipt_for(credit, at))
  }

  var remitted = Remitted { owed: amounts, leftovers: [], reductions: [] }
  for done, credit in credits {
    invariant remitted.owed.sum() - remitted.left_over()
      == amounts.sum() - paid_in_order(credits[..done])

    // Each pass is one step of the plain rule.
    invariant after_credits(amounts, credits[..done]) == remitted.as_applied()

    :in_order(targets) = credit.purpose else continue
    left = pay_targets(edit remitted.owed, edit remitted.reductions, edit received, credit, targets)
    if left > 0 {
      remitted.leftovers.push(Leftover { kind: credit.kind, id: credit.id, amount: left })
    }
  }

  remitted
}

// Lists come after the rest, so that they fill the gaps that those leave.
pub fn in_order_of_use(credits: [Credit]) -> List<Credit> {
  claim is_permutation(result, credits)
  claim every later in 0..result.size {
    every earlier in 0..later { not goes_before(result[later], result[earlier]) }
  }

  credits.sorted_by(
    credit => (credit.purpose is :list(_), credit.date, Int(credit.kind), credit.id[..])
  )
}

// Pays each target in turn, and returns the money that's left.
fn pay_targets(
  edit owed: List<Amount>,
  edit reductions: List<Reduction>,
  edit received: List<Received>,
  credit: Credit,
  targets: [Target],
) -> Amount {
  spec start = Applied { owed: old owed, reductions: old reductions, left: credit.amount }
  claim owed.sum() - result == (old owed).sum() - credit.amount
  claim after_targets(start, credit, targets) == Applied { owed, reductions, left: result }
  claim received == old received + received_from(start, credit, targets)
  claim owed.size == (old owed).size
  claim every at, before in old owed { owed[at] <= before }

  // What a credit note pays is recorded as reductions, and what a receipt pays isn't.
  claim every at, before in old owed {
    taken_off(reductions, at) - taken_off(old reductions, at)
      == if credit.kind is :credit_note { before - owed[at] } else { 0 }
  }

  // An invoice that isn't named gets nothing.
  claim every at, before in old owed {
    owed[at] == before or targets.any(target => target.invoice == at)
  }

  // Money is left only if each invoice was paid off or got its limit.
  claim result == 0 or every target in targets {
    owed[target.invoice] == 0
      or (target.limit is some(limit)
        and owed[target.invoice] <= (old owed)[target.invoice] - limit)
  }

  var left = credit.amount
  for done, target in targets {
    invariant after_targets(start, credit, targets[..done]) == Applied { owed, reductions, left }

    owed_before = owed[target.invoice]
    payment = min(min(left, target.limit else left), owed_before)
    if credit.kind is :credit_note {
      reductions.push(Reduction {
        invoice: target.invoice,
        date: credit.date,
        amount: payment,
        owed_before,
      })
    } else {
      received.push(Received { invoice: target.invoice, date: credit.date, amount: payment })
    }

    owed[target.invoice] -= payment
    left -= payment
  }

  left
}
