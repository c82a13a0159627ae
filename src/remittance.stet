// Applies receipts and credit notes to the invoices that they name.
import ./account {
  Account, Credit, CreditKind, Invoice, Target, due_in, is_list, is_receipt_for, names, total_of,
  unnamed_in,
}
import ./lists { Setting }
import ./money { Amount, Money }
import ./terms { Day, Installment }

part proofs/remittance

// The part of a credit that the invoices it names didn't need.
pub data Leftover { kind: CreditKind, id: Text, amount: Amount }

// What a credit note took off an invoice that it names. `invoice` is a position in the account's
// invoices, and `owed_before` is what the money applied before the note had left of it.
pub data Reduction { invoice: Size, date: Day, amount: Amount, owed_before: Amount }
  where amount <= owed_before

// What a receipt paid of an invoice that it names, unless it is a list.
pub data Received { invoice: Size, date: Day, amount: Amount }

pub spec fn paid_after(received: [Received], invoice: Int, day: Int) -> Money {
  received.sum(paid => if paid.invoice == invoice and paid.date > day { paid.amount } else { 0 })
}

pub spec fn taken_off(reductions: [Reduction], invoice: Int) -> Money {
  reductions.sum(reduction => if reduction.invoice == invoice { reduction.amount } else { 0 })
}

pub data Remitted {
  owed: List<Amount>,  // what's left of each invoice
  leftovers: List<Leftover>,
  on_account: Amount,           // the credits that name no invoice
  reductions: List<Reduction>,  // in the order that they were applied
  received: List<Received>,
}

pub fn apply_named(account: Account) -> Remitted {
  spec invoices = account.invoices
  spec credits = account.credits

  // No cent is lost or made up.
  claim result.owed.sum() - result.leftovers.sum(left => left.amount) - result.on_account
    == account.exact_balance()
  claim result.on_account == unnamed_in(credits)
  claim result.owed.size == invoices.size
  claim every at, invoice in invoices { result.owed[at] <= total_of(invoice.installments) }

  claim account.amounts() returns _ and in_order_of_use(credits) returns _
  claim setting_of(invoices, account.amounts(), in_order_of_use(credits)).outcome()
    == result.as_applied()

  // An invoice that nothing names gets none of this money.
  claim every at, invoice in invoices {
    result.owed[at] == total_of(invoice.installments) or credits.any(credit => names(credit, at))
  }

  // All that comes off an invoice is a reduction, unless a receipt names it.
  claim every at, invoice in invoices {
    result.owed[at] + taken_off(result.reductions, at) == total_of(invoice.installments)
      or credits.any(credit => is_receipt_for(credit, at))
  }

  ordered = in_order_of_use(account.credits)
  proof each_has_one_turn(ordered)
  var remitted = apply_in_order(account.amounts(), ordered)
  receipts = ordered.filter(credit => credit.purpose is :list(_))
  prove receipts == ordered.filter(is_list)
  lists.apply(edit remitted, account.invoices, receipts)
  remitted
}

// Applies the credits that pay their invoices in order, and leaves the lists. `amounts` has the
// amount of each invoice.
fn apply_in_order(amounts: [Amount], credits: [Credit]) -> Remitted {
  // No cent is lost or made up.
  claim result.owed.sum() - result.leftovers.sum(left => left.amount) - result.on_account
    == amounts.sum() - credits.sum(credit => if is_list(credit) { 0 } else { credit.amount })
  claim result.on_account == unnamed_in(credits)
  claim result.owed.size == amounts.size
  claim every at, amount in amounts { result.owed[at] <= amount }

  claim after_credits(amounts, credits) == result.as_applied()

  // An invoice that nothing names gets none of this money.
  claim every at, amount in amounts {
    result.owed[at] == amount or credits.any(credit => names(credit, at))
  }

  // All that comes off an invoice is a reduction, unless a receipt names it.
  claim every at, amount in amounts {
    result.owed[at] + taken_off(result.reductions, at) == amount
      or credits.any(credit => is_receipt_for(credit, at))
  }

  var owed = copy amounts, leftovers = List<Leftover>(), on_account: Amount = 0
  var reductions = List<Reduction>(), received = List<Received>()
  for done, credit in credits {
    invariant owed.sum() - leftovers.sum(left => left.amount) - on_account
      == amounts.sum() - credits[..done].sum(used => if is_list(used) { 0 } else { used.amount })

    // Each pass is one step of the plain rule.
    invariant after_credits(amounts, credits[..done]).is_given_by(owed, reductions, leftovers)
    invariant after_credits(amounts, credits[..done]).received == received

    match credit.purpose {
      :in_order(targets) => {
        left = pay_targets(edit owed, edit reductions, edit received, credit, targets)
        if left > 0 {
          leftovers.push(Leftover { kind: credit.kind, id: credit.id, amount: left })
        }
      }
      :on_account => on_account += credit.amount
      :list(_) | :gone_back => {}
    }
  }

  Remitted { owed, leftovers, on_account, reductions, received }
}

// Lists come after the rest, so that they fill the gaps that those leave.
pub fn in_order_of_use(credits: [Credit]) -> List<Credit> {
  claim is_permutation(result, credits)
  claim every later in 0..result.size {
    every earlier in 0..later { not goes_before(result[later], result[earlier]) }
  }

  credits.sorted_by(
    credit => (credit.purpose is :list(_), credit.date, Int(credit.kind), credit.id[..])
  )
}

// Pays each target in turn, and returns the money that's left.
fn pay_targets(
  edit owed: List<Amount>,
  edit reductions: List<Reduction>,
  edit received: List<Received>,
  credit: Credit,
  targets: [Target],
) -> Amount {
  claim owed.sum() - result == (old owed).sum() - credit.amount
  claim after_targets(
    Applied {
      owed: old owed,
      reductions: old reductions,
      received: old received,
      left: credit.amount,
    },
    credit,
    targets,
  ) == Applied { owed, reductions, received, left: result }
  claim owed.size == (old owed).size
  claim every at, before in old owed { owed[at] <= before }

  // What a credit note pays is recorded as reductions, and what a receipt pays isn't.
  claim every at, before in old owed {
    taken_off(reductions, at) - taken_off(old reductions, at)
      == if credit.kind is :credit_note { before - owed[at] } else { 0 }
  }

  // An invoice that isn't named gets nothing.
  claim every at, before in old owed {
    owed[at] == before or targets.any(target => target.invoice == at)
  }

  // Money is left only if each invoice was paid off or got its limit.
  claim result == 0 or every target in targets {
    owed[target.invoice] == 0
      or (target.limit is some(limit)
        and owed[target.invoice] <= (old owed)[target.invoice] - limit)
  }

  var left = credit.amount
  spec start = Applied { owed, reductions, received, left }
  for done, target in targets {
    invariant after_targets(start, credit, targets[..done])
      == Applied { owed, reductions, received, left }

    owed_before = owed[target.invoice]
    payment = min(min(left, target.limit else left), owed_before)
    if credit.kind is :credit_note {
      reductions.push(Reduction {
        invoice: target.invoice,
        date: credit.date,
        amount: payment,
        owed_before,
      })
    } else {
      received.push(Received { invoice: target.invoice, date: credit.date, amount: payment })
    }

    owed[target.invoice] -= payment
    left -= payment
  }

  left
}
