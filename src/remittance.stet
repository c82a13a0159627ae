// Applies receipts and credit notes to the invoices that they name.
import ./account { Account, Credit, CreditKind, Invoice, Target, due_in, total_of }
import ./lists { Setting }
import ./money { Amount, Money }
import ./terms { Day, Installment }

part proofs/remittance

// The part of a credit that the invoices it names didn't need.
pub data Leftover { kind: CreditKind, id: Text, amount: Amount }

// What a credit note took off an invoice that it names. `invoice` is a position in the account's
// invoices, and `owed_before` is what the money applied before the note had left of it.
pub data Reduction { invoice: Size, date: Day, amount: Amount, owed_before: Amount }
  where amount <= owed_before

// What a receipt paid of an invoice that it names, where it had no choice.
pub data Received { invoice: Size, date: Day, amount: Amount }

pub spec fn paid_after(received: [Received], invoice: Int, day: Int) -> Money {
  received.sum(paid => if paid.invoice == invoice and paid.date > day { paid.amount } else { 0 })
}

pub spec fn taken_off(reductions: [Reduction], invoice: Int) -> Money {
  reductions.sum(reduction => if reduction.invoice == invoice { reduction.amount } else { 0 })
}

pub spec fn names(credit: Credit, invoice: Int) -> Bool {
  credit.targets is some(targets) and targets.any(target => target.invoice == invoice)
}

pub spec fn is_receipt_for(credit: Credit, invoice: Int) -> Bool {
  credit.kind is :receipt and names(credit, invoice)
}

pub spec fn unnamed_in(credits: [Credit]) -> Money {
  credits.sum(credit => if credit.targets is none { credit.amount } else { 0 })
}

pub data Remitted {
  owed: List<Amount>,  // what's left of each invoice
  leftovers: List<Leftover>,
  on_account: Amount,           // the credits that name no invoice
  reductions: List<Reduction>,  // in the order that they were applied
  received: List<Received>,
}

pub fn apply_named(account: Account) -> Remitted {
  spec invoices = account.invoices
  spec credits = account.credits

  // No cent is lost or made up.
  claim result.owed.sum() - result.leftovers.sum(left => left.amount) - result.on_account
    == account.exact_balance()
  claim result.on_account == unnamed_in(credits)
  claim result.owed.size == invoices.size
  claim every at, invoice in invoices { result.owed[at] <= total_of(invoice.installments) }

  claim account.amounts() returns _ and in_order_of_use(credits) returns _
  claim setting_of(invoices, account.amounts(), in_order_of_use(credits)).outcome()
    == result.as_applied()

  // An invoice that nothing names gets none of this money.
  claim every at, invoice in invoices {
    result.owed[at] == total_of(invoice.installments) or credits.any(credit => names(credit, at))
  }

  // All that comes off an invoice is a reduction, unless a receipt names it.
  claim every at, invoice in invoices {
    result.owed[at] + taken_off(result.reductions, at) == total_of(invoice.installments)
      or credits.any(credit => is_receipt_for(credit, at))
  }

  ordered = in_order_of_use(account.credits)
  proof each_has_one_turn(ordered)
  var remitted = apply_as_listed(account.amounts(), ordered)
  last = ordered.filter(credit => is_used_last(credit))
  prove last == ordered.filter(goes_last)
  lists.apply(edit remitted, account.invoices, last)
  remitted
}

// Applies all but the receipts that go last. `amounts` has the amount of each invoice.
fn apply_as_listed(amounts: [Amount], credits: [Credit]) -> Remitted {
  // No cent is lost or made up.
  claim result.owed.sum() - result.leftovers.sum(left => left.amount) - result.on_account
    == amounts.sum() - credits.sum(credit => if goes_last(credit) { 0 } else { credit.amount })
  claim result.on_account == unnamed_in(credits)
  claim result.owed.size == amounts.size
  claim every at, amount in amounts { result.owed[at] <= amount }

  claim after_credits(amounts, credits) == result.as_applied()

  // An invoice that nothing names gets none of this money.
  claim every at, amount in amounts {
    result.owed[at] == amount or credits.any(credit => names(credit, at))
  }

  // All that comes off an invoice is a reduction, unless a receipt names it.
  claim every at, amount in amounts {
    result.owed[at] + taken_off(result.reductions, at) == amount
      or credits.any(credit => is_receipt_for(credit, at))
  }

  var owed = copy amounts, leftovers = List<Leftover>(), on_account: Amount = 0
  var reductions = List<Reduction>(), received = List<Received>()
  for done, credit in credits {
    invariant owed.sum() - leftovers.sum(left => left.amount) - on_account
      == amounts.sum() - credits[..done].sum(used => if goes_last(used) { 0 } else { used.amount })

    // Each pass is one step of the plain rule.
    invariant after_credits(amounts, credits[..done]).is_given_by(owed, reductions, leftovers)
    invariant after_credits(amounts, credits[..done]).received == received

    if is_used_last(credit) { continue }
    if credit.targets is some(targets) {
      left = pay_targets(edit owed, edit reductions, edit received, credit, targets)
      if left > 0 {
        leftovers.push(Leftover { kind: credit.kind, id: credit.id, amount: left })
      }
    } else {
      on_account += credit.amount
    }
  }

  Remitted { owed, leftovers, on_account, reductions, received }
}

// A receipt that's free to choose among several invoices goes last, so that it fills the gaps that
// the others leave. A credit note never does, or listing a cancelled invoice would change its turn.
pub fn in_order_of_use(credits: [Credit]) -> List<Credit> {
  claim is_permutation(result, credits)
  claim every later in 0..result.size {
    every earlier in 0..later { not goes_before(result[later], result[earlier]) }
  }

  credits.sorted_by(credit => (is_used_last(credit), credit.date, Int(credit.kind), credit.id[..]))
}

// Each name may repeat the credit's whole amount, so the ledger's limit doesn't bound this sum.
// A refund doesn't cost a receipt its turn, or refunding spare money could reopen an invoice.
fn is_used_last(credit: Credit) -> Bool {
  claim never panics
  claim result == goes_last(credit)

  credit.kind is :receipt
    and credit.targets is some(targets)
    and targets.sum(target => i128(target.limit.units))
      > i128(credit.amount.units) + credit.refunded.units
}

// Pays each target in turn, and returns the money that's left.
fn pay_targets(
  edit owed: List<Amount>,
  edit reductions: List<Reduction>,
  edit received: List<Received>,
  credit: Credit,
  targets: [Target],
) -> Amount {
  claim owed.sum() - result == (old owed).sum() - credit.amount
  claim after_targets(
    Applied {
      owed: old owed,
      reductions: old reductions,
      received: old received,
      left: credit.amount,
    },
    credit,
    targets,
  ) == Applied { owed, reductions, received, left: result }
  claim owed.size == (old owed).size
  claim every at, before in old owed { owed[at] <= before }

  // What a credit note pays is recorded as reductions, and what a receipt pays isn't.
  claim every at, before in old owed {
    taken_off(reductions, at) - taken_off(old reductions, at)
      == if credit.kind is :credit_note { before - owed[at] } else { 0 }
  }

  // An invoice that isn't named gets nothing.
  claim every at, before in old owed {
    owed[at] == before or targets.any(target => target.invoice == at)
  }

  // Money is left only if each invoice was paid off or got its limit.
  claim result == 0 or every target in targets {
    owed[target.invoice] <= max((old owed)[target.invoice] - target.limit, 0)
  }

  var left = credit.amount
  spec start = Applied { owed, reductions, received, left }
  for done, target in targets {
    invariant after_targets(start, credit, targets[..done])
      == Applied { owed, reductions, received, left }

    owed_before = owed[target.invoice]
    payment = min(min(left, target.limit), owed_before)
    if credit.kind is :credit_note {
      reductions.push(Reduction {
        invoice: target.invoice,
        date: credit.date,
        amount: payment,
        owed_before,
      })
    } else {
      received.push(Received { invoice: target.invoice, date: credit.date, amount: payment })
    }

    owed[target.invoice] -= payment
    left -= payment
  }

  left
}
