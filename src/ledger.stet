// Every customer's account as it stood at the end of the report date. Invoices are added first,
// since the other records refer to them, and then receipts and credit notes, returns and refunds.
import time { Date }
import ./account { Account, Credit, CreditKind, Dispute, Invoice, Target }
import ./money { Amount, Money }
import ./terms { Day, Installment }

part proofs/ledger

// This keeps every sum within 64 bits, even when it's multiplied by a number of days.
const max_total: Amount = 100_000_000_000_000

pub table Refusal | message: Str {
  duplicate       | "this number is already used on an earlier line"
  no_such_credit  | "this customer has no such receipt or credit note dated on or before this row"
  returned_twice  | "this receipt is already returned on an earlier line"
  over_refunded   | "the refunds add up to more than the receipt or credit note"
  too_much        | "the amounts add up to more than 100 trillion"
}

// An invoice that a receipt or a credit note names, with the amount for it if one is given.
pub data Reference { invoice: Text, amount: Amount? }

pub data CreditEntry {
  kind: CreditKind,
  id: Text,
  customer: Text,
  date: Day,
  amount: Amount,
  references: List<Reference>,
}

// With no amount, the whole invoice is disputed.
pub data DisputeEntry { invoice: Text, opened: Day, closed: Day?, amount: Amount? }

pub data ReturnEntry { receipt: Text, customer: Text, date: Day }

// A receipt that the bank took back on `date`. `amount` is all of it.
pub data Return { receipt: Text, customer: Text, received: Day, date: Day, amount: Amount }

// Money that we paid back out of the receipt or credit note whose number is `source`.
pub data Refund {
  id: Text,
  customer: Text,
  date: Day,
  amount: Amount,
  kind: CreditKind,
  source: Text,
}

fn Refund.as_invoice(self) -> Invoice {
  Invoice {
    id: "refund {@id}",
    date: @date,
    installments: [Installment { due: @date, amount: @amount }],
  }
}

type Place { customer: Text, position: Size }

pub type Ledger {
  pub readonly day: Day,
  pub readonly accounts: Map<Text, Account> = Map(),
  pub readonly warnings: List<Text> = [],
  pub readonly returns: Map<(Text, Text), Return> = Map(),  // by customer and receipt
  pub readonly refunds: Map<(Text, Text), Refund> = Map(),  // by customer and number
  places: Map<Text, Place> = Map(),  // by invoice number
  credit_positions: Map<(CreditKind, Text, Text), Size> = Map(),  // by kind, customer and number
  refund_positions: Map<(Text, Text), Size> = Map(),  // by customer and number, as in "refund F1"
  // credits with a name that wasn't found, and may be a refund's
  unmatched: List<CreditEntry> = [],
  total: Amount = 0,
}
  // Nothing dated after the report date gets in.
  claim every _, account in @accounts { account.has_nothing_after(@day) }
  claim every customer, account in @accounts { account.customer == customer }

  claim every id, place in @places {
    @accounts.get(place.customer) is some(account)
      and place.position < account.invoices.size
      and account.invoices[place.position].id == id
  }

  claim every key, position in @refund_positions {
    @accounts.get(key.0) is some(account)
      and position < account.invoices.size
      and account.invoices[position].id == key.1
  }

  // No receipt or credit note is counted twice.
  claim every _, account in @accounts { account.has_unique_credits() }
  claim every customer, account in @accounts {
    every credit in account.credits { @credit_positions.has((credit.kind, customer, credit.id)) }
  }

  claim every key, position in @credit_positions {
    @accounts.get(key.1) is some(account)
      and position < account.credits.size
      and account.credits[position].kind == key.0
      and account.credits[position].id == key.2
  }

  claim every entry in @unmatched {
    @credit_positions.has((entry.kind, entry.customer, entry.id))
  }

pub spec fn Ledger.invoices_of(self, customer: Str) -> [Invoice] {
  if @accounts.get(customer) is some(account) { account.invoices } else { [] }
}

pub spec fn Ledger.credits_of(self, customer: Str) -> [Credit] {
  if @accounts.get(customer) is some(account) { account.credits } else { [] }
}

spec fn is_named_by(entry: CreditEntry, target: Target, invoices: [Invoice]) -> Bool {
  target.invoice < invoices.size and any reference in entry.references {
    reference.invoice == invoices[target.invoice].id
      and target.limit == (reference.amount else entry.amount)
  }
}

pub fn Ledger.new(day: Day) -> Ledger { Ledger { day } }

pub fn Ledger.add_invoice(edit self, customer: Str, take invoice: Invoice) {
  proved require invoice.has_nothing_after(@day)
  claim @day == old @day

  // It goes in its own customer's account, and nothing else changes.
  claim if succeeds {
    @invoices_of(customer) == (old self).invoices_of(customer) + [old invoice]
  }

  claim every other: Text {
    @credits_of(other) == (old self).credits_of(other)
      and (other == customer or @invoices_of(other) == (old self).invoices_of(other))
  }

  if @places.has(invoice.id) { fail Refusal.duplicate }
  count(edit @total, invoice.amount())
  edit account = @accounts.get_or_insert_by(customer, () => Account { customer })
  @places[invoice.id] = Place { customer, position: account.invoices.size }
  account.invoices.push(invoice)
}

pub fn Ledger.add_credit(edit self, entry: CreditEntry) {
  proved require entry.date <= @day
  claim @day == old @day

  // It goes in its own customer's account, and nothing else changes.
  claim if succeeds {
    @credits_of(entry.customer).last() is some(credit)
      and @credits_of(entry.customer) == (old self).credits_of(entry.customer) + [credit]
      and (credit.kind, credit.id, credit.date, credit.amount)
        == (entry.kind, entry.id, entry.date, entry.amount)
      and (credit.targets is none) == entry.references.is_empty()
  }

  // It can only pay that customer's invoices, and only those that it names.
  claim if succeeds
      and @credits_of(entry.customer).last() is some(credit)
      and credit.targets is some(targets) {
    every target in targets { is_named_by(entry, target, @invoices_of(entry.customer)) }
  }

  claim every other: Text {
    @invoices_of(other) == (old self).invoices_of(other)
      and (other == entry.customer or @credits_of(other) == (old self).credits_of(other))
  }

  // Two customers may well use the same check number.
  key = (entry.kind, entry.customer, entry.id)
  if @credit_positions.has(key) { fail Refusal.duplicate }
  count(edit @total, entry.amount)

  targets = @targets_of(entry)
  if targets.size < entry.references.size { @unmatched.push(entry) }

  edit account =
    @accounts.get_or_insert_by(entry.customer, () => Account { customer: entry.customer })
  @credit_positions[key] = account.credits.size
  account.credits.push(Credit {
    kind: entry.kind,
    id: entry.id,
    date: entry.date,
    amount: entry.amount,
    targets: if entry.references.is_empty() { none } else { targets },
  })
}

fn Ledger.targets_of(self, entry: CreditEntry) -> List<Target> {
  claim every target in result { is_named_by(entry, target, @invoices_of(entry.customer)) }

  var targets = List<Target>()
  for reference in entry.references {
    position = @find_invoice(entry.customer, reference.invoice) else continue
    targets.push(Target { invoice: position, limit: reference.amount else entry.amount })
  }

  targets
}

// Returns its position in the customer's invoices. A real one comes before a refund that's owed.
fn Ledger.find_invoice(self, customer: Text, id: Text) -> Size? {
  if @places.get(id) is some(place) and place.customer == customer { return place.position }
  @refund_positions.get((customer, id))
}

// The receipt counts as never received.
pub fn Ledger.add_return(edit self, entry: ReturnEntry) {
  require @refunds.is_empty()
  proved require entry.date <= @day
  claim @day == old @day

  spec found = (old self).credit_called(:receipt, entry.customer, entry.receipt)
  claim succeeds
    == (found is some(receipt)
      and receipt.date <= entry.date
      and not (old self).is_returned(:receipt, entry.customer, entry.receipt))

  // Nothing is left of it, and the balance goes up by all of it.
  claim if succeeds and found is some(receipt) {
    @credit_called(:receipt, entry.customer, entry.receipt) is some(now)
      and now.is_nothing()
      and @balance_of(entry.customer) == (old self).balance_of(entry.customer) + receipt.amount
      and @is_returned(:receipt, entry.customer, entry.receipt)
      and @returns[(entry.customer, entry.receipt)].amount == receipt.amount
  }

  claim every other: Text { @invoices_of(other) == (old self).invoices_of(other) }
  claim @keeps_other_credits(old self, :receipt, entry.customer, entry.receipt)

  position = @find_credit(:receipt, entry.customer, entry.receipt, entry.date)
  key = (entry.customer, entry.receipt)
  if @returns.has(key) { fail Refusal.returned_twice }

  edit receipt = @accounts[entry.customer].credits[position]
  @returns[key] = Return {
    receipt: entry.receipt,
    customer: entry.customer,
    received: receipt.date,
    date: entry.date,
    amount: receipt.amount,
  }

  receipt.take_back(receipt.amount)
}

// The receipt or credit note counts as having always been that much smaller. If the bank took the
// receipt back as well, the refund is owed instead.
pub fn Ledger.add_refund(edit self, refund: Refund) {
  proved require refund.date <= @day
  claim @day == old @day

  spec found = (old self).credit_called(refund.kind, refund.customer, refund.source)
  spec is_owed = (old self).is_returned(refund.kind, refund.customer, refund.source)
  claim succeeds
    == (found is some(credit)
      and credit.date <= refund.date
      and refund.amount <= (old self).refundable(refund.customer, credit)
      and not (old @refunds).has((refund.customer, refund.id)))

  claim if succeeds {
    @balance_of(refund.customer) == (old self).balance_of(refund.customer) + refund.amount
  }

  // It comes off its credit or is owed, and never both.
  claim if succeeds and found is some(credit) {
    @credit_called(refund.kind, refund.customer, refund.source) is some(now)
      and is_refunded(credit, now, refund.amount, is_owed)
  }

  claim every other: Text {
    if succeeds and is_owed and other == refund.customer {
      @invoices_of(other).last() is some(invoice)
        and @invoices_of(other) == (old self).invoices_of(other) + [invoice]
        and is_debt_for(invoice, refund)
    } else {
      @invoices_of(other) == (old self).invoices_of(other)
    }
  }

  claim @keeps_other_credits(old self, refund.kind, refund.customer, refund.source)

  key = (refund.customer, refund.id)
  if @refunds.has(key) { fail Refusal.duplicate }
  position = @find_credit(refund.kind, refund.customer, refund.source, refund.date)

  // This isn't counted toward the limit, since it's part of a credit that was.
  edit account = @accounts[refund.customer]
  if refund.kind is :receipt and @returns.get((refund.customer, refund.source)) is some(returned) {
    refundable = returned.amount - account.credits[position].refunded
    if refund.amount > refundable { fail Refusal.over_refunded }
    invoice = refund.as_invoice()
    @refund_positions[(refund.customer, invoice.id)] = account.invoices.size
    account.invoices.push(invoice)
  } else {
    if refund.amount > account.credits[position].amount { fail Refusal.over_refunded }
    account.credits[position].take_back(refund.amount)
  }

  account.credits[position].refunded += refund.amount
  @refunds[key] = refund
}

// Returns its position in the customer's credits. Money can't go back before it has come in.
fn Ledger.find_credit(self, kind: CreditKind, customer: Text, id: Text, latest: Day) -> Size {
  position = @credit_positions.get((kind, customer, id)) else fail Refusal.no_such_credit
  if @accounts[customer].credits[position].date > latest { fail Refusal.no_such_credit }
  position
}

// Call this after the refunds, to tie credits to those that they name, and warn of any other name
// that wasn't found. An invoice with a later date has to look just like one that doesn't exist, so
// neither is an error.
pub fn Ledger.match_names(edit self) {
  claim @day == old @day
  claim @differs_only_in_targets(old self)

  for entry in replace(edit @unmatched, []) { @match_again(entry) }
}

fn Ledger.match_again(edit self, entry: CreditEntry) {
  proved require @credit_positions.has((entry.kind, entry.customer, entry.id))
  claim @day == old @day
  claim @differs_only_in_targets(old self)
  claim @keeps_other_credits(old self, entry.kind, entry.customer, entry.id)

  // It can still only pay the invoices that it names.
  claim if @credit_called(entry.kind, entry.customer, entry.id) is some(credit)
      and credit.targets is some(targets) {
    every target in targets { is_named_by(entry, target, @invoices_of(entry.customer)) }
  }

  position = @credit_positions[(entry.kind, entry.customer, entry.id)]
  has_gone_back = @accounts[entry.customer].credits[position].targets is none
  if has_gone_back { return }

  targets = @targets_of(entry)
  @accounts[entry.customer].credits[position].targets = targets
  for reference in entry.references {
    if @find_invoice(entry.customer, reference.invoice) is none {
      @warnings.push(
        "{entry.kind.title} {entry.id} names {reference.invoice}, but {entry.customer} has no such "
          + "invoice by {Date.from_day_number(@day)}"
      )
    }
  }
}

pub fn Ledger.add_dispute(edit self, entry: DisputeEntry) {
  proved require entry.opened <= @day and (entry.closed else @day) <= @day
  claim @day == old @day

  place = @places.get(entry.invoice) else {
    @warnings.push(
      "a dispute names {entry.invoice}, but there is no such invoice by {Date.from_day_number(@day)}"
    )
    return
  }

  edit invoice = @accounts[place.customer].invoices[place.position]
  amount = entry.amount else Amount(invoice.amount())
  count(edit @total, amount)
  invoice.disputes.push(Dispute { opened: entry.opened, closed: entry.closed, amount })
}

fn count(edit total: Amount, amount: Amount) {
  if amount > max_total - total { fail Refusal.too_much }
  total += amount
}
