import ./account { Target }
import ./entries { CreditEntry, Reference, ReturnEntry, max_total }
import ./helpers { day }

fn invoice(customer: Str, id: Str, amount: Amount) -> Entry {
  :invoice(customer, helpers.invoice(id, 0, [(30, amount)]))
}

fn two_customers() -> Draft {
  var draft = Draft(day("2026-03-31"))
  draft.add(invoice("Ann", "A1", 100))
  draft.add(invoice("Bob", "B1", 100))
  draft.add(invoice("Ann", "A2", 100))
  draft
}

fn key_for(customer: Str) -> CreditKey { CreditKey { kind: :receipt, customer, id: "R1" } }

fn receipt(customer: Str, take references: List<Reference>) -> Entry {
  :credit(key_for(customer), CreditEntry { date: 1, amount: 50, references })
}

test "a receipt is tied to the invoices that it names" {
  var draft = two_customers()
  draft.add(receipt("Ann", [Reference { invoice: "A2", amount: 20 }]))
  draft.add(receipt("Bob", []))
  ledger = draft.close()
  expect ledger.accounts["Ann"].credits[0].purpose == :in_order([Target { invoice: 1, limit: 20 }])
  expect ledger.accounts["Bob"].credits[0].purpose == :on_account
  expect ledger.accounts["Ann"].balance() == 150
  expect ledger.warnings.is_empty()
}

test "a receipt can't pay another customer's invoice, or one that isn't there" {
  name = each("B1", "A9")
  var draft = two_customers()
  draft.add(receipt("Ann", [Reference { invoice: name, amount: none }]))
  ledger = draft.close()
  expect ledger.accounts["Ann"].credits[0].purpose is :in_order([])
  expect ledger.warnings == ["receipt R1 names {name}, but Ann has no such invoice by 2026-03-31"]
}

fn ledger_of(entries: [Entry]) -> Ledger {
  var draft = Draft(day("2026-03-31"))
  for entry in entries { draft.add(entry) }
  draft.close()
}

test "a receipt may come before its invoice, and a refund before its receipt's return" {
  (sent, paid) =
    (invoice("Ann", "A1", 100), receipt("Ann", [Reference { invoice: "A1", amount: none }]))
  returned: Entry = :returned(ReturnEntry { receipt: "R1", customer: "Ann", date: 2 })
  refund: Entry = :refund(Refund { id: "F1", date: 3, amount: 20, source: key_for("Ann") })
  expect ledger_of([paid, sent]) == ledger_of([sent, paid])
  expect ledger_of([paid, refund, returned, sent]) == ledger_of([sent, paid, returned, refund])
  expect ledger_of([paid, refund, returned, sent]).accounts["Ann"].balance() == 120
}

test "nothing is entered twice" {
  var draft = two_customers()
  expect draft.add(invoice("Bob", "A1", 1)) fails :duplicate
  draft.add(receipt("Ann", []))
  expect draft.add(receipt("Ann", [])) fails :duplicate
}

test "the amounts may add up to the limit, and no more" {
  var draft = two_customers()
  draft.add(invoice("Bob", "B2", max_total - 300))
  expect draft.add(invoice("Bob", "B3", 0.01)) fails :too_much
  expect draft.add(receipt("Ann", [])) fails :too_much
}
