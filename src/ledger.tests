import ./helpers { day, invoice }

fn two_customers() -> Ledger {
  var ledger = Ledger.new(day("2026-03-31"))
  ledger.add_invoice("Ann", invoice("A1", 0, [(30, 100)]))
  ledger.add_invoice("Bob", invoice("B1", 0, [(30, 100)]))
  ledger.add_invoice("Ann", invoice("A2", 0, [(30, 100)]))
  ledger
}

fn receipt(customer: Str, take references: List<Reference>) -> CreditEntry {
  CreditEntry { kind: :receipt, id: "R1", customer, date: 1, amount: 50, references }
}

test "a receipt is tied to the invoices that it names" {
  var ledger = two_customers()
  ledger.add_credit(receipt("Ann", [Reference { invoice: "A2", amount: 20 }]))
  ledger.add_credit(receipt("Bob", []))
  ledger.match_names()
  expect ledger.accounts["Ann"].credits[0].targets == [Target { invoice: 1, limit: 20 }]
  expect ledger.accounts["Bob"].credits[0].targets is none
  expect ledger.accounts["Ann"].balance() == 150
  expect ledger.warnings.is_empty()
}

test "a receipt can't pay another customer's invoice, or one that isn't there" {
  name = each("B1", "A9")
  var ledger = two_customers()
  ledger.add_credit(receipt("Ann", [Reference { invoice: name, amount: none }]))
  ledger.match_names()
  expect ledger.accounts["Ann"].credits[0].targets is some([])
  expect ledger.warnings == ["receipt R1 names {name}, but Ann has no such invoice by 2026-03-31"]
}

test "nothing is entered twice" {
  var ledger = two_customers()
  expect ledger.add_invoice("Bob", invoice("A1", 0, [(30, 1)])) fails :duplicate
  ledger.add_credit(receipt("Ann", []))
  expect ledger.add_credit(receipt("Ann", [])) fails :duplicate
}

test "the amounts may add up to the limit, and no more" {
  var ledger = two_customers()
  ledger.add_invoice("Bob", invoice("B2", 0, [(30, max_total - 300)]))
  expect ledger.add_invoice("Bob", invoice("B3", 0, [(30, 0.01)])) fails :too_much
  expect ledger.add_credit(receipt("Ann", [])) fails :too_much
}
