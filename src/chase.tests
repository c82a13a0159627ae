import ./account { Account }
import ./helpers { invoice, named, unnamed, with_dispute }

fn owing(customer: Str, amount: Amount, due: Int = 150) -> Account {
  Account { customer, invoices: [invoice("A", 0, [(due, amount)])] }
}

fn listed(accounts: [Account]) -> Text {
  entries = chase_list(accounts.map(account => standing.assess(account, 180)))
  entries.map(entry => "{entry.customer} {entry.priority}").join(", ")
}

test "each day of slippage adds a thirtieth, up to double" {
  expect [0, 1, 15, 30, 90].map(days => priority(300, days))
    == [300.00, 310.00, 450.00, 600.00, 600.00]
}

test "the largest overdue amount comes first, and ties go by name" {
  expect listed([owing("Cy", 10), owing("Bob", 20), owing("Ann", 10)])
    == "Bob 20.00, Ann 10.00, Cy 10.00"
}

test "a customer who is slipping passes one who owes a little more" {
  var slipping = owing("Bob", 100, due: 165)
  slipping.invoices.push(invoice("B", 0, [(10, 50)]))
  slipping.credits.push(unnamed(10, 50))
  expect listed([owing("Ann", 140), slipping]) == "Bob 150.00, Ann 140.00"
}

test "nobody is chased on the due date" {
  expect listed([owing("Ann", 10, due: 180), owing("Bob", 10, due: 179)]) == "Bob 10.00"
}

test "only the undisputed part is chased" {
  var account = owing("Ann", 100)
  account.invoices[0] = with_dispute(account.invoices[0], 70)
  expect listed([account, owing("Bob", 50)]) == "Bob 50.00, Ann 30.00"
  account.invoices[0] = with_dispute(account.invoices[0], 70)
  expect listed([account]) == ""
}

test "unapplied credit comes off the amount to chase" {
  var account = owing("Ann", 100)
  account.invoices.push(invoice("B", 0, [(200, 50)]))
  account.credits.push(named(170, 90, 1))
  expect listed([account]) == "Ann 60.00"
}
