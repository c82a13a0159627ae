import random
import ./account { Account, CreditKind, Purpose }
import ./helpers { invoice, named, unnamed, with_dispute }

fn owing(customer: Str, amount: Amount, due: Int = 150) -> Account {
  Account { customer, invoices: [invoice("A", 0, [(due, amount)])] }
}

fn listed(accounts: [Account], limits: Limits = Limits()) -> Text {
  entries = chase_list(accounts.map(account => standing.assess(account, 180)), limits)
  entries.map(entry => "{entry.customer} {entry.priority}").join(", ")
}

fn priority_of(to_chase: Amount, slippage: Size, old_debt: Amount = 0) -> Money {
  priority(Standing { ..assess(owing("Ann", to_chase), 180), slippage, old_debt })
}

test "each day of slippage adds a thirtieth, up to double" {
  expect [0, 1, 15, 30, 90].map(days => priority_of(300, days))
    == [300.00, 310.00, 450.00, 600.00, 600.00]
}

test "old debt is added twice, and with slippage still comes to at most double" {
  expect priority_of(1000, slippage: 0, old_debt: 5) == 1010
  expect priority_of(1000, slippage: 0, old_debt: 600) == 2000
  expect priority_of(1000, slippage: 20, old_debt: 166.66) == 1999.98
  expect priority_of(1000, slippage: 20, old_debt: 166.68) == 2000
}

test "the largest overdue amount comes first, and ties go by name" {
  expect listed([owing("Cy", 10), owing("Bob", 20), owing("Ann", 10)])
    == "Bob 20.00, Ann 10.00, Cy 10.00"
}

test "a customer who is slipping passes one who owes a little more" {
  var slipping = owing("Bob", 100, due: 165)
  slipping.invoices.push(invoice("B", 0, [(10, 50)]))
  slipping.credits.push(unnamed(10, 50))
  expect listed([owing("Ann", 140), slipping]) == "Bob 150.00, Ann 140.00"
}

test "nobody is chased on the due date" {
  expect listed([owing("Ann", 10, due: 180), owing("Bob", 10, due: 179)]) == "Bob 10.00"
}

test "only the undisputed part is chased" {
  var account = owing("Ann", 100)
  account.invoices[0] = with_dispute(account.invoices[0], 70)
  expect listed([account, owing("Bob", 50)]) == "Bob 50.00, Ann 30.00"
  account.invoices[0] = with_dispute(account.invoices[0], 70)
  expect listed([account]) == ""
}

test "unapplied credit comes off the amount to chase" {
  var account = owing("Ann", 100)
  account.invoices.push(invoice("B", 0, [(200, 50)]))
  account.credits.push(named(170, 90, 1))
  expect listed([account]) == "Ann 60.00"
}

// `dues` has the latest bill first. The customer paid on time, until the last `unpaid` of them.
fn stopped(customer: Str, dues: [Int], amount: Amount, unpaid: Size) -> Account {
  Account {
    customer,
    invoices: dues.map(due => invoice("I{due}", due, [(due, amount)])),
    credits: dues[unpaid..].map(due => unnamed(due, amount)),
  }
}

test "of two who are billed alike, one who stopped paying a month sooner is ahead" (seed: u64) {
  var rng = random.new(seed)
  days_apart = 1 + rng.below(31)
  latest = 179 - rng.below(days_apart)
  dues = List.filled_by(500 / days_apart, n => latest - n * days_apart)
  amount = Amount(Money.units(1 + rng.below(1_000_000)))
  fewer = 1 + rng.below(180 / days_apart)
  more = fewer + (30 + rng.below(120)).ceil_div(days_apart)
  expect listed([stopped("Ann", dues, amount, fewer), stopped("Bob", dues, amount, more)])
    .starts_with("Bob")
}

// The rest show that the proofs' conditions describe the books that they're meant to.
test "books with a cancelled invoice meet the conditions of its proof" {
  (a, b) = (invoice("A", 0, [(30, 100)]), invoice("B", 0, [(60, 100)]))
  x = with_dispute(invoice("X", 0, [(10, 40), (100, 40)]), 80)
  own = Credit { ..named(1, 30, 1), kind: :credit_note }
  targets = [Target { invoice: 1, limit: 50 }, Target { invoice: 2, limit: 20 }]
  shared = Credit { ..unnamed(2, 70), kind: :credit_note, purpose: :in_order(targets) }
  cancelled = Account {
    customer: "Ann",
    invoices: [a, x, b],
    credits: [own, shared, named(3, 5, 0)],
  }

  smaller = Credit { ..shared, amount: 20, purpose: :in_order([Target { invoice: 1, limit: 20 }]) }
  never_sent = Account { customer: "Ann", invoices: [a, b], credits: [smaller, named(3, 5, 0)] }
  claim cancelled.has_unique_credits() and is_cancelled(cancelled, 1)
  claim never_had(cancelled, never_sent, 1)
  expect listed([cancelled]) == "Ann 350.00"
  expect listed([never_sent]) == "Ann 350.00"
}

test "a note that lists other invoices, with no amounts, meets those conditions too" {
  (a, b) = (invoice("A", 0, [(150, 100)]), invoice("B", 0, [(160, 100)]))
  x = invoice("X", 0, [(10, 80)])
  receipt = listing(:receipt, 1, 50, [0, 1])
  cancelled = Account {
    customer: "Ann",
    invoices: [a, b, x],
    credits: [receipt, listing(:credit_note, 2, 200, [0, 2, 1])],
  }

  credits = [receipt, listing(:credit_note, 2, 120, [0, 1])]
  never_sent = Account { customer: "Ann", invoices: [a, b], credits }
  claim cancelled.has_unique_credits() and is_cancelled(cancelled, 2)
  claim never_had(cancelled, never_sent, 2)
  expect listed([cancelled]) == "Ann 30.00"
  expect listed([never_sent]) == "Ann 30.00"
}

// A credit that names these invoices without amounts.
fn listing(kind: CreditKind, date: Day, amount: Amount, positions: [Size]) -> Credit {
  purpose: Purpose = match kind {
    :receipt => :list(positions)
    :credit_note => :in_order(positions.map(at => Target { invoice: at, limit: none }))
  }

  Credit { ..unnamed(date, amount), kind, purpose }
}

test "books with a disputed installment meet the conditions of its proof" {
  whole = with_dispute(invoice("A", 0, [(30, 100), (60, 100), (90, 100)]), 120)
  disputed = Account { customer: "Ann", invoices: [whole], credits: [named(30, 100, 0)] }
  unbilled = Account { ..disputed, invoices: [invoice("A", 0, [(30, 100), (60, 0), (90, 80)])] }
  part = Omission { at: 0, paid: 100, amount: 120 }
  aged = aging.age(disputed, 180)
  claim leaves_out(disputed, unbilled, part) and is_held_by_the_dispute(part, disputed, aged)
  claim has_no_note_beyond(part, disputed, aged)
  expect standing.assess(disputed, 180).slippage == 0  // The dispute makes the past look slow.
  expect standing.assess(unbilled, 180).slippage == 90
}

test "so do books where a list passed over the dispute, and a later receipt moved it on" {
  whole = with_dispute(invoice("A", 0, [(30, 100), (60, 100), (90, 100)]), 100)
  other = invoice("B", 0, [(40, 100)])
  credits = [listing(:receipt, 40, 100, [0, 1]), named(60, 100, 0)]
  disputed = Account { customer: "Ann", invoices: [whole, other], credits }
  smaller = invoice("A", 0, [(30, 0), (60, 100), (90, 100)])
  unbilled = Account { ..disputed, invoices: [smaller, other] }
  part = Omission { at: 0, paid: 0, amount: 100 }
  aged = aging.age(disputed, 180)
  claim leaves_out(disputed, unbilled, part) and is_held_by_the_dispute(part, disputed, aged)
  claim has_no_note_beyond(part, disputed, aged)
  expect listed([disputed]) == "Ann 150.00"  // 90 days late, against 75 with the dispute counted
  expect listed([unbilled]) == "Ann 200.00"
}

test "so do books where a note paid that invoice too, before the later receipt or after it" {
  whole = with_dispute(invoice("A", 0, [(30, 100), (60, 100), (90, 100), (120, 100)]), 100)
  other = invoice("B", 0, [(70, 100)])
  note = Credit { ..named(each(10, 100), 100, 0), kind: :credit_note }
  credits = [note, listing(:receipt, 70, 100, [0, 1]), named(90, 100, 0)]
  disputed = Account { customer: "Ann", invoices: [whole, other], credits }
  smaller = invoice("A", 0, [(30, 100), (60, 0), (90, 100), (120, 100)])
  unbilled = Account { ..disputed, invoices: [smaller, other] }
  part = Omission { at: 0, paid: 100, amount: 100 }
  aged = aging.age(disputed, 180)
  claim leaves_out(disputed, unbilled, part) and is_held_by_the_dispute(part, disputed, aged)
  claim has_no_note_beyond(part, disputed, aged)
  expect priority(assess(disputed, 180)) <= priority(assess(unbilled, 180))
}

test "books with a receipt that has gone back meet the conditions of its proof" {
  never_entered = Account {
    customer: "Ann",
    invoices: [invoice("A", 0, [(150, 100)])],
    credits: [named(1, 30, 0)],
  }

  var account = copy never_entered
  account.credits.push(Credit { ..unnamed(2, 0), purpose: :gone_back })
  claim account.has_unique_credits() and differ_in_what_went_back(account, never_entered)
  expect listed([account]) == "Ann 70.00"
}
