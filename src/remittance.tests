import ./helpers

fn receipt(id: Str, date: Int, amount: Amount, take targets: List<Target>?) -> Credit {
  Credit { kind: :receipt, id, date, amount, targets }
}

fn up_to(invoice: Size, limit: Amount) -> Target { Target { invoice, limit } }

// The invoices fall due a day apart, in this order.
fn applied(amounts: [Amount], take credits: List<Credit>) -> Remitted {
  invoices =
    List.filled_by(amounts.size, at => helpers.invoice("I{at}", 0, [(Day(at), amounts[at])]))
  apply_named(Account { customer: "Ann", invoices, credits })
}

test "a part payment goes to the invoice named, even if it isn't the oldest" {
  remitted = applied([100.00, 100.00], [receipt("R1", 1, 40, [up_to(1, 40)])])
  received = [Received { invoice: 1, date: 1, amount: 40 }]
  expect remitted
    == Remitted { owed: [100, 60], leftovers: [], on_account: 0, reductions: [], received }
}

test "a note pays several invoices in the order that they're named, and a receipt by age" {
  credit = receipt("R1", 1, 150, [up_to(1, 150), up_to(0, 150)])
  expect applied([100.00, 100.00], [Credit { ..credit, kind: :credit_note }]).owed == [50.00, 0.00]
  expect applied([100.00, 100.00], [credit]).owed == [0.00, 50.00]
}

test "an invoice gets no more than the amount that's named for it" {
  remitted = applied([100.00, 100.00], [receipt("R1", 1, 90, [up_to(0, 30), up_to(1, 50)])])
  expect remitted.owed == [70.00, 50.00]
  expect remitted.leftovers == [Leftover { kind: :receipt, id: "R1", amount: 10 }]
}

test "an overpayment is left over, and doesn't reach other invoices" {
  credits = [receipt("R2", 2, 80, [up_to(0, 80)]), receipt("R1", 1, 50, [up_to(0, 50)])]
  remitted = applied([100.00, 100.00], credits)
  expect remitted.owed == [0.00, 100.00]
  expect remitted.leftovers == [Leftover { kind: :receipt, id: "R2", amount: 30 }]
}

test "a receipt for two invoices makes room for a later credit note on one" {
  note = Credit { kind: :credit_note, id: "C1", date: 5, amount: 20, targets: [up_to(0, 20)] }
  credits = [receipt("R1", 1, 180, [up_to(0, 180), up_to(1, 180)]), note]
  reduction = Reduction { invoice: 0, date: 5, amount: 20, owed_before: 100 }
  expect applied([100.00, 100.00], credits) == Remitted {
    owed: [0, 0],
    leftovers: [],
    on_account: 0,
    reductions: [reduction],
    received: [],
  }
}

test "notes of one date go by number, however many invoices they list" {
  first = Credit { ..receipt("C1", 1, 100, [up_to(0, 100), up_to(1, 100)]), kind: :credit_note }
  second = Credit { ..first, id: "C2", targets: [up_to(0, 100)] }
  remitted = applied([100.00, 100.00], [second, first])
  expect remitted.owed == [0.00, 100.00]
  expect remitted.leftovers == [Leftover { kind: :credit_note, id: "C2", amount: 100 }]
}

test "only money that names nothing is put on account" {
  remitted = applied([100.00], [receipt("R1", 1, 10, none), receipt("R2", 1, 20, [])])
  expect remitted.on_account == 10
  expect remitted.leftovers == [Leftover { kind: :receipt, id: "R2", amount: 20 }]
}

test "the largest receipt can name any number of invoices" {
  most: Amount = 100_000_000_000_000
  credit = receipt("R1", 1, most, List.filled_by(1000, at => up_to(at, most)))
  remitted = applied(List.filled(1000, Amount(1)), [credit])
  expect remitted.owed.sum() == 0
  expect remitted.leftovers == [Leftover { kind: :receipt, id: "R1", amount: most - 1000 }]
}
