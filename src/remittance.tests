import ./account { Purpose }
import ./helpers
import ./terms { Day }

fn receipt(id: Str, date: Int, amount: Amount, take purpose: Purpose) -> Credit {
  Credit { kind: :receipt, id, date, amount, purpose }
}

fn note(id: Str, date: Int, amount: Amount, take purpose: Purpose) -> Credit {
  Credit { kind: :credit_note, id, date, amount, purpose }
}

// These invoices in order, with no amounts.
fn naming(invoices: [Size]) -> Purpose {
  :in_order(invoices.map(invoice => Target { invoice, limit: none }))
}

// The invoices fall due a day apart, in this order.
fn applied(amounts: [Amount], take credits: List<Credit>) -> Remitted {
  invoices =
    List.filled_by(amounts.size, at => helpers.invoice("I{at}", 0, [(Day(at), amounts[at])]))
  apply_named(Account { customer: "Ann", invoices, credits })
}

test "a part payment goes to the invoice named, even if it isn't the oldest" {
  remitted = applied([100.00, 100.00], [receipt("R1", 1, 40, naming([1]))])
  expect remitted == Remitted { owed: [100, 60], leftovers: [], reductions: [] }
}

test "a note pays several invoices in the order that they're named, and a receipt by age" {
  expect applied([100.00, 100.00], [note("C1", 1, 150, naming([1, 0]))]).owed == [50.00, 0.00]
  expect applied([100.00, 100.00], [receipt("R1", 1, 150, :list([1, 0]))]).owed == [0.00, 50.00]
}

test "an invoice gets no more than the amount that's named for it" {
  targets = [Target { invoice: 0, limit: 30 }, Target { invoice: 1, limit: 50 }]
  remitted = applied([100.00, 100.00], [receipt("R1", 1, 90, :in_order(targets))])
  expect remitted.owed == [70.00, 50.00]
  expect remitted.leftovers == [Leftover { kind: :receipt, id: "R1", amount: 10 }]
}

test "an overpayment is left over, and doesn't reach other invoices" {
  credits = [receipt("R2", 2, 80, naming([0])), receipt("R1", 1, 50, naming([0]))]
  remitted = applied([100.00, 100.00], credits)
  expect remitted.owed == [0.00, 100.00]
  expect remitted.leftovers == [Leftover { kind: :receipt, id: "R2", amount: 30 }]
}

test "a receipt for two invoices makes room for a later credit note on one" {
  credits = [receipt("R1", 1, 180, :list([0, 1])), note("C1", 5, 20, naming([0]))]
  reduction = Reduction { invoice: 0, date: 5, amount: 20, owed_before: 100 }
  expect applied([100.00, 100.00], credits)
    == Remitted { owed: [0, 0], leftovers: [], reductions: [reduction] }
}

test "notes of one date go by number, however many invoices they list" {
  (first, second) = (note("C1", 1, 100, naming([0, 1])), note("C2", 1, 100, naming([0])))
  remitted = applied([100.00, 100.00], [second, first])
  expect remitted.owed == [0.00, 100.00]
  expect remitted.leftovers == [Leftover { kind: :credit_note, id: "C2", amount: 100 }]
}

test "only money that names nothing is put on account" {
  credits = [receipt("R1", 1, 10, :on_account), receipt("R2", 1, 20, naming([]))]
  expect Account { customer: "Ann", credits }.unnamed_money() == 10
  expect applied([100.00], credits).leftovers == [Leftover { kind: :receipt, id: "R2", amount: 20 }]
}

test "the largest receipt can name any number of invoices" {
  most: Amount = 100_000_000_000_000
  credit = receipt("R1", 1, most, :list(List.filled_by(1000, at => Size(at))))
  remitted = applied(List.filled(1000, Amount(1)), [credit])
  expect remitted.owed.sum() == 0
  expect remitted.leftovers == [Leftover { kind: :receipt, id: "R1", amount: most - 1000 }]
}
