import ./account { Credit }
import ./helpers { invoice, named, unnamed, with_dispute }

fn aged(take invoices: List<Invoice>, take credits: List<Credit>, day: Day) -> Aging {
  age(Account { customer: "Ann", invoices, credits }, day)
}

fn bands(aging: Aging) -> Text { Band.all.map(band => "{aging.in_band(band)}").join(" ") }

test "each band ends on its last day" {
  edges = [-1, 0, 1, 30, 31, 60, 61, 90, 91].map(days_late => band_of(days_late).title).join(" ")
  expect edges == "Current Current 1-30 1-30 31-60 31-60 61-90 61-90 Over 90"
}

test "each installment is aged from its own due date, and the earliest is paid first" {
  aging = aged([invoice("A", 0, [(30, 100), (60, 100), (90, 100)])], [named(35, 60, 0)], 70)
  expect bands(aging) == "100.00 100.00 40.00 0.00 0.00"
}

test "money that names nothing pays what fell due first" {
  invoices = [invoice("A", 0, [(10, 100), (200, 100)]), invoice("B", 20, [(50, 100)])]
  expect bands(aged(invoices, [unnamed(60, 130)], 100)) == "100.00 0.00 70.00 0.00 0.00"
}

test "money that names nothing leaves room for a later receipt that names the oldest" {
  invoices = [invoice("A", 0, [(10, 100)]), invoice("B", 0, [(20, 100)])]
  aging = aged(invoices, [unnamed(5, 100), named(6, 100, 0)], 30)
  expect bands(aging) == "0.00 0.00 0.00 0.00 0.00"
  expect aging.unapplied() == 0
}

test "money that has nothing to pay is unapplied" {
  aging = aged([invoice("A", 0, [(10, 100)])], [named(5, 120, 0), unnamed(6, 5)], 30)
  expect bands(aging) == "0.00 0.00 0.00 0.00 0.00"
  expect aging.unapplied() == 25
}

test "a disputed amount stays in its band until the day that it's settled" {
  invoices = [with_dispute(invoice("A", 0, [(10, 100)]), 30, closed: 21)]
  expect bands(aged(invoices, [], 20)) == "0.00 100.00 0.00 0.00 0.00"
  expect aged(invoices, [], 20).disputed() == 30
  expect aged(invoices, [], 21).disputed() == 0
}

test "a dispute holds the earliest of what's unpaid, and no more than that" {
  whole = invoice("A", 0, [(30, 100), (60, 100), (90, 100)])
  aging = aged([with_dispute(whole, 70)], [named(30, 150, 0)], 100)
  expect aging.debts.map(debt => debt.disputed) == [0.00, 50.00, 20.00]
  expect aged([with_dispute(whole, 300)], [named(30, 150, 0)], 100).disputed() == 150
}

test "money that names nothing pays a disputed amount last" {
  invoices = [with_dispute(invoice("A", 0, [(5, 100)]), 100), invoice("B", 0, [(90, 100)])]
  expect bands(aged(invoices, [unnamed(90, 100)], 100)) == "0.00 0.00 0.00 0.00 100.00"
  expect aged(invoices, [unnamed(90, 140)], 100).disputed() == 60
}
