import ./account { Credit }
import ./helpers { invoice, named, unnamed }

fn aged(take invoices: List<Invoice>, take credits: List<Credit>, day: Day) -> Aging {
  age(Account { customer: "Ann", invoices, credits }, day)
}

fn bands(aging: Aging) -> Text { Band.all.map(band => "{aging.in_band(band)}").join(" ") }

test "each band ends on its last day" {
  edges = [-1, 0, 1, 30, 31, 60, 61, 90, 91].map(days_late => band_of(days_late).title).join(" ")
  expect edges == "Current Current 1-30 1-30 31-60 31-60 61-90 61-90 Over 90"
}

test "each installment is aged from its own due date, and the earliest is paid first" {
  aging = aged([invoice("A", 0, [(30, 100), (60, 100), (90, 100)])], [named(35, 60, 0)], 70)
  expect bands(aging) == "100.00 100.00 40.00 0.00 0.00"
}

test "money that names nothing pays what fell due first" {
  invoices = [invoice("A", 0, [(10, 100), (200, 100)]), invoice("B", 20, [(50, 100)])]
  expect bands(aged(invoices, [unnamed(60, 130)], 100)) == "100.00 0.00 70.00 0.00 0.00"
}

test "money that names nothing leaves room for a later receipt that names the oldest" {
  invoices = [invoice("A", 0, [(10, 100)]), invoice("B", 0, [(20, 100)])]
  aging = aged(invoices, [unnamed(5, 100), named(6, 100, 0)], 30)
  expect bands(aging) == "0.00 0.00 0.00 0.00 0.00"
  expect aging.unapplied() == 0
}

test "money that has nothing to pay is unapplied" {
  aging = aged([invoice("A", 0, [(10, 100)])], [named(5, 120, 0), unnamed(6, 5)], 30)
  expect bands(aging) == "0.00 0.00 0.00 0.00 0.00"
  expect aging.unapplied() == 25
}
