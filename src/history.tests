import ./aging
import ./helpers { invoice, named, unnamed }

fn note(date: Day, amount: Amount) -> Credit {
  Credit { ..named(date, amount, 0), kind: :credit_note }
}

// The history of one invoice, which has three installments of 100.
fn history_with(take credits: List<Credit>) -> History {
  invoices = [invoice("A", 0, [(30, 100), (60, 100), (90, 100)])]
  ann = Account { customer: "Ann", invoices, credits }
  aged = aging.age(ann, 180)
  History(ann, aged.remitted)
}

fn History.billed(self) -> List<Amount> { @bills[0].invoice.installments.map(part => part.amount) }

fn History.paid_on(self, day: Day) -> Money {
  @payments.filter(payment => payment.date == day).sum(payment => payment.amount)
}

test "each note comes off the earliest of what's unpaid when it's applied" {
  past = history_with([note(1, 30), named(2, 50, 0), note(3, 40), named(4, 90, 0), note(5, 10)])
  expect past.billed() == [50.00, 80.00, 90.00]
  expect past.bills[0].received == 140
  expect [1, 2, 3, 4, 5].map(day => past.paid_on(day)) == [0.00, 50.00, 0.00, 90.00, 0.00]
}

test "a note goes ahead of earlier money that names nothing and of a list" {
  credits = [unnamed(1, 100), Credit { ..unnamed(2, 100), purpose: :list([0]) }, note(3, 100)]
  expect history_with(credits).billed() == [0.00, 100.00, 100.00]
}

test "the part of a note that the invoice didn't need is paid on the note's date" {
  past = history_with([named(1, 250, 0), note(2, 80)])
  expect past.billed() == [100.00, 100.00, 50.00]
  expect past.paid_on(2) == 30
}
