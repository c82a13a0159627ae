import random { Rng }
import ./account { Account }
import ./helpers { invoice, named, unnamed, with_dispute }
import ./standing

// The report date is day 180, so the earlier period is days 0 to 89, and the recent one 90 to 179.
// Each bill is for 100, and gives the day that it's due and the day that it's paid, if it is.
fn payer(bills: [(Day, Day?)]) -> Account {
  var account = Account { customer: "Ann" }
  for (due, paid) in bills {
    account.invoices.push(invoice("A{due}", -30, [(due, 100)]))
    if paid is some(day) { account.credits.push(unnamed(day, 100)) }
  }

  account
}

fn slippage_of(account: Account) -> Size { standing.assess(account, 180).slippage }

test "slippage is how much later the customer has become" {
  expect slippage_of(payer([(10, 15), (100, 125)])) == 20
  expect slippage_of(payer([(10, 5), (100, 101)])) == 1
}

test "a steady payer isn't slipping, however late, and nor is one who's improving" {
  expect slippage_of(payer([(10, 50), (100, 140)])) == 0
  expect slippage_of(payer([(70, 110), (160, none)])) == 0
  expect slippage_of(payer([(10, 50), (100, 100)])) == 0
}

test "a customer who stops paying is slipping" {
  expect slippage_of(payer([(10, 10), (150, none)])) == 30
}

test "so is one who was always slow, and has now stopped" {
  var bills = List<(Day, Day?)>()
  for due in 0..180 by 10 {
    bills.push((due, if due + 45 <= 120 { due + 45 } else { none }))
  }

  expect slippage_of(payer(bills)) == 10  // 50 days late so far, against 39.3 at the usual pace
}

test "a bill that has only just fallen due doesn't count as paid sooner than usual" {
  expect slippage_of(payer([(10, 30), (100, 150), (179, none)])) == 15
}

test "a large payment counts for more than a small one" {
  var account = payer([(10, 10), (150, none)])
  account.invoices.push(invoice("big", 0, [(100, 900)]))
  account.credits.push(unnamed(100, 900))
  expect slippage_of(account) == 3
}

test "both periods need something that fell due" {
  expect slippage_of(payer([])) == 0
  expect slippage_of(payer([(-1, -1), (90, none)])) == 0
  expect slippage_of(payer([(0, 0), (90, none)])) == 90
  expect slippage_of(payer([(89, 89), (179, none)])) == 1
  expect slippage_of(payer([(89, 89), (180, none)])) == 0
}

test "an amount isn't late until its dispute is settled" {
  var account = payer([(10, 10), (100, 165)])
  expect slippage_of(account) == 65
  account.invoices[1] = with_dispute(account.invoices[1], 100, closed: 160)
  expect slippage_of(account) == 5
}

test "a dispute passes over an earlier installment only if a receipt named the invoice" {
  var account = payer([(10, 10), (89, none)])
  account.invoices.push(with_dispute(invoice("B", -30, [(80, 100), (100, 100)]), 100))
  account.credits.push(unnamed(80, 100))
  expect slippage_of(account) == 35  // 80 days late, against 45
  account.credits[1] = named(80, 100, 2)
  expect slippage_of(account) == 0
}

test "disputing an old late invoice doesn't make the past look better" {
  var account = payer([(10, 10), (20, 60), (100, 120)])
  account.invoices[1] = with_dispute(account.invoices[1], 100)
  expect slippage_of(account) == 0
}

test "nor does a large disputed invoice that fell due at the end of the earlier period" {
  var account = payer([(10, 30), (100, 120)])
  account.invoices.push(with_dispute(invoice("big", 0, [(89, 9000)]), 9000))
  expect slippage_of(account) == 0
}

// The tests below start from a customer's real habit, and know nothing of the formula.

// Due days in order, with some in each period and none after `last`. There may be older ones too.
fn any_due_days(edit rng: Rng, last: Int) -> List<Int> {
  var days = List<Int>()
  for _ in 0..rng.below(3) { days.push(-1 - rng.below(30)) }
  for _ in 0..1 + rng.below(4) { days.push(rng.below(90)) }
  for _ in 0..1 + rng.below(4) { days.push(90 + rng.below(last - 89)) }
  days.sorted()
}

// The payment is left out if it comes after the report.
fn Account.add_bill(edit self, edit rng: Rng, due: Int, paid: Int) {
  amount = money.Amount(Money.units(1 + rng.below(100_000)))
  @invoices.push(invoice("A{@invoices.size}", -30, [(due, amount)]))
  if paid <= 180 { @credits.push(named(paid, amount, @invoices.size - 1)) }
}

test "a customer who never gets any later has no slippage, whenever bills fall due" (seed: u64) {
  var rng = random.new(seed)
  var account = Account { customer: "Ann" }, late = rng.below(150), paid = -30
  for due in any_due_days(edit rng, last: 179) {
    // Bills are paid in turn, each as late as the last or less so.
    if rng.below(3) == 0 { late = max(late - rng.below(20), paid - due) }
    paid = due + late
    account.add_bill(edit rng, due, paid)
  }

  expect slippage_of(account) == 0
}

test "a customer who now pays so many days later has just that slippage" (seed: u64) {
  var rng = random.new(seed)
  now = rng.below(90)
  before = rng.below(now + 1)
  var account = Account { customer: "Ann" }
  for due in any_due_days(edit rng, last: 179 - now) {
    account.add_bill(edit rng, due, paid: due + if due < 90 { before } else { now })
  }

  expect slippage_of(account) == now - before
}
