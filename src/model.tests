// A slow model that follows every cent separately, and shares no logic with the program.
import random
import time
import ./helpers
import ./worlds { InvoiceRow, PaymentRow, World, any_world, date_of, in_cents }

data Cent {
  invoice: Text,
  issued: Int,
  due: Int,
  is_paid: Bool = false,
  is_disputed: Bool = false,
  is_cancelled: Bool = false,  // by a credit note that names its invoice
  is_received: Bool = false,   // by a receipt that names its invoice
}

fn month_end(from: Int) -> Int {
  var day = from
  while date_of(day + 1).day != 1 { day += 1 }
  day
}

// The same day of a later month, or that month's last day if it's too short.
fn months_on(from: Int, months: Int) -> Int {
  var first = from
  for _ in 0..months { first = month_end(first) + 1 }
  min(first + date_of(from).day - 1, month_end(first))
}

// The invoice's cents, earliest due first.
fn cents_of(invoice: InvoiceRow) -> List<Cent> {
  var dues = List<Int>()
  for n in 0..invoice.cents {
    dues.push(match invoice.terms {
      :now => invoice.day
      :net30 => invoice.day + 30
      :month => months_on(invoice.day, 1)
      :months_and_days => months_on(invoice.day, 2) + 10
      :eom => month_end(invoice.day) + 10
      :eom_next => month_end(month_end(invoice.day) + 1)
      :eom_next_and_days => month_end(month_end(invoice.day) + 1) + 15
      :net_eom => month_end(invoice.day + 20)
      :net_eom_month => month_end(months_on(invoice.day, 1) + 2)
      :thirds => invoice.day + 30 * (1 + n % 3)
      :monthly => months_on(invoice.day, 1 + n % 3)
      :deposit => if n % 4 == 1 { invoice.day } else { invoice.day + 45 }
      :crossing => if n % 2 == 0 { invoice.day + 15 } else { month_end(invoice.day) }
    })
  }

  dues.sorted().map(due => Cent { invoice: invoice.id, issued: invoice.day, due })
}

fn in_dispute(world: World, id: Str, day: Int) -> Int {
  whole = world.invoices.filter(invoice => invoice.id == id).sum(invoice => invoice.cents)
  world.disputes
    .filter(dispute => {
      dispute.invoice == id
        and dispute.opened <= world.report_day
        and (dispute.closed else day + 1) > day
    })
    .sum(dispute => dispute.cents else whole)
}

// Marks the first unpaid cents of each disputed invoice.
fn marked(world: World, take cents: List<Cent>, day: Int) -> List<Cent> {
  var room = Map<Text, Int>()
  for edit cent in cents {
    edit left = room.get_or_insert_by(cent.invoice, () => in_dispute(world, cent.invoice, day))
    if not cent.is_paid and left > 0 {
      cent.is_disputed = true
      left -= 1
    }
  }

  cents
}

// Pays up to `most` of the cents that match, in order, and returns how many it paid.
fn pay(edit cents: List<Cent>, most: Int, matches: fn(Cent) -> Bool, cancels: Bool = false) -> Int {
  var paid = 0
  for edit cent in cents {
    if paid < most and not cent.is_paid and matches(cent) {
      cent.is_paid = true
      cent.is_cancelled = cancels
      paid += 1
    }
  }

  paid
}

// The undisputed cents that fell due from `start` to `last`. Disputes pass over what fell due
// before that and was received.
fn undisputed(world: World, cents: [Cent], start: Int, last: Int, day: Int) -> Int {
  marked(world, cents.filter(cent => not (cent.is_received and cent.due < start)), day)
    .count(cent => start <= cent.due <= last and not cent.is_disputed)
}

fn cent_days_late(
  world: World,
  cents: [Cent],
  payments: [PaymentRow],
  start: Int,
  excuse: Bool,
) -> Int {
  var total = 0
  for day in start..world.report_day {
    last = min(day, start + 89)
    var today = if excuse { marked(world, cents, day) } else { copy cents }
    money = payments.filter(payment => payment.day <= day).sum(payment => payment.cents)
    _ = pay(edit today, money, cent => not cent.is_disputed)
    late =
      today.count(cent => start <= cent.due <= last and not cent.is_paid and not cent.is_disputed)
    total += if excuse { min(late, undisputed(world, cents, start, last, day)) } else { late }
  }

  total
}

fn slippage(world: World, cents: [Cent], payments: [PaymentRow]) -> Int {
  (first, second) = (world.report_day - 180, world.report_day - 90)
  earlier = undisputed(world, cents, first, second - 1, first)
  recent = cents.filter(cent => second <= cent.due < world.report_day)
  if earlier == 0 or recent.is_empty() { return 0 }
  was = cent_days_late(world, cents, payments, first, excuse: false) / earlier
  usual = recent.sum(cent => min(was, world.report_day - cent.due))
  max(cent_days_late(world, cents, payments, second, excuse: true) - usual, 0) / recent.size
}

// The books that the returns and refunds so far leave us with. A refund that's owed has a space
// after its number, which no dispute and no real invoice can have.
fn as_it_counts(world: World) -> World {
  returned = world.returns.filter(each => each.day <= world.report_day).map(each => each.receipt)
  refunds = world.refunds.filter(each => each.day <= world.report_day)
  invoices = world.invoices.filter(invoice => invoice.day <= world.report_day)
  owed = refunds.filter(each => returned.has(each.source)).map(each => InvoiceRow {
    id: "refund {each.id} ",
    customer: each.customer,
    day: each.day,
    cents: each.cents,
    terms: :now,
  })

  var payments = world.payments.filter(payment => not returned.has(payment.id))
  for edit payment in payments {
    payment.cents -= refunds.filter(each => each.source == payment.id).sum(each => each.cents)
    own = invoices.filter(invoice => invoice.customer == payment.customer)
    for edit name in payment.names {
      if not own.any(invoice => invoice.id == name) { name += " " }
    }
  }

  World {
    report_day: world.report_day,
    invoices: invoices + owed,
    payments,
    disputes: world.disputes,
  }
}

// What a receipt that isn't a list paid of one invoice.
data Tied { invoice: Text, day: Int, cents: Int }

// How many cents a receipt that lists several invoices gives to each. It sees the books without the
// later receipts, and passes over the disputes, apart from those on invoices that are paid in full.
fn shares_of(
  world: World,
  cents: [Cent],
  receipt: PaymentRow,
  tied: [Tied],
  paid_in_full: [Text],
) -> Map<Text, Int> {
  var seen = copy cents, room = Map<Text, Int>()
  for name in receipt.names {
    held = if paid_in_full.has(name) { 0 } else { in_dispute(world, name, world.report_day) }
    room[name] = cents.count(cent => cent.invoice == name and not cent.is_paid) - held

    var gone = cents.count(cent => cent.invoice == name and cent.is_paid)
      - tied.filter(paid => paid.invoice == name and paid.day > receipt.day).sum(paid => paid.cents)
    for edit cent in seen {
      if cent.invoice != name { continue }
      cent.is_paid = gone > 0
      cent.is_disputed = not cent.is_paid and gone + held > 0
      gone -= 1
    }
  }

  var shares = Map<Text, Int>(), left = receipt.cents
  for cent in seen {
    if left == 0 or not receipt.names.has(cent.invoice) { continue }
    if cent.is_paid or cent.is_disputed or room[cent.invoice] <= 0 { continue }
    shares.increment(cent.invoice)
    room[cent.invoice] -= 1
    left -= 1
  }

  shares
}

fn is_list(payment: PaymentRow, invoices: [InvoiceRow]) -> Bool {
  found = payment.names.count(name => invoices.any(invoice => invoice.id == name))
  not payment.is_note and payment.each is none and found > 1
}

data Line { cells: List<Text>, priority: Int, owed: List<Cent>, over_limit: Int, goes_first: Bool }

fn line_for(entered: World, customer: Str) -> Line? {
  world = as_it_counts(entered)
  invoices = world.invoices.filter(
    invoice => invoice.customer == customer and invoice.day <= world.report_day
  )
  payments =
    world.payments.filter(paid => paid.customer == customer and paid.day <= world.report_day)
  var cents =
    invoices.flat_map(cents_of).sorted_by(cent => (cent.due, cent.issued, cent.invoice[..]))

  var unapplied = 0, unnamed = 0, money = List<PaymentRow>()
  var tied = List<Tied>()
  in_order = payments.sorted_by(payment => (payment.day, not payment.is_note, payment.id[..]))
  for payment in in_order.filter(payment => not is_list(payment, invoices)) {
    var left = payment.cents
    for name in payment.names {
      most = min(payment.each else left, left)
      paid = pay(edit cents, most, cent => cent.invoice == name, payment.is_note)
      if not payment.is_note {
        tied.push(Tied { invoice: name, day: payment.day, cents: paid })
      }

      left -= paid
    }

    if payment.names.is_empty() { unnamed += left } else { unapplied += left }
    money.push(PaymentRow { ..payment, cents: if payment.is_note { left } else { payment.cents } })
  }

  lists = in_order.filter(payment => is_list(payment, invoices))
  paid_in_full = lists
    .filter(
      paid => paid.cents >= cents.count(cent => paid.names.has(cent.invoice) and not cent.is_paid)
    )
    .flat_map(paid => paid.names)
  for receipt in lists {
    unapplied += receipt.cents
    for name, share in shares_of(world, cents, receipt, tied, paid_in_full) {
      unapplied -= pay(edit cents, share, cent => cent.invoice == name)
    }

    money.push(receipt)
  }

  billed = cents
    .filter(cent => not cent.is_cancelled)
    .map(cent => Cent { ..cent, is_paid: false, is_received: cent.is_paid })
  slip = slippage(world, billed, money)

  cents = marked(world, cents, world.report_day)
  unnamed -= pay(edit cents, unnamed, cent => not cent.is_disputed)
  unapplied += unnamed - pay(edit cents, unnamed, _ => true)
  owed = cents
    .filter(cent => not cent.is_paid)
    .map(cent => Cent { ..cent, invoice: cent.invoice.trim() })
  if owed.is_empty() and unapplied == 0 { return none }

  to_chase =
    max(owed.count(cent => cent.due < world.report_day and not cent.is_disputed) - unapplied, 0)
  over_90 = owed.count(cent => world.report_day - cent.due > 90 and not cent.is_disputed)
  old_debt = max(over_90 - unapplied, 0)
  priority = min(to_chase + to_chase * slip / 30 + 2 * old_debt, 2 * to_chase)
  var row: List<Text> = [customer]
  for (low, high) in [(-999, 0), (1, 30), (31, 60), (61, 90), (91, 999)] {
    row.push(in_cents(owed.count(cent => low <= world.report_day - cent.due <= high)))
  }

  figures = [unapplied, owed.size - unapplied, owed.count(cent => cent.is_disputed), to_chase]
  limit = entered.limits.first_where(each => each.customer == customer)?.cents
  Line {
    cells: row + figures.map(in_cents) + ["{slip}", in_cents(priority)],
    priority,
    owed,
    over_limit: if limit is some(most) { max(owed.size - unapplied - most, 0) } else { 0 },
    goes_first: limit is some(most) and owed.count(cent => not cent.is_disputed) - unapplied > most,
  }
}

test "the report matches a model that follows every cent" (seed: u64) {
  var rng = random.new(seed)
  world = any_world(edit rng)
  lines = worlds.customers.filter_map(customer => line_for(world, customer))
  var expected = List<List<Text>>()
  for at, line in lines {
    ahead = lines.count(other => other.priority > 0 and other.goes_first and not line.goes_first)
      + lines.count(other => other.goes_first == line.goes_first and other.priority > line.priority)
      + lines[..at].count(
        other => other.goes_first == line.goes_first and other.priority == line.priority
      )
    var row = line.cells + [if line.priority > 0 { "{ahead + 1}" } else { "" }]
    if not world.limits.is_empty() { row.push(in_cents(line.over_limit)) }
    expected.push(row)
  }

  expect world.output().rows == expected
}

// The cents that a statement lists as unpaid, in its order.
fn cents_in(statement: Str, report_day: Int) -> List<Cent> {
  var cents = List<Cent>()
  for line in statement.replace("refund F", "refund_F").lines() {
    [invoice, issued, due, .., owed, disputed] = line.words().list() else continue
    if time.Date.read(due) is none { continue }
    for n in 0..cents_shown(owed) {
      cents.push(Cent {
        invoice: invoice.replace("_", " "),
        issued: day_of(issued),
        due: day_of(due),
        is_disputed: n < cents_shown(disputed),
      })
    }

    expect line.contains(" {report_day - day_of(due)} day") == (day_of(due) < report_day)
  }

  cents
}

fn cents_shown(cell: Str) -> Int {
  if cell == "-" {
    0
  } else {
    cell.replace(".", "").to_int() else panic("the cell holds money")
  }
}

fn day_of(cell: Str) -> Int { time.days_between(date_of(0), helpers.date(cell)) }

test "each statement lists the cents that the model leaves unpaid, oldest first" (seed: u64) {
  var rng = random.new(seed)
  world = any_world(edit rng)
  lines = worlds.customers.filter_map(customer => line_for(world, customer))
  listed = world.output().statements.map(statement => cents_in(statement, world.report_day))
  expect listed == lines.map(line => line.owed)
}
