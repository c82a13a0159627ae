// The program's promises, tried on random books from the input files to the printed report.
import random
import ./worlds { Output, Payment, Query, Sale, World, any_day, any_query, any_sale, any_world }

fn Output.row_of(self, customer: Str) -> List<Text>? {
  @rows.first_where(row => row[0] == customer)
}

// The aged table and the chase list.
fn Output.figures(self) -> Str { @text.cut_text("\nReturned in the last 90 days\n").0 }

fn amount_in(cell: Str) -> Money { Money.read(cell) else panic("the column holds money") }

fn Output.balance_of(self, customer: Str) -> Money {
  if @row_of(customer) is some(row) { amount_in(row[7]) } else { 0 }
}

// A customer who isn't on the list is below everyone who is.
fn Output.place_of(self, customer: Str) -> Int {
  if @row_of(customer) is some(row) and row[12].to_int() is some(place) { place } else { 99 }
}

fn Output.priority_of(self, customer: Str) -> Money {
  if @row_of(customer) is some(row) { amount_in(row[11]) } else { 0 }
}

test "the printed bands, less unapplied credit, equal the balance" (seed: u64) {
  var rng = random.new(seed)
  world = any_world(edit rng)
  output = world.output()
  for row in output.rows {
    expect row[1..6].sum(cell => amount_in(cell)) - amount_in(row[6]) == amount_in(row[7])
  }

  for customer in worlds.customers {
    sales = world.sales.filter(sale => sale.customer == customer and sale.day <= world.report_day)
    payments =
      world.payments.filter(paid => paid.customer == customer and paid.day <= world.report_day)
    returned = payments.filter(paid => {
      world.bounces.any(bounce => bounce.receipt == paid.id and bounce.day <= world.report_day)
    })

    refunds =
      world.paybacks.filter(back => back.customer == customer and back.day <= world.report_day)
    expect output.balance_of(customer).units
      == sales.sum(sale => sale.cents)
        - payments.sum(paid => paid.cents)
        + returned.sum(paid => paid.cents)
        + refunds.sum(back => back.cents)
  }
}

fn dashed(cell: Str) -> Text {
  if cell == "0.00" { "-" } else { cell }
}

test "the tables have the CSV report's figures, in the same columns" (seed: u64) {
  var rng = random.new(seed)
  output = any_world(edit rng).output()
  lines = output.figures().lines().map(line => line.words().list().join(" "))
  aged = output.rows.map(row => row[..9].map(dashed).join(" "))
  expect lines[3..3 + aged.size] == aged

  totals = List.filled_by(8, at => output.rows.sum(row => amount_in(row[at + 1])))
  expect lines[3 + aged.size] == "Total {totals.map(total => dashed("{total}")).join(" ")}"

  chased = output.rows.filter(row => row[12] != "").sorted_by(row => row[12][..]).map(row => {
    slippage = match row[10] {
      "0" => "-"
      "1" => "1 day"
      else => "{row[10]} days"
    }

    over_limit = if row.get(13) is some(cell) { " {dashed(cell)}" } else { "" }
    "{row[12]} {row[0]} {row[9]} {slippage} {row[11]}{over_limit}"
  })

  expect lines[8 + aged.size..] == chased
}

test figure {
  0           => "-"
  0.05        => "0.05"
  -0.50       => "-0.50"
  999.99      => "999.99"
  -1234567.80 => "-1,234,567.80"
}

test "deleting everything after the report date changes nothing" (seed: u64) {
  var rng = random.new(seed)
  world = any_world(edit rng)
  known = World {
    ..world,
    sales: world.sales.filter(sale => sale.day <= world.report_day),
    payments: world.payments.filter(payment => payment.day <= world.report_day),
    queries: world.queries.filter(query => query.opened <= world.report_day).map(query => Query {
      ..query,
      closed: if query.closed is some(day) and day <= world.report_day { day } else { none },
    }),
    bounces: world.bounces.filter(bounce => bounce.day <= world.report_day),
    paybacks: world.paybacks.filter(payback => payback.day <= world.report_day),
  }

  expect known.output() == world.output()
}

test "another dispute changes no balance, and moves nobody's own place up" (seed: u64) {
  var rng = random.new(seed)
  var world = any_world(edit rng)
  before = world.output()
  query = any_query(edit rng, world.sales, world.report_day)
  world.queries.push(query)
  after = world.output()
  for customer in worlds.customers {
    expect after.balance_of(customer) == before.balance_of(customer)
    expect after.priority_of(customer) <= before.priority_of(customer)
  }

  if world.sales.first_where(sale => sale.id == query.invoice) is some(sale) {
    expect after.place_of(sale.customer) >= before.place_of(sale.customer)
  }
}

test "an invoice that's wholly disputed ranks no higher than one never sent" (seed: u64) {
  var rng = random.new(seed)
  var world = any_world(edit rng)
  before = world.output()
  sale = any_sale(edit rng, "new", world.report_day)
  world.sales.push(sale)
  world.queries.push(Query { invoice: "new", opened: world.report_day, closed: none, cents: none })
  after = world.output()
  expect after.priority_of(sale.customer) <= before.priority_of(sale.customer)
  expect after.place_of(sale.customer) >= before.place_of(sale.customer)
  added = if sale.day <= world.report_day { sale.cents } else { 0 }
  expect after.balance_of(sale.customer) == before.balance_of(sale.customer) + Money.units(added)
}

// A credit note that names just this sale, on any day up to the report.
fn note_for(edit rng: random.Rng, id: Str, sale: Sale, cents: Int, report_day: Int) -> Payment {
  day = min(any_day(edit rng, report_day), report_day)
  Payment { is_note: true, id, customer: sale.customer, day, cents, names: [sale.id], each: none }
}

test "an invoice that credit notes cancel is as if it had never been sent" (seed: u64) {
  var rng = random.new(seed)
  var never_sent = any_world(edit rng), cancelled = copy never_sent
  report_day = never_sent.report_day
  var sale = any_sale(edit rng, "new", report_day)
  sale.day = min(sale.day, report_day)
  cancelled.sales.push(sale)
  for _ in 0..rng.below(3) {
    cancelled.queries.push(Query { ..any_query(edit rng, [], report_day), invoice: sale.id })
  }

  others = never_sent.sales.filter(other => other.customer == sale.customer)
  var left = sale.cents
  for n in reverse 0..1 + rng.below(3) {
    cents = if n == 0 { left } else { rng.below(left + 1) }
    left -= cents
    note = note_for(edit rng, "N{n}", sale, cents, report_day)

    // Some notes give as much again to another invoice, which gets it in both sets of books.
    if rng.below(3) == 0 and rng.choice(others) is some(other) {
      never_sent.payments.push(Payment { ..note, names: [other.id] })
      cancelled.payments.push(Payment {
        ..note,
        cents: cents * 2,
        names: [sale.id, other.id],
        each: cents,
      })
    } else {
      cancelled.payments.push(note)
    }
  }

  (expected, actual) = (never_sent.output(), cancelled.output())
  expect actual.text == expected.text
  expect actual.rows == expected.rows
}

test "a cancelled invoice is as if never sent, whatever else its notes list" (seed: u64) {
  var rng = random.new(seed)
  var never_sent = any_world(edit rng)
  report_day = never_sent.report_day
  var sale = any_sale(edit rng, "new", report_day)
  sale.day = min(sale.day, report_day)
  others = never_sent.sales.filter(other => other.customer == sale.customer)

  // Receipts often compete with the notes for the other invoices.
  for n in 0..rng.below(4) {
    cents = rng.below(60)
    receipt = note_for(edit rng, "R{n}", sale, cents, report_day)
    never_sent.payments.push(Payment {
      ..receipt,
      is_note: false,
      names: any_names(edit rng, others),
    })
  }

  var cancelled = copy never_sent, left = sale.cents
  cancelled.sales.push(sale)
  for _ in 0..rng.below(3) {
    cancelled.queries.push(Query { ..any_query(edit rng, [], report_day), invoice: sale.id })
  }

  count = 1 + rng.below(3)
  days = List.filled_by(count, _ => min(any_day(edit rng, report_day), report_day)).sorted()
  for n, day in days {
    // A list is paid in order. So a note has to clear any invoice that it lists before this one,
    // and only the last note has money for those that come after.
    (given, spare) = if n == count - 1 { (left, rng.below(40)) } else { (rng.below(left + 1), 0) }
    left -= given
    ahead = List.filled_by(rng.below(3), at => Sale { ..sale, id: "ahead{n}-{at}", cents: 5 })
    never_sent.sales.extend(ahead)
    cancelled.sales.extend(ahead)

    (before, after) = (ahead.map(other => other.id), any_names(edit rng, others))
    note = Payment {
      ..note_for(edit rng, "N{n}", sale, ahead.sum(other => other.cents) + spare, report_day),
      day,
      names: before + after,
    }

    never_sent.payments.push(note)
    cancelled.payments.push(Payment {
      ..note,
      cents: note.cents + given,
      names: before + [sale.id] + after,
    })
  }

  (expected, actual) = (never_sent.output(), cancelled.output())
  expect actual.text == expected.text
  expect actual.rows == expected.rows
}

// One to three of these sales, or an unknown invoice if there are none.
fn any_names(edit rng: random.Rng, sales: [Sale]) -> List<Text> {
  count = 1 + rng.below(3)
  List.filled_by(count, _ => rng.choice(sales)?.id else "unknown")
}

test "a wholly disputed invoice that's partly credited ranks no higher either" (seed: u64) {
  var rng = random.new(seed)
  var world = any_world(edit rng)
  before = world.output()
  var sale = any_sale(edit rng, "new", world.report_day)
  sale.day = min(sale.day, world.report_day)
  world.sales.push(sale)
  world.queries.push(Query { invoice: "new", opened: world.report_day, closed: none, cents: none })
  cents = rng.below(sale.cents + 1)
  world.payments.push(note_for(edit rng, "N", sale, cents, world.report_day))
  after = world.output()
  expect after.priority_of(sale.customer) <= before.priority_of(sale.customer)
  expect after.place_of(sale.customer) >= before.place_of(sale.customer)
}

test "a disputed part of an invoice ranks no higher than if we had credited it" (seed: u64) {
  var rng = random.new(seed)
  var credited = any_world(edit rng)
  report_day = credited.report_day

  // Its installments often fall due on both sides of the day that a period starts.
  sale = Sale {
    ..any_sale(edit rng, "new", report_day),
    day: report_day - 30 - rng.below(240),
    cents: rng.below(120),
    terms: worlds.pick(edit rng, [:thirds, :monthly, :deposit, :net30]),
  }

  credited.sales.push(sale)
  var unpaid = sale.cents
  for n in 0..rng.below(4) {
    cents = rng.below(unpaid / 2 + 1)
    unpaid -= cents
    payment = note_for(edit rng, "N{n}", sale, cents, report_day - 1)
    credited.payments.push(Payment { ..payment, is_note: rng.below(4) == 0 })
  }

  // Random payers are usually so slow that they have no room to slip, so some get a good record.
  if rng.below(2) == 0 {
    prompt = Sale { ..sale, id: "prompt", day: report_day - 180, cents: 10_000, terms: :now }
    payment = note_for(edit rng, "prompt", prompt, prompt.cents, report_day)
    credited.sales.push(prompt)
    credited.payments.push(Payment { ..payment, is_note: false, day: prompt.day })
  }

  if rng.below(4) == 0 {
    credited.queries.push(Query { ..any_query(edit rng, [], report_day), invoice: sale.id })
  }

  var disputed = copy credited
  cents = rng.below(unpaid + 1)
  opened = min(any_day(edit rng, report_day), report_day)
  disputed.queries.push(Query { invoice: sale.id, opened, closed: none, cents })
  credited.payments.push(Payment {
    ..note_for(edit rng, "N", sale, cents, report_day),
    day: report_day,
  })

  (unbilled, held) = (credited.output(), disputed.output())
  expect held.priority_of(sale.customer) <= unbilled.priority_of(sale.customer)
  expect held.place_of(sale.customer) >= unbilled.place_of(sale.customer)
  expect held.balance_of(sale.customer) == unbilled.balance_of(sale.customer) + Money.units(cents)
}

test "the order of the rows doesn't matter" (seed: u64) {
  var rng = random.new(seed)
  var world = any_world(edit rng)
  before = world.output()
  rng.shuffle(edit world.sales)
  rng.shuffle(edit world.payments)
  rng.shuffle(edit world.queries)
  rng.shuffle(edit world.bounces)
  rng.shuffle(edit world.paybacks)
  rng.shuffle(edit world.limits)
  expect world.output().text == before.text
}

test "money that has all gone back leaves no trace in the figures" (seed: u64) {
  var rng = random.new(seed)
  var world = any_world(edit rng)
  (never_entered, report_day) = (world.output(), world.report_day)
  var payment = worlds.any_payment(edit rng, "new", world.sales, report_day)
  payment.day = min(payment.day, report_day)
  world.payments.insert(rng.below(world.payments.size + 1), payment)

  if not payment.is_note and rng.below(2) == 0 {
    world.bounce(payment, any_day(edit rng, report_day).clamp(payment.day, report_day))
  } else {
    var left = payment.cents
    for n in reverse 0..1 + rng.below(3) {
      cents = if n == 0 { left } else { rng.below(left + 1) }
      left -= cents
      world.pay_back(payment, any_day(edit rng, report_day).clamp(payment.day, report_day), cents)
    }
  }

  gone_back = world.output()
  expect gone_back.figures() == never_entered.figures()
  expect gone_back.rows == never_entered.rows
}

test "the report lists each return of the last 90 days, and no other" (seed: u64) {
  var rng = random.new(seed)
  world = any_world(edit rng)
  var expected = List<Text>()
  for days_ago in 0..=90 {
    day = world.report_day - days_ago
    for paid in world.payments.sorted_by(each => (each.customer[..], each.id[..])) {
      if not world.bounces.any(bounce => bounce.receipt == paid.id and bounce.day == day) {
        continue
      }

      dates = "{worlds.date_of(paid.day)} {worlds.date_of(day)}"
      expected.push("{paid.customer} {paid.id} {dates} {dashed(worlds.in_cents(paid.cents))}")
    }
  }

  output = world.output()
  lines = output.text[output.figures().size..].lines().map(line => line.words().list().join(" "))
  expect if expected.is_empty() { lines.is_empty() } else { lines[4..] == expected }
}

test "limits change only the order of the chase list and the last column" (seed: u64) {
  var rng = random.new(seed)
  world = World { ..any_world(edit rng), limits: worlds.any_limits(edit rng) }
  (limited, plain) = (world.output(), World { ..world, limits: [] }.output())
  expect limited.rows.map(row => (row[..12].join(","), row[12] == ""))
    == plain.rows.map(row => (row[..12].join(","), row[12] == ""))
  expect limited.text.cut_text("Chase list").0 == plain.text.cut_text("Chase list").0
  expect limited.text[limited.figures().size..] == plain.text[plain.figures().size..]
  expect limited.statements == plain.statements and limited.warnings == plain.warnings
}

test "a disputed invoice raises nobody's place by taking them over their limit" (seed: u64) {
  var rng = random.new(seed)
  var world = World { ..any_world(edit rng), limits: [] }
  var sale = any_sale(edit rng, "new", world.report_day)
  sale.day = min(sale.day, world.report_day)
  at_limit = max(world.output().balance_of(sale.customer).units, 0)
  world.limits.push(worlds.Limit { customer: sale.customer, cents: at_limit })
  never_billed = world.output()
  world.sales.push(sale)
  world.queries.push(Query { invoice: "new", opened: world.report_day, closed: none, cents: none })
  expect world.output().place_of(sale.customer) >= never_billed.place_of(sale.customer)
}

// The tests below start from what a customer meant to pay, and know nothing of how it's applied.

// The installments of a sale that divides evenly, as days and cents.
fn installments_of(sale: Sale) -> List<(Int, Int)> {
  match sale.terms {
    :thirds => List.filled_by(3, n => (sale.day + 30 * (n + 1), sale.cents / 3))
    :deposit => [(sale.day, sale.cents / 4), (sale.day + 45, sale.cents * 3 / 4)]
    else => [(sale.day + 30, sale.cents)]
  }
}

fn receipt_for(id: Str, day: Int, cents: Int, take names: List<Text>) -> Payment {
  Payment { is_note: false, id, customer: "Ann", day, cents, names, each: none }
}

test "paying all that's undisputed on the day leaves nothing to chase, whatever is listed" (
  seed: u64,
) {
  var rng = random.new(seed)
  var world = World { report_day: 180 }, due = Map<Int, List<(Text, Int)>>(), in_dispute = 0
  for n in 0..2 + rng.below(4) {
    sale = Sale {
      id: "I{n}",
      customer: "Ann",
      day: 15 * rng.below(12),
      cents: 12 * (1 + rng.below(5)),
      terms: worlds.pick(edit rng, [:thirds, :deposit, :net30]),
    }

    // Ann holds back the first part of an invoice that she disputes, whenever we hear of it.
    var held = if rng.below(2) == 0 { rng.below(sale.cents + 1) } else { 0 }
    world.sales.push(sale)
    world.queries.push(Query {
      invoice: sale.id,
      opened: rng.below(181),
      closed: none,
      cents: held,
    })

    in_dispute += held
    for (day, cents) in installments_of(sale) {
      if cents > held and day <= 180 { due.get_or_insert(day, []).push((sale.id, cents - held)) }
      held = max(held - cents, 0)
    }
  }

  // One receipt pays for most of a day's invoices, and may list others too, in any order.
  for day, parts in due {
    var names = any_names(edit rng, world.sales), total = 0
    for (id, cents) in parts {
      if rng.below(3) == 0 {
        world.payments.push(receipt_for("{id}-{day}", day, cents, [id]))
      } else {
        names.push(id)
        total += cents
      }
    }

    rng.shuffle(edit names)
    world.payments.push(receipt_for("R{day}", day, total, names))
  }

  row = world.output().row_of("Ann") else {
    expect in_dispute == 0
    return
  }

  (unapplied, disputed, to_chase) = (row[6], row[8], row[9])
  expect unapplied == "0.00" and to_chase == "0.00" and disputed == worlds.in_cents(in_dispute)
}

test "a disputed amount ranks no higher than one never billed, whatever is listed" (seed: u64) {
  var rng = random.new(seed)
  var never_billed = any_world(edit rng)
  report_day = never_billed.report_day
  var sale = Sale { ..any_sale(edit rng, "new", report_day), customer: "Ann", terms: :net30 }
  sale.day = min(sale.day, report_day)
  cents = 1 + rng.below(40)

  // No receipt is large enough to be meant as payment in full.
  others = never_billed.sales.filter(other => other.customer == "Ann" and other.day <= report_day)
  for n in 0..min(1 + rng.below(4), others.size) {
    var names = any_names(edit rng, others)
    names.insert(rng.below(names.size + 1), sale.id)
    day = any_day(edit rng, report_day)
    never_billed.payments.push(receipt_for("R{n}", day, rng.below(sale.cents + cents), names))
  }

  var disputed = copy never_billed
  never_billed.sales.push(sale)
  disputed.sales.push(Sale { ..sale, cents: sale.cents + cents })
  disputed.queries.push(Query { invoice: sale.id, opened: report_day, closed: none, cents })
  (unbilled, held) = (never_billed.output(), disputed.output())
  expect held.priority_of("Ann") <= unbilled.priority_of("Ann")
  expect held.place_of("Ann") >= unbilled.place_of("Ann")
}
