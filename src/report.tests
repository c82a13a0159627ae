// The program's promises, tried on random books from the input files to the printed report.
import random
import ./worlds {
  DisputeRow, InvoiceRow, Output, PaymentRow, World, any_day, any_dispute, any_invoice, any_world,
}

fn Output.row_of(self, customer: Str) -> List<Text>? {
  @rows.first_where(row => row[0] == customer)
}

// The aged table and the chase list.
fn Output.figures(self) -> Str { @text.cut_text("\nReturned in the last 90 days\n").0 }

fn amount_in(cell: Str) -> Money { Money.read(cell) else panic("the column holds money") }

fn Output.balance_of(self, customer: Str) -> Money {
  if @row_of(customer) is some(row) { amount_in(row[7]) } else { 0 }
}

// A customer who isn't on the list is below everyone who is.
fn Output.place_of(self, customer: Str) -> Int {
  if @row_of(customer) is some(row) and row[12].to_int() is some(place) { place } else { 99 }
}

fn Output.priority_of(self, customer: Str) -> Money {
  if @row_of(customer) is some(row) { amount_in(row[11]) } else { 0 }
}

test "the printed bands, less unapplied credit, equal the balance" (seed: u64) {
  var rng = random.new(seed)
  world = any_world(edit rng)
  output = world.output()
  for row in output.rows {
    expect row[1..6].sum(cell => amount_in(cell)) - amount_in(row[6]) == amount_in(row[7])
  }

  for customer in worlds.customers {
    invoices = world.invoices.filter(
      invoice => invoice.customer == customer and invoice.day <= world.report_day
    )
    payments =
      world.payments.filter(paid => paid.customer == customer and paid.day <= world.report_day)
    returned = payments.filter(paid => {
      world.returns.any(back => back.receipt == paid.id and back.day <= world.report_day)
    })

    refunds =
      world.refunds.filter(back => back.customer == customer and back.day <= world.report_day)
    expect output.balance_of(customer).units
      == invoices.sum(invoice => invoice.cents)
        - payments.sum(paid => paid.cents)
        + returned.sum(paid => paid.cents)
        + refunds.sum(back => back.cents)
  }
}

fn dashed(cell: Str) -> Text {
  if cell == "0.00" { "-" } else { cell }
}

test "the tables have the CSV report's figures, in the same columns" (seed: u64) {
  var rng = random.new(seed)
  output = any_world(edit rng).output()
  lines = output.figures().lines().map(line => line.words().list().join(" "))
  aged = output.rows.map(row => row[..9].map(dashed).join(" "))
  expect lines[3..3 + aged.size] == aged

  totals = List.filled_by(8, at => output.rows.sum(row => amount_in(row[at + 1])))
  expect lines[3 + aged.size] == "Total {totals.map(total => dashed("{total}")).join(" ")}"

  chased = output.rows.filter(row => row[12] != "").sorted_by(row => row[12][..]).map(row => {
    slippage = match row[10] {
      "0" => "-"
      "1" => "1 day"
      else => "{row[10]} days"
    }

    over_limit = if row.get(13) is some(cell) { " {dashed(cell)}" } else { "" }
    "{row[12]} {row[0]} {row[9]} {slippage} {row[11]}{over_limit}"
  })

  expect lines[8 + aged.size..] == chased
}

test figure {
  0           => "-"
  0.05        => "0.05"
  -0.50       => "-0.50"
  999.99      => "999.99"
  -1234567.80 => "-1,234,567.80"
}

test "deleting everything after the report date changes nothing" (seed: u64) {
  var rng = random.new(seed)
  world = any_world(edit rng)
  known = World {
    ..world,
    invoices: world.invoices.filter(invoice => invoice.day <= world.report_day),
    payments: world.payments.filter(payment => payment.day <= world.report_day),
    disputes: world.disputes
      .filter(dispute => dispute.opened <= world.report_day)
      .map(dispute => DisputeRow {
        ..dispute,
        closed: if dispute.closed is some(day) and day <= world.report_day { day } else { none },
      }),
    returns: world.returns.filter(back => back.day <= world.report_day),
    refunds: world.refunds.filter(refund => refund.day <= world.report_day),
  }

  expect known.output() == world.output()
}

test "another dispute changes no balance, and moves nobody's own place up" (seed: u64) {
  var rng = random.new(seed)
  var world = any_world(edit rng)
  before = world.output()
  dispute = any_dispute(edit rng, world.invoices, world.report_day)
  world.disputes.push(dispute)
  after = world.output()
  for customer in worlds.customers {
    expect after.balance_of(customer) == before.balance_of(customer)
    expect after.priority_of(customer) <= before.priority_of(customer)
  }

  if world.invoices.first_where(invoice => invoice.id == dispute.invoice) is some(invoice) {
    expect after.place_of(invoice.customer) >= before.place_of(invoice.customer)
  }
}

test "an invoice that's wholly disputed ranks no higher than one never sent" (seed: u64) {
  var rng = random.new(seed)
  var world = any_world(edit rng)
  before = world.output()
  invoice = any_invoice(edit rng, "new", world.report_day)
  world.invoices.push(invoice)
  world.disputes.push(DisputeRow {
    invoice: "new",
    opened: world.report_day,
    closed: none,
    cents: none,
  })

  after = world.output()
  expect after.priority_of(invoice.customer) <= before.priority_of(invoice.customer)
  expect after.place_of(invoice.customer) >= before.place_of(invoice.customer)
  added = if invoice.day <= world.report_day { invoice.cents } else { 0 }
  expect after.balance_of(invoice.customer)
    == before.balance_of(invoice.customer) + Money.units(added)
}

// A credit note that names just this invoice, on any day up to the report.
fn note_for(
  edit rng: random.Rng,
  id: Str,
  invoice: InvoiceRow,
  cents: Int,
  report_day: Int,
) -> PaymentRow {
  day = min(any_day(edit rng, report_day), report_day)
  PaymentRow {
    is_note: true,
    id,
    customer: invoice.customer,
    day,
    cents,
    names: [invoice.id],
    each: none,
  }
}

test "an invoice that credit notes cancel is as if it had never been sent" (seed: u64) {
  var rng = random.new(seed)
  var never_sent = any_world(edit rng), cancelled = copy never_sent
  report_day = never_sent.report_day
  var invoice = any_invoice(edit rng, "new", report_day)
  invoice.day = min(invoice.day, report_day)
  cancelled.invoices.push(invoice)
  for _ in 0..rng.below(3) {
    cancelled.disputes.push(DisputeRow {
      ..any_dispute(edit rng, [], report_day),
      invoice: invoice.id,
    })
  }

  others = never_sent.invoices.filter(other => other.customer == invoice.customer)
  var left = invoice.cents
  for n in reverse 0..1 + rng.below(3) {
    cents = if n == 0 { left } else { rng.below(left + 1) }
    left -= cents
    note = note_for(edit rng, "N{n}", invoice, cents, report_day)

    // Some notes give as much again to another invoice, which gets it in both sets of books.
    if rng.below(3) == 0 and rng.choice(others) is some(other) {
      never_sent.payments.push(PaymentRow { ..note, names: [other.id] })
      cancelled.payments.push(PaymentRow {
        ..note,
        cents: cents * 2,
        names: [invoice.id, other.id],
        each: cents,
      })
    } else {
      cancelled.payments.push(note)
    }
  }

  (expected, actual) = (never_sent.output(), cancelled.output())
  expect actual.text == expected.text
  expect actual.rows == expected.rows
}

test "a cancelled invoice is as if never sent, whatever else its notes list" (seed: u64) {
  var rng = random.new(seed)
  var never_sent = any_world(edit rng)
  report_day = never_sent.report_day
  var invoice = any_invoice(edit rng, "new", report_day)
  invoice.day = min(invoice.day, report_day)
  others = never_sent.invoices.filter(other => other.customer == invoice.customer)

  // Receipts often compete with the notes for the other invoices.
  for n in 0..rng.below(4) {
    cents = rng.below(60)
    receipt = note_for(edit rng, "R{n}", invoice, cents, report_day)
    never_sent.payments.push(PaymentRow {
      ..receipt,
      is_note: false,
      names: any_names(edit rng, others),
    })
  }

  var cancelled = copy never_sent, left = invoice.cents
  cancelled.invoices.push(invoice)
  for _ in 0..rng.below(3) {
    cancelled.disputes.push(DisputeRow {
      ..any_dispute(edit rng, [], report_day),
      invoice: invoice.id,
    })
  }

  count = 1 + rng.below(3)
  days = List.filled_by(count, _ => min(any_day(edit rng, report_day), report_day)).sorted()
  for n, day in days {
    // A list is paid in order. So a note has to clear any invoice that it lists before this one,
    // and only the last note has money for those that come after.
    (given, spare) = if n == count - 1 { (left, rng.below(40)) } else { (rng.below(left + 1), 0) }
    left -= given
    ahead =
      List.filled_by(rng.below(3), at => InvoiceRow { ..invoice, id: "ahead{n}-{at}", cents: 5 })
    never_sent.invoices.extend(ahead)
    cancelled.invoices.extend(ahead)

    (before, after) = (ahead.map(other => other.id), any_names(edit rng, others))
    note = PaymentRow {
      ..note_for(edit rng, "N{n}", invoice, ahead.sum(other => other.cents) + spare, report_day),
      day,
      names: before + after,
    }

    never_sent.payments.push(note)
    cancelled.payments.push(PaymentRow {
      ..note,
      cents: note.cents + given,
      names: before + [invoice.id] + after,
    })
  }

  (expected, actual) = (never_sent.output(), cancelled.output())
  expect actual.text == expected.text
  expect actual.rows == expected.rows
}

// One to three of these invoices, or an unknown invoice if there are none.
fn any_names(edit rng: random.Rng, invoices: [InvoiceRow]) -> List<Text> {
  count = 1 + rng.below(3)
  List.filled_by(count, _ => rng.choice(invoices)?.id else "unknown")
}

test "a wholly disputed invoice that's partly credited ranks no higher either" (seed: u64) {
  var rng = random.new(seed)
  var world = any_world(edit rng)
  before = world.output()
  var invoice = any_invoice(edit rng, "new", world.report_day)
  invoice.day = min(invoice.day, world.report_day)
  world.invoices.push(invoice)
  world.disputes.push(DisputeRow {
    invoice: "new",
    opened: world.report_day,
    closed: none,
    cents: none,
  })

  cents = rng.below(invoice.cents + 1)
  world.payments.push(note_for(edit rng, "N", invoice, cents, world.report_day))
  after = world.output()
  expect after.priority_of(invoice.customer) <= before.priority_of(invoice.customer)
  expect after.place_of(invoice.customer) >= before.place_of(invoice.customer)
}

test "a disputed part of an invoice ranks no higher than if we had credited it" (seed: u64) {
  var rng = random.new(seed)
  var credited = any_world(edit rng)
  report_day = credited.report_day

  // Its installments often fall due on both sides of the day that a period starts.
  invoice = InvoiceRow {
    ..any_invoice(edit rng, "new", report_day),
    day: report_day - 30 - rng.below(240),
    cents: rng.below(120),
    terms: worlds.pick(edit rng, [:thirds, :monthly, :deposit, :net30]),
  }

  credited.invoices.push(invoice)
  var unpaid = invoice.cents
  for n in 0..rng.below(4) {
    cents = rng.below(unpaid / 2 + 1)
    unpaid -= cents
    payment = note_for(edit rng, "N{n}", invoice, cents, report_day - 1)
    credited.payments.push(PaymentRow { ..payment, is_note: rng.below(4) == 0 })
  }

  // Random payers are usually so slow that they have no room to slip, so some get a good record.
  if rng.below(2) == 0 {
    prompt = InvoiceRow {
      ..invoice,
      id: "prompt",
      day: report_day - 180,
      cents: 10_000,
      terms: :now,
    }

    payment = note_for(edit rng, "prompt", prompt, prompt.cents, report_day)
    credited.invoices.push(prompt)
    credited.payments.push(PaymentRow { ..payment, is_note: false, day: prompt.day })
  }

  if rng.below(4) == 0 {
    credited.disputes.push(DisputeRow {
      ..any_dispute(edit rng, [], report_day),
      invoice: invoice.id,
    })
  }

  var disputed = copy credited
  cents = rng.below(unpaid + 1)
  opened = min(any_day(edit rng, report_day), report_day)
  disputed.disputes.push(DisputeRow { invoice: invoice.id, opened, closed: none, cents })
  credited.payments.push(PaymentRow {
    ..note_for(edit rng, "N", invoice, cents, report_day),
    day: report_day,
  })

  (unbilled, held) = (credited.output(), disputed.output())
  expect held.priority_of(invoice.customer) <= unbilled.priority_of(invoice.customer)
  expect held.place_of(invoice.customer) >= unbilled.place_of(invoice.customer)
  expect held.balance_of(invoice.customer)
    == unbilled.balance_of(invoice.customer) + Money.units(cents)
}

test "the order of the rows doesn't matter" (seed: u64) {
  var rng = random.new(seed)
  var world = any_world(edit rng)
  before = world.output()
  rng.shuffle(edit world.invoices)
  rng.shuffle(edit world.payments)
  rng.shuffle(edit world.disputes)
  rng.shuffle(edit world.returns)
  rng.shuffle(edit world.refunds)
  rng.shuffle(edit world.limits)
  expect world.output().text == before.text
}

test "money that has all gone back leaves no trace in the figures" (seed: u64) {
  var rng = random.new(seed)
  var world = any_world(edit rng)
  (never_entered, report_day) = (world.output(), world.report_day)
  var payment = worlds.any_payment(edit rng, "new", world.invoices, report_day)
  payment.day = min(payment.day, report_day)
  world.payments.insert(rng.below(world.payments.size + 1), payment)

  if not payment.is_note and rng.below(2) == 0 {
    world.add_return(payment, any_day(edit rng, report_day).clamp(payment.day, report_day))
  } else {
    var left = payment.cents
    for n in reverse 0..1 + rng.below(3) {
      cents = if n == 0 { left } else { rng.below(left + 1) }
      left -= cents
      world.add_refund(payment, any_day(edit rng, report_day).clamp(payment.day, report_day), cents)
    }
  }

  gone_back = world.output()
  expect gone_back.figures() == never_entered.figures()
  expect gone_back.rows == never_entered.rows
}

test "the report lists each return of the last 90 days, and no other" (seed: u64) {
  var rng = random.new(seed)
  world = any_world(edit rng)
  var expected = List<Text>()
  for days_ago in 0..=90 {
    day = world.report_day - days_ago
    for paid in world.payments.sorted_by(each => (each.customer[..], each.id[..])) {
      if not world.returns.any(back => back.receipt == paid.id and back.day == day) { continue }

      dates = "{worlds.date_of(paid.day)} {worlds.date_of(day)}"
      expected.push("{paid.customer} {paid.id} {dates} {dashed(worlds.in_cents(paid.cents))}")
    }
  }

  output = world.output()
  lines = output.text[output.figures().size..].lines().map(line => line.words().list().join(" "))
  expect if expected.is_empty() { lines.is_empty() } else { lines[4..] == expected }
}

test "limits change only the order of the chase list and the last column" (seed: u64) {
  var rng = random.new(seed)
  world = World { ..any_world(edit rng), limits: worlds.any_limits(edit rng) }
  (limited, plain) = (world.output(), World { ..world, limits: [] }.output())
  expect limited.rows.map(row => (row[..12].join(","), row[12] == ""))
    == plain.rows.map(row => (row[..12].join(","), row[12] == ""))
  expect limited.text.cut_text("Chase list").0 == plain.text.cut_text("Chase list").0
  expect limited.text[limited.figures().size..] == plain.text[plain.figures().size..]
  expect limited.statements == plain.statements and limited.warnings == plain.warnings
}

test "a disputed invoice raises nobody's place by taking them over their limit" (seed: u64) {
  var rng = random.new(seed)
  var world = World { ..any_world(edit rng), limits: [] }
  var invoice = any_invoice(edit rng, "new", world.report_day)
  invoice.day = min(invoice.day, world.report_day)
  at_limit = max(world.output().balance_of(invoice.customer).units, 0)
  world.limits.push(worlds.LimitRow { customer: invoice.customer, cents: at_limit })
  never_billed = world.output()
  world.invoices.push(invoice)
  world.disputes.push(DisputeRow {
    invoice: "new",
    opened: world.report_day,
    closed: none,
    cents: none,
  })

  expect world.output().place_of(invoice.customer) >= never_billed.place_of(invoice.customer)
}

// The tests below start from what a customer meant to pay, and know nothing of how it's applied.

// The installments of an invoice that divides evenly, as days and cents.
fn installments_of(invoice: InvoiceRow) -> List<(Int, Int)> {
  match invoice.terms {
    :thirds => List.filled_by(3, n => (invoice.day + 30 * (n + 1), invoice.cents / 3))
    :deposit => [(invoice.day, invoice.cents / 4), (invoice.day + 45, invoice.cents * 3 / 4)]
    else => [(invoice.day + 30, invoice.cents)]
  }
}

fn receipt_for(id: Str, day: Int, cents: Int, take names: List<Text>) -> PaymentRow {
  PaymentRow { is_note: false, id, customer: "Ann", day, cents, names, each: none }
}

test "paying all that's undisputed on the day leaves nothing to chase, whatever is listed" (
  seed: u64,
) {
  var rng = random.new(seed)
  var world = World { report_day: 180 }, due = Map<Int, List<(Text, Int)>>(), in_dispute = 0
  for n in 0..2 + rng.below(4) {
    invoice = InvoiceRow {
      id: "I{n}",
      customer: "Ann",
      day: 15 * rng.below(12),
      cents: 12 * (1 + rng.below(5)),
      terms: worlds.pick(edit rng, [:thirds, :deposit, :net30]),
    }

    // Ann holds back the first part of an invoice that she disputes, whenever we hear of it.
    var held = if rng.below(2) == 0 { rng.below(invoice.cents + 1) } else { 0 }
    world.invoices.push(invoice)
    world.disputes.push(DisputeRow {
      invoice: invoice.id,
      opened: rng.below(181),
      closed: none,
      cents: held,
    })

    in_dispute += held
    for (day, cents) in installments_of(invoice) {
      if cents > held and day <= 180 { due.get_or_insert(day, []).push((invoice.id, cents - held)) }
      held = max(held - cents, 0)
    }
  }

  // One receipt pays for most of a day's invoices, and may list others too, in any order.
  for day, parts in due {
    var names = any_names(edit rng, world.invoices), total = 0
    for (id, cents) in parts {
      if rng.below(3) == 0 {
        world.payments.push(receipt_for("{id}-{day}", day, cents, [id]))
      } else {
        names.push(id)
        total += cents
      }
    }

    rng.shuffle(edit names)
    world.payments.push(receipt_for("R{day}", day, total, names))
  }

  row = world.output().row_of("Ann") else {
    expect in_dispute == 0
    return
  }

  (unapplied, disputed, to_chase) = (row[6], row[8], row[9])
  expect unapplied == "0.00" and to_chase == "0.00" and disputed == worlds.in_cents(in_dispute)
}

test "a disputed amount ranks no higher than one never billed, whatever is listed" (seed: u64) {
  var rng = random.new(seed)
  var never_billed = any_world(edit rng)
  report_day = never_billed.report_day
  var invoice = InvoiceRow {
    ..any_invoice(edit rng, "new", report_day),
    customer: "Ann",
    terms: :net30,
  }

  invoice.day = min(invoice.day, report_day)
  cents = 1 + rng.below(40)

  // No receipt is large enough to be meant as payment in full.
  others =
    never_billed.invoices.filter(other => other.customer == "Ann" and other.day <= report_day)
  for n in 0..min(1 + rng.below(4), others.size) {
    var names = any_names(edit rng, others)
    names.insert(rng.below(names.size + 1), invoice.id)
    day = any_day(edit rng, report_day)
    never_billed.payments.push(receipt_for("R{n}", day, rng.below(invoice.cents + cents), names))
  }

  var disputed = copy never_billed
  never_billed.invoices.push(invoice)
  disputed.invoices.push(InvoiceRow { ..invoice, cents: invoice.cents + cents })
  disputed.disputes.push(DisputeRow {
    invoice: invoice.id,
    opened: report_day,
    closed: none,
    cents,
  })

  (unbilled, held) = (never_billed.output(), disputed.output())
  expect held.priority_of("Ann") <= unbilled.priority_of("Ann")
  expect held.place_of("Ann") >= unbilled.place_of("Ann")
}
