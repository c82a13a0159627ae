// Small random sets of books. Dates are days since 2026-01-01, and amounts are a few cents, so that
// records often overlap, tie and run out exactly.
import csv
import random { Rng }
import time { Date }
import ./helpers
import ./report
import ./rows { Rows }
import ./standing

pub const customers: List<Text> = ["Ann", "Bob", "Cy"]

pub type Terms =
  | now
  | net30
  | month
  | months_and_days
  | eom
  | eom_next
  | eom_next_and_days
  | net_eom
  | net_eom_month
  | thirds
  | monthly
  | deposit
  | crossing  // two installments, either of which may come first

const terms_rows = """
  now,net,,,
  net30,net,,30,
  month,net,1,,
  months_and_days,net,2,10,
  eom,eom,,10,
  eom_next,eom,1,,
  eom_next_and_days,eom,1,15,
  net_eom,net_eom,,20,
  net_eom_month,net_eom,1,2,
  thirds,net,,30,
  thirds,net,,60,
  thirds,net,,90,
  monthly,net,1,,
  monthly,net,2,,
  monthly,net,3,,
  deposit,net,,,1
  deposit,net,,45,3
  crossing,net,,15,
  crossing,eom,,,
  """

pub data InvoiceRow { id: Text, customer: Text, day: Int, cents: Int, terms: Terms }

// `each` is the amount that's given for each name, if any is.
pub data PaymentRow {
  is_note: Bool,
  id: Text,
  customer: Text,
  day: Int,
  cents: Int,
  names: List<Text>,
  each: Int?,
}

pub data DisputeRow { invoice: Text, opened: Int, closed: Int?, cents: Int? }

pub data ReturnRow { receipt: Text, customer: Text, day: Int }

// A refund from the payment called `source`.
pub data RefundRow {
  id: Text,
  customer: Text,
  day: Int,
  cents: Int,
  source: Text,
  is_from_note: Bool,
}

pub data LimitRow { customer: Text, cents: Int }

pub data World {
  report_day: Int,
  invoices: List<InvoiceRow> = [],
  payments: List<PaymentRow> = [],
  disputes: List<DisputeRow> = [],
  returns: List<ReturnRow> = [],
  refunds: List<RefundRow> = [],
  limits: List<LimitRow> = [],
}

pub fn pick<T: Copy>(edit rng: Rng, choices: [T]) -> T { choices[rng.below(choices.size)] }

// Mostly from 2023 to 2028, which has two leap years. Some books reach back across 1970, where day
// numbers change sign, or across February 2100, which has no leap day.
fn any_report_day(edit rng: Rng) -> Int {
  first = pick(edit rng, [1970, 2023, 2024, 2025, 2026, 2027, 2028, 2100])
  time.days_between(date_of(0), helpers.date("{first}-01-01")) + rng.below(366)
}

// Some records are dated after the report, and many are on it or a day away. Others are in the last
// days of a month, which the next month may not have.
pub fn any_day(edit rng: Rng, report_day: Int) -> Int {
  day = report_day - 240 + rng.below(270)
  match rng.below(8) {
    0 => report_day - 1 + rng.below(3)
    1 => day - date_of(day).day - rng.below(3)
    else => day
  }
}

pub fn any_invoice(edit rng: Rng, id: Str, report_day: Int) -> InvoiceRow {
  InvoiceRow {
    id,
    customer: pick(edit rng, customers),
    day: any_day(edit rng, report_day),
    cents: rng.below(40),
    terms: pick(edit rng, Terms.all),
  }
}

// Most names are the customer's own invoices. The rest may be another's, or nobody's.
pub fn any_payment(edit rng: Rng, id: Str, invoices: [InvoiceRow], report_day: Int) -> PaymentRow {
  customer = pick(edit rng, customers)
  own = invoices.filter(invoice => invoice.customer == customer)
  var names = List<Text>()
  for _ in 0..max(rng.below(6) - 2, 0) {
    names.push(
      if own.is_empty() or rng.below(8) == 0 { "I{rng.below(30)}" } else { pick(edit rng, own).id }
    )
  }

  cents = rng.below(40)
  each: Int? = if rng.below(3) == 0 { cents / max(names.size, 1) } else { none }
  PaymentRow {
    is_note: rng.below(4) == 0,
    id,
    customer,
    day: any_day(edit rng, report_day),
    cents,
    names,
    each,
  }
}

pub fn any_dispute(edit rng: Rng, invoices: [InvoiceRow], report_day: Int) -> DisputeRow {
  opened = any_day(edit rng, report_day)
  DisputeRow {
    invoice: "I{rng.below(invoices.size + 1)}",
    opened,
    closed: if rng.below(2) == 0 { opened + rng.below(60) } else { none },
    cents: if rng.below(2) == 0 { rng.below(30) } else { none },
  }
}

pub fn any_world(edit rng: Rng) -> World {
  report_day = any_report_day(edit rng)
  var world = World { report_day }
  for n in 0..rng.below(30) {
    world.invoices.push(any_invoice(edit rng, "I{n}", report_day))
  }

  for n in 0..rng.below(25) {
    world.payments.push(any_payment(edit rng, "P{n}", world.invoices, report_day))
  }

  for _ in 0..rng.below(6) {
    world.disputes.push(any_dispute(edit rng, world.invoices, report_day))
  }

  if rng.below(2) == 0 { world.crowd_lists(edit rng) }
  if rng.below(3) > 0 { world.send_money_back(edit rng) }
  if rng.below(3) > 0 { world.limits = any_limits(edit rng) }
  world
}

// A few of one customer's invoices, with many payments that list them and some disputes. Their days
// are mostly 15 apart, so that they often tie.
fn World.crowd_lists(edit self, edit rng: Rng) {
  (customer, first, count) = (pick(edit rng, customers), @invoices.size, 2 + rng.below(3))
  for n in first..first + count {
    day = @report_day - 15 * rng.below(14)
    terms: Terms = pick(edit rng, [:thirds, :thirds, :deposit, :net30])
    @invoices.push(InvoiceRow { id: "I{n}", customer, day, cents: rng.below(60), terms })
    if rng.below(2) == 0 {
      @disputes.push(DisputeRow { ..any_dispute(edit rng, [], @report_day), invoice: "I{n}" })
    }
  }

  for n in 0..1 + rng.below(7) {
    size = 1 + rng.below(3)
    names = List.filled_by(size, _ => "I{first + rng.below(count)}")
    cents = rng.below(if rng.below(6) == 0 { 120 } else { 25 })
    day = @report_day - 15 * rng.below(8)
    is_note = rng.below(6) == 0
    @payments.push(PaymentRow { is_note, id: "L{n}", customer, day, cents, names, each: none })
  }
}

// Many are 0, and Zed never has any records.
pub fn any_limits(edit rng: Rng) -> List<LimitRow> {
  var limits = List<LimitRow>()
  for customer in customers + ["Zed"] {
    if rng.below(4) > 0 {
      limits.push(LimitRow { customer, cents: max(rng.below(120) - 20, 0) })
    }
  }

  limits
}

// Some receipts are returned, some payments are refunded in part or in full, and some are both.
fn World.send_money_back(edit self, edit rng: Rng) {
  for payment in copy @payments {
    if not payment.is_note and rng.below(4) == 0 {
      @add_return(payment, max(any_day(edit rng, @report_day), payment.day))
    }

    var left = payment.cents
    while rng.below(3) == 0 {
      cents = if rng.below(4) == 0 { left } else { rng.below(left + 1) }
      left -= cents
      @add_refund(payment, max(any_day(edit rng, @report_day), payment.day), cents)
    }
  }

  // Payments, a real invoice and a dispute may all use a refund's number, whether it's owed or not.
  for edit payment in @payments {
    if rng.below(4) > 0 { continue }
    payment.names.insert(rng.below(payment.names.size + 1), "refund F{rng.below(3)}")
    if payment.each is not none { payment.each = payment.cents / payment.names.size }
  }

  if rng.below(2) == 0 {
    @invoices.push(any_invoice(edit rng, "refund F0", @report_day))
  }

  @disputes.push(DisputeRow {
    ..any_dispute(edit rng, [], @report_day),
    invoice: "refund F{rng.below(2)}",
  })
}

pub fn World.add_return(edit self, receipt: PaymentRow, day: Int) {
  @returns.push(ReturnRow { receipt: receipt.id, customer: receipt.customer, day })
}

// Each customer's refunds are numbered from F0.
pub fn World.add_refund(edit self, payment: PaymentRow, day: Int, cents: Int) {
  id = "F{@refunds.count(other => other.customer == payment.customer)}"
  @refunds.push(RefundRow {
    id,
    customer: payment.customer,
    day,
    cents,
    source: payment.id,
    is_from_note: payment.is_note,
  })
}

pub fn date_of(day: Int) -> Date {
  helpers.date("2026-01-01").plus_days(day) else panic("a world's days are in the calendar")
}

pub fn in_cents(cents: Int) -> Text {
  "{if cents < 0 { "-" } else { "" }}{cents.abs() / 100}.{(cents.abs() % 100).zero_pad(2)}"
}

fn InvoiceRow.row(self) -> Text {
  "{@id},{@customer},{date_of(@day)},{in_cents(@cents)},{@terms.name}"
}

fn PaymentRow.row(self) -> Text {
  names = @names.map(name => if @each is some(cents) { "{name}={in_cents(cents)}" } else { name })
  "{@id},{@customer},{date_of(@day)},{in_cents(@cents)},{names.join(";")}"
}

fn DisputeRow.row(self) -> Text {
  closed = @closed.map(day => "{date_of(day)}") else ""
  "{@invoice},{date_of(@opened)},{closed},{@cents.map(cents => in_cents(cents)) else ""}"
}

fn ReturnRow.row(self) -> Text { "{@receipt},{@customer},{date_of(@day)}" }

fn RefundRow.row(self) -> Text {
  source = if @is_from_note { ",{@source}" } else { "{@source}," }
  "{@id},{@customer},{date_of(@day)},{in_cents(@cents)},{source}"
}

fn LimitRow.row(self) -> Text { "{@customer},{in_cents(@cents)}" }

// What the program makes of a world. `rows` are those of the CSV report, without the headings.
pub data Output { text: Text, rows: List<List<Text>>, statements: List<Text>, warnings: List<Text> }

pub fn World.output(self) -> Output {
  receipts = @payments.filter(payment => not payment.is_note).map(payment => payment.row())
  notes = @payments.filter(payment => payment.is_note).map(payment => payment.row())
  files = Rows {
    terms: [terms_rows],
    invoices: @invoices.map(invoice => invoice.row()),
    receipts,
    credit_notes: notes,
    disputes: @disputes.map(dispute => dispute.row()),
    returns: @returns.map(returned => returned.row()),
    refunds: @refunds.map(refund => refund.row()),
    limits: @limits.map(limit => limit.row()),
  }.books()

  ledger = files.ledger_on(date_of(@report_day).day_number())
  limits = files.credit_limits()
  standings = standing.open_accounts(ledger)
  (returns, refunds) = (ledger.returns, ledger.refunds)
  rows = csv.rows(report.as_csv(standings, limits), ',')
  Output {
    text: report.as_text(standings, limits, returns, ledger.day),
    rows: rows[1..],
    statements: standings.map(each => report.statement(each, returns, refunds)),
    warnings: ledger.warnings,
  }
}
