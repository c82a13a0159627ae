// Lays out the report.
import csv
import time { Date }
import unicode { Align }
import ./aging { Aging, Band }
import ./cash_book { Return }
import ./chase { Entry }
import ./entries { Refund }
import ./limits { Limits, exact_excess, excess }
import ./money { Money }
import ./standing { Standing }
import ./terms { Day }

part proofs/report

const recent_return_days = 90

// A column of money in the aged table.
type Column = band(Band) | unapplied | balance | disputed

fn columns() -> List<Column> {
  claim result == [
    :band(:current),
    :band(:up_to_30),
    :band(:up_to_60),
    :band(:up_to_90),
    :band(:over_90),
    :unapplied,
    :balance,
    :disputed,
  ]

  Band.all.map(band => Column.band(band)) + [:unapplied, :balance, :disputed]
}

fn Column.title(self) -> Text {
  match self {
    :band(band) => band.title
    :unapplied => "Unapplied"
    :balance => "Balance"
    :disputed => "Disputed"
  }
}

fn Column.value(self, standing: Standing) -> Money {
  claim result == figure_under(@number(), standing)

  match self {
    :band(band) => standing.aging.in_band(band)
    :unapplied => standing.aging.unapplied()
    :balance => standing.balance
    :disputed => standing.aging.disputed()
  }
}

fn Column.total(self, standings: [Standing]) -> Money {
  claim result == standings.sum(standing => figure_under(@number(), standing))

  standings.sum(standing => @value(standing))
}

pub fn as_text(standings: [Standing], limits: Limits, returns: [Return], day: Day) -> Text {
  "{title(day)}{aged_table(standings)}\nChase list\n\n{chase_table(standings, limits)}" + section(
    "Returned in the last {recent_return_days} days",
    recent_return_rows(returns, day),
    text_columns: 4,
  )
}

fn recent_return_rows(returns: [Return], day: Day) -> List<List<Text>> {
  var rows: List<List<Text>> = [["Customer", "Receipt", "Received", "Returned", "Amount"]]
  for returned in latest_first(returns.filter(each => day - each.date <= recent_return_days)) {
    rows.push([returned.customer] + return_row(returned))
  }

  rows
}

fn latest_first(returns: [Return]) -> List<Return> {
  returns.sorted_by(each => (-each.date, each.customer[..], each.receipt[..]))
}

fn return_row(returned: Return) -> List<Text> {
  [returned.receipt, date(returned.received), date(returned.date), figure(returned.amount)]
}

fn chase_table(standings: [Standing], limits: Limits) -> Text {
  entries = chase.chase_list(standings, limits)
  if entries.is_empty() { return "Nobody needs chasing.\n" }
  lay_out(chase_rows(entries, limits), text_columns: 2)
}

fn chase_rows(entries: [Entry], limits: Limits) -> List<List<Text>> {
  claim result.size == entries.size + 1
  claim result[0] == ["#", "Customer", "To chase", "Slippage", "Priority"] + limit_heading(limits)
  claim every at, entry in entries { is_chase_row(result[at + 1], entry, at + 1, limits) }

  headings: List<Text> = ["#", "Customer", "To chase", "Slippage", "Priority"]
  var rows: List<List<Text>> = [with_limit_cell(headings, "Over limit", limits)]
  for at, entry in entries { rows.push(chase_row(entry, at + 1, limits)) }
  rows
}

fn chase_row(entry: Entry, place: Int, limits: Limits) -> List<Text> {
  claim is_chase_row(result, entry, place, limits)

  row: List<Text> = [
    "{place}",
    entry.customer,
    figure(entry.to_chase),
    days(entry.slippage),
    figure(entry.priority),
  ]
  with_limit_cell(row, figure(entry.over_limit), limits)
}

// Books that have no limits have no "Over limit" column.
fn with_limit_cell(take row: List<Text>, take cell: Text, limits: Limits) -> List<Text> {
  if not limits.is_empty() { row.push(cell) }
  row
}

fn aged_table(standings: [Standing]) -> Text { lay_out(aged_rows(standings), text_columns: 1) }

fn aged_rows(standings: [Standing]) -> List<List<Text>> {
  claim result.size == standings.size + 2 and result[0] == aged_headings()
  claim every at, standing in standings { is_aged_row(result[at + 1], standing) }
  claim is_total_row(result[standings.size + 1], standings)

  var rows: List<List<Text>> = [heading_row()]
  rows.append(standings.map(customer_row))
  rows.push(total_row(standings))
  rows
}

fn total_row(standings: [Standing]) -> List<Text> {
  claim is_total_row(result, standings)

  labeled("Total", column => figure(column.total(standings)))
}

// The aged table and the chase list in one sheet, with a row for each customer.
pub fn as_csv(standings: [Standing], limits: Limits) -> Text {
  claim csv.is_written_table(result, csv_rows(standings, limits), ',', true)

  rows = csv_rows(standings, limits)
  var out = csv.Writer.for_people(',', line_ending: :lf)
  for at, row in rows {
    spec before = out.pending_text()
    out.write_row(row)
    proof csv.written_table_grows(out.pending_text(), before, rows, at, out)
  }

  out.take_text()
}

fn csv_rows(standings: [Standing], limits: Limits) -> List<List<Text>> {
  claim result.size == standings.size + 1
  claim result[0]
    == aged_headings() + ["To chase", "Slippage", "Priority", "Place"] + limit_heading(limits)
  claim every at, standing in standings {
    is_csv_row(result[at + 1], standing, chase.chase_list(standings, limits), limits)
  }

  claim every row in result { row.size == 13 + limit_heading(limits).size }

  entries = chase.chase_list(standings, limits)
  places = places_on(entries)
  headings = heading_row() + ["To chase", "Slippage", "Priority", "Place"]
  var rows: List<List<Text>> = [with_limit_cell(headings, "Over limit", limits)]
  for at, standing in standings {
    invariant rows.size == at + 1
    invariant every done in 0..at { is_csv_row(rows[done + 1], standings[done], entries, limits) }

    row = csv_row(standing, places.get(standing.customer), limits)
    rows.push(row)
  }

  rows
}

fn places_on(entries: [Entry]) -> Map<Text, Int> {
  claim every entry in entries { result.has(entry.customer) }
  claim every customer, place in result {
    1 <= place <= entries.size and entries[place - 1].customer == customer
  }

  var places = Map<Text, Int>()
  for at, entry in entries { places[entry.customer] = at + 1 }
  places
}

fn csv_row(standing: Standing, place: Int?, limits: Limits) -> List<Text> {
  claim has_csv_figures(result, standing, limits)
  claim result[12] == if place is some(number) { signed_decimal(number) } else { "" }

  row = labeled(standing.customer, column => "{column.value(standing)}") + [
    "{standing.to_chase}",
    "{standing.slippage}",
    "{chase.priority(standing)}",
    if place is some(number) { "{number}" } else { "" },
  ]

  with_limit_cell(row, "{excess(standing, limits)}", limits)
}

// One customer's line of the aged table, and the items behind it. `returns` and `refunds` may be
// anyone's.
pub fn statement(standing: Standing, returns: [Return], refunds: [Refund]) -> Text {
  aging = standing.aging
  var text = title(aging.day)
  text += lay_out([heading_row(), customer_row(standing)], text_columns: 1)
  text += section("Unpaid installments", debt_rows(aging), text_columns: 3)
  text += section("Unapplied credit", credit_rows(aging), text_columns: 1)
  text += section("Returned receipts", return_rows(returns, standing.customer), text_columns: 3)
  text += section("Refunds", refund_rows(refunds, standing.customer), text_columns: 3)
  text + "\nTo chase: {standing.to_chase.text().with_commas()}\n"
}

fn debt_rows(aging: Aging) -> List<List<Text>> {
  var rows: List<List<Text>> = [["Invoice", "Date", "Due", "Overdue", "Amount", "Owed", "Disputed"]]
  for debt in aging.debts {
    if debt.owed() == 0 { continue }
    rows.push([
      debt.invoice,
      date(debt.issued),
      date(debt.due),
      days(max(aging.day - debt.due, 0)),
      figure(debt.amount),
      figure(debt.owed()),
      figure(debt.disputed),
    ])
  }

  rows
}

fn credit_rows(aging: Aging) -> List<List<Text>> {
  var rows: List<List<Text>> = [["From", "Amount"]]
  for left in aging.remitted.leftovers {
    rows.push(["{left.kind.title} {left.id}", figure(left.amount)])
  }

  if aging.on_account > 0 {
    rows.push(["money that names no invoice", figure(aging.on_account)])
  }

  rows
}

fn return_rows(returns: [Return], customer: Str) -> List<List<Text>> {
  var rows: List<List<Text>> = [["Receipt", "Received", "Returned", "Amount"]]
  rows + latest_first(returns.filter(each => each.customer == customer)).map(return_row)
}

fn refund_rows(refunds: [Refund], customer: Str) -> List<List<Text>> {
  var rows: List<List<Text>> = [["Refund", "Date", "From", "Amount"]]
  own = refunds.filter(refund => refund.source.customer == customer)
  for refund in own.sorted_by(each => (-each.date, each.id[..])) {
    source = "{refund.source.kind.title} {refund.source.id}"
    rows.push([refund.id, date(refund.date), source, figure(refund.amount)])
  }

  rows
}

// A table that has only its headings is left out.
fn section(heading: Str, rows: [List<Text>], text_columns: Int) -> Text {
  if rows.size == 1 { "" } else { "\n{heading}\n\n{lay_out(rows, text_columns)}" }
}

fn title(day: Day) -> Text { "Aged debts at {date(day)}, by days overdue\n\n" }

fn heading_row() -> List<Text> {
  claim result == aged_headings()

  labeled("Customer", column => column.title())
}

fn customer_row(standing: Standing) -> List<Text> {
  claim is_aged_row(result, standing)

  labeled(standing.customer, column => figure(column.value(standing)))
}

fn labeled(label: Str, cell: fn(Column) -> Text) -> List<Text> {
  var row: List<Text> = [label]
  row + columns().map(cell)
}

// Zeros are dashes, so that the debts stand out.
fn figure(amount: Money) -> Text {
  claim shows(result, amount)

  if amount == 0 { return "-" }
  cents = amount.units.abs()
  "{if amount < 0 { "-" } else { "" }}{(cents / 100).with_commas()}.{(cents % 100).zero_pad(2)}"
}

fn date(day: Day) -> Text { "{Date.from_day_number(day)}" }

fn days(count: Int) -> Text {
  claim shows_days(result, count)

  if count == 0 { "-" } else { count.with_noun("day", "days") }
}

// The first row has the headings. The columns after the text are aligned as numbers.
fn lay_out(rows: [List<Text>], text_columns: Int) -> Text {
  alignments =
    List.filled_by(rows[0].size, at => if at < text_columns { Align.left } else { :right })
  unicode.format_table(rows, alignments)
}
