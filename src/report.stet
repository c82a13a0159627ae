// Lays out the report.
import csv
import time { Date }
import unicode { Align }
import ./aging { Aging, Band }
import ./chase
import ./money { Money }
import ./standing { Standing }
import ./terms { Day }

// A column of money in the aged table.
type Column = band(Band) | unapplied | balance | disputed

fn columns() -> List<Column> {
  Band.all.map(band => Column.band(band)) + [:unapplied, :balance, :disputed]
}

fn Column.title(self) -> Text {
  match self {
    :band(band) => band.title
    :unapplied => "Unapplied"
    :balance => "Balance"
    :disputed => "Disputed"
  }
}

fn Column.value(self, standing: Standing) -> Money {
  match self {
    :band(band) => standing.aging.in_band(band)
    :unapplied => standing.aging.unapplied()
    :balance => standing.balance
    :disputed => standing.aging.disputed()
  }
}

pub fn as_text(standings: [Standing], day: Day) -> Text {
  "{title(day)}{aged_table(standings)}\nChase list\n\n{chase_table(standings)}"
}

fn chase_table(standings: [Standing]) -> Text {
  entries = chase.chase_list(standings)
  if entries.is_empty() { return "Nobody needs chasing.\n" }

  var rows: List<List<Text>> = [["#", "Customer", "To chase", "Slippage", "Priority"]]
  for at, entry in entries {
    rows.push([
      "{at + 1}",
      entry.customer,
      figure(entry.to_chase),
      days(entry.slippage),
      figure(entry.priority),
    ])
  }

  lay_out(rows, text_columns: 2)
}

fn aged_table(standings: [Standing]) -> Text {
  var rows: List<List<Text>> = [heading_row()]
  rows.append(standings.map(customer_row))
  rows.push(labeled("Total", column => figure(standings.sum(standing => column.value(standing)))))
  lay_out(rows, text_columns: 1)
}

// The aged table and the chase list in one sheet, with a row for each customer.
pub fn as_csv(standings: [Standing]) -> Text {
  var places = Map<Text, Int>()
  for at, entry in chase.chase_list(standings) { places[entry.customer] = at + 1 }

  var out = csv.Writer.for_people(',', line_ending: :lf)
  out.write_row(heading_row() + ["To chase", "Slippage", "Priority", "Place"])
  for standing in standings {
    out.write_row(
      labeled(standing.customer, column => "{column.value(standing)}") + [
        "{standing.to_chase}",
        "{standing.slippage}",
        "{chase.priority(standing.to_chase, standing.slippage)}",
        if places.get(standing.customer) is some(place) { "{place}" } else { "" },
      ]
    )
  }

  out.take_text()
}

// One customer's line of the aged table, and the items behind it.
pub fn statement(standing: Standing) -> Text {
  aging = standing.aging
  var text = title(aging.day)
  text += lay_out([heading_row(), customer_row(standing)], text_columns: 1)
  text += section("Unpaid installments", debt_rows(aging), text_columns: 3)
  text += section("Unapplied credit", credit_rows(aging), text_columns: 1)
  text + "\nTo chase: {standing.to_chase.text().with_commas()}\n"
}

fn debt_rows(aging: Aging) -> List<List<Text>> {
  var rows: List<List<Text>> = [["Invoice", "Date", "Due", "Overdue", "Amount", "Owed", "Disputed"]]
  for debt in aging.debts {
    if debt.owed() == 0 { continue }
    rows.push([
      debt.invoice,
      date(debt.issued),
      date(debt.due),
      days(max(aging.day - debt.due, 0)),
      figure(debt.amount),
      figure(debt.owed()),
      figure(debt.disputed),
    ])
  }

  rows
}

fn credit_rows(aging: Aging) -> List<List<Text>> {
  var rows: List<List<Text>> = [["From", "Amount"]]
  for left in aging.leftovers {
    rows.push(["{left.kind.title} {left.id}", figure(left.amount)])
  }

  if aging.on_account > 0 {
    rows.push(["money that names no invoice", figure(aging.on_account)])
  }

  rows
}

// A table that has only its headings is left out.
fn section(heading: Str, rows: [List<Text>], text_columns: Int) -> Text {
  if rows.size == 1 { "" } else { "\n{heading}\n\n{lay_out(rows, text_columns)}" }
}

fn title(day: Day) -> Text { "Aged debts at {date(day)}, by days overdue\n\n" }

fn heading_row() -> List<Text> { labeled("Customer", column => column.title()) }

fn customer_row(standing: Standing) -> List<Text> {
  labeled(standing.customer, column => figure(column.value(standing)))
}

fn labeled(label: Str, cell: fn(Column) -> Text) -> List<Text> {
  var row: List<Text> = [label]
  row + columns().map(cell)
}

// Zeros are dashes, so that the debts stand out.
fn figure(amount: Money) -> Text {
  if amount == 0 { "-" } else { amount.text().with_commas() }
}

fn date(day: Day) -> Text { "{Date.from_day_number(day)}" }

fn days(count: Int) -> Text {
  if count == 0 { "-" } else { count.with_noun("day", "days") }
}

// The first row has the headings. The columns after the text are aligned as numbers.
fn lay_out(rows: [List<Text>], text_columns: Int) -> Text {
  alignments =
    List.filled_by(rows[0].size, at => if at < text_columns { Align.left } else { :right })
  unicode.format_table(rows, alignments)
}
