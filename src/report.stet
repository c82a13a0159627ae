// Lays out the report.
import time { Date }
import unicode { Align }
import ./aging { Band }
import ./chase
import ./money { Money }
import ./standing { Standing }
import ./terms { Day }

// A column of money in the aged table.
type Column = band(Band) | unapplied | balance | disputed

fn columns() -> List<Column> {
  Band.all.map(band => Column.band(band)) + [:unapplied, :balance, :disputed]
}

fn Column.title(self) -> Text {
  match self {
    :band(band) => band.title
    :unapplied => "Unapplied"
    :balance => "Balance"
    :disputed => "Disputed"
  }
}

fn Column.value(self, standing: Standing) -> Money {
  match self {
    :band(band) => standing.aging.in_band(band)
    :unapplied => standing.aging.unapplied()
    :balance => standing.balance
    :disputed => standing.aging.disputed()
  }
}

pub fn as_text(standings: [Standing], day: Day) -> Text {
  "Aged debts at {Date.from_day_number(day)}, by days overdue\n\n{aged_table(standings)}\n"
    + "Chase list\n\n{chase_table(standings)}"
}

fn chase_table(standings: [Standing]) -> Text {
  entries = chase.chase_list(standings)
  if entries.is_empty() { return "Nobody needs chasing.\n" }

  var rows: List<List<Text>> = [["#", "Customer", "To chase", "Slippage", "Priority"]]
  for at, entry in entries {
    rows.push([
      "{at + 1}",
      entry.customer,
      figure(entry.to_chase),
      days(entry.slippage),
      figure(entry.priority),
    ])
  }

  lay_out(rows, text_columns: 2)
}

fn aged_table(standings: [Standing]) -> Text {
  var rows = List<List<Text>>()
  rows.push(labeled("Customer", column => column.title()))
  for standing in standings {
    rows.push(labeled(standing.customer, column => figure(column.value(standing))))
  }

  rows.push(labeled("Total", column => figure(standings.sum(standing => column.value(standing)))))
  lay_out(rows, text_columns: 1)
}

fn labeled(label: Str, cell: fn(Column) -> Text) -> List<Text> {
  var row: List<Text> = [label]
  row + columns().map(cell)
}

// Zeros are dashes, so that the debts stand out.
fn figure(amount: Money) -> Text {
  if amount == 0 { "-" } else { amount.text().with_commas() }
}

fn days(count: Int) -> Text {
  if count == 0 { "-" } else { count.with_noun("day", "days") }
}

// The first row has the headings. The columns after the text are aligned as numbers.
fn lay_out(rows: [List<Text>], text_columns: Int) -> Text {
  alignments =
    List.filled_by(rows[0].size, at => if at < text_columns { Align.left } else { :right })
  unicode.format_table(rows, alignments)
}
