// Ties each printed column to the figure that's proved elsewhere.
part of report

// The figure that belongs under heading number `at`.
spec fn figure_under(at: Int, standing: Standing) -> Money {
  opaque

  match at {
    1 => standing.aging.exact_band(:current)
    2 => standing.aging.exact_band(:up_to_30)
    3 => standing.aging.exact_band(:up_to_60)
    4 => standing.aging.exact_band(:up_to_90)
    5 => standing.aging.exact_band(:over_90)
    6 => standing.aging.exact_unapplied()
    7 => standing.balance
    else => standing.aging.exact_disputed()
  }
}

spec fn Column.number(self) -> Int {
  match self {
    :band(band) => 1 + Int(band)
    :unapplied => 6
    :balance => 7
    :disputed => 8
  }
}

spec fn aged_headings() -> [Text] {
  ["Customer", "Current", "1-30", "31-60", "61-90", "Over 90", "Unapplied", "Balance", "Disputed"]
}

// The cell is the amount, with two decimal places.
spec fn spells(cell: [u8], amount: Money) -> Bool { cell == fixed_point_text(amount.units, 2) }

// The same for people, with a dash for zero and commas between the thousands.
spec fn shows(cell: [u8], amount: Money) -> Bool {
  if amount == 0 { return cell == "-" }
  cents = max(amount.units, -amount.units)
  cell
    == (if amount < 0 { "-" } else { "" })
      + decimal_with_commas(cents / 100)
      + "."
      + zero_padded(cents % 100, 2)
}

spec fn is_aged_row(row: [Text], standing: Standing) -> Bool {
  row.size == 9
    and row[0] == standing.customer
    and every at in 1..9 { shows(row[at], figure_under(at, standing)) }
}

spec fn is_total_row(row: [Text], standings: [Standing]) -> Bool {
  row.size == 9 and row[0] == "Total" and every at in 1..9 {
    shows(row[at], standings.sum(standing => figure_under(at, standing)))
  }
}

spec fn shows_days(cell: [u8], count: Int) -> Bool {
  if count == 0 { return cell == "-" }
  cell == decimal_with_commas(count) + if count == 1 { " day" } else { " days" }
}

spec fn limit_heading(limits: Limits) -> [Text] {
  if limits.is_empty() { [] } else { ["Over limit"] }
}

spec fn is_chase_row(row: [Text], entry: Entry, place: Int, limits: Limits) -> Bool {
  row.size == 5 + limit_heading(limits).size
    and row[0] == signed_decimal(place)
    and row[1] == entry.customer
    and shows(row[2], entry.to_chase)
    and shows_days(row[3], entry.slippage)
    and shows(row[4], entry.priority)
    and (limits.is_empty() or shows(row[5], entry.over_limit))
}

// The customer's place on the chase list, or a blank if they aren't on it.
spec fn is_place_of(cell: [u8], customer: Str, entries: [Entry]) -> Bool {
  if cell == "" {
    return every entry in entries { entry.customer != customer }
  }

  any at in 0..entries.size {
    entries[at].customer == customer and cell == signed_decimal(at + 1)
  }
}

spec fn has_csv_figures(row: [Text], standing: Standing, limits: Limits) -> Bool {
  row.size == 13 + limit_heading(limits).size
    and row[0] == standing.customer
    and (every at in 1..9 { spells(row[at], figure_under(at, standing)) })
    and spells(row[9], standing.to_chase)
    and row[10] == signed_decimal(standing.slippage)
    and spells(row[11], chase.exact_priority(standing))
    and (limits.is_empty() or spells(row[13], exact_excess(standing, limits)))
}

spec fn is_csv_row(row: [Text], standing: Standing, entries: [Entry], limits: Limits) -> Bool {
  has_csv_figures(row, standing, limits) and is_place_of(row[12], standing.customer, entries)
}
