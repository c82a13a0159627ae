// Reads a CSV file a row at a time, and says where any mistake is.
import csv
import time { Date }
import ./money { Amount }

// `columns` are the ones that will be read.
pub data Sheet { name: Text, columns: List<Str>, text: Str }

pub data Mistake { file: Text, line: Int, problem: Text }

// A mistake in a row. A Row doesn't know its line, so nothing that's read from it can depend on the
// rows around it.
pub data Problem { text: Text }

pub data Row { names: [Text], cells: [Text] }

pub type Reader { file: Text, names: List<Text>, source: csv.Reader }

// Columns may come in any order and either case. Each of `columns` has to be there just once, since
// a misspelled heading would otherwise read as a column of blanks. Other columns are ignored, and
// may share a heading, which csv.named_reader doesn't allow.
pub fn Sheet.open(self) -> Reader {
  var source = csv.reader(@text, ',')
  _ = source.next() catch e { fail invalid(@name, e) }
  names = as_headings(source.row)
  for column in @columns {
    match names.count(name => name == column) {
      0 => fail Mistake { file: @name, line: 1, problem: "there is no column called {column}" }
      1 => {}
      else => fail invalid(@name, csv.ParseError { line: 1, kind: :duplicate_column })
    }
  }

  Reader { file: @name, names, source }
}

fn as_headings(cells: [Text]) -> List<Text> { cells.map(name => name.trim().lower_ascii()) }

// Two stray quotes make one cell of all that's between them, which is valid CSV. This warns of each
// row that looks like that, even the headings. It stops at invalid CSV, which a Reader refuses.
pub fn Sheet.swallow_warnings(self, is_skipped: fn(Row) -> Bool) -> List<Text> {
  var warnings = List<Text>()
  if not @text.has('"') { return warnings }

  var source = csv.reader(@text, ','), names = List<Text>()
  while source.next() catch _ { false } {
    if names.is_empty() { names = as_headings(source.row) }
    if source.row.any(cell => could_hold_a_row(cell, names.size))
        and not is_skipped(Row { names, cells: source.row }) {
      warnings.push(
        "{@name}, line {source.line}: a cell has a line break, and may have swallowed a row, so "
          + "check for a stray \""
      )
    }
  }

  warnings
}

fn could_hold_a_row(cell: Str, columns: Size) -> Bool {
  (cell.has('\n') or cell.has('\r')) and cell.count(",") >= columns - 1
}

fn invalid(file: Str, error: csv.ParseError) -> Mistake {
  Mistake { file, line: error.line, problem: "{error.kind.message()}" }
}

// Moves to the next row that isn't blank, or returns false if there are no more.
pub fn Reader.next(edit self) -> Bool {
  claim if succeeds and result { @bytes_left() < (old self).bytes_left() }

  loop {
    invariant @bytes_left() <= (old self).bytes_left()

    has_row = @source.next() catch e { fail invalid(@file, e) }
    if not has_row { return false }
    if @source.row.all(cell => cell.is_blank()) { continue }
    if @source.row.size == @names.size { return true }
    fail invalid(@file, csv.ParseError { line: @source.line, kind: :wrong_cell_count })
  }
}

pub fn Reader.row(self) -> Row { Row { names: @names, cells: @source.row } }

pub fn Reader.mistake(self, problem: Problem) -> Mistake {
  Mistake { file: @file, line: @source.line, problem: problem.text }
}

pub fn Row.get(self, column: Str) -> Str? {
  at = try @names.find_where(name => name == column)
  (try @cells.get(at)).trim()
}

pub fn Row.cell(self, column: Str) -> Str {
  @get(column) else panic("the sheet was opened with every column that's read")
}

pub fn Row.is_blank(self, column: Str) -> Bool { @cell(column).is_empty() }

pub fn Row.name(self, column: Str) -> Str {
  if @is_blank(column) { fail Problem { text: "{column} is blank" } }
  @cell(column)
}

pub fn Row.date(self, column: Str) -> Date {
  Date.read(@cell(column)) else fail @not_a_date(column)
}

pub fn Row.not_a_date(self, column: Str) -> Problem {
  @expected(column, "a date such as 2026-03-31")
}

pub fn Row.amount(self, column: Str) -> Amount {
  money.parse_amount(@cell(column)) else fail @expected(column, "an amount such as 1250.00")
}

// A blank cell counts as the least that's allowed.
pub fn Row.whole_number(self, column: Str, least: Int) -> Int {
  claim if succeeds { result >= least }

  if @is_blank(column) { return least }
  if @cell(column).to_int() is some(number) and number >= least { return number }
  fail @expected(column, "a whole number from {least} up")
}

pub fn Row.expected(self, column: Str, what: Str) -> Problem {
  Problem { text: "{column} should be {what}, but is \"{@cell(column)}\"" }
}

// For proofs, which can't call a method that edits. It's none if the next row isn't valid CSV.
pub fn Reader.advanced(self) -> (Reader, Bool)? {
  claim if result is some((reader, true)) { reader.bytes_left() < @bytes_left() }

  var reader = copy self
  has_row = reader.next() catch _ { return none }
  (reader, has_row)
}

pub spec fn Reader.bytes_left(self) -> Int { @source.remaining().size }

// The rows that are still to come, or none if any isn't valid CSV.
pub spec fn Reader.rows_left(self) -> [Row]? {
  decreases @bytes_left()

  (reader, has_row) = try @advanced()
  if not has_row { return [] }
  [reader.row()] + try reader.rows_left()
}
