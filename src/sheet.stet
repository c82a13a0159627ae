// Reads a CSV file a row at a time, and says where any mistake is.
import csv
import time { Date }
import ./money { Amount }

pub data Sheet { name: Text, text: Text }

pub data Mistake { file: Text, line: Int, problem: Text }

pub type Row { file: Text, reader: csv.Reader }

// Columns may come in any order and either case, and other columns are ignored. Each of `columns`
// has to be there, since a misspelled heading would otherwise read as a column of blanks.
pub fn Sheet.each_row(self, columns: [Str], handle: fn(Row) fails Mistake) {
  {
    var row = Row { file: @name, reader: csv.named_reader(@text, ',') }
    row.reader.rename_columns(name => name.trim().lower_ascii())
    for column in columns {
      if not row.reader.names.any(name => name == column) {
        fail Mistake { file: @name, line: 1, problem: "there is no column called {column}" }
      }
    }

    while row.reader.next() {
      if not row.reader.row.all(cell => cell.is_blank()) { handle(row) }
    }
  } catch csv.ParseError(e) {
    fail Mistake { file: @name, line: e.line, problem: "{e.kind.message()}" }
  }
}

pub fn Row.mistake(self, problem: Str) -> Mistake {
  Mistake { file: @file, line: @reader.line, problem }
}

pub fn Row.cell(self, column: Str) -> Str {
  (@reader.get(column) else panic("each_row was told of every column that's read")).trim()
}

pub fn Row.is_blank(self, column: Str) -> Bool { @cell(column).is_empty() }

pub fn Row.name(self, column: Str) -> Str {
  if @is_blank(column) { fail @mistake("{column} is blank") }
  @cell(column)
}

pub fn Row.date(self, column: Str) -> Date {
  Date.read(@cell(column)) else fail @expected(column, "a date such as 2026-03-31")
}

pub fn Row.amount(self, column: Str) -> Amount {
  money.parse_amount(@cell(column)) else fail @expected(column, "an amount such as 1250.00")
}

// A blank cell counts as the least that's allowed.
pub fn Row.whole_number(self, column: Str, least: Int) -> Int {
  claim if succeeds { result >= least }

  if @is_blank(column) { return least }
  if @cell(column).to_int() is some(number) and number >= least { return number }
  fail @expected(column, "a whole number from {least} up")
}

pub fn Row.expected(self, column: Str, what: Str) -> Mistake {
  @mistake("{column} should be {what}, but is \"{@cell(column)}\"")
}
