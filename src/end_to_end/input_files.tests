// Files that have mistakes, can't be read, or may have lost a row.
import file_details
import random
import server/scenarios { CommandResult, run_command, write_file }
import ../main { csv_report, on_a_machine, with_example, write_books, write_rows }
import ../rows { Rows }

with scenarios

fn swallow_warning(file: Str, line: Int) -> Text {
  "aged-debts: warning: {file}, line {line}: a cell has a line break, and may have swallowed a row, "
    + "so check for a stray \"\n"
}

// No row is needed by another, unless it's the first in its file.
const small_books = Rows {
  terms: ["N,net,,30,", "E,eom,,,", "F,eom,1,,"],
  invoices: ["A,Ann,2026-01-01,90,N", "B,Ann,2026-01-02,80,N", "C,Bob,2026-01-03,70,N"],
  receipts: ["R,Ann,2026-02-01,9,A", "S,Ann,2026-02-02,8,"],
  credit_notes: ["K,Ann,2026-02-01,5,A", "L,Ann,2026-02-02,4,"],
  disputes: ["A,2026-02-01,,1", "A,2026-02-02,,2"],
  returns: ["R,Ann,2026-03-01", "S,Ann,2026-03-02"],
  refunds: ["F,Ann,2026-03-01,1,,K", "G,Ann,2026-03-02,1,,K"],
  limits: ["Ann,10", "Bob,20"],
}

test "an unknown invoice gets a warning beside the report" {
  with_example(() => {
    write_rows("receipts", ["R1,Zed,2026-01-01,5,77"])
    result = run_command("books --as-of 2026-01-01")
    expect result.exit_code == 0
    expect result.stdout.contains("5.00    -5.00")
    expect result.stdout.ends_with("Nobody needs chasing.\n")
    expect result.stderr
      == "aged-debts: warning: receipt R1 names 77, but Zed has no such invoice by 2026-01-01\n"
  })
}

test "a mistake in the books stops the report" {
  with_example(() => {
    write_rows("receipts", ["R1,,2026-01-01,5,"])
    expect run_command("books --as-of 2026-06-29") == CommandResult {
      exit_code: 1,
      stderr: "aged-debts: receipts.csv, line 2: customer is blank\n",
    }
  })
}

test "a file that may be absent isn't taken for absent when it can't be read" {
  with_example(() => {
    write_file("books/returns.csv", [u8(0xff)])
    expect run_command("books --as-of 2026-06-29").exit_code == 2
    write_file("books/returns.csv", "")
    expect run_command("books --as-of 2026-06-29").exit_code == 1
  })
}

test "a file that may be absent isn't taken for absent when it's a broken link" {
  name = each("returns", "refunds", "limits")
  with_example(() => {
    scenarios.main_host().edit_disk(disk => {
      with Fs, Disk, FileInfo, FileControl = edit disk {
        file_details.make_symlink("renamed.csv", "books/{name}.csv")
      }
    })

    expect run_command("books --as-of 2026-06-29") == CommandResult {
      exit_code: 2,
      stderr: "aged-debts: books/{name}.csv: no such file or folder\n",
    }
  })
}

test "ditto marks that swallow an invoice get a warning, and change no figure" {
  on_a_machine(() => {
    write_books(Rows {})
    write_file(
      "books/invoices.csv",
      """
        invoice,customer,date,amount,terms,remarks
        A,Ann,2026-05-01,100.00,NET30,by van
        B,Ann,2026-05-02,1000.00,NET30,"
        C,Bob,2026-05-03,2000.00,NET30,"
        """,
    )
    stdout = """
      Aged debts at 2026-06-29, by days overdue

      Customer  Current      1-30  31-60  61-90  Over 90  Unapplied   Balance  Disputed
      Ann             -  1,100.00      -      -        -          -  1,100.00         -
      Total           -  1,100.00      -      -        -          -  1,100.00         -

      Chase list

      #  Customer  To chase  Slippage  Priority
      1  Ann       1,100.00         -  1,100.00

      """
    expect run_command("books --as-of 2026-06-29")
      == CommandResult { stdout, stderr: swallow_warning("invoices.csv", 3) }
  })
}

test "no row of any file is lost to ditto marks without a warning" (seed: u64) {
  var rng = random.new(seed)
  files = small_books.files()
  (name, records) = files[rng.below(files.size)]

  // Two rows have a ditto mark in an extra column, and the first of them may be the headings.
  var lines = rows.text_of(name, records).lines().map(line => line.split(',').map(cell => "{cell}"))
  column = rng.below(lines[0].size + 1)
  first = rng.below(records.size)
  second = first + 1 + rng.below(records.size - first)
  for at, edit cells in lines {
    cells.insert(column, if at == first or at == second { "\"" } else { "" })
  }

  ending = if rng.below(2) == 0 { "\n" } else { "\r\n" }
  on_a_machine(() => {
    write_books(small_books)
    expect run_command("books --as-of 2026-06-29").stderr == ""

    // The cells after the column come from the second row, so among the headings some may be lost.
    write_file("books/{name}.csv", lines.map(cells => cells.join(",")).join(ending))
    expect run_command("books --as-of 2026-06-29").stderr
      .starts_with(swallow_warning("{name}.csv", first + 1))
  })
}

test "a spreadsheet's export is read, whatever its other columns and later rows hold" {
  on_a_machine(() => {
    write_books(Rows {})
    write_file(
      "books/invoices.csv",
      """
        \u{feff}Terms,Note, Amount ,DATE,Customer,Invoice,Note
        NET30,"by van,
        side door",1250.5,2026-05-10, Ann ,A,
        ,,,,,,

        NET30,,80,2026-06-29,Ann,B,x
        SOON,,-5,2026-06-30,,A,

        """,
    )
    stdout = csv_report(["Ann,80.00,1250.50,0.00,0.00,0.00,0.00,1330.50,0.00,1250.50,0,1250.50,1"])
    expect run_command("books --as-of 2026-06-29 --csv") == CommandResult { stdout }
  })
}

test "an empty line above the headings is skipped, but a row of commas isn't" {
  with_example(() => {
    write_file("books/limits.csv", "\ncustomer,limit\n")
    expect run_command("books --as-of 2026-06-29").exit_code == 0
    write_file("books/limits.csv", ",\ncustomer,limit\n")
    expect run_command("books --as-of 2026-06-29") == CommandResult {
      exit_code: 1,
      stderr: "aged-debts: limits.csv, line 1: there is no column called customer\n",
    }
  })
}

test "of two files that can't be read, one that's needed is named first" {
  with_example(() => {
    for name in ["returns", "disputes"] { write_file("books/{name}.csv", [u8(0xff)]) }
    expect run_command("books --as-of 2026-06-29").stderr.contains("books/disputes.csv")
  })
}
