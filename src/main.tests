// Runs the real main on a simulated machine. The tests here are of the command line and the
// example. Those in end_to_end/ use the same helpers, and have a file for each subject.
import server/scenarios { CommandResult, run_command, start_command, write_file }
import ./rows { Rows }

const report_date = "2026-06-29"
const example = embed "../example/"
const expected_report: Str = embed "../test/example.out"
const readme: Str = embed "../README.md"

with scenarios

// Runs a test's commands on a machine that has nothing but the program.
pub fn on_a_machine(scene: fn()) { scenarios.run(main, autostart: false, scene) }

// The same, with the example in the folder "books".
pub fn with_example(scene: fn()) {
  on_a_machine(() => {
    for (name, bytes) in example { write_file("books/{name}", bytes) }
    scene()
  })
}

pub fn write_rows(file: Str, lines: [Text]) {
  write_file("books/{file}.csv", rows.text_of(file, lines))
}

pub fn write_books(books: Rows) {
  for (file, lines) in books.files() { write_rows(file, lines) }
}

pub fn run_on(books: Rows, options: Str) -> CommandResult {
  var result = CommandResult {}
  on_a_machine(() => {
    write_books(books)
    result = run_command("books {options}")
  })

  result
}

// What's printed by a run that has to succeed without a warning.
fn output_on(books: Rows, options: Str) -> Text {
  result = run_on(books, options)
  expect result.exit_code == 0 and result.stderr == ""
  result.stdout
}

pub fn report_on(books: Rows, as_of: Str = report_date) -> Text {
  output_on(books, "--as-of {as_of}")
}

pub fn csv_on(books: Rows) -> Text { output_on(books, "--as-of {report_date} --csv") }

pub fn statement_on(books: Rows, customer: Str) -> Text {
  output_on(books, "--as-of {report_date} --customer {customer}")
}

// The CSV report that has these lines, for books with no credit limits.
pub fn csv_report(lines: [Str]) -> Text {
  "Customer,Current,1-30,31-60,61-90,Over 90,Unapplied,Balance,Disputed,To chase,Slippage,"
    + "Priority,Place\n{lines.join("\n")}\n"
}

test "the example's report" {
  with_example(() => {
    expect run_command("books --as-of 2026-06-29") == CommandResult { stdout: expected_report }
  })
}

test "README.md shows that report" {
  shown = expected_report.lines().map(line => if line.is_empty() { "" } else { "    {line}" })
  expect readme.contains("$ out/aged-debts example --as-of 2026-06-29\n{shown.join("\n")}\n")
}

test "the example's report as CSV" {
  // The CSV library quotes a whole row if one of its cells starts with a minus sign.
  stdout = """
    Customer,Current,1-30,31-60,61-90,Over 90,Unapplied,Balance,Disputed,To chase,Slippage,Priority,Place
    Alder Stores,1200.00,0.00,0.00,0.00,1400.00,0.00,2600.00,0.00,1400.00,0,2800.00,1
    Birch Cafe,0.00,650.00,700.00,0.00,0.00,0.00,1350.00,0.00,1350.00,42,2700.00,2
    Cedar Hotel,0.00,500.00,0.00,0.00,3000.00,0.00,3500.00,3000.00,500.00,0,500.00,4
    Dunn & Sons,0.00,1000.00,600.00,0.00,0.00,0.00,1600.00,0.00,1600.00,0,1600.00,3
    "Elm Deli","0.00","0.00","0.00","0.00","0.00","30.00","-30.00","0.00","0.00","0","0.00",""

    """
  with_example(() => {
    expect run_command("books --as-of 2026-06-29 --csv") == CommandResult { stdout }
    expect run_command("books --csv --customer 'Elm Deli'").exit_code == 2
  })
}

test "a customer's name can't run as a formula, or reach the terminal as an escape" {
  with_example(() => {
    write_rows("credit_notes", ["C1,=A1\u{1b}[2J,2026-01-01,5,"])
    expect run_command("books --as-of 2026-01-01 --csv").stdout.contains("'=A1")
    expect run_command("books --as-of 2026-01-01").stdout.contains("=A1\u{fffd}[2J")
  })
}

test "a statement lists what's unpaid" {
  stdout = """
    Aged debts at 2026-05-18, by days overdue

    Customer      Current      1-30  31-60  61-90  Over 90  Unapplied   Balance  Disputed
    Dunn & Sons  1,000.00  1,000.00      -      -        -          -  2,000.00    600.00

    Unpaid installments

    Invoice  Date        Due         Overdue    Amount      Owed  Disputed
    1005     2026-03-16  2026-05-15   3 days  1,000.00  1,000.00    600.00
    1005     2026-03-16  2026-06-14        -  1,000.00  1,000.00         -

    To chase: 400.00

    """
  with_example(() => {
    expect run_command("books --as-of 2026-05-18 --customer 'Dunn & Sons'")
      == CommandResult { stdout }
  })
}

test "a statement lists unapplied credit" {
  with_example(() => {
    write_rows("credit_notes", ["C1,Elm Deli,2026-06-01,5,"])
    expect run_command("books --as-of 2026-06-29 --customer 'Elm Deli'").stdout.ends_with("""
      -35.00         -

      Unapplied credit

      From                         Amount
      receipt R7                    30.00
      money that names no invoice    5.00

      To chase: 0.00

      """)
  })
}

test "a customer with no records yet has no statement" {
  stderr = "aged-debts: no customer called Elm Deli has any records by 2026-05-17\n"
  with_example(() => {
    expect run_command("books --as-of 2026-05-17 --customer 'Elm Deli'")
      == CommandResult { exit_code: 2, stderr }
  })
}

test "nor has one whose invoices are all later, or whose name is given with a space" {
  books = Rows { invoices: ["A,Ann,2026-05-10,100.00,NET30", "B,Bob,2026-06-30,100.00,NET30"] }
  name = each("Bob", "Ann ")
  expect run_on(books, "--as-of 2026-06-29 --customer '{name}'") == CommandResult {
    exit_code: 2,
    stderr: "aged-debts: no customer called {name} has any records by 2026-06-29\n",
  }
}

test "the report date is today where the user is" {
  with_example(() => {
    for (name, offset) in [("EAST-14", 14h), ("WEST12", -12h)] {
      stdout = run_command("TZ={name} books").stdout
      expect stdout.starts_with("Aged debts at {time.date(Clock.now() + offset)}")
    }
  })
}

test "a missing file or a wrong option exits with 2" {
  with_example(() => {
    expect run_command("x --as-of 2026-06-29")
      == CommandResult { exit_code: 2, stderr: "aged-debts: x/terms.csv: no such file or folder\n" }
    expect run_command("books --as-of 2026-02-30").exit_code == 2
    expect run_command("TZ=Nowhere/Land books").exit_code == 2
    expect run_command("--help").stdout.contains("--as-of DATE")
  })
}

test "a reader that goes away ends the tool with 141" {
  with_example(() => {
    process = start_command("books --as-of 2026-06-29")
    process.close_output()
    expect process.wait_for_exit(1m) == 141
  })
}
