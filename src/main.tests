// These tests run the real main on a simulated machine.
import csv
import file_details
import random
import server/scenarios { CommandResult, run_command, start_command, write_file }
import ./helpers
import ./rows { Rows, usual_terms }

const report_date = "2026-06-29"
const example = embed "../example/"
const expected_report: Str = embed "../test/example.out"

with scenarios

// Runs a test's commands on a machine that has nothing but the program.
pub fn on_a_machine(scene: fn()) { scenarios.run(main, autostart: false, scene) }

// The same, with the example in the folder "books".
pub fn with_example(scene: fn()) {
  on_a_machine(() => {
    for (name, bytes) in example { write_file("books/{name}", bytes) }
    scene()
  })
}

pub fn write_rows(file: Str, lines: [Text]) {
  write_file("books/{file}.csv", rows.text_of(file, lines))
}

pub fn write_books(books: Rows) {
  for (file, lines) in books.files() { write_rows(file, lines) }
}

pub fn run_on(books: Rows, options: Str) -> CommandResult {
  var result = CommandResult {}
  on_a_machine(() => {
    write_books(books)
    result = run_command("books {options}")
  })

  result
}

// What's printed by a run that has to succeed without a warning.
fn output_on(books: Rows, options: Str) -> Text {
  result = run_on(books, options)
  expect result.exit_code == 0 and result.stderr == ""
  result.stdout
}

pub fn report_on(books: Rows, as_of: Str = report_date) -> Text {
  output_on(books, "--as-of {as_of}")
}

pub fn csv_on(books: Rows) -> Text { output_on(books, "--as-of {report_date} --csv") }

pub fn statement_on(books: Rows, customer: Str) -> Text {
  output_on(books, "--as-of {report_date} --customer {customer}")
}

// The CSV report that has these lines, for books with no credit limits.
pub fn csv_report(lines: [Str]) -> Text {
  "Customer,Current,1-30,31-60,61-90,Over 90,Unapplied,Balance,Disputed,To chase,Slippage,"
    + "Priority,Place\n{lines.join("\n")}\n"
}

test "the example's report" {
  with_example(() => {
    expect run_command("books --as-of 2026-06-29") == CommandResult { stdout: expected_report }
  })
}

test "the example's report as CSV" {
  // The CSV library quotes a whole row if one of its cells starts with a minus sign.
  stdout = """
    Customer,Current,1-30,31-60,61-90,Over 90,Unapplied,Balance,Disputed,To chase,Slippage,Priority,Place
    Alder Stores,1200.00,0.00,0.00,0.00,1400.00,0.00,2600.00,0.00,1400.00,0,2800.00,1
    Birch Cafe,0.00,650.00,700.00,0.00,0.00,0.00,1350.00,0.00,1350.00,42,2700.00,2
    Cedar Hotel,0.00,500.00,0.00,0.00,3000.00,0.00,3500.00,3000.00,500.00,0,500.00,4
    Dunn & Sons,0.00,1000.00,600.00,0.00,0.00,0.00,1600.00,0.00,1600.00,0,1600.00,3
    "Elm Deli","0.00","0.00","0.00","0.00","0.00","30.00","-30.00","0.00","0.00","0","0.00",""

    """
  with_example(() => {
    expect run_command("books --as-of 2026-06-29 --csv") == CommandResult { stdout }
    expect run_command("books --csv --customer 'Elm Deli'").exit_code == 2
  })
}

test "a customer's name can't run as a formula, or reach the terminal as an escape" {
  with_example(() => {
    write_rows("credit_notes", ["C1,=A1\u{1b}[2J,2026-01-01,5,"])
    expect run_command("books --as-of 2026-01-01 --csv").stdout.contains("'=A1")
    expect run_command("books --as-of 2026-01-01").stdout.contains("=A1\u{fffd}[2J")
  })
}

test "a statement lists what's unpaid" {
  stdout = """
    Aged debts at 2026-05-18, by days overdue

    Customer      Current      1-30  31-60  61-90  Over 90  Unapplied   Balance  Disputed
    Dunn & Sons  1,000.00  1,000.00      -      -        -          -  2,000.00    600.00

    Unpaid installments

    Invoice  Date        Due         Overdue    Amount      Owed  Disputed
    1005     2026-03-16  2026-05-15   3 days  1,000.00  1,000.00    600.00
    1005     2026-03-16  2026-06-14        -  1,000.00  1,000.00         -

    To chase: 400.00

    """
  with_example(() => {
    expect run_command("books --as-of 2026-05-18 --customer 'Dunn & Sons'")
      == CommandResult { stdout }
  })
}

test "a statement lists unapplied credit" {
  with_example(() => {
    write_rows("credit_notes", ["C1,Elm Deli,2026-06-01,5,"])
    expect run_command("books --as-of 2026-06-29 --customer 'Elm Deli'").stdout.ends_with("""
      -35.00         -

      Unapplied credit

      From                         Amount
      receipt R7                    30.00
      money that names no invoice    5.00

      To chase: 0.00

      """)
  })
}

test "a customer with no records yet has no statement" {
  stderr = "aged-debts: no customer called Elm Deli has any records by 2026-05-17\n"
  with_example(() => {
    expect run_command("books --as-of 2026-05-17 --customer 'Elm Deli'")
      == CommandResult { exit_code: 2, stderr }
  })
}

test "the report date is today where the user is" {
  with_example(() => {
    for (name, offset) in [("EAST-14", 14h), ("WEST12", -12h)] {
      stdout = run_command("TZ={name} books").stdout
      expect stdout.starts_with("Aged debts at {time.date(Clock.now() + offset)}")
    }
  })
}

test "an unknown invoice gets a warning beside the report" {
  with_example(() => {
    write_rows("receipts", ["R1,Zed,2026-01-01,5,77"])
    result = run_command("books --as-of 2026-01-01")
    expect result.exit_code == 0
    expect result.stdout.contains("5.00    -5.00")
    expect result.stdout.ends_with("Nobody needs chasing.\n")
    expect result.stderr
      == "aged-debts: warning: receipt R1 names 77, but Zed has no such invoice by 2026-01-01\n"
  })
}

test "a mistake in the books stops the report" {
  with_example(() => {
    write_rows("receipts", ["R1,,2026-01-01,5,"])
    expect run_command("books --as-of 2026-06-29") == CommandResult {
      exit_code: 1,
      stderr: "aged-debts: receipts.csv, line 2: customer is blank\n",
    }
  })
}

test "a missing file or a wrong option exits with 2" {
  with_example(() => {
    expect run_command("x --as-of 2026-06-29")
      == CommandResult { exit_code: 2, stderr: "aged-debts: x/terms.csv: no such file or folder\n" }
    expect run_command("books --as-of 2026-02-30").exit_code == 2
    expect run_command("TZ=Nowhere/Land books").exit_code == 2
    expect run_command("--help").stdout.contains("--as-of DATE")
  })
}

test "a reader that goes away ends the tool with 141" {
  with_example(() => {
    process = start_command("books --as-of 2026-06-29")
    process.close_output()
    expect process.wait_for_exit(1m) == 141
  })
}

// On the report date, A2 and B2 are twenty days late. These receipts were twenty days late too.
const bobs: List<Text> = ["B1,Bob,2026-01-10,1000.00,NET30", "B2,Bob,2026-05-10,1000.00,NET30"]
const anns: List<Text> = ["A1,Ann,2026-01-10,1000.00,NET30", "A2,Ann,2026-05-10,1200.00,NET30"]
const late_receipts: List<Text> = ["R1,Ann,2026-03-01,1000.00,A1", "R2,Bob,2026-03-01,1000.00,B1"]

test "a disputed invoice that we cancelled doesn't move the customer up" {
  books = Rows {
    invoices: anns + bobs + ["B3,Bob,2026-02-02,5000.00,NET30"],
    receipts: late_receipts,
    credit_notes: ["C1,Bob,2026-02-06,5000.00,B3"],
    disputes: ["B3,2026-02-04,2026-02-06,"],
  }

  expect report_on(books) == """
    Aged debts at 2026-06-29, by days overdue

    Customer  Current      1-30  31-60  61-90  Over 90  Unapplied   Balance  Disputed
    Ann             -  1,200.00      -      -        -          -  1,200.00         -
    Bob             -  1,000.00      -      -        -          -  1,000.00         -
    Total           -  2,200.00      -      -        -          -  2,200.00         -

    Chase list

    #  Customer  To chase  Slippage  Priority
    1  Ann       1,200.00         -  1,200.00
    2  Bob       1,000.00         -  1,000.00

    """
}

test "an invoice that we cancelled long after it was due was never late" {
  books = Rows {
    invoices: anns + bobs + ["B3,Bob,2026-03-10,5000.00,NET30"],
    receipts: late_receipts,
    credit_notes: ["C1,Bob,2026-06-20,5000.00,B3"],
  }

  expect csv_on(books) == csv_report([
    "Ann,0.00,1200.00,0.00,0.00,0.00,0.00,1200.00,0.00,1200.00,0,1200.00,1",
    "Bob,0.00,1000.00,0.00,0.00,0.00,0.00,1000.00,0.00,1000.00,0,1000.00,2",
  ])
}

test "a cancelled invoice doesn't hide real slippage" {
  books = Rows {
    invoices: bobs + ["B3,Bob,2026-05-20,5000.00,NET30"],
    receipts: ["R2,Bob,2026-02-09,1000.00,B1"],
    credit_notes: ["C1,Bob,2026-05-22,5000.00,B3"],
    disputes: ["B3,2026-05-21,2026-05-22,"],
  }

  expect csv_on(books)
    == csv_report(["Bob,0.00,1000.00,0.00,0.00,0.00,0.00,1000.00,0.00,1000.00,20,1666.66,1"])
}

test "a note for part of an invoice isn't an early payment" {
  books = Rows {
    invoices: bobs,
    receipts: ["R2,Bob,2026-03-01,400.00,B1"],
    credit_notes: ["C1,Bob,2026-01-20,600.00,B1"],
  }

  expect csv_on(books)
    == csv_report(["Bob,0.00,1000.00,0.00,0.00,0.00,0.00,1000.00,0.00,1000.00,0,1000.00,1"])
}

test "a note comes off the installment that it pays" {
  books = Rows {
    invoices: ["B1,Bob,2025-12-11,900.00,THIRDS", "B2,Bob,2026-05-10,1000.00,NET30"],
    receipts: ["R1,Bob,2026-01-16,300.00,B1", "R2,Bob,2026-03-21,300.00,B1"],
    credit_notes: ["C1,Bob,2026-01-20,300.00,B1"],
  }

  expect csv_on(books)
    == csv_report(["Bob,0.00,1000.00,0.00,0.00,0.00,0.00,1000.00,0.00,1000.00,12,1400.00,1"])
}

test "a note that names no invoice, or stays unapplied, is a payment" {
  books = Rows {
    invoices: anns + bobs + ["B0,Bob,2026-01-05,100.00,NET30"],
    credit_notes: ["C1,Ann,2026-02-14,1000.00,", "C2,Bob,2026-02-14,1100.00,B0"],
  }

  expect csv_on(books) == csv_report([
    "Ann,0.00,1200.00,0.00,0.00,0.00,0.00,1200.00,0.00,1200.00,15,1800.00,1",
    "Bob,0.00,1000.00,0.00,0.00,1000.00,1000.00,1000.00,0.00,1000.00,15,1500.00,2",
  ])
}

test "a note that's dated after the report cancels nothing" {
  books = Rows {
    invoices: anns + bobs + ["B3,Bob,2026-04-30,1000.00,NET30"],
    receipts: late_receipts,
    credit_notes: ["C1,Bob,2026-06-30,1000.00,B3"],
  }

  expect csv_on(books) == csv_report([
    "Ann,0.00,1200.00,0.00,0.00,0.00,0.00,1200.00,0.00,1200.00,0,1200.00,2",
    "Bob,0.00,2000.00,0.00,0.00,0.00,0.00,2000.00,0.00,2000.00,5,2333.33,1",
  ])
}

test "disputing the rest of a part-paid invoice ranks as if it weren't billed" {
  // Bob paid the first third of B1, which fell due in the earlier period. The other two are
  // recent. B3 gives him a good record, which B0 would otherwise spoil.
  books = Rows {
    invoices: [
      "A1,Ann,2026-05-01,1500.00,NET30",
      "B0,Bob,2026-02-27,1000.00,NET30",
      "B1,Bob,2026-02-01,900.00,THIRDS",
      "B2,Bob,2026-05-28,100.00,NET30",
      "B3,Bob,2026-01-10,50000.00,NET30",
    ],
    receipts: ["R1,Bob,2026-03-03,300.00,B1", "R2,Bob,2026-02-09,50000.00,B3"],
  }

  ann = "Ann,0.00,1500.00,0.00,0.00,0.00,0.00,1500.00,0.00,1500.00,0,1500.00,2"
  expect csv_on(Rows { ..books, credit_notes: ["C1,Bob,2026-03-10,600.00,B1"] })
    == csv_report([ann, "Bob,0.00,100.00,0.00,0.00,1000.00,0.00,1100.00,0.00,1100.00,1,2200.00,1"])
  expect csv_on(Rows { ..books, disputes: ["B1,2026-03-10,,600.00"] }) == csv_report([
    ann,
    "Bob,0.00,100.00,300.00,300.00,1000.00,0.00,1700.00,600.00,1100.00,0,2200.00,1",
  ])
}

test "a customer who is no later than before isn't slipping" {
  // B1 fell due on the last day of the earlier period, and Bob paid it 40 or 60 days late. B2 is
  // now 40 days late.
  paid = each("2026-05-09", "2026-05-29")
  books = Rows {
    invoices: [
      "A1,Ann,2026-05-01,1900.00,NET30",
      "B1,Bob,2026-02-28,1000.00,NET30",
      "B2,Bob,2026-04-20,1000.00,NET30",
    ],
    receipts: ["R1,Bob,{paid},1000.00,B1"],
  }

  expect csv_on(books) == csv_report([
    "Ann,0.00,1900.00,0.00,0.00,0.00,0.00,1900.00,0.00,1900.00,0,1900.00,1",
    "Bob,0.00,0.00,1000.00,0.00,0.00,0.00,1000.00,0.00,1000.00,0,1000.00,2",
  ])
}

test "a customer who stopped paying long ago is ahead of one who stopped since" {
  // Both are billed weekly, and paid on time. Ann stopped 90 days ago, and Bob 150.
  var invoices = List<Text>(), receipts = List<Text>()
  for (name, weeks_paid) in [("Ann", 13), ("Bob", 4)] {
    for week in 0..26 {
      day = helpers.day("2025-12-03") + 7 * week
      (issued, due) = (Date.from_day_number(day), Date.from_day_number(day + 30))
      invoices.push("{name}{week},{name},{issued},1000.00,NET30")
      if week < weeks_paid { receipts.push("R{week},{name},{due},1000.00,{name}{week}") }
    }
  }

  books = Rows { invoices, receipts }
  expect report_on(books) == """
    Aged debts at 2026-06-29, by days overdue

    Customer  Current      1-30      31-60     61-90   Over 90  Unapplied    Balance  Disputed
    Ann             -  4,000.00   5,000.00  4,000.00         -          -  13,000.00         -
    Bob             -  4,000.00   5,000.00  4,000.00  9,000.00          -  22,000.00         -
    Total           -  8,000.00  10,000.00  8,000.00  9,000.00          -  35,000.00         -

    Chase list

    #  Customer   To chase  Slippage   Priority
    1  Bob       22,000.00         -  40,000.00
    2  Ann       13,000.00   45 days  26,000.00

    """
}

test "an installment is old debt from its 91st day overdue" {
  // A1 is 90 days overdue. B1, C1 and the first third of E1 are 91.
  books = Rows {
    invoices: [
      "A1,Ann,2026-03-01,100.00,NET30",
      "A2,Ann,2026-05-20,900.00,NET30",
      "B1,Bob,2026-02-28,100.00,NET30",
      "B2,Bob,2026-05-20,900.00,NET30",
      "C1,Cy,2026-02-28,600.00,NET30",
      "C2,Cy,2026-05-20,400.00,NET30",
      "D1,Di,2025-09-01,5.00,NET30",
      "D2,Di,2026-05-20,995.00,NET30",
      "E1,Ed,2026-02-28,900.00,THIRDS",
    ],
  }

  expect csv_on(books) == csv_report([
    "Ann,0.00,900.00,0.00,100.00,0.00,0.00,1000.00,0.00,1000.00,0,1000.00,5",
    "Bob,0.00,900.00,0.00,0.00,100.00,0.00,1000.00,0.00,1000.00,0,1200.00,3",
    "Cy,0.00,400.00,0.00,0.00,600.00,0.00,1000.00,0.00,1000.00,0,2000.00,1",
    "Di,0.00,995.00,0.00,0.00,5.00,0.00,1000.00,0.00,1000.00,0,1010.00,4",
    "Ed,0.00,0.00,300.00,300.00,300.00,0.00,900.00,0.00,900.00,0,1500.00,2",
  ])
}

test "old debt leaves out what's disputed, and unapplied credit" {
  books = Rows {
    invoices: [
      "A1,Ann,2025-09-01,300.00,NET30",
      "A2,Ann,2026-05-20,1000.00,NET30",
      "B1,Bob,2025-09-01,300.00,NET30",
      "B2,Bob,2026-05-20,1000.00,NET30",
      "C1,Cy,2025-09-01,300.00,NET30",
      "C2,Cy,2026-05-20,1000.00,NET30",
      "C3,Cy,2026-06-10,50.00,NET30",
      "D1,Di,2025-09-01,300.00,NET30",
      "D2,Di,2026-05-20,1000.00,NET30",
      "D3,Di,2026-06-10,50.00,NET30",
    ],
    receipts: ["R1,Cy,2026-06-20,170.00,C3", "R2,Di,2026-06-20,450.00,D3"],
    disputes: ["A1,2025-09-10,,", "B1,2025-09-10,,200.00"],
  }

  expect csv_on(books) == csv_report([
    "Ann,0.00,1000.00,0.00,0.00,300.00,0.00,1300.00,300.00,1000.00,0,1000.00,3",
    "Bob,0.00,1000.00,0.00,0.00,300.00,0.00,1300.00,200.00,1100.00,0,1300.00,2",
    "Cy,0.00,1000.00,0.00,0.00,300.00,120.00,1180.00,0.00,1180.00,0,1540.00,1",
    "Di,0.00,1000.00,0.00,0.00,300.00,400.00,900.00,0.00,900.00,0,900.00,4",
  ])
}

test "slippage and old debt both add to priority" {
  books = Rows {
    invoices: [
      "A0,Ann,2025-09-01,5.00,NET30",
      "A1,Ann,2026-01-10,1000.00,NET30",
      "A2,Ann,2026-05-20,995.00,NET30",
    ],
    receipts: ["R1,Ann,2026-02-09,1000.00,A1"],
  }

  expect report_on(books) == """
    Aged debts at 2026-06-29, by days overdue

    Customer  Current    1-30  31-60  61-90  Over 90  Unapplied   Balance  Disputed
    Ann             -  995.00      -      -     5.00          -  1,000.00         -
    Total           -  995.00      -      -     5.00          -  1,000.00         -

    Chase list

    #  Customer  To chase  Slippage  Priority
    1  Ann       1,000.00   10 days  1,343.33

    """
}

test "a note that lists a cancelled invoice and another leaves nothing overdue" {
  books = Rows {
    invoices: [
      "A1,Ann,2026-05-20,100.00,NET30",
      "A,Bob,2026-03-01,500.00,NET30",
      "B,Bob,2026-03-08,500.00,NET30",
      "X,Bob,2026-03-09,100.00,NET30",
    ],
    receipts: ["R1,Bob,2026-04-01,800.00,A;B"],
    credit_notes: ["C1,Bob,2026-04-10,300.00,X;A"],
  }

  expect report_on(books) == """
    Aged debts at 2026-06-29, by days overdue

    Customer  Current    1-30  31-60  61-90  Over 90  Unapplied  Balance  Disputed
    Ann             -  100.00      -      -        -          -   100.00         -
    Total           -  100.00      -      -        -          -   100.00         -

    Chase list

    #  Customer  To chase  Slippage  Priority
    1  Ann         100.00         -    100.00

    """
}

test "a note for two invoices goes by its date, and before that day's receipts" {
  // The receipts are a day after the note, on its day, and a day before it.
  books = Rows {
    invoices: [
      "A1,Ann,2026-04-10,500.00,NET30",
      "A2,Ann,2026-05-10,500.00,NET30",
      "B1,Bob,2026-04-10,500.00,NET30",
      "B2,Bob,2026-05-10,500.00,NET30",
      "C1,Cy,2026-04-10,500.00,NET30",
      "C2,Cy,2026-05-10,500.00,NET30",
    ],
    receipts: [
      "R1,Ann,2026-05-16,500.00,A1",
      "R2,Bob,2026-05-15,500.00,B1",
      "R3,Cy,2026-05-14,500.00,C1",
    ],
    credit_notes: [
      "C1,Ann,2026-05-15,500.00,A1;A2",
      "C2,Bob,2026-05-15,500.00,B1;B2",
      "C3,Cy,2026-05-15,500.00,C1;C2",
    ],
  }

  expect csv_on(books) == csv_report([
    "Ann,0.00,500.00,0.00,0.00,0.00,500.00,0.00,0.00,0.00,0,0.00,",
    "Bob,0.00,500.00,0.00,0.00,0.00,500.00,0.00,0.00,0.00,0,0.00,",
  ])
}

test "a dispute that stays open may hide all of a customer's slippage" {
  // Without B0, Bob would have 29 days of it.
  books = Rows {
    invoices: [
      "A1,Ann,2026-05-01,1200.00,NET30",
      "B0,Bob,2025-05-25,1000.00,NET30",
      "B1,Bob,2026-01-10,1000.00,NET30",
      "B2,Bob,2026-05-01,1000.00,NET30",
    ],
    receipts: ["R1,Bob,2026-02-09,1000.00,B1"],
    disputes: ["B0,2025-06-04,,"],
  }

  expect report_on(books) == """
    Aged debts at 2026-06-29, by days overdue

    Customer  Current      1-30  31-60  61-90   Over 90  Unapplied   Balance  Disputed
    Ann             -  1,200.00      -      -         -          -  1,200.00         -
    Bob             -  1,000.00      -      -  1,000.00          -  2,000.00  1,000.00
    Total           -  2,200.00      -      -  1,000.00          -  3,200.00  1,000.00

    Chase list

    #  Customer  To chase  Slippage  Priority
    1  Ann       1,200.00         -  1,200.00
    2  Bob       1,000.00         -  1,000.00

    """
}

test "what a returned receipt paid is owed again, and counts as slippage" {
  books = Rows {
    invoices: ["A1,Ann,2026-01-05,1000.00,NET30", "A2,Ann,2026-04-30,1000.00,NET30"],
    receipts: ["R1,Ann,2026-02-04,1000.00,A1", "R2,Ann,2026-05-30,1000.00,A2"],
    returns: ["R2,Ann,2026-06-29"],
  }

  expect csv_on(books)
    == csv_report(["Ann,0.00,1000.00,0.00,0.00,0.00,0.00,1000.00,0.00,1000.00,30,2000.00,1"])
}

test "a mistake in returns.csv stops the report" {
  with_example(() => {
    write_rows("returns", ["R7,Elm Deli,2026-06-14"])
    expect run_command("books --as-of 2026-06-29") == CommandResult {
      exit_code: 1,
      stderr: "aged-debts: returns.csv, line 2: this customer has no such receipt or credit note "
        + "dated on or before this row\n",
    }

    write_rows("returns", ["R7,Elm Deli,2026-06-17", "R7,Elm Deli,2026-06-16"])
    expect run_command("books --as-of 2026-06-29") == CommandResult {
      exit_code: 1,
      stderr: "aged-debts: returns.csv, line 3: this receipt is already returned on an earlier line\n",
    }
  })
}

test "a file that may be absent isn't taken for absent when it can't be read" {
  with_example(() => {
    write_file("books/returns.csv", [u8(0xff)])
    expect run_command("books --as-of 2026-06-29").exit_code == 2
    write_file("books/returns.csv", "")
    expect run_command("books --as-of 2026-06-29").exit_code == 1
  })
}

test "a file that may be absent isn't taken for absent when it's a broken link" {
  name = each("returns", "refunds", "limits")
  with_example(() => {
    scenarios.main_host().edit_disk(disk => {
      with Fs, Disk, FileInfo, FileControl = edit disk {
        file_details.make_symlink("renamed.csv", "books/{name}.csv")
      }
    })

    expect run_command("books --as-of 2026-06-29") == CommandResult {
      exit_code: 2,
      stderr: "aged-debts: books/{name}.csv: no such file or folder\n",
    }
  })
}

test "a refund takes spare money first, and then reopens invoices at their age" {
  books = Rows {
    invoices: [
      "A1,Ann,2026-04-01,320.00,NET30",
      "B1,Bob,2026-03-02,900.00,NET30",
      "C1,Cy,2026-01-10,500.00,NET30",
      "C2,Cy,2026-04-10,300.00,NET30",
      "D1,Di,2026-01-15,700.00,NET30",
    ],
    receipts: [
      "R1,Ann,2026-05-01,350.00,A1",
      "R2,Bob,2026-04-01,900.00,B1",
      "R3,Cy,2026-05-10,800.00,C2=300.00;C1=500.00",
      "R4,Di,2026-06-01,700.00,",
    ],
    credit_notes: ["N1,Bob,2026-04-20,200.00,B1"],
    refunds: [
      "F1,Ann,2026-05-15,30.00,R1,",
      "F1,Bob,2026-05-04,120.00,,N1",
      "F2,Bob,2026-06-29,50.00,,N1",
      "F3,Bob,2026-06-30,999.00,,N1",
      "F4,Cy,2026-06-10,150.00,R3,",
      "F5,Di,2026-06-22,700.00,R4,",
    ],
  }

  expect report_on(books) == """
    Aged debts at 2026-06-29, by days overdue

    Customer  Current  1-30  31-60  61-90  Over 90  Unapplied  Balance  Disputed
    Bob             -     -      -      -        -      30.00   -30.00         -
    Cy              -     -      -      -   150.00          -   150.00         -
    Di              -     -      -      -   700.00          -   700.00         -
    Total           -     -      -      -   850.00      30.00   820.00         -

    Chase list

    #  Customer  To chase  Slippage  Priority
    1  Di          700.00         -  1,400.00
    2  Cy          150.00         -    300.00

    """
}

test "a payment that was made twice and refunded doesn't make the past look prompt" {
  books = Rows {
    invoices: [
      "B1,Bob,2026-01-05,1000.00,NET30",
      "B2,Bob,2026-02-02,1000.00,NET30",
      "B3,Bob,2026-04-06,1000.00,NET30",
      "B4,Bob,2026-05-20,1500.00,NET30",
    ],
    receipts: [
      "R1,Bob,2026-02-24,1000.00,",
      "R2,Bob,2026-02-25,1000.00,",
      "R3,Bob,2026-03-24,1000.00,",
      "R4,Bob,2026-05-26,1000.00,",
    ],
    refunds: ["F1,Bob,2026-04-10,1000.00,R2,"],
  }

  expect csv_on(books)
    == csv_report(["Bob,0.00,1500.00,0.00,0.00,0.00,0.00,1500.00,0.00,1500.00,0,1500.00,1"])
}

test "a receipt keeps its turn when its spare money is refunded" {
  // If the note went first, it would pay B, and leave C unpaid.
  (amount, names) = each(("800.00", "A=300.00;B=500.00"), ("700.00", "B"))
  books = Rows {
    invoices: [
      "A,Ann,2026-04-01,100.00,NET30",
      "B,Ann,2026-04-01,500.00,NET30",
      "C,Ann,2026-04-01,500.00,NET30",
    ],
    receipts: ["R1,Ann,2026-05-01,{amount},{names}", "R2,Ann,2026-05-03,100.00,A"],
    credit_notes: ["N1,Ann,2026-05-02,500.00,B;C"],
    refunds: ["F1,Ann,2026-06-01,200.00,R1,"],
  }

  report = statement_on(books, "Ann")
  expect not report.contains("Unpaid installments")
}

test "a refund from a receipt that's returned, before or after, is owed as well" {
  books = Rows {
    invoices: ["A1,Ann,2026-04-01,320.00,NET30"],
    receipts: ["R1,Ann,2026-05-01,350.00,A1"],
    returns: ["R1,Ann,{each("2026-05-10", "2026-05-30", "2026-06-10")}"],
    refunds: ["F1,Ann,2026-05-30,30.00,R1,"],
  }

  expect csv_on(books)
    == csv_report(["Ann,0.00,30.00,320.00,0.00,0.00,0.00,350.00,0.00,350.00,0,350.00,1"])
}

test "a mistake in refunds.csv stops the report" {
  with_example(() => {
    write_rows("refunds", [
      "F1,Elm Deli,2026-06-20,200.00,R7,",
      "F2,Elm Deli,2026-06-16,150.01,R7,",
    ])
    expect run_command("books --as-of 2026-06-29") == CommandResult {
      exit_code: 1,
      stderr: "aged-debts: refunds.csv, line 3: the refunds add up to more than the receipt or "
        + "credit note\n",
    }
  })
}

test "the returns of the last 90 days follow the chase list, even if paid up since" {
  books = Rows {
    invoices: [
      "A1,Ann,2026-02-19,5000.00,NET30", "B1,Bob,2026-05-01,6000.00,NET30",
      "C1,Cy,2026-02-20,400.00,NET30", "C2,Cy,2026-02-21,250.00,NET30",
    ],
    receipts: [
      "R1,Ann,2026-06-20,5000.00,A1", "R1,Cy,2026-03-22,400.00,C1", "R2,Cy,2026-03-23,250.00,C2",
      "R3,Cy,2026-04-06,650.00,C1;C2",
    ],
    returns: ["R1,Cy,2026-03-30", "R2,Cy,2026-03-31", "R1,Ann,2026-06-26"],
  }

  expect report_on(books) == """
    Aged debts at 2026-06-29, by days overdue

    Customer  Current      1-30  31-60  61-90   Over 90  Unapplied    Balance  Disputed
    Ann             -         -      -      -  5,000.00          -   5,000.00         -
    Bob             -  6,000.00      -      -         -          -   6,000.00         -
    Total           -  6,000.00      -      -  5,000.00          -  11,000.00         -

    Chase list

    #  Customer  To chase  Slippage   Priority
    1  Ann       5,000.00         -  10,000.00
    2  Bob       6,000.00         -   6,000.00

    Returned in the last 90 days

    Customer  Receipt  Received    Returned      Amount
    Ann       R1       2026-06-20  2026-06-26  5,000.00
    Cy        R2       2026-03-23  2026-03-31    250.00

    """
  expect report_on(books, as_of: "2026-06-25") == """
    Aged debts at 2026-06-25, by days overdue

    Customer  Current      1-30  31-60  61-90  Over 90  Unapplied   Balance  Disputed
    Bob             -  6,000.00      -      -        -          -  6,000.00         -
    Total           -  6,000.00      -      -        -          -  6,000.00         -

    Chase list

    #  Customer  To chase  Slippage  Priority
    1  Bob       6,000.00         -  6,000.00

    Returned in the last 90 days

    Customer  Receipt  Received    Returned    Amount
    Cy        R2       2026-03-23  2026-03-31  250.00
    Cy        R1       2026-03-22  2026-03-30  400.00

    """
}

test "a statement lists the customer's returns and refunds, however old" {
  books = Rows {
    invoices: ["A1,Ann,2026-01-05,1000.00,NET30", "A2,Ann,2026-04-20,600.00,NET30"],
    receipts: [
      "R1,Ann,2026-02-04,1300.00,A1",
      "R2,Ann,2026-05-05,100.00,refund F1",
      "R3,Ann,2026-06-01,850.00,",
    ],
    credit_notes: ["N1,Ann,2026-05-01,80.00,A2"],
    disputes: ["A1,2026-02-20,,200.00"],
    returns: ["R1,Ann,2026-02-16"],
    refunds: ["F1,Ann,2026-02-09,300.00,R1,", "F2,Ann,2026-05-11,30.00,,N1"],
  }

  expect statement_on(books, "Ann") == """
    Aged debts at 2026-06-29, by days overdue

    Customer  Current  1-30   31-60  61-90  Over 90  Unapplied  Balance  Disputed
    Ann             -     -  550.00      -   350.00          -   900.00    200.00

    Unpaid installments

    Invoice    Date        Due          Overdue    Amount    Owed  Disputed
    A1         2026-01-05  2026-02-04  145 days  1,000.00  200.00    200.00
    refund F1  2026-02-09  2026-02-09  140 days    300.00  150.00         -
    A2         2026-04-20  2026-05-20   40 days    600.00  550.00         -

    Returned receipts

    Receipt  Received    Returned      Amount
    R1       2026-02-04  2026-02-16  1,300.00

    Refunds

    Refund  Date        From            Amount
    F2      2026-05-11  credit note N1   30.00
    F1      2026-02-09  receipt R1      300.00

    To chase: 700.00

    """
}

test "returns and refunds of one day go by customer, and then by number as text" {
  books = Rows {
    receipts: ["R1,Bob,2026-06-01,1,", "R9,Ann,2026-06-02,2,", "R10,Ann,2026-06-03,3,"],
    credit_notes: ["N,Ann,2026-06-01,9,"],
    returns: ["R1,Bob,2026-06-29", "R9,Ann,2026-06-29", "R10,Ann,2026-06-29"],
    refunds: ["F9,Ann,2026-06-29,1,R9,", "F1,Bob,2026-06-29,1,R1,", "F10,Ann,2026-06-29,2,,N"],
  }

  expect report_on(books).ends_with("""
    Nobody needs chasing.

    Returned in the last 90 days

    Customer  Receipt  Received    Returned    Amount
    Ann       R10      2026-06-03  2026-06-29    3.00
    Ann       R9       2026-06-02  2026-06-29    2.00
    Bob       R1       2026-06-01  2026-06-29    1.00

    """)
  expect statement_on(books, "Ann").ends_with("""
    money that names no invoice    6.00

    Returned receipts

    Receipt  Received    Returned    Amount
    R10      2026-06-03  2026-06-29    3.00
    R9       2026-06-02  2026-06-29    2.00

    Refunds

    Refund  Date        From           Amount
    F10     2026-06-29  credit note N    2.00
    F9      2026-06-29  receipt R9       1.00

    To chase: 0.00

    """)
}

test "a customer whose only receipt was returned has a statement, but no line" {
  books = Rows { receipts: ["R1,Ann,2026-01-20,5,"], returns: ["R1,Ann,2026-02-01"] }
  expect not report_on(books).contains("Ann")
  expect statement_on(books, "Ann").contains("R1       2026-01-20  2026-02-01    5.00")
}

// The text from the chase list's headings on.
fn chase_list_in(report: Str) -> Str {
  report.cut_text("Chase list\n\n").1 else panic("every report has a chase list")
}

// Birch Cafe has the least overdue, and the largest balance.
const three_debtors: List<Text> = [
  "1,Alder Stores,2026-05-10,2000.00,NET30",
  "2,Birch Cafe,2026-05-10,600.00,NET30",
  "3,Birch Cafe,2026-06-20,1900.00,NET30",
  "4,Cedar Hotel,2026-05-10,1000.00,NET30",
]

test "any row in limits.csv adds the column, even one for a customer with no records" {
  books = Rows { invoices: three_debtors, limits: ["Fir Lodge,100.00"] }
  expect chase_list_in(report_on(books)) == """
    #  Customer      To chase  Slippage  Priority  Over limit
    1  Alder Stores  2,000.00         -  2,000.00           -
    2  Cedar Hotel   1,000.00         -  1,000.00           -
    3  Birch Cafe      600.00         -    600.00           -

    """
}

test "a limits.csv that has only its headings is like none" {
  absent = Rows { invoices: three_debtors }
  empty = Rows { ..absent, limits: [] }
  expect report_on(empty) == report_on(absent) and csv_on(empty) == csv_on(absent)
  expect not report_on(absent).contains("Over limit") and not csv_on(absent).contains("Over limit")
}

test "the excess is the balance less the limit, however large the limit is" {
  with_example(() => {
    write_rows("limits", [
      "Alder Stores,1000.00",
      "Birch Cafe,1350.00",
      "Elm Deli,92233720368547758.07",
    ])
    expect run_command("books --as-of 2026-06-29").stdout
      .contains("1  Alder Stores  1,400.00         -  2,800.00    1,600.00\n")
    rows = csv.rows(run_command("books --as-of 2026-06-29 --csv").stdout, ',')
    expect rows.map(row => row[13]) == ["Over limit", "1600.00", "0.00", "0.00", "0.00", "0.00"]
  })
}

test "a limit doesn't change a statement" {
  with_example(() => {
    before = run_command("books --as-of 2026-06-29 --customer 'Birch Cafe'")
    write_rows("limits", ["Birch Cafe,0.00"])
    expect run_command("books --as-of 2026-06-29 --customer 'Birch Cafe'") == before
  })
}

test "a mistake in limits.csv stops the report" {
  with_example(() => {
    write_rows("limits", ["Alder Stores,5000.00", "Birch Cafe,2000.00", "Alder Stores,6000.00"])
    options = each("", "--csv", "--customer 'Cedar Hotel'")
    expect run_command("books --as-of 2026-06-29 {options}") == CommandResult {
      exit_code: 1,
      stderr: "aged-debts: limits.csv, line 4: this customer already has a limit on an earlier line\n",
    }
  })
}

test "a customer who is over their limit comes first, and one without a limit isn't over" {
  books = Rows { invoices: three_debtors, limits: ["Alder Stores,5000.00", "Birch Cafe,2000.00"] }
  expect report_on(books) == """
    Aged debts at 2026-06-29, by days overdue

    Customer       Current      1-30  31-60  61-90  Over 90  Unapplied   Balance  Disputed
    Alder Stores         -  2,000.00      -      -        -          -  2,000.00         -
    Birch Cafe    1,900.00    600.00      -      -        -          -  2,500.00         -
    Cedar Hotel          -  1,000.00      -      -        -          -  1,000.00         -
    Total         1,900.00  3,600.00      -      -        -          -  5,500.00         -

    Chase list

    #  Customer      To chase  Slippage  Priority  Over limit
    1  Birch Cafe      600.00         -    600.00      500.00
    2  Alder Stores  2,000.00         -  2,000.00           -
    3  Cedar Hotel   1,000.00         -  1,000.00           -

    """
}

test "exactly at the limit isn't over, 0.00 is a limit, and unapplied credit counts" {
  books = Rows {
    invoices: [
      "1,Alder Stores,2026-05-10,3000.00,NET30",
      "2,Birch Cafe,2026-05-10,1000.01,NET30",
      "3,Cedar Hotel,2026-05-10,50.00,NET30",
      "4,Dunn & Sons,2026-05-10,2100.00,NET30",
      "5,Dunn & Sons,2026-04-10,100.00,NET30",
    ],
    receipts: ["R1,Dunn & Sons,2026-05-10,300.00,5"],
    limits: [
      "Alder Stores,3000.00",
      "Birch Cafe,1000.00",
      "Cedar Hotel,0.00",
      "Dunn & Sons,2000.00",
    ],
  }

  expect chase_list_in(report_on(books)) == """
    #  Customer      To chase  Slippage  Priority  Over limit
    1  Birch Cafe    1,000.01         -  1,000.01        0.01
    2  Cedar Hotel      50.00         -     50.00       50.00
    3  Alder Stores  3,000.00         -  3,000.00           -
    4  Dunn & Sons   1,900.00         -  1,900.00           -

    """
}

test "those who are over go by priority and name, if they have anything to chase" {
  books = Rows {
    invoices: [
      "1,Alder Stores,2026-05-10,9000.00,NET30",
      "2,Birch Cafe,2026-05-10,800.00,NET30",
      "3,Cedar Hotel,2026-05-10,800.00,NET30",
      "4,Cedar Hotel,2026-06-20,4000.00,NET30",
      "5,Dunn & Sons,2026-02-01,500.00,NET30",
      "6,Elm Deli,2026-06-20,7000.00,NET30",
    ],
    limits: [
      "Elm Deli,1000.00",
      "Dunn & Sons,450.00",
      "Cedar Hotel,1000.00",
      "Birch Cafe,700.00",
      "Fir Lodge,100.00",
    ],
  }

  expect chase_list_in(report_on(books)) == """
    #  Customer      To chase  Slippage  Priority  Over limit
    1  Dunn & Sons     500.00         -  1,000.00       50.00
    2  Birch Cafe      800.00         -    800.00      100.00
    3  Cedar Hotel     800.00         -    800.00    3,800.00
    4  Alder Stores  9,000.00         -  9,000.00           -

    """
  expect csv_on(books) == """
    Customer,Current,1-30,31-60,61-90,Over 90,Unapplied,Balance,Disputed,To chase,Slippage,Priority,Place,Over limit
    Alder Stores,0.00,9000.00,0.00,0.00,0.00,0.00,9000.00,0.00,9000.00,0,9000.00,4,0.00
    Birch Cafe,0.00,800.00,0.00,0.00,0.00,0.00,800.00,0.00,800.00,0,800.00,2,100.00
    Cedar Hotel,4000.00,800.00,0.00,0.00,0.00,0.00,4800.00,0.00,800.00,0,800.00,3,3800.00
    Dunn & Sons,0.00,0.00,0.00,0.00,500.00,0.00,500.00,0.00,500.00,0,1000.00,1,50.00
    Elm Deli,7000.00,0.00,0.00,0.00,0.00,0.00,7000.00,0.00,0.00,0,0.00,,6000.00

    """
}

test "a returned receipt puts a customer over their limit from the day of its return" {
  books = Rows {
    invoices: [
      "1,Alder Stores,2026-05-10,2000.00,NET30",
      "2,Birch Cafe,2026-05-01,900.00,NET30",
      "3,Birch Cafe,2026-05-15,400.00,NET30",
    ],
    receipts: ["R1,Birch Cafe,2026-06-18,900.00,2"],
    returns: ["R1,Birch Cafe,2026-06-24"],
    limits: ["Birch Cafe,1000.00"],
  }

  report = report_on(books)
  expect chase_list_in(report) == """
    #  Customer      To chase  Slippage  Priority  Over limit
    1  Birch Cafe    1,300.00         -  1,300.00      300.00
    2  Alder Stores  2,000.00         -  2,000.00           -

    Returned in the last 90 days

    Customer    Receipt  Received    Returned    Amount
    Birch Cafe  R1       2026-06-18  2026-06-24  900.00

    """
  expect chase_list_in(report_on(books, as_of: "2026-06-22")) == """
    #  Customer      To chase  Slippage  Priority  Over limit
    1  Alder Stores  2,000.00         -  2,000.00           -
    2  Birch Cafe      400.00         -    400.00           -

    """
}

test "a disputed amount counts toward the excess, but doesn't put a customer first" {
  books = Rows {
    invoices: three_debtors,
    disputes: ["3,2026-06-21,,500.00"],
    limits: ["Birch Cafe,2000.00"],
  }

  expect chase_list_in(report_on(books)) == """
    #  Customer      To chase  Slippage  Priority  Over limit
    1  Alder Stores  2,000.00         -  2,000.00           -
    2  Cedar Hotel   1,000.00         -  1,000.00           -
    3  Birch Cafe      600.00         -    600.00      500.00

    """

  // Each of these leaves them over without it.
  dispute = each("3,2026-06-21,,499.99", "3,2026-06-21,2026-06-29,500.00")
  expect report_on(Rows { ..books, disputes: [dispute] })
    .contains("1  Birch Cafe      600.00         -    600.00      500.00\n")
}

test "a receipt for a list that holds back a disputed amount leaves just that owed" {
  books = Rows {
    invoices: [
      "A,Ann,2026-02-01,1000.00,NET30",
      "B,Ann,2026-02-10,500.00,NET30",
      "C,Bob,2026-05-01,400.00,NET30",
    ],
    receipts: ["R1,Ann,2026-03-01,1200.00,A;B"],
    disputes: ["A,2026-02-05,,300.00"],
  }

  expect report_on(books) == """
    Aged debts at 2026-06-29, by days overdue

    Customer  Current    1-30  31-60  61-90  Over 90  Unapplied  Balance  Disputed
    Ann             -       -      -      -   300.00          -   300.00    300.00
    Bob             -  400.00      -      -        -          -   400.00         -
    Total           -  400.00      -      -   300.00          -   700.00    300.00

    Chase list

    #  Customer  To chase  Slippage  Priority
    1  Bob         400.00         -    400.00

    """
}

test "installments that are paid on the day by receipts for a list aren't chased" {
  books = Rows {
    terms: usual_terms + List.filled_by(12, n => "M12,net,{n + 1},0,1"),
    invoices: [
      "A,Ann,2025-12-01,12000.00,M12",
      "B,Ann,2025-12-01,12000.00,M12",
      "C,Bob,2026-04-01,10000.00,NET30",
    ],
    receipts: [
      "R1,Ann,2026-01-01,2000.00,A;B",
      "R2,Ann,2026-02-01,2000.00,A;B",
      "R3,Ann,2026-03-01,2000.00,A;B",
      "R4,Ann,2026-04-01,2000.00,A;B",
      "R5,Ann,2026-05-01,2000.00,A;B",
      "R6,Ann,2026-06-01,2000.00,A;B",
    ],
  }

  expect report_on(books) == """
    Aged debts at 2026-06-29, by days overdue

    Customer    Current  1-30      31-60  61-90  Over 90  Unapplied    Balance  Disputed
    Ann       12,000.00     -          -      -        -          -  12,000.00         -
    Bob               -     -  10,000.00      -        -          -  10,000.00         -
    Total     12,000.00     -  10,000.00      -        -          -  22,000.00         -

    Chase list

    #  Customer   To chase  Slippage   Priority
    1  Bob       10,000.00         -  10,000.00

    """
}

test "a list passes over open disputes, unless it's paid in full after refunds" {
  books = Rows {
    invoices: [
      "A1,Ann,2026-04-20,1000.00,NET30",
      "A2,Ann,2026-05-10,500.00,NET30",
      "B1,Bob,2026-04-20,1000.00,NET30",
      "B2,Bob,2026-05-10,500.00,NET30",
      "C1,Cy,2026-04-20,1000.00,NET30",
      "C2,Cy,2026-05-10,500.00,NET30",
      "D1,Di,2026-04-20,1000.00,NET30",
      "D2,Di,2026-05-10,500.00,NET30",
      "E1,Ed,2026-04-20,1000.00,NET30",
      "E2,Ed,2026-05-10,500.00,NET30",
    ],
    receipts: [
      "R1,Ann,2026-05-20,1500.00,A1;A2",
      "R1,Bob,2026-05-20,1300.00,B1;B2",
      "R1,Cy,2026-05-20,1300.00,C1;C2",
      "R1,Di,2026-05-20,1500.00,D1;D2",
      "R1,Ed,2026-05-20,1200.00,E1;E2",
    ],
    disputes: [
      "A1,2026-05-05,,300.00",
      "B1,2026-05-05,,300.00",
      "C1,2026-05-05,2026-06-29,300.00",
      "D1,2026-05-05,,300.00",
      "E1,2026-06-10,,300.00",
    ],
    refunds: ["F1,Di,2026-06-01,300.00,R1,"],
  }

  expect report_on(books) == """
    Aged debts at 2026-06-29, by days overdue

    Customer  Current    1-30   31-60  61-90  Over 90  Unapplied   Balance  Disputed
    Bob             -       -  300.00      -        -     100.00    200.00    300.00
    Cy              -  200.00       -      -        -          -    200.00         -
    Di              -       -  300.00      -        -          -    300.00    300.00
    Ed              -       -  300.00      -        -          -    300.00    300.00
    Total           -  200.00  900.00      -        -     100.00  1,000.00    900.00

    Chase list

    #  Customer  To chase  Slippage  Priority
    1  Cy          200.00         -    200.00

    """
}

test "a list's order counts on a credit note or with amounts, but not on a plain receipt" {
  books = Rows {
    invoices: [
      "A1,Ann,2026-04-20,1000.00,NET30",
      "A2,Ann,2026-05-10,500.00,NET30",
      "B1,Bob,2026-04-20,1000.00,NET30",
      "B2,Bob,2026-05-10,500.00,NET30",
      "C1,Cy,2026-04-20,1000.00,NET30",
      "C2,Cy,2026-05-10,500.00,NET30",
    ],
    receipts: [
      "P1,Ann,2026-05-20,700.00,A2;A1",
      "P1,Cy,2026-05-20,700.00,C2=500.00;C1=200.00",
    ],
    credit_notes: ["P1,Bob,2026-05-20,700.00,B2;B1"],
  }

  expect report_on(books) == """
    Aged debts at 2026-06-29, by days overdue

    Customer  Current    1-30     31-60  61-90  Over 90  Unapplied   Balance  Disputed
    Ann             -  500.00    300.00      -        -          -    800.00         -
    Bob             -       -    800.00      -        -          -    800.00         -
    Cy              -       -    800.00      -        -          -    800.00         -
    Total           -  500.00  1,900.00      -        -          -  2,400.00         -

    Chase list

    #  Customer  To chase  Slippage  Priority
    1  Ann         800.00         -    800.00
    2  Bob         800.00         -    800.00
    3  Cy          800.00         -    800.00

    """
}

test "a list's oldest installments don't depend on what later receipts paid" {
  books = Rows {
    terms: usual_terms + [
      "M2,net,0,30,1",
      "M2,net,0,90,1",
      "LONG,net,1,0,1",
      "LONG,net,6,0,1",
      "HALVES,net,1,0,1",
      "HALVES,net,2,0,1",
    ],
    invoices: [
      "A,Ann,2026-03-02,600.00,M2",
      "B,Ann,2026-03-01,600.00,HALVES",
      "C,Ann,2026-04-01,600.00,LONG",
    ],
    receipts: [
      "R1,Ann,2026-04-01,600.00,A;B",
      "R2,Ann,2026-05-01,600.00,B;C",
      "R3,Ann,2026-05-31,300.00,A",
    ],
  }

  expect statement_on(books, "Ann") == """
    Aged debts at 2026-06-29, by days overdue

    Customer  Current  1-30  31-60  61-90  Over 90  Unapplied  Balance  Disputed
    Ann        300.00     -      -      -        -          -   300.00         -

    Unpaid installments

    Invoice  Date        Due         Overdue  Amount    Owed  Disputed
    C        2026-04-01  2026-10-01        -  300.00  300.00         -

    To chase: 0.00

    """
}

test "what a list doesn't need outside its disputes stays unapplied" {
  books = Rows {
    invoices: [
      "A,Ann,2026-04-20,1000.00,NET30",
      "B,Ann,2026-05-01,500.00,NET30",
      "C,Ann,2026-05-10,400.00,NET30",
    ],
    receipts: ["R1,Ann,2026-05-20,1300.00,A;B"],
    disputes: ["A,2026-05-05,,300.00"],
  }

  expect statement_on(books, "Ann") == """
    Aged debts at 2026-06-29, by days overdue

    Customer  Current    1-30   31-60  61-90  Over 90  Unapplied  Balance  Disputed
    Ann             -  400.00  300.00      -        -     100.00   600.00    300.00

    Unpaid installments

    Invoice  Date        Due         Overdue    Amount    Owed  Disputed
    A        2026-04-20  2026-05-20  40 days  1,000.00  300.00    300.00
    C        2026-05-10  2026-06-09  20 days    400.00  400.00         -

    Unapplied credit

    From        Amount
    receipt R1  100.00

    To chase: 300.00

    """
}

test "once a list pays an invoice in full, an earlier one doesn't pass over its dispute" {
  // If R1 went to B, which isn't due, the dispute would add 100.00 to the chase. A name that's
  // there twice is owed only once.
  books = Rows {
    invoices: [
      "A,Ann,2026-04-01,100.00,NET30",
      "B,Ann,2026-06-20,100.00,NET30",
      "C,Ann,2026-04-01,50.00,NET30",
      "Z,Ann,2026-05-01,500.00,NET30",
    ],
    receipts: ["R1,Ann,2026-06-21,100.00,A;B", "R2,Ann,2026-06-22,150.00,{each("A;C", "A;C;A")}"],
    disputes: ["A,2026-04-05,,"],
  }

  expect csv_on(books)
    == csv_report(["Ann,100.00,500.00,0.00,0.00,0.00,100.00,500.00,0.00,400.00,0,400.00,1"])
}

test "a list sees a later credit note and a receipt of its own day, but no later receipt" {
  // R1 pays A's first installment, unless it sees that paid. Then B's is the oldest.
  (receipt, note, pays_b) = each(
    ("R2,Ann,2026-02-01,100.00,A", "", true),
    ("R2,Ann,2026-02-02,100.00,A", "", false),
    ("", "N1,Ann,2026-02-02,100.00,A", true),
  )
  books = Rows {
    invoices: ["A,Ann,2026-01-01,300.00,THIRDS", "B,Ann,2026-01-02,100.00,NET30"],
    receipts: ["R1,Ann,2026-02-01,100.00,A;B", receipt],
    credit_notes: [note],
  }

  expect statement_on(books, "Ann").contains("\nB ") != pays_b
}

fn swallow_warning(file: Str, line: Int) -> Text {
  "aged-debts: warning: {file}, line {line}: a cell has a line break, and may have swallowed a row, "
    + "so check for a stray \"\n"
}

test "ditto marks that swallow an invoice get a warning, and change no figure" {
  on_a_machine(() => {
    write_books(Rows {})
    write_file(
      "books/invoices.csv",
      """
        invoice,customer,date,amount,terms,remarks
        A,Ann,2026-05-01,100.00,NET30,by van
        B,Ann,2026-05-02,1000.00,NET30,"
        C,Bob,2026-05-03,2000.00,NET30,"
        """,
    )
    stdout = """
      Aged debts at 2026-06-29, by days overdue

      Customer  Current      1-30  31-60  61-90  Over 90  Unapplied   Balance  Disputed
      Ann             -  1,100.00      -      -        -          -  1,100.00         -
      Total           -  1,100.00      -      -        -          -  1,100.00         -

      Chase list

      #  Customer  To chase  Slippage  Priority
      1  Ann       1,100.00         -  1,100.00

      """
    expect run_command("books --as-of 2026-06-29")
      == CommandResult { stdout, stderr: swallow_warning("invoices.csv", 3) }
  })
}

// No row is needed by another, unless it's the first in its file.
const small_books = Rows {
  terms: ["N,net,,30,", "E,eom,,,", "F,eom,1,,"],
  invoices: ["A,Ann,2026-01-01,90,N", "B,Ann,2026-01-02,80,N", "C,Bob,2026-01-03,70,N"],
  receipts: ["R,Ann,2026-02-01,9,A", "S,Ann,2026-02-02,8,"],
  credit_notes: ["K,Ann,2026-02-01,5,A", "L,Ann,2026-02-02,4,"],
  disputes: ["A,2026-02-01,,1", "A,2026-02-02,,2"],
  returns: ["R,Ann,2026-03-01", "S,Ann,2026-03-02"],
  refunds: ["F,Ann,2026-03-01,1,,K", "G,Ann,2026-03-02,1,,K"],
  limits: ["Ann,10", "Bob,20"],
}

test "no row of any file is lost to ditto marks without a warning" (seed: u64) {
  var rng = random.new(seed)
  files = small_books.files()
  (name, records) = files[rng.below(files.size)]

  // Two rows have a ditto mark in an extra column, and the first of them may be the headings.
  var lines = rows.text_of(name, records).lines().map(line => line.split(',').map(cell => "{cell}"))
  column = rng.below(lines[0].size + 1)
  first = rng.below(records.size)
  second = first + 1 + rng.below(records.size - first)
  for at, edit cells in lines {
    cells.insert(column, if at == first or at == second { "\"" } else { "" })
  }

  ending = if rng.below(2) == 0 { "\n" } else { "\r\n" }
  on_a_machine(() => {
    write_books(small_books)
    expect run_command("books --as-of 2026-06-29").stderr == ""

    // The cells after the column come from the second row, so among the headings some may be lost.
    write_file("books/{name}.csv", lines.map(cells => cells.join(",")).join(ending))
    expect run_command("books --as-of 2026-06-29").stderr
      .starts_with(swallow_warning("{name}.csv", first + 1))
  })
}

test "spare money pays the next debt early, so a steady payer may show slippage" {
  books = Rows {
    invoices: [
      "D,Bob,2026-05-10,5500.00,NET30",
      "A0,Ann,2025-06-01,1000.00,NET30",
      "A1,Ann,2026-01-01,1000.00,NET30",
      "A2,Ann,2026-04-01,5000.00,NET30",
      "A3,Ann,2026-05-10,5000.00,NET30",
      "C0,Cy,2025-11-01,1000.00,NET30",
      "C1,Cy,2026-01-01,1000.00,NET30",
      "C2,Cy,2026-04-01,5000.00,NET30",
      "C3,Cy,2026-05-10,5000.00,NET30",
    ],
    receipts: [
      "R0,Ann,2025-07-21,2000.00,A0",
      "R1,Ann,2026-02-20,1000.00,A1",
      "R2,Ann,2026-05-21,5000.00,A2",
      "R0,Cy,2025-12-21,1000.00,",
      "R1,Cy,2026-02-20,1000.00,",
      "R2,Cy,2026-05-21,5000.00,",
    ],
    credit_notes: ["K,Cy,2026-06-25,1000.00,C0"],
  }

  expect report_on(books) == """
    Aged debts at 2026-06-29, by days overdue

    Customer  Current       1-30  31-60  61-90  Over 90  Unapplied    Balance  Disputed
    Ann             -   5,000.00      -      -        -   1,000.00   4,000.00         -
    Bob             -   5,500.00      -      -        -          -   5,500.00         -
    Cy              -   4,000.00      -      -        -          -   4,000.00         -
    Total           -  14,500.00      -      -        -   1,000.00  13,500.00         -

    Chase list

    #  Customer  To chase  Slippage  Priority
    1  Ann       4,000.00   16 days  6,133.33
    2  Cy        4,000.00   16 days  6,133.33
    3  Bob       5,500.00         -  5,500.00

    """
}
