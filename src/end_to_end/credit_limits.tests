// Credit limits, and who comes first for being over theirs.
import csv
import server/scenarios { CommandResult, run_command }
import ../main { csv_on, report_on, with_example, write_rows }
import ../rows { Rows }

with scenarios

// The text from the chase list's headings on.
fn chase_list_in(report: Str) -> Str {
  report.cut_text("Chase list\n\n").1 else panic("every report has a chase list")
}

// Birch Cafe has the least overdue, and the largest balance.
const three_debtors: List<Text> = [
  "1,Alder Stores,2026-05-10,2000.00,NET30",
  "2,Birch Cafe,2026-05-10,600.00,NET30",
  "3,Birch Cafe,2026-06-20,1900.00,NET30",
  "4,Cedar Hotel,2026-05-10,1000.00,NET30",
]

test "a customer who is over their limit comes first, and one without a limit isn't over" {
  books = Rows { invoices: three_debtors, limits: ["Alder Stores,5000.00", "Birch Cafe,2000.00"] }
  expect report_on(books) == """
    Aged debts at 2026-06-29, by days overdue

    Customer       Current      1-30  31-60  61-90  Over 90  Unapplied   Balance  Disputed
    Alder Stores         -  2,000.00      -      -        -          -  2,000.00         -
    Birch Cafe    1,900.00    600.00      -      -        -          -  2,500.00         -
    Cedar Hotel          -  1,000.00      -      -        -          -  1,000.00         -
    Total         1,900.00  3,600.00      -      -        -          -  5,500.00         -

    Chase list

    #  Customer      To chase  Slippage  Priority  Over limit
    1  Birch Cafe      600.00         -    600.00      500.00
    2  Alder Stores  2,000.00         -  2,000.00           -
    3  Cedar Hotel   1,000.00         -  1,000.00           -

    """
}

test "exactly at the limit isn't over, 0.00 is a limit, and unapplied credit counts" {
  books = Rows {
    invoices: [
      "1,Alder Stores,2026-05-10,3000.00,NET30",
      "2,Birch Cafe,2026-05-10,1000.01,NET30",
      "3,Cedar Hotel,2026-05-10,50.00,NET30",
      "4,Dunn & Sons,2026-05-10,2100.00,NET30",
      "5,Dunn & Sons,2026-04-10,100.00,NET30",
    ],
    receipts: ["R1,Dunn & Sons,2026-05-10,300.00,5"],
    limits: [
      "Alder Stores,3000.00",
      "Birch Cafe,1000.00",
      "Cedar Hotel,0.00",
      "Dunn & Sons,2000.00",
    ],
  }

  expect chase_list_in(report_on(books)) == """
    #  Customer      To chase  Slippage  Priority  Over limit
    1  Birch Cafe    1,000.01         -  1,000.01        0.01
    2  Cedar Hotel      50.00         -     50.00       50.00
    3  Alder Stores  3,000.00         -  3,000.00           -
    4  Dunn & Sons   1,900.00         -  1,900.00           -

    """
}

test "those who are over go by priority and name, if they have anything to chase" {
  books = Rows {
    invoices: [
      "1,Alder Stores,2026-05-10,9000.00,NET30",
      "2,Birch Cafe,2026-05-10,800.00,NET30",
      "3,Cedar Hotel,2026-05-10,800.00,NET30",
      "4,Cedar Hotel,2026-06-20,4000.00,NET30",
      "5,Dunn & Sons,2026-02-01,500.00,NET30",
      "6,Elm Deli,2026-06-20,7000.00,NET30",
    ],
    limits: [
      "Elm Deli,1000.00",
      "Dunn & Sons,450.00",
      "Cedar Hotel,1000.00",
      "Birch Cafe,700.00",
      "Fir Lodge,100.00",
    ],
  }

  expect chase_list_in(report_on(books)) == """
    #  Customer      To chase  Slippage  Priority  Over limit
    1  Dunn & Sons     500.00         -  1,000.00       50.00
    2  Birch Cafe      800.00         -    800.00      100.00
    3  Cedar Hotel     800.00         -    800.00    3,800.00
    4  Alder Stores  9,000.00         -  9,000.00           -

    """
  expect csv_on(books) == """
    Customer,Current,1-30,31-60,61-90,Over 90,Unapplied,Balance,Disputed,To chase,Slippage,Priority,Place,Over limit
    Alder Stores,0.00,9000.00,0.00,0.00,0.00,0.00,9000.00,0.00,9000.00,0,9000.00,4,0.00
    Birch Cafe,0.00,800.00,0.00,0.00,0.00,0.00,800.00,0.00,800.00,0,800.00,2,100.00
    Cedar Hotel,4000.00,800.00,0.00,0.00,0.00,0.00,4800.00,0.00,800.00,0,800.00,3,3800.00
    Dunn & Sons,0.00,0.00,0.00,0.00,500.00,0.00,500.00,0.00,500.00,0,1000.00,1,50.00
    Elm Deli,7000.00,0.00,0.00,0.00,0.00,0.00,7000.00,0.00,0.00,0,0.00,,6000.00

    """
}

test "a returned receipt puts a customer over their limit from the day of its return" {
  books = Rows {
    invoices: [
      "1,Alder Stores,2026-05-10,2000.00,NET30",
      "2,Birch Cafe,2026-05-01,900.00,NET30",
      "3,Birch Cafe,2026-05-15,400.00,NET30",
    ],
    receipts: ["R1,Birch Cafe,2026-06-18,900.00,2"],
    returns: ["R1,Birch Cafe,2026-06-24"],
    limits: ["Birch Cafe,1000.00"],
  }

  report = report_on(books)
  expect chase_list_in(report) == """
    #  Customer      To chase  Slippage  Priority  Over limit
    1  Birch Cafe    1,300.00         -  1,300.00      300.00
    2  Alder Stores  2,000.00         -  2,000.00           -

    Returned in the last 90 days

    Customer    Receipt  Received    Returned    Amount
    Birch Cafe  R1       2026-06-18  2026-06-24  900.00

    """
  expect chase_list_in(report_on(books, as_of: "2026-06-22")) == """
    #  Customer      To chase  Slippage  Priority  Over limit
    1  Alder Stores  2,000.00         -  2,000.00           -
    2  Birch Cafe      400.00         -    400.00           -

    """
}

test "a disputed amount counts toward the excess, but doesn't put a customer first" {
  books = Rows {
    invoices: three_debtors,
    disputes: ["3,2026-06-21,,500.00"],
    limits: ["Birch Cafe,2000.00"],
  }

  expect chase_list_in(report_on(books)) == """
    #  Customer      To chase  Slippage  Priority  Over limit
    1  Alder Stores  2,000.00         -  2,000.00           -
    2  Cedar Hotel   1,000.00         -  1,000.00           -
    3  Birch Cafe      600.00         -    600.00      500.00

    """

  // Each of these leaves them over without it.
  dispute = each("3,2026-06-21,,499.99", "3,2026-06-21,2026-06-29,500.00")
  expect report_on(Rows { ..books, disputes: [dispute] })
    .contains("1  Birch Cafe      600.00         -    600.00      500.00\n")
}

test "the excess is the balance less the limit, however large the limit is" {
  with_example(() => {
    write_rows("limits", [
      "Alder Stores,1000.00",
      "Birch Cafe,1350.00",
      "Elm Deli,92233720368547758.07",
    ])
    expect run_command("books --as-of 2026-06-29").stdout
      .contains("1  Alder Stores  1,400.00         -  2,800.00    1,600.00\n")
    rows = csv.rows(run_command("books --as-of 2026-06-29 --csv").stdout, ',')
    expect rows.map(row => row[13]) == ["Over limit", "1600.00", "0.00", "0.00", "0.00", "0.00"]
  })
}

test "any row in limits.csv adds the column, even one for a customer with no records" {
  books = Rows { invoices: three_debtors, limits: ["Fir Lodge,100.00"] }
  expect chase_list_in(report_on(books)) == """
    #  Customer      To chase  Slippage  Priority  Over limit
    1  Alder Stores  2,000.00         -  2,000.00           -
    2  Cedar Hotel   1,000.00         -  1,000.00           -
    3  Birch Cafe      600.00         -    600.00           -

    """
}

test "a limits.csv that has only its headings is like none" {
  absent = Rows { invoices: three_debtors }
  empty = Rows { ..absent, limits: [] }
  expect report_on(empty) == report_on(absent) and csv_on(empty) == csv_on(absent)
  expect not report_on(absent).contains("Over limit") and not csv_on(absent).contains("Over limit")
}

test "a limit doesn't change a statement" {
  with_example(() => {
    before = run_command("books --as-of 2026-06-29 --customer 'Birch Cafe'")
    write_rows("limits", ["Birch Cafe,0.00"])
    expect run_command("books --as-of 2026-06-29 --customer 'Birch Cafe'") == before
  })
}

test "a mistake in limits.csv stops the report" {
  with_example(() => {
    write_rows("limits", ["Alder Stores,5000.00", "Birch Cafe,2000.00", "Alder Stores,6000.00"])
    options = each("", "--csv", "--customer 'Cedar Hotel'")
    expect run_command("books --as-of 2026-06-29 {options}") == CommandResult {
      exit_code: 1,
      stderr: "aged-debts: limits.csv, line 4: this customer already has a limit on an earlier line\n",
    }
  })
}
