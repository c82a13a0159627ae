// Receipts that the bank returned, and money that we refunded.
import server/scenarios { CommandResult, run_command }
import ../main { csv_on, csv_report, report_on, statement_on, with_example, write_rows }
import ../rows { Rows }

with scenarios

test "what a returned receipt paid is owed again, and counts as slippage" {
  books = Rows {
    invoices: ["A1,Ann,2026-01-05,1000.00,NET30", "A2,Ann,2026-04-30,1000.00,NET30"],
    receipts: ["R1,Ann,2026-02-04,1000.00,A1", "R2,Ann,2026-05-30,1000.00,A2"],
    returns: ["R2,Ann,2026-06-29"],
  }

  expect csv_on(books)
    == csv_report(["Ann,0.00,1000.00,0.00,0.00,0.00,0.00,1000.00,0.00,1000.00,30,2000.00,1"])
}

test "a refund takes spare money first, and then reopens invoices at their age" {
  books = Rows {
    invoices: [
      "A1,Ann,2026-04-01,320.00,NET30",
      "B1,Bob,2026-03-02,900.00,NET30",
      "C1,Cy,2026-01-10,500.00,NET30",
      "C2,Cy,2026-04-10,300.00,NET30",
      "D1,Di,2026-01-15,700.00,NET30",
    ],
    receipts: [
      "R1,Ann,2026-05-01,350.00,A1",
      "R2,Bob,2026-04-01,900.00,B1",
      "R3,Cy,2026-05-10,800.00,C2=300.00;C1=500.00",
      "R4,Di,2026-06-01,700.00,",
    ],
    credit_notes: ["N1,Bob,2026-04-20,200.00,B1"],
    refunds: [
      "F1,Ann,2026-05-15,30.00,R1,",
      "F1,Bob,2026-05-04,120.00,,N1",
      "F2,Bob,2026-06-29,50.00,,N1",
      "F3,Bob,2026-06-30,999.00,,N1",
      "F4,Cy,2026-06-10,150.00,R3,",
      "F5,Di,2026-06-22,700.00,R4,",
    ],
  }

  expect report_on(books) == """
    Aged debts at 2026-06-29, by days overdue

    Customer  Current  1-30  31-60  61-90  Over 90  Unapplied  Balance  Disputed
    Bob             -     -      -      -        -      30.00   -30.00         -
    Cy              -     -      -      -   150.00          -   150.00         -
    Di              -     -      -      -   700.00          -   700.00         -
    Total           -     -      -      -   850.00      30.00   820.00         -

    Chase list

    #  Customer  To chase  Slippage  Priority
    1  Di          700.00         -  1,400.00
    2  Cy          150.00         -    300.00

    """
}

test "a payment that was made twice and refunded doesn't make the past look prompt" {
  books = Rows {
    invoices: [
      "B1,Bob,2026-01-05,1000.00,NET30",
      "B2,Bob,2026-02-02,1000.00,NET30",
      "B3,Bob,2026-04-06,1000.00,NET30",
      "B4,Bob,2026-05-20,1500.00,NET30",
    ],
    receipts: [
      "R1,Bob,2026-02-24,1000.00,",
      "R2,Bob,2026-02-25,1000.00,",
      "R3,Bob,2026-03-24,1000.00,",
      "R4,Bob,2026-05-26,1000.00,",
    ],
    refunds: ["F1,Bob,2026-04-10,1000.00,R2,"],
  }

  expect csv_on(books)
    == csv_report(["Bob,0.00,1500.00,0.00,0.00,0.00,0.00,1500.00,0.00,1500.00,0,1500.00,1"])
}

test "a receipt keeps its turn when its spare money is refunded" {
  // If the note went first, it would pay B, and leave C unpaid.
  (amount, names) = each(("800.00", "A=300.00;B=500.00"), ("700.00", "B"))
  books = Rows {
    invoices: [
      "A,Ann,2026-04-01,100.00,NET30",
      "B,Ann,2026-04-01,500.00,NET30",
      "C,Ann,2026-04-01,500.00,NET30",
    ],
    receipts: ["R1,Ann,2026-05-01,{amount},{names}", "R2,Ann,2026-05-03,100.00,A"],
    credit_notes: ["N1,Ann,2026-05-02,500.00,B;C"],
    refunds: ["F1,Ann,2026-06-01,200.00,R1,"],
  }

  report = statement_on(books, "Ann")
  expect not report.contains("Unpaid installments")
}

test "a refund from a receipt that's returned, before or after, is owed as well" {
  books = Rows {
    invoices: ["A1,Ann,2026-04-01,320.00,NET30"],
    receipts: ["R1,Ann,2026-05-01,350.00,A1"],
    returns: ["R1,Ann,{each("2026-05-10", "2026-05-30", "2026-06-10")}"],
    refunds: ["F1,Ann,2026-05-30,30.00,R1,"],
  }

  expect csv_on(books)
    == csv_report(["Ann,0.00,30.00,320.00,0.00,0.00,0.00,350.00,0.00,350.00,0,350.00,1"])
}

test "the returns of the last 90 days follow the chase list, even if paid up since" {
  books = Rows {
    invoices: [
      "A1,Ann,2026-02-19,5000.00,NET30", "B1,Bob,2026-05-01,6000.00,NET30",
      "C1,Cy,2026-02-20,400.00,NET30", "C2,Cy,2026-02-21,250.00,NET30",
    ],
    receipts: [
      "R1,Ann,2026-06-20,5000.00,A1", "R1,Cy,2026-03-22,400.00,C1", "R2,Cy,2026-03-23,250.00,C2",
      "R3,Cy,2026-04-06,650.00,C1;C2",
    ],
    returns: ["R1,Cy,2026-03-30", "R2,Cy,2026-03-31", "R1,Ann,2026-06-26"],
  }

  expect report_on(books) == """
    Aged debts at 2026-06-29, by days overdue

    Customer  Current      1-30  31-60  61-90   Over 90  Unapplied    Balance  Disputed
    Ann             -         -      -      -  5,000.00          -   5,000.00         -
    Bob             -  6,000.00      -      -         -          -   6,000.00         -
    Total           -  6,000.00      -      -  5,000.00          -  11,000.00         -

    Chase list

    #  Customer  To chase  Slippage   Priority
    1  Ann       5,000.00         -  10,000.00
    2  Bob       6,000.00         -   6,000.00

    Returned in the last 90 days

    Customer  Receipt  Received    Returned      Amount
    Ann       R1       2026-06-20  2026-06-26  5,000.00
    Cy        R2       2026-03-23  2026-03-31    250.00

    """
  expect report_on(books, as_of: "2026-06-25") == """
    Aged debts at 2026-06-25, by days overdue

    Customer  Current      1-30  31-60  61-90  Over 90  Unapplied   Balance  Disputed
    Bob             -  6,000.00      -      -        -          -  6,000.00         -
    Total           -  6,000.00      -      -        -          -  6,000.00         -

    Chase list

    #  Customer  To chase  Slippage  Priority
    1  Bob       6,000.00         -  6,000.00

    Returned in the last 90 days

    Customer  Receipt  Received    Returned    Amount
    Cy        R2       2026-03-23  2026-03-31  250.00
    Cy        R1       2026-03-22  2026-03-30  400.00

    """
}

test "a statement lists the customer's returns and refunds, however old" {
  books = Rows {
    invoices: ["A1,Ann,2026-01-05,1000.00,NET30", "A2,Ann,2026-04-20,600.00,NET30"],
    receipts: [
      "R1,Ann,2026-02-04,1300.00,A1",
      "R2,Ann,2026-05-05,100.00,refund F1",
      "R3,Ann,2026-06-01,850.00,",
    ],
    credit_notes: ["N1,Ann,2026-05-01,80.00,A2"],
    disputes: ["A1,2026-02-20,,200.00"],
    returns: ["R1,Ann,2026-02-16"],
    refunds: ["F1,Ann,2026-02-09,300.00,R1,", "F2,Ann,2026-05-11,30.00,,N1"],
  }

  expect statement_on(books, "Ann") == """
    Aged debts at 2026-06-29, by days overdue

    Customer  Current  1-30   31-60  61-90  Over 90  Unapplied  Balance  Disputed
    Ann             -     -  550.00      -   350.00          -   900.00    200.00

    Unpaid installments

    Invoice    Date        Due          Overdue    Amount    Owed  Disputed
    A1         2026-01-05  2026-02-04  145 days  1,000.00  200.00    200.00
    refund F1  2026-02-09  2026-02-09  140 days    300.00  150.00         -
    A2         2026-04-20  2026-05-20   40 days    600.00  550.00         -

    Returned receipts

    Receipt  Received    Returned      Amount
    R1       2026-02-04  2026-02-16  1,300.00

    Refunds

    Refund  Date        From            Amount
    F2      2026-05-11  credit note N1   30.00
    F1      2026-02-09  receipt R1      300.00

    To chase: 700.00

    """
}

test "returns and refunds of one day go by customer, and then by number as text" {
  books = Rows {
    receipts: ["R1,Bob,2026-06-01,1,", "R9,Ann,2026-06-02,2,", "R10,Ann,2026-06-03,3,"],
    credit_notes: ["N,Ann,2026-06-01,9,"],
    returns: ["R1,Bob,2026-06-29", "R9,Ann,2026-06-29", "R10,Ann,2026-06-29"],
    refunds: ["F9,Ann,2026-06-29,1,R9,", "F1,Bob,2026-06-29,1,R1,", "F10,Ann,2026-06-29,2,,N"],
  }

  expect report_on(books).ends_with("""
    Nobody needs chasing.

    Returned in the last 90 days

    Customer  Receipt  Received    Returned    Amount
    Ann       R10      2026-06-03  2026-06-29    3.00
    Ann       R9       2026-06-02  2026-06-29    2.00
    Bob       R1       2026-06-01  2026-06-29    1.00

    """)
  expect statement_on(books, "Ann").ends_with("""
    money that names no invoice    6.00

    Returned receipts

    Receipt  Received    Returned    Amount
    R10      2026-06-03  2026-06-29    3.00
    R9       2026-06-02  2026-06-29    2.00

    Refunds

    Refund  Date        From           Amount
    F10     2026-06-29  credit note N    2.00
    F9      2026-06-29  receipt R9       1.00

    To chase: 0.00

    """)
}

test "a customer whose only receipt was returned has a statement, but no line" {
  books = Rows { receipts: ["R1,Ann,2026-01-20,5,"], returns: ["R1,Ann,2026-02-01"] }
  expect not report_on(books).contains("Ann")
  expect statement_on(books, "Ann").contains("R1       2026-01-20  2026-02-01    5.00")
}

test "a mistake in returns.csv stops the report" {
  with_example(() => {
    write_rows("returns", ["R7,Elm Deli,2026-06-14"])
    expect run_command("books --as-of 2026-06-29") == CommandResult {
      exit_code: 1,
      stderr: "aged-debts: returns.csv, line 2: this customer has no such receipt or credit note "
        + "dated on or before this row\n",
    }

    write_rows("returns", ["R7,Elm Deli,2026-06-17", "R7,Elm Deli,2026-06-16"])
    expect run_command("books --as-of 2026-06-29") == CommandResult {
      exit_code: 1,
      stderr: "aged-debts: returns.csv, line 3: this receipt is already returned on an earlier line\n",
    }
  })
}

test "a mistake in refunds.csv stops the report" {
  with_example(() => {
    write_rows("refunds", [
      "F1,Elm Deli,2026-06-20,200.00,R7,",
      "F2,Elm Deli,2026-06-16,150.01,R7,",
    ])
    expect run_command("books --as-of 2026-06-29") == CommandResult {
      exit_code: 1,
      stderr: "aged-debts: refunds.csv, line 3: the refunds add up to more than the receipt or "
        + "credit note\n",
    }
  })
}

test "a list may name a refund that's owed" {
  books = Rows {
    invoices: ["A,Ann,2026-04-01,320.00,NET30"],
    receipts: ["R1,Ann,2026-05-01,350.00,A", "R2,Ann,2026-06-10,240.00,refund F1;A"],
    disputes: ["A,2026-05-25,,100.00"],
    returns: ["R1,Ann,2026-05-20"],
    refunds: ["F1,Ann,2026-05-10,30.00,R1,"],
  }

  expect statement_on(books, "Ann") == """
    Aged debts at 2026-06-29, by days overdue

    Customer  Current  1-30   31-60  61-90  Over 90  Unapplied  Balance  Disputed
    Ann             -     -  110.00      -        -          -   110.00    100.00

    Unpaid installments

    Invoice    Date        Due         Overdue  Amount    Owed  Disputed
    A          2026-04-01  2026-05-01  59 days  320.00  100.00    100.00
    refund F1  2026-05-10  2026-05-10  50 days   30.00   10.00         -

    Returned receipts

    Receipt  Received    Returned    Amount
    R1       2026-05-01  2026-05-20  350.00

    Refunds

    Refund  Date        From        Amount
    F1      2026-05-10  receipt R1   30.00

    To chase: 10.00

    """
}
