// Receipts that name several invoices without amounts.
import server/scenarios { CommandResult }
import ../main { csv_on, csv_report, report_on, run_on, statement_on }
import ../rows { Rows, usual_terms }

with scenarios

test "a list's order counts on a credit note or with amounts, but not on a plain receipt" {
  books = Rows {
    invoices: [
      "A1,Ann,2026-04-20,1000.00,NET30",
      "A2,Ann,2026-05-10,500.00,NET30",
      "B1,Bob,2026-04-20,1000.00,NET30",
      "B2,Bob,2026-05-10,500.00,NET30",
      "C1,Cy,2026-04-20,1000.00,NET30",
      "C2,Cy,2026-05-10,500.00,NET30",
    ],
    receipts: [
      "P1,Ann,2026-05-20,700.00,A2;A1",
      "P1,Cy,2026-05-20,700.00,C2=500.00;C1=200.00",
    ],
    credit_notes: ["P1,Bob,2026-05-20,700.00,B2;B1"],
  }

  expect report_on(books) == """
    Aged debts at 2026-06-29, by days overdue

    Customer  Current    1-30     31-60  61-90  Over 90  Unapplied   Balance  Disputed
    Ann             -  500.00    300.00      -        -          -    800.00         -
    Bob             -       -    800.00      -        -          -    800.00         -
    Cy              -       -    800.00      -        -          -    800.00         -
    Total           -  500.00  1,900.00      -        -          -  2,400.00         -

    Chase list

    #  Customer  To chase  Slippage  Priority
    1  Ann         800.00         -    800.00
    2  Bob         800.00         -    800.00
    3  Cy          800.00         -    800.00

    """
}

test "installments that are paid on the day by receipts for a list aren't chased" {
  books = Rows {
    terms: usual_terms + List.filled_by(12, n => "M12,net,{n + 1},0,1"),
    invoices: [
      "A,Ann,2025-12-01,12000.00,M12",
      "B,Ann,2025-12-01,12000.00,M12",
      "C,Bob,2026-04-01,10000.00,NET30",
    ],
    receipts: [
      "R1,Ann,2026-01-01,2000.00,A;B",
      "R2,Ann,2026-02-01,2000.00,A;B",
      "R3,Ann,2026-03-01,2000.00,A;B",
      "R4,Ann,2026-04-01,2000.00,A;B",
      "R5,Ann,2026-05-01,2000.00,A;B",
      "R6,Ann,2026-06-01,2000.00,A;B",
    ],
  }

  expect report_on(books) == """
    Aged debts at 2026-06-29, by days overdue

    Customer    Current  1-30      31-60  61-90  Over 90  Unapplied    Balance  Disputed
    Ann       12,000.00     -          -      -        -          -  12,000.00         -
    Bob               -     -  10,000.00      -        -          -  10,000.00         -
    Total     12,000.00     -  10,000.00      -        -          -  22,000.00         -

    Chase list

    #  Customer   To chase  Slippage   Priority
    1  Bob       10,000.00         -  10,000.00

    """
}

test "a list's oldest installments don't depend on what later receipts paid" {
  books = Rows {
    terms: usual_terms + [
      "M2,net,0,30,1",
      "M2,net,0,90,1",
      "LONG,net,1,0,1",
      "LONG,net,6,0,1",
      "HALVES,net,1,0,1",
      "HALVES,net,2,0,1",
    ],
    invoices: [
      "A,Ann,2026-03-02,600.00,M2",
      "B,Ann,2026-03-01,600.00,HALVES",
      "C,Ann,2026-04-01,600.00,LONG",
    ],
    receipts: [
      "R1,Ann,2026-04-01,600.00,A;B",
      "R2,Ann,2026-05-01,600.00,B;C",
      "R3,Ann,2026-05-31,300.00,A",
    ],
  }

  expect statement_on(books, "Ann") == """
    Aged debts at 2026-06-29, by days overdue

    Customer  Current  1-30  31-60  61-90  Over 90  Unapplied  Balance  Disputed
    Ann        300.00     -      -      -        -          -   300.00         -

    Unpaid installments

    Invoice  Date        Due         Overdue  Amount    Owed  Disputed
    C        2026-04-01  2026-10-01        -  300.00  300.00         -

    To chase: 0.00

    """
}

test "a list sees a later credit note and a receipt of its own day, but no later receipt" {
  // R1 pays A's first installment, unless it sees that paid. Then B's is the oldest.
  (receipt, note, pays_b) = each(
    ("R2,Ann,2026-02-01,100.00,A", "", true),
    ("R2,Ann,2026-02-02,100.00,A", "", false),
    ("", "N1,Ann,2026-02-02,100.00,A", true),
  )
  books = Rows {
    invoices: ["A,Ann,2026-01-01,300.00,THIRDS", "B,Ann,2026-01-02,100.00,NET30"],
    receipts: ["R1,Ann,2026-02-01,100.00,A;B", receipt],
    credit_notes: [note],
  }

  expect statement_on(books, "Ann").contains("\nB ") != pays_b
}

test "a receipt for a list that holds back a disputed amount leaves just that owed" {
  books = Rows {
    invoices: [
      "A,Ann,2026-02-01,1000.00,NET30",
      "B,Ann,2026-02-10,500.00,NET30",
      "C,Bob,2026-05-01,400.00,NET30",
    ],
    receipts: ["R1,Ann,2026-03-01,1200.00,A;B"],
    disputes: ["A,2026-02-05,,300.00"],
  }

  expect report_on(books) == """
    Aged debts at 2026-06-29, by days overdue

    Customer  Current    1-30  31-60  61-90  Over 90  Unapplied  Balance  Disputed
    Ann             -       -      -      -   300.00          -   300.00    300.00
    Bob             -  400.00      -      -        -          -   400.00         -
    Total           -  400.00      -      -   300.00          -   700.00    300.00

    Chase list

    #  Customer  To chase  Slippage  Priority
    1  Bob         400.00         -    400.00

    """
}

test "what a list doesn't need outside its disputes stays unapplied" {
  books = Rows {
    invoices: [
      "A,Ann,2026-04-20,1000.00,NET30",
      "B,Ann,2026-05-01,500.00,NET30",
      "C,Ann,2026-05-10,400.00,NET30",
    ],
    receipts: ["R1,Ann,2026-05-20,1300.00,A;B"],
    disputes: ["A,2026-05-05,,300.00"],
  }

  expect statement_on(books, "Ann") == """
    Aged debts at 2026-06-29, by days overdue

    Customer  Current    1-30   31-60  61-90  Over 90  Unapplied  Balance  Disputed
    Ann             -  400.00  300.00      -        -     100.00   600.00    300.00

    Unpaid installments

    Invoice  Date        Due         Overdue    Amount    Owed  Disputed
    A        2026-04-20  2026-05-20  40 days  1,000.00  300.00    300.00
    C        2026-05-10  2026-06-09  20 days    400.00  400.00         -

    Unapplied credit

    From        Amount
    receipt R1  100.00

    To chase: 300.00

    """
}

test "a list passes over open disputes, unless it's paid in full after refunds" {
  books = Rows {
    invoices: [
      "A1,Ann,2026-04-20,1000.00,NET30",
      "A2,Ann,2026-05-10,500.00,NET30",
      "B1,Bob,2026-04-20,1000.00,NET30",
      "B2,Bob,2026-05-10,500.00,NET30",
      "C1,Cy,2026-04-20,1000.00,NET30",
      "C2,Cy,2026-05-10,500.00,NET30",
      "D1,Di,2026-04-20,1000.00,NET30",
      "D2,Di,2026-05-10,500.00,NET30",
      "E1,Ed,2026-04-20,1000.00,NET30",
      "E2,Ed,2026-05-10,500.00,NET30",
    ],
    receipts: [
      "R1,Ann,2026-05-20,1500.00,A1;A2",
      "R1,Bob,2026-05-20,1300.00,B1;B2",
      "R1,Cy,2026-05-20,1300.00,C1;C2",
      "R1,Di,2026-05-20,1500.00,D1;D2",
      "R1,Ed,2026-05-20,1200.00,E1;E2",
    ],
    disputes: [
      "A1,2026-05-05,,300.00",
      "B1,2026-05-05,,300.00",
      "C1,2026-05-05,2026-06-29,300.00",
      "D1,2026-05-05,,300.00",
      "E1,2026-06-10,,300.00",
    ],
    refunds: ["F1,Di,2026-06-01,300.00,R1,"],
  }

  expect report_on(books) == """
    Aged debts at 2026-06-29, by days overdue

    Customer  Current    1-30   31-60  61-90  Over 90  Unapplied   Balance  Disputed
    Bob             -       -  300.00      -        -     100.00    200.00    300.00
    Cy              -  200.00       -      -        -          -    200.00         -
    Di              -       -  300.00      -        -          -    300.00    300.00
    Ed              -       -  300.00      -        -          -    300.00    300.00
    Total           -  200.00  900.00      -        -     100.00  1,000.00    900.00

    Chase list

    #  Customer  To chase  Slippage  Priority
    1  Cy          200.00         -    200.00

    """
}

test "once a list pays an invoice in full, an earlier one doesn't pass over its dispute" {
  // If R1 went to B, which isn't due, the dispute would add 100.00 to the chase. A name that's
  // there twice is owed only once.
  books = Rows {
    invoices: [
      "A,Ann,2026-04-01,100.00,NET30",
      "B,Ann,2026-06-20,100.00,NET30",
      "C,Ann,2026-04-01,50.00,NET30",
      "Z,Ann,2026-05-01,500.00,NET30",
    ],
    receipts: ["R1,Ann,2026-06-21,100.00,A;B", "R2,Ann,2026-06-22,150.00,{each("A;C", "A;C;A")}"],
    disputes: ["A,2026-04-05,,"],
  }

  expect csv_on(books)
    == csv_report(["Ann,100.00,500.00,0.00,0.00,0.00,100.00,500.00,0.00,400.00,0,400.00,1"])
}

test "a dispute that a list passed over may show on a later installment" {
  books = Rows {
    terms: usual_terms + ["HALVES,net,1,0,1", "HALVES,net,3,0,1", "NET60,net,0,60,1"],
    invoices: [
      "A,Ann,2026-06-01,200.00,HALVES", "B,Ann,2026-06-02,100.00,NET60",
      "C,Ann,2026-05-01,50.00,NET30", "Z,Ann,2026-05-10,500.00,NET30",
    ],
    receipts: [
      "R1,Ann,2026-05-31,50.00,C", "R2,Ann,2026-06-20,100.00,A;B", "R3,Ann,2026-06-21,100.00,A;C",
    ],
    disputes: ["A,2026-06-05,,100.00"],
  }

  expect statement_on(books, "Ann") == """
    Aged debts at 2026-06-29, by days overdue

    Customer  Current    1-30  31-60  61-90  Over 90  Unapplied  Balance  Disputed
    Ann        100.00  500.00      -      -        -          -   600.00    100.00

    Unpaid installments

    Invoice  Date        Due         Overdue  Amount    Owed  Disputed
    Z        2026-05-10  2026-06-09  20 days  500.00  500.00         -
    A        2026-06-01  2026-09-01        -  100.00  100.00    100.00

    To chase: 500.00

    """
}

test "a passed-over dispute ranks as never billed after a note and a later receipt" {
  // Bob's books are Ann's, without the installment that she disputes.
  books = Rows {
    terms: usual_terms + [
      "QUARTERS,net,1,0,1", "QUARTERS,net,2,0,1", "QUARTERS,net,3,0,1", "QUARTERS,net,4,0,1",
      "NO2ND,net,1,0,1", "NO2ND,net,3,0,1", "NO2ND,net,4,0,1",
    ],
    invoices: [
      "A1,Ann,2026-02-15,400.00,QUARTERS", "A2,Ann,2026-03-20,100.00,NET30",
      "B1,Bob,2026-02-15,300.00,NO2ND", "B2,Bob,2026-03-20,100.00,NET30",
    ],
    receipts: [
      "R1,Ann,2026-04-19,100.00,A1;A2", "R2,Ann,2026-05-15,100.00,A1",
      "R1,Bob,2026-04-19,100.00,B1;B2", "R2,Bob,2026-05-15,100.00,B1",
    ],
    credit_notes: ["N1,Ann,2026-03-01,100.00,A1", "N1,Bob,2026-03-01,100.00,B1"],
    disputes: ["A1,2026-04-01,,100.00"],
  }

  expect report_on(books) == """
    Aged debts at 2026-06-29, by days overdue

    Customer  Current    1-30   31-60  61-90  Over 90  Unapplied  Balance  Disputed
    Ann             -  100.00  100.00      -        -          -   200.00    100.00
    Bob             -  100.00       -      -        -          -   100.00         -
    Total           -  200.00  100.00      -        -          -   300.00    100.00

    Chase list

    #  Customer  To chase  Slippage  Priority
    1  Ann         100.00         -    100.00
    2  Bob         100.00         -    100.00

    """
}

test "a name that's there twice makes a list, but one that isn't found doesn't" {
  books = Rows {
    invoices: ["A,Ann,2026-05-10,500.00,NET30", "B,Bob,2026-05-10,500.00,NET30"],
    receipts: ["R1,Ann,2026-06-09,400.00,A;A", "R2,Bob,2026-06-09,400.00,B;X"],
    disputes: ["A,2026-05-20,,200.00", "B,2026-05-20,,200.00"],
  }

  stdout = """
    Aged debts at 2026-06-29, by days overdue

    Customer  Current    1-30  31-60  61-90  Over 90  Unapplied  Balance  Disputed
    Ann             -  200.00      -      -        -     100.00   100.00    200.00
    Bob             -  100.00      -      -        -          -   100.00    100.00
    Total           -  300.00      -      -        -     100.00   200.00    300.00

    Chase list

    Nobody needs chasing.

    """
  stderr = "aged-debts: warning: receipt R2 names X, but Bob has no such invoice by 2026-06-29\n"
  expect run_on(books, "--as-of 2026-06-29") == CommandResult { stdout, stderr }
}
