// What a dispute does to the figures and the chase list.
import server/scenarios
import ../main { csv_on, csv_report, report_on }
import ../rows { Rows }

with scenarios

test "disputing the rest of a part-paid invoice ranks as if it weren't billed" {
  // Bob paid the first third of B1, which fell due in the earlier period. The other two are
  // recent. B3 gives him a good record, which B0 would otherwise spoil.
  books = Rows {
    invoices: [
      "A1,Ann,2026-05-01,1500.00,NET30",
      "B0,Bob,2026-02-27,1000.00,NET30",
      "B1,Bob,2026-02-01,900.00,THIRDS",
      "B2,Bob,2026-05-28,100.00,NET30",
      "B3,Bob,2026-01-10,50000.00,NET30",
    ],
    receipts: ["R1,Bob,2026-03-03,300.00,B1", "R2,Bob,2026-02-09,50000.00,B3"],
  }

  ann = "Ann,0.00,1500.00,0.00,0.00,0.00,0.00,1500.00,0.00,1500.00,0,1500.00,2"
  expect csv_on(Rows { ..books, credit_notes: ["C1,Bob,2026-03-10,600.00,B1"] })
    == csv_report([ann, "Bob,0.00,100.00,0.00,0.00,1000.00,0.00,1100.00,0.00,1100.00,1,2200.00,1"])
  expect csv_on(Rows { ..books, disputes: ["B1,2026-03-10,,600.00"] }) == csv_report([
    ann,
    "Bob,0.00,100.00,300.00,300.00,1000.00,0.00,1700.00,600.00,1100.00,0,2200.00,1",
  ])
}

test "a dispute that stays open may hide all of a customer's slippage" {
  // Without B0, Bob would have 29 days of it.
  books = Rows {
    invoices: [
      "A1,Ann,2026-05-01,1200.00,NET30",
      "B0,Bob,2025-05-25,1000.00,NET30",
      "B1,Bob,2026-01-10,1000.00,NET30",
      "B2,Bob,2026-05-01,1000.00,NET30",
    ],
    receipts: ["R1,Bob,2026-02-09,1000.00,B1"],
    disputes: ["B0,2025-06-04,,"],
  }

  expect report_on(books) == """
    Aged debts at 2026-06-29, by days overdue

    Customer  Current      1-30  31-60  61-90   Over 90  Unapplied   Balance  Disputed
    Ann             -  1,200.00      -      -         -          -  1,200.00         -
    Bob             -  1,000.00      -      -  1,000.00          -  2,000.00  1,000.00
    Total           -  2,200.00      -      -  1,000.00          -  3,200.00  1,000.00

    Chase list

    #  Customer  To chase  Slippage  Priority
    1  Ann       1,200.00         -  1,200.00
    2  Bob       1,000.00         -  1,000.00

    """
}

test "money that names no invoice pays an open dispute last, and a closed one in turn" {
  books = Rows {
    invoices: [
      "A1,Ann,2026-04-10,500.00,NET30", "A2,Ann,2026-05-10,500.00,NET30",
      "B1,Bob,2026-04-10,500.00,NET30", "B2,Bob,2026-05-10,500.00,NET30",
      "C1,Cy,2026-04-10,500.00,NET30", "C2,Cy,2026-05-10,500.00,NET30",
    ],
    receipts: [
      "R1,Ann,2026-06-15,600.00,", "R1,Bob,2026-06-15,900.00,", "R1,Cy,2026-06-15,600.00,",
    ],
    disputes: ["A1,2026-05-01,,300.00", "B1,2026-05-01,,300.00", "C1,2026-05-01,2026-06-29,300.00"],
  }

  expect report_on(books) == """
    Aged debts at 2026-06-29, by days overdue

    Customer  Current    1-30   31-60  61-90  Over 90  Unapplied  Balance  Disputed
    Ann             -  100.00  300.00      -        -          -   400.00    300.00
    Bob             -       -  100.00      -        -          -   100.00    100.00
    Cy              -  400.00       -      -        -          -   400.00         -
    Total           -  500.00  400.00      -        -          -   900.00    400.00

    Chase list

    #  Customer  To chase  Slippage  Priority
    1  Cy          400.00         -    400.00
    2  Ann         100.00         -    100.00

    """
}

test "a dispute that's closed may hide slippage too" {
  // Ann paid A on the day, and is 29 days late with B.
  books = Rows {
    invoices: ["A,Ann,2026-02-01,1000.00,NET30", "B,Ann,2026-05-01,1000.00,NET30"],
    receipts: ["R1,Ann,2026-03-03,1000.00,A"],
  }

  line = "Ann,0.00,1000.00,0.00,0.00,0.00,0.00,1000.00,0.00,1000.00"
  expect csv_on(books) == csv_report(["{line},29,1966.66,1"])
  dispute = each("A,2026-02-02,2026-02-03,", "B,2026-06-28,2026-06-29,")
  expect csv_on(Rows { ..books, disputes: [dispute] }) == csv_report(["{line},0,1000.00,1"])
}
