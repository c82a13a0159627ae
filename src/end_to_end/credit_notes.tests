// Credit notes: where they go, and what they mean for slippage.
import server/scenarios
import ../main { csv_on, csv_report, report_on }
import ../rows { Rows }

with scenarios

// On the report date, A2 and B2 are twenty days late. These receipts were twenty days late too.
const bobs: List<Text> = ["B1,Bob,2026-01-10,1000.00,NET30", "B2,Bob,2026-05-10,1000.00,NET30"]
const anns: List<Text> = ["A1,Ann,2026-01-10,1000.00,NET30", "A2,Ann,2026-05-10,1200.00,NET30"]
const late_receipts: List<Text> = ["R1,Ann,2026-03-01,1000.00,A1", "R2,Bob,2026-03-01,1000.00,B1"]

test "a note that lists a cancelled invoice and another leaves nothing overdue" {
  books = Rows {
    invoices: [
      "A1,Ann,2026-05-20,100.00,NET30",
      "A,Bob,2026-03-01,500.00,NET30",
      "B,Bob,2026-03-08,500.00,NET30",
      "X,Bob,2026-03-09,100.00,NET30",
    ],
    receipts: ["R1,Bob,2026-04-01,800.00,A;B"],
    credit_notes: ["C1,Bob,2026-04-10,300.00,X;A"],
  }

  expect report_on(books) == """
    Aged debts at 2026-06-29, by days overdue

    Customer  Current    1-30  31-60  61-90  Over 90  Unapplied  Balance  Disputed
    Ann             -  100.00      -      -        -          -   100.00         -
    Total           -  100.00      -      -        -          -   100.00         -

    Chase list

    #  Customer  To chase  Slippage  Priority
    1  Ann         100.00         -    100.00

    """
}

test "a note for two invoices goes by its date, and before that day's receipts" {
  // The receipts are a day after the note, on its day, and a day before it.
  books = Rows {
    invoices: [
      "A1,Ann,2026-04-10,500.00,NET30",
      "A2,Ann,2026-05-10,500.00,NET30",
      "B1,Bob,2026-04-10,500.00,NET30",
      "B2,Bob,2026-05-10,500.00,NET30",
      "C1,Cy,2026-04-10,500.00,NET30",
      "C2,Cy,2026-05-10,500.00,NET30",
    ],
    receipts: [
      "R1,Ann,2026-05-16,500.00,A1",
      "R2,Bob,2026-05-15,500.00,B1",
      "R3,Cy,2026-05-14,500.00,C1",
    ],
    credit_notes: [
      "C1,Ann,2026-05-15,500.00,A1;A2",
      "C2,Bob,2026-05-15,500.00,B1;B2",
      "C3,Cy,2026-05-15,500.00,C1;C2",
    ],
  }

  expect csv_on(books) == csv_report([
    "Ann,0.00,500.00,0.00,0.00,0.00,500.00,0.00,0.00,0.00,0,0.00,",
    "Bob,0.00,500.00,0.00,0.00,0.00,500.00,0.00,0.00,0.00,0,0.00,",
  ])
}

test "a disputed invoice that we cancelled doesn't move the customer up" {
  books = Rows {
    invoices: anns + bobs + ["B3,Bob,2026-02-02,5000.00,NET30"],
    receipts: late_receipts,
    credit_notes: ["C1,Bob,2026-02-06,5000.00,B3"],
    disputes: ["B3,2026-02-04,2026-02-06,"],
  }

  expect report_on(books) == """
    Aged debts at 2026-06-29, by days overdue

    Customer  Current      1-30  31-60  61-90  Over 90  Unapplied   Balance  Disputed
    Ann             -  1,200.00      -      -        -          -  1,200.00         -
    Bob             -  1,000.00      -      -        -          -  1,000.00         -
    Total           -  2,200.00      -      -        -          -  2,200.00         -

    Chase list

    #  Customer  To chase  Slippage  Priority
    1  Ann       1,200.00         -  1,200.00
    2  Bob       1,000.00         -  1,000.00

    """
}

test "an invoice that we cancelled long after it was due was never late" {
  books = Rows {
    invoices: anns + bobs + ["B3,Bob,2026-03-10,5000.00,NET30"],
    receipts: late_receipts,
    credit_notes: ["C1,Bob,2026-06-20,5000.00,B3"],
  }

  expect csv_on(books) == csv_report([
    "Ann,0.00,1200.00,0.00,0.00,0.00,0.00,1200.00,0.00,1200.00,0,1200.00,1",
    "Bob,0.00,1000.00,0.00,0.00,0.00,0.00,1000.00,0.00,1000.00,0,1000.00,2",
  ])
}

test "a cancelled invoice doesn't hide real slippage" {
  books = Rows {
    invoices: bobs + ["B3,Bob,2026-05-20,5000.00,NET30"],
    receipts: ["R2,Bob,2026-02-09,1000.00,B1"],
    credit_notes: ["C1,Bob,2026-05-22,5000.00,B3"],
    disputes: ["B3,2026-05-21,2026-05-22,"],
  }

  expect csv_on(books)
    == csv_report(["Bob,0.00,1000.00,0.00,0.00,0.00,0.00,1000.00,0.00,1000.00,20,1666.66,1"])
}

test "a note for part of an invoice isn't an early payment" {
  books = Rows {
    invoices: bobs,
    receipts: ["R2,Bob,2026-03-01,400.00,B1"],
    credit_notes: ["C1,Bob,2026-01-20,600.00,B1"],
  }

  expect csv_on(books)
    == csv_report(["Bob,0.00,1000.00,0.00,0.00,0.00,0.00,1000.00,0.00,1000.00,0,1000.00,1"])
}

test "a note comes off the installment that it pays" {
  books = Rows {
    invoices: ["B1,Bob,2025-12-11,900.00,THIRDS", "B2,Bob,2026-05-10,1000.00,NET30"],
    receipts: ["R1,Bob,2026-01-16,300.00,B1", "R2,Bob,2026-03-21,300.00,B1"],
    credit_notes: ["C1,Bob,2026-01-20,300.00,B1"],
  }

  expect csv_on(books)
    == csv_report(["Bob,0.00,1000.00,0.00,0.00,0.00,0.00,1000.00,0.00,1000.00,12,1400.00,1"])
}

test "a note that names no invoice, or stays unapplied, is a payment" {
  books = Rows {
    invoices: anns + bobs + ["B0,Bob,2026-01-05,100.00,NET30"],
    credit_notes: ["C1,Ann,2026-02-14,1000.00,", "C2,Bob,2026-02-14,1100.00,B0"],
  }

  expect csv_on(books) == csv_report([
    "Ann,0.00,1200.00,0.00,0.00,0.00,0.00,1200.00,0.00,1200.00,15,1800.00,1",
    "Bob,0.00,1000.00,0.00,0.00,1000.00,1000.00,1000.00,0.00,1000.00,15,1500.00,2",
  ])
}

test "a note that's dated after the report cancels nothing" {
  books = Rows {
    invoices: anns + bobs + ["B3,Bob,2026-04-30,1000.00,NET30"],
    receipts: late_receipts,
    credit_notes: ["C1,Bob,2026-06-30,1000.00,B3"],
  }

  expect csv_on(books) == csv_report([
    "Ann,0.00,1200.00,0.00,0.00,0.00,0.00,1200.00,0.00,1200.00,0,1200.00,2",
    "Bob,0.00,2000.00,0.00,0.00,0.00,0.00,2000.00,0.00,2000.00,5,2333.33,1",
  ])
}
