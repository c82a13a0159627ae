// Slippage and old debt, and the order that they give the chase list.
import time { Date }
import server/scenarios
import ../helpers
import ../main { csv_on, csv_report, report_on }
import ../rows { Rows }

with scenarios

test "a customer who is no later than before isn't slipping" {
  // B1 fell due on the last day of the earlier period, and Bob paid it 40 or 60 days late. B2 is
  // now 40 days late.
  paid = each("2026-05-09", "2026-05-29")
  books = Rows {
    invoices: [
      "A1,Ann,2026-05-01,1900.00,NET30",
      "B1,Bob,2026-02-28,1000.00,NET30",
      "B2,Bob,2026-04-20,1000.00,NET30",
    ],
    receipts: ["R1,Bob,{paid},1000.00,B1"],
  }

  expect csv_on(books) == csv_report([
    "Ann,0.00,1900.00,0.00,0.00,0.00,0.00,1900.00,0.00,1900.00,0,1900.00,1",
    "Bob,0.00,0.00,1000.00,0.00,0.00,0.00,1000.00,0.00,1000.00,0,1000.00,2",
  ])
}

test "spare money pays the next debt early, so a steady payer may show slippage" {
  books = Rows {
    invoices: [
      "D,Bob,2026-05-10,5500.00,NET30",
      "A0,Ann,2025-06-01,1000.00,NET30",
      "A1,Ann,2026-01-01,1000.00,NET30",
      "A2,Ann,2026-04-01,5000.00,NET30",
      "A3,Ann,2026-05-10,5000.00,NET30",
      "C0,Cy,2025-11-01,1000.00,NET30",
      "C1,Cy,2026-01-01,1000.00,NET30",
      "C2,Cy,2026-04-01,5000.00,NET30",
      "C3,Cy,2026-05-10,5000.00,NET30",
    ],
    receipts: [
      "R0,Ann,2025-07-21,2000.00,A0",
      "R1,Ann,2026-02-20,1000.00,A1",
      "R2,Ann,2026-05-21,5000.00,A2",
      "R0,Cy,2025-12-21,1000.00,",
      "R1,Cy,2026-02-20,1000.00,",
      "R2,Cy,2026-05-21,5000.00,",
    ],
    credit_notes: ["K,Cy,2026-06-25,1000.00,C0"],
  }

  expect report_on(books) == """
    Aged debts at 2026-06-29, by days overdue

    Customer  Current       1-30  31-60  61-90  Over 90  Unapplied    Balance  Disputed
    Ann             -   5,000.00      -      -        -   1,000.00   4,000.00         -
    Bob             -   5,500.00      -      -        -          -   5,500.00         -
    Cy              -   4,000.00      -      -        -          -   4,000.00         -
    Total           -  14,500.00      -      -        -   1,000.00  13,500.00         -

    Chase list

    #  Customer  To chase  Slippage  Priority
    1  Ann       4,000.00   16 days  6,133.33
    2  Cy        4,000.00   16 days  6,133.33
    3  Bob       5,500.00         -  5,500.00

    """
}

test "a customer who stopped paying long ago is ahead of one who stopped since" {
  // Both are billed weekly, and paid on time. Ann stopped 90 days ago, and Bob 150.
  var invoices = List<Text>(), receipts = List<Text>()
  for (name, weeks_paid) in [("Ann", 13), ("Bob", 4)] {
    for week in 0..26 {
      day = helpers.day("2025-12-03") + 7 * week
      (issued, due) = (Date.from_day_number(day), Date.from_day_number(day + 30))
      invoices.push("{name}{week},{name},{issued},1000.00,NET30")
      if week < weeks_paid { receipts.push("R{week},{name},{due},1000.00,{name}{week}") }
    }
  }

  books = Rows { invoices, receipts }
  expect report_on(books) == """
    Aged debts at 2026-06-29, by days overdue

    Customer  Current      1-30      31-60     61-90   Over 90  Unapplied    Balance  Disputed
    Ann             -  4,000.00   5,000.00  4,000.00         -          -  13,000.00         -
    Bob             -  4,000.00   5,000.00  4,000.00  9,000.00          -  22,000.00         -
    Total           -  8,000.00  10,000.00  8,000.00  9,000.00          -  35,000.00         -

    Chase list

    #  Customer   To chase  Slippage   Priority
    1  Bob       22,000.00         -  40,000.00
    2  Ann       13,000.00   45 days  26,000.00

    """
}

test "an installment is old debt from its 91st day overdue" {
  // A1 is 90 days overdue. B1, C1 and the first third of E1 are 91.
  books = Rows {
    invoices: [
      "A1,Ann,2026-03-01,100.00,NET30",
      "A2,Ann,2026-05-20,900.00,NET30",
      "B1,Bob,2026-02-28,100.00,NET30",
      "B2,Bob,2026-05-20,900.00,NET30",
      "C1,Cy,2026-02-28,600.00,NET30",
      "C2,Cy,2026-05-20,400.00,NET30",
      "D1,Di,2025-09-01,5.00,NET30",
      "D2,Di,2026-05-20,995.00,NET30",
      "E1,Ed,2026-02-28,900.00,THIRDS",
    ],
  }

  expect csv_on(books) == csv_report([
    "Ann,0.00,900.00,0.00,100.00,0.00,0.00,1000.00,0.00,1000.00,0,1000.00,5",
    "Bob,0.00,900.00,0.00,0.00,100.00,0.00,1000.00,0.00,1000.00,0,1200.00,3",
    "Cy,0.00,400.00,0.00,0.00,600.00,0.00,1000.00,0.00,1000.00,0,2000.00,1",
    "Di,0.00,995.00,0.00,0.00,5.00,0.00,1000.00,0.00,1000.00,0,1010.00,4",
    "Ed,0.00,0.00,300.00,300.00,300.00,0.00,900.00,0.00,900.00,0,1500.00,2",
  ])
}

test "old debt leaves out what's disputed, and unapplied credit" {
  books = Rows {
    invoices: [
      "A1,Ann,2025-09-01,300.00,NET30",
      "A2,Ann,2026-05-20,1000.00,NET30",
      "B1,Bob,2025-09-01,300.00,NET30",
      "B2,Bob,2026-05-20,1000.00,NET30",
      "C1,Cy,2025-09-01,300.00,NET30",
      "C2,Cy,2026-05-20,1000.00,NET30",
      "C3,Cy,2026-06-10,50.00,NET30",
      "D1,Di,2025-09-01,300.00,NET30",
      "D2,Di,2026-05-20,1000.00,NET30",
      "D3,Di,2026-06-10,50.00,NET30",
    ],
    receipts: ["R1,Cy,2026-06-20,170.00,C3", "R2,Di,2026-06-20,450.00,D3"],
    disputes: ["A1,2025-09-10,,", "B1,2025-09-10,,200.00"],
  }

  expect csv_on(books) == csv_report([
    "Ann,0.00,1000.00,0.00,0.00,300.00,0.00,1300.00,300.00,1000.00,0,1000.00,3",
    "Bob,0.00,1000.00,0.00,0.00,300.00,0.00,1300.00,200.00,1100.00,0,1300.00,2",
    "Cy,0.00,1000.00,0.00,0.00,300.00,120.00,1180.00,0.00,1180.00,0,1540.00,1",
    "Di,0.00,1000.00,0.00,0.00,300.00,400.00,900.00,0.00,900.00,0,900.00,4",
  ])
}

test "slippage and old debt both add to priority" {
  books = Rows {
    invoices: [
      "A0,Ann,2025-09-01,5.00,NET30",
      "A1,Ann,2026-01-10,1000.00,NET30",
      "A2,Ann,2026-05-20,995.00,NET30",
    ],
    receipts: ["R1,Ann,2026-02-09,1000.00,A1"],
  }

  expect report_on(books) == """
    Aged debts at 2026-06-29, by days overdue

    Customer  Current    1-30  31-60  61-90  Over 90  Unapplied   Balance  Disputed
    Ann             -  995.00      -      -     5.00          -  1,000.00         -
    Total           -  995.00      -      -     5.00          -  1,000.00         -

    Chase list

    #  Customer  To chase  Slippage  Priority
    1  Ann       1,000.00   10 days  1,343.33

    """
}
