// When installments fall due, under each kind of terms.
import server/scenarios
import ../main { statement_on }
import ../rows { Rows, usual_terms }

with scenarios

test "a statement has the due dates of monthly and end-of-month terms" {
  books = Rows {
    terms: usual_terms + [
      "MONTHLY,net,1,0,1", "MONTHLY,net,2,0,1", "MONTHLY,net,3,0,1", "20TH,eom,0,20,1",
      "30EOM,net_eom,0,30,1",
    ],
    invoices: [
      "A,Ann,2026-01-31,100.00,MONTHLY", "B,Ann,2026-04-30,200.00,20TH",
      "C,Ann,2026-05-02,300.00,30EOM", "D,Ann,2026-05-01,400.00,30EOM",
    ],
  }

  expect statement_on(books, "Ann") == """
    Aged debts at 2026-06-29, by days overdue

    Customer  Current    1-30   31-60  61-90  Over 90  Unapplied   Balance  Disputed
    Ann        300.00  400.00  233.33  33.33    33.34          -  1,000.00         -

    Unpaid installments

    Invoice  Date        Due          Overdue  Amount    Owed  Disputed
    A        2026-01-31  2026-02-28  121 days   33.34   33.34         -
    A        2026-01-31  2026-03-31   90 days   33.33   33.33         -
    A        2026-01-31  2026-04-30   60 days   33.33   33.33         -
    B        2026-04-30  2026-05-20   40 days  200.00  200.00         -
    D        2026-05-01  2026-05-31   29 days  400.00  400.00         -
    C        2026-05-02  2026-06-30         -  300.00  300.00         -

    To chase: 700.00

    """
}
