# Reviews

## 2027-01-07, at 7a54d68

I compared the built program with a separate model, written from README.md and NOTES.md, on 1,500 random books with all eight files. They agreed on every figure and place. For customers with disputes, I only checked that slippage was no higher than without them. I also tried odd names, dates and terms, the largest amounts, links, empty, cut-short and doubled files, time zones and a full disk. Nothing panicked. Two million invoices with 500,000 limits took 9 seconds, and 200,000 disputes, refunds, warnings or names in one list took under 2.

Below, the report date is 2026-06-29, terms.csv has `N,net,,30,`, and headings and empty files are left out.

### Bugs

**1. A customer who pays everything but a disputed amount is chased for it, if the receipt lists the invoices.**

    invoices.csv  A,Ann,2026-02-01,1000.00,N
                  B,Ann,2026-02-10,500.00,N
                  C,Bob,2026-05-01,400.00,N
    disputes.csv  A,2026-02-05,,300.00
    receipts.csv  R1,Ann,2026-03-01,1200.00,A;B

- **Right answer:** Ann owes 300.00, all of it disputed, and only Bob is chased. SPEC.md says that a disputed amount never raises a place, and rule 6 that nobody is chased for money in dispute. Ann is off the list if A is billed as 700.00, if the 300.00 is credited, or if the receipt says `B;A` or nothing.
- **What it did:** Ann is first, with 300.00 to chase and a priority of 600.00. Her Disputed column is a dash, and her statement shows 300.00 owed on B and no dispute. There's no warning. With a limit of 0.00, she's ahead of Bob even when he owes 40,000.00.
- README.md does say that a list is paid in order, but not that this overrides a dispute. Holding back just the disputed part is the usual way to pay.

**2. An old overpayment gives a steady payer slippage, and moves them up the list.**

    invoices.csv  O,Ann,2025-06-01,1000.00,N
                  A,Ann,2026-01-01,1000.00,N
                  B,Ann,2026-04-01,5000.00,N
                  C,Ann,2026-05-10,5000.00,N
                  D,Bob,2026-05-10,5500.00,N
    receipts.csv  R0,Ann,2025-07-21,2000.00,O
                  R1,Ann,2026-02-20,1000.00,A
                  R2,Ann,2026-05-21,5000.00,B

- **Right answer:** Ann paid O, A and B in turn, each 20 days late, and C is 20 days late today. By rule 8 she has no slippage, so her priority is 4,000.00 and Bob is first.
- **What it did:** Ann is first, with 16 days of slippage and a priority of 6,133.33. If R0 is 1,000.00, so that she owes more, she has no slippage and is second.
- NOTES.md's line on the running total allows this, but rule 8 is one that must always hold. An earlier ticket said to leave the measure of slippage alone, so the owner may prefer to narrow the rule.

**3. A returns.csv that's a broken link is taken as no returns.**

    invoices.csv      A,Ann,2026-05-01,1000.00,N
    receipts.csv      R,Ann,2026-05-20,1000.00,A
    returns-june.csv  R,Ann,2026-05-25

Link returns.csv to returns-june.csv in the same folder, and Ann is chased for 1,000.00. Then rename returns-june.csv.

- **Right answer:** exit with 2, as README.md says for a file that can't be read. It does so for a broken link that points outside the folder.
- **What it did:** it exits with 0 and no warning. Ann has no line, and "Nobody needs chasing."

Too small to count: a blank row of commas above the headings is refused as "no column called customer", though NOTES.md says that blank rows are skipped.

### For the owner to decide

Each of these follows the rules as they're written, and gives no warning.

- **Should paying less ever put a customer lower?** Ann and Bob each had 100.00 due on March 1 and 10,000.00 on May 1. Ann paid the 100.00 on time, and Bob paid nothing. Ann is first with 20,000.00, and Bob second with 10,300.00. The mend for customers who have stopped paying works only when their bills are steady.
- **Should a closed dispute hide slippage?** Ann paid 1,000.00 on time on March 3, and is 29 days late with another. A dispute on the first, opened on February 2 and closed the next day, takes her slippage from 29 days to none, and her priority from 1,966.66 to 1,000.00. So does a dispute on the second, opened on June 28 and closed on June 29. README.md warns only of disputes that stay open.
- **Should someone who's over their limit only by a disputed amount go first?** This is the open question in NOTES.md. Ann, who is shown 500.00 over, comes after Bob, who has no limit. The ticket says that all who are over come first.
- **Should a near miss in a name get a warning?** A limit for `ann` does nothing for `Ann`, so she shows as not over. A trailing no-break space, or an accent that's encoded another way, makes a second customer who looks the same. Where file names are case-sensitive, `Returns.csv` is ignored.
- **Should a dispute hold more than was meant?** The same 300.00 row entered twice holds 600.00. One that's left open after its 300.00 is credited holds another 300.00. Either way, the customer is chased for 300.00 too little.
- **Should a date far in the future get a warning?** An invoice dated 2062 for 2026 is left out of every report.

## 2027-01-07, at f52d09a

The review above checked the program against its own rules, so I built books from known answers: 56,000 customers who each pay every undisputed amount a fixed number of days late, with and without installments, credit notes, disputes, returns and refunds. None had slippage. Only receipts that list invoices without amounts got anyone chased for too much, by bug 1 above or bug 4 below. I also added one receipt or note to each of 40,000 random accounts, and that never added to the amount to chase.

I also tried other encodings and line endings, quotes, cells of several lines, odd lists, huge shares, names like formulas, odd paths to the folder, and 50,000 warnings into a slow pipe. Nothing panicked. 20,000 invoices of 260 installments each took 7 seconds. 300,000 customers, 500 extra columns, or 200,000 notes on one invoice took under 2.

The bugs are numbered on from those above, which aren't fixed yet. The report date and the terms `N` are the same.

### Bugs

**4. A customer who pays every installment on the day is chased, if the receipt lists the invoices.**

    terms.csv     T,net,1,,
                  T,net,2,,
                  T,net,3,,
    invoices.csv  A,Ann,2026-05-01,900.00,T
                  B,Ann,2026-05-01,900.00,T
                  C,Bob,2026-05-01,250.00,N
    receipts.csv  R1,Ann,2026-06-01,600.00,A;B

- **Right answer:** 300.00 of each invoice fell due on June 1, and Ann paid just that, on that day, naming both. Her 1,200.00 is all current, and only Bob is chased. Rule 6 says that nobody is chased for money that isn't late. That's the answer if the receipt names nothing, or gives amounts.
- **What it did:** Ann is first, with 300.00 to chase, and there's no warning. Her statement has B's June installment 28 days overdue, and A's July installment paid. `B;A` is no better.
- **It grows with each payment.** Make A and B 12,000.00 each, dated 2025-12-01, in twelve monthly installments, and have Ann pay 2,000.00 for `A;B` on the first of each month to June. She has 6,000.00 to chase, of which 3,000.00 is over 90 days, and a priority of 12,000.00. That's ahead of someone who is 59 days late with 10,000.00.
- README.md says that a list is paid in order, but its known exception is only for disputes. There's no dispute here, so a fix for bug 1 may well leave this.

**5. A credit note for an invoice that was paid long ago gives a steady payer slippage, and moves them up the list.**

    invoices.csv      O,Ann,2025-11-01,1000.00,N
                      A,Ann,2026-01-01,1000.00,N
                      B,Ann,2026-04-01,5000.00,N
                      C,Ann,2026-05-10,5000.00,N
                      D,Bob,2026-05-10,5500.00,N
    receipts.csv      R0,Ann,2025-12-21,1000.00,
                      R1,Ann,2026-02-20,1000.00,
                      R2,Ann,2026-05-21,5000.00,
    credit_notes.csv  K,Ann,2026-06-25,1000.00,O

- **Right answer:** Ann paid O, A and B in turn, each exactly and 20 days late, and C is 20 days late today. By rule 8 she has no slippage, so her priority is 4,000.00 and Bob is first. That's the answer if the note names C or nothing, or if the receipts name their invoices.
- **What it did:** Ann is first, with 16 days of slippage and a priority of 6,133.33. Without the note she's second, with 5,000.00. So our own credit moves her up.
- The figures are those of bug 2, but Ann never overpaid and has nothing unapplied, so README.md's exception doesn't cover it. An earlier ticket said that what a note takes off was never billed, whatever its date. That and rule 8 disagree here, so the owner may prefer to narrow the rule.

Too small to count: `--customer 'Ann '` finds nobody, though NOTES.md says that spaces around a name don't matter. A missing column is always said to be on line 1, even if blank lines come first. `--csv` passes on a terminal escape in a name.

### For the owner to decide

Each of these follows the rules as they're written, and gives no warning.

- **Should disputing an invoice that's already paid stop the chase for another?** Ann paid A's 1,000.00 on its due date in January, naming nothing, and is 59 days late with B's 1,000.00. On June 20 she disputes A. January's money moves to B, A shows as unpaid and over 90 days, and nobody needs chasing. Had the receipt named A, she'd be chased for B.
- **Should one old unpaid invoice make prompt payments look late?** Ann paid 10,000.00 on January 31 and 500.00 on April 4, each on its due date and naming its invoice. She's a day late with 3,000.00. If 500.00 from last year is unpaid too, she has 11 days of slippage. That adds 1,283.33 to her priority, on top of the 1,000.00 for old debt.
- **Should a cell that swallows a row get a warning?** Type a ditto mark, `"`, by hand in a last column of remarks, on two rows running of invoices.csv. That's valid CSV for one cell of two lines, so the second invoice is in no report.
- **Should `--csv` start with a byte-order mark?** It has none, and the csv library's page says that Excel then shows a name like `Café` wrongly. I had no spreadsheet to try.
