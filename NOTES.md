# Notes

Here a *list* is a receipt that names two or more invoices without amounts.

## Open questions about the spec

- **Should slippage change, so that rule 3 holds in one more case?** A dispute can rank a customer higher than never billing the amount, if a list passed over it, a later receipt paid the invoice, and a smaller credit note followed. Slippage then takes the note off a different installment. This is how the program already behaved, and the tidying ticket allowed no change, so it stands.

  For example, A has 100.00 due on each of February 28, March 28, June 28 and July 28, and 100.00 of it is disputed. On March 30, a receipt for `A;B` pays B's 50,000.00 on the day. A receipt of 200.00 names A on June 28, and a note of 100.00 on June 29. Another 100.00 has been overdue since June 9. On June 29 the priority is 163.33, but with no March installment and no dispute it's 133.33. The amount to chase is 100.00 in both.

## Rules that must always hold

1. Each customer's bands, less unapplied credit, equal their balance to the cent: invoices, less receipts and credit notes, plus returned receipts and refunds.
2. Nothing dated after the report date affects the report, returns and refunds included.
3. A disputed amount stays in the balance, but never raises a customer's place on the chase list, compared with not disputing it or with never being billed for it, whatever the credit limits. "Never billed" means leaving the amount off the installments that the dispute holds, and not dividing a smaller invoice afresh. If a list passed over the dispute, those are the installments that it passed over.
4. An invoice's installments add up to the invoice, and none falls due before it was issued.
5. Money goes to the invoices that it names, or to the oldest when it names none, with disputed amounts last. Money that names invoices never pays any other.
6. Nobody is chased for money that isn't late, is in dispute, or is covered by their own credit.
7. An invoice that no receipt names, and that credit notes naming it cancel exactly, leaves the aged table and the chase list as if it had never been sent, disputed or not, even when those notes name other invoices too.
8. A customer who pays their debts in turn, each no later than the one before, has no slippage. That goes by the running total, where spare money, including what a credit note frees, pays the next debt from the day it came.
9. A priority is never less than the amount to chase, and never more than double it.
10. Money that went back leaves no trace in the figures. A receipt that's returned and not refunded, or a receipt or note that's refunded in full and not returned, leaves the aged table and the chase list exactly as if it had never been entered.
11. A credit limit changes only the order of the chase list and the "Over limit" column. It changes no other figure, and puts nobody on the list or off it.

## Other rules

### Reading the books

- The report is as at the end of its date. Records of that day count, a debt that's due that day is current, and a dispute that's closed that day is over.
- A row that's dated later is skipped whatever else it holds, so long as it's valid CSV, has a cell for each heading and its date can be read.
- Editing a limit changes past reports, since limits have no date.
- Headings may be in any order and either case, and a column that's read can't be there twice.
- Below the headings, a row of blank cells is skipped. Above them only empty lines are, so a row of commas there is taken for the headings, and the file is refused.
- Customers, invoices and terms are matched exactly, apart from spaces around them in the files. A misspelled customer shows as a line of its own. Spaces around the name that's given to `--customer` aren't ignored.
- A broken link is a file that can't be read, even where the file may be absent.
- A mistake in any file stops every kind of report, `--customer` included.
- These are refused: a negative amount, a repeated invoice number, a receipt, credit note or refund number that's repeated for one customer, and a file that's a link to somewhere outside the folder.
- A return or a refund is refused unless its customer has that receipt or credit note, dated on or before it. So are a second return of one receipt, and the refund that takes a receipt's or a note's refunds over its amount, in the file's order.
- Refunds and credit limits don't count toward the limit of 100 trillion. A receipt that's returned still does.
- In limits.csv, a blank customer, a limit that's blank or not an amount, and a second row for one customer are refused. A row for a customer with no records is otherwise ignored without a warning, but it's enough to add the "Over limit" column.
- A row, or the headings, gets the warning of a swallowed row if one of its cells has a line break and at least as many commas as divide the headings. The warning names the file and line, changes no figure or exit code, and is given even if the books are then refused. A row that's dated after the report gets none, even if it swallowed an earlier one.

### Due dates

- Adding months to a date stops at the end of a shorter month, so a month after January 31 is February 28.
- When installments don't divide evenly, the odd cents go to those that were rounded down most, and on a tie to the earlier row of terms.csv.

### Applying money

- Credit notes and receipts that name invoices are applied by date, then notes before receipts, and then by number. Lists follow in the same order, and money that names no invoice is last, whatever the dates.
- "Oldest" goes by due date, then by invoice date, and then by invoice number, as text. So an installment that isn't due yet is never paid ahead of an overdue invoice.
- A dispute holds the earliest of what named money leaves of its invoice, and never more than that. Several disputes on one invoice add up.
- A credit note makes no room for a later receipt. If A and B are 500.00 each, a 500.00 note for `A;B`, followed by a receipt for all of A, leaves B unpaid and the receipt unapplied.
- Whether notes cancel an invoice goes by what they give it as they're applied. So a 300.00 note for `A;X` gives X nothing while A owes 300.00, even if a receipt for `A;B` is dated earlier.
- Naming an invoice that's unknown, later than the report date or another customer's gives a warning on standard error, unless the money has all gone back. The money goes to the other invoices that it names, or stays unapplied. A dispute on an unknown or later invoice is ignored, with a warning.
- A receipt or a credit note can't name an invoice whose number has `;` or `=` in it.

### Lists

- A receipt is a list only if at least two of its names are found. So `A;A` is one, and passes over A's dispute, but `A;X`, where X is unknown or later than the report, is applied like `A`.
- A list pays its invoices' installments oldest first, whatever order it names them in. It passes over amounts in open dispute, whenever they were opened, and anything left stays unapplied.
- In finding the oldest installments, and those that a dispute holds, a list ignores what later-dated receipts paid. Receipts of its own day count, and so do credit notes of any date. But it never gives an invoice more than that still owes outside its disputes.
- If a list, less its refunds, covers all that its invoices owe before any list is applied, then no list passes over those invoices' disputes.
- All that decides only how much each invoice gets. Within an invoice, the money still pays the earliest installments.

### Refunds

- A refund never changes when its receipt or credit note is applied, even if the amounts that it names then come to more than is left. Each invoice gets the least of what's left, the amount named and what it owes, so a refund comes out of spare money first, and then off the last invoices named. From a list, it comes off the newest installments instead.
- `refund F1` is a debt only once its receipt has been returned, whether that's before the refund or after. It's then like an invoice that's issued and due on the refund's date, and receipts and credit notes may name it. Until then, naming it is like naming an unknown invoice. A dispute on it always gets the warning for an unknown invoice.
- If a customer has both a real invoice and a refund called `refund F1`, both are owed. The real invoice is the one that's named, from its own date on.

### Slippage and priority

- Slippage treats the account as a running total, so a receipt covers the oldest debt whichever invoices it named. It's in whole days, and is 0 unless something fell due in both periods.
- A recent debt is compared with the customer's earlier average, or with the days since it fell due if those are fewer.
- What a credit note takes off an invoice that it names was never billed, whatever the note's date. It comes off the earliest installments that money applied before the note left unpaid, and a dispute holds the earliest of what remains. We can't tell whether the note was for the disputed part, so this may understate slippage. A note that names no invoice, and any part of one that stays unapplied, count as payments on the note's date.
- A disputed amount counts as on time in the recent period until its dispute is closed. In the earlier period it counts as late, but not as having fallen due, so it can only make the customer look slower. In each period, a dispute passes over the installments that fell due before it and that receipts naming the invoice paid.
- What slippage adds to a priority is rounded down to the cent. Old debt is never below zero.
- A customer who has stopped paying for over 90 days shows less slippage as time goes on, since that becomes their average. Old debt makes up for it, but not smoothly. If they're billed steadily, their priority can dip by about 1% between 125 and 150 days after they stopped.

### What's printed

- A customer who owes nothing and has no credit is left out. The aged table is in order of name, and so are ties on the chase list.
- "Over limit" is the last column of the chase list and of the CSV report. It's a dash, or 0.00 in CSV, unless the balance is more than the limit. It includes disputed amounts, so someone can show as over and not come first. Only the CSV report shows it for a customer with nothing to chase.
- Recent returns are listed even for customers who have since paid up. `--customer` lists that customer's returns and refunds, however old, and `--csv` has neither.
- In the tables of returns and refunds, the latest is first, and ties go by customer and then number, as text.
- In the CSV report, a name that a spreadsheet would run as a formula gets a leading apostrophe.
