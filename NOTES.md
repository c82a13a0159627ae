# Notes

## Open questions about the spec

- **For slippage, do disputes hold "the earliest of what remains" even if a receipt has paid it?** No longer. A customer who paid the first third of an invoice and disputed the rest had a disputed third counted as late, and could top the chase list for it, against rule 3. So in each period, a dispute now passes over the earlier installments that receipts naming the invoice have paid, as it does in the aged table. This can only lower slippage.
- **Does rule 7 cover a credit note that lists the cancelled invoice with others, and gives no amounts?** Not always. A note for `X;A` can choose between invoices, so it's applied later than a note for `A` alone would be. X still never falls due, but the rest of the note may reach different installments of A, or stay unapplied. Changing that order would change the aged table. A note with amounts, as in `X=50.00;A=300.00`, is covered.

## Rules that must always hold

1. Each customer's bands, less unapplied credit, equal their balance to the cent.
2. Nothing dated after the report date affects the report.
3. A disputed amount stays in the balance, but never raises a customer's place on the chase list, compared with not disputing it or with never being billed for it.
4. An invoice's installments add up to the invoice, and none falls due before it was issued.
5. Money goes to the invoices that it names, or to the oldest when it names none, with disputed amounts last.
6. Nobody is chased for money that isn't late, is in dispute, or is covered by their own credit.
7. An invoice that no receipt names, and that credit notes naming it cancel exactly, leaves the aged table and the chase list as if it had never been sent, disputed or not.
8. A customer who pays their debts in turn, each no later than the one before, has no slippage.

## Other rules

- The report is as at the end of its date. Records of that day count, a debt that's due that day is current, and a dispute that's closed that day is over.
- A row that's dated later is skipped whatever else it holds, so long as it's valid CSV, has a cell for each heading and its date can be read.
- Headings may be in any order and either case, and a column that's read can't be there twice. Blank rows are skipped.
- Terms have no date, so editing them changes past reports. Give new terms a new name.
- Adding months to a date stops at the end of a shorter month, so a month after January 31 is February 28.
- When installments don't divide evenly, the odd cents go to those that were rounded down most, and on a tie to the earlier row of terms.csv.
- Money that names an invoice pays its earliest installments. A dispute holds the earliest of what's left, and never more than that. Several disputes on one invoice add up.
- Money that names invoices is applied before money that doesn't, whatever their dates. Among the former, what can choose between invoices goes last, and otherwise the order is by date, credit notes before receipts, and then by number.
- Money that's left after the invoices it names stays as unapplied credit, and is taken off the amount to chase.
- Money that names no invoice passes over a disputed amount, and pays it only when nothing else is owed.
- "Oldest" goes by due date, so an installment that isn't due yet is never paid ahead of an overdue invoice.
- Debts that fall due on the same day are paid in order of invoice date, and then of invoice number, as text.
- Naming an invoice that's unknown, later than the report date or another customer's gives a warning on standard error. The money goes to the other invoices that it names, or stays unapplied. A dispute on an unknown or later invoice is ignored, with a warning.
- Invoice numbers are unique. Receipt and credit note numbers are unique for each customer. A repeat is refused.
- There are no refunds or bounced payments, and negative amounts are refused. Enter one as an invoice that's due at once.
- Customers, invoices and terms are matched exactly, apart from spaces around them. A misspelled customer shows as a line of its own.
- A customer who owes nothing and has no credit is left out. The aged table is in order of name, and so are ties on the chase list.
- Slippage treats the account as a running total, so a receipt covers the oldest debt whichever invoices it named. It's in whole days, and is 0 unless something fell due in both periods.
- For slippage, a recent debt is compared with the customer's earlier average, or with the days since it fell due if those are fewer. So a customer who has stopped paying for over 90 days shows less slippage as time goes on, since that becomes their average.
- For slippage, what the report applies from a credit note to an invoice that it names was never billed, whatever the note's date. It comes off the earliest installments that money applied before the note left unpaid, and disputes hold the earliest of what remains.
- In working out what fell due in a period, a dispute passes over the installments that fell due before it and that receipts naming the invoice paid.
- A credit note that names no invoice, and any part of one that stays unapplied, count for slippage as payments on the note's date.
- In rule 3, "never being billed" means leaving the amount off the installments that the dispute holds. It doesn't mean dividing a smaller invoice afresh.
- A disputed amount counts as on time in the recent period until its dispute is closed. In the earlier period it can only make the customer look slower, so disputes may understate slippage but never add to it.
- Each day of slippage adds a thirtieth of the amount to chase to a customer's priority, up to double.
- In the CSV report, a name that a spreadsheet would run as a formula gets a leading apostrophe.
