# Notes

## Open questions about the spec

- Which installment was "never billed" in rule 3, when a list has passed over a dispute? Money still pays an invoice's earliest installments, so the dispute can end up on a later one than was passed over. We take the one that was passed over. With the later one, the ticket's rule for lists breaks rule 3 in a few books where lists overlap. Say that A has 100.00 due in July and 100.00 in September, with 100.00 disputed, B has 100.00 due in August, C is paid, and Z's 500.00 is overdue. Receipts of 100.00 for `A;B` and then `A;C` pay B and A, and 500.00 is chased. That's the same with no July installment, but with no September one the second receipt is spare, and 400.00 is chased.

## Rules that must always hold

1. Each customer's bands, less unapplied credit, equal their balance to the cent: invoices, less receipts and credit notes, plus returned receipts and refunds.
2. Nothing dated after the report date affects the report, returns and refunds included.
3. A disputed amount stays in the balance, but never raises a customer's place on the chase list, compared with not disputing it or with never being billed for it. "Never billed" means leaving the amount off the installments that the dispute holds, and not dividing a smaller invoice afresh. If a list passed over the dispute, those are the ones that it held then. Being over a limit only by a disputed amount doesn't put a customer first.
4. An invoice's installments add up to the invoice, and none falls due before it was issued.
5. Money goes to the invoices that it names, or to the oldest when it names none, with disputed amounts last. Money that names invoices never pays any other.
6. Nobody is chased for money that isn't late, is in dispute, or is covered by their own credit.
7. An invoice that no receipt names, and that credit notes naming it cancel exactly, leaves the aged table and the chase list as if it had never been sent, disputed or not, even when those notes list other invoices too.
8. A customer who pays their debts in turn, each no later than the one before, has no slippage. That goes by the running total, where spare money, including what a credit note frees, pays the next debt from the day it came.
9. A priority is never less than the amount to chase, and never more than double it.
10. Money that went back leaves no trace in the figures. A receipt that's returned and not refunded, or a receipt or note that's refunded in full and not returned, leaves the aged table and the chase list exactly as if it had never been entered.
11. A credit limit changes only the order of the chase list and the "Over limit" column. It changes no other figure, and puts nobody on the list or off it.
12. Books without limits have no "Over limit" column, and their chase list goes by priority and name alone.

## Other rules

- The report is as at the end of its date. Records of that day count, a debt that's due that day is current, and a dispute that's closed that day is over.
- A row that's dated later is skipped whatever else it holds, so long as it's valid CSV, has a cell for each heading and its date can be read.
- Headings may be in any order and either case, and a column that's read can't be there twice. Blank rows are skipped.
- The warning of a swallowed row covers the headings too, and is given even if the books are then refused.
- Terms have no date, so editing them changes past reports. Give new terms a new name. Editing a limit changes past reports too.
- Adding months to a date stops at the end of a shorter month, so a month after January 31 is February 28.
- When installments don't divide evenly, the odd cents go to those that were rounded down most, and on a tie to the earlier row of terms.csv.
- Money that names an invoice pays its earliest installments. A dispute holds the earliest of what's left, and never more than that. Several disputes on one invoice add up.
- Money that names invoices is applied before money that doesn't, whatever their dates. Among the former, only a receipt that can choose between invoices goes last, and otherwise the order is by date, credit notes before receipts, and then by number.
- A receipt can choose if it gives no amounts and at least two of its names are found. So `A;A` goes last and passes over A's dispute, but `A;X`, where X is unknown or later than the report, is applied like `A`.
- To such a receipt, a dispute holds the earliest of what's left once later-dated receipts are ignored. Receipts of the same day count, and so do credit notes of any date.
- Whether notes cancel an invoice goes by what they give it as they're applied, and a note's list is paid in order. So a 300.00 note for `A;X` gives X nothing while A owes 300.00, even if a receipt for `A;B` is dated earlier. List the cancelled invoice first, or give amounts.
- Money that's left after the invoices it names stays as unapplied credit, and is taken off the amount to chase.
- Money that names no invoice passes over a disputed amount, and pays it only when nothing else is owed.
- "Oldest" goes by due date, so an installment that isn't due yet is never paid ahead of an overdue invoice.
- Debts that fall due on the same day are paid in order of invoice date, and then of invoice number, as text.
- Naming an invoice that's unknown, later than the report date or another customer's gives a warning on standard error. The money goes to the other invoices that it names, or stays unapplied. A dispute on an unknown or later invoice is ignored, with a warning.
- Invoice numbers are unique. Receipt, credit note and refund numbers are unique for each customer. A repeat is refused.
- A receipt or a credit note can't name an invoice whose number has `;` or `=` in it, since those divide the list.
- A file that's a link to somewhere outside the folder is refused.
- Negative amounts are refused.
- A return or a refund is refused unless its customer has that receipt or credit note, dated on or before it. So are a second return of one receipt, a customer's second refund with one number, a refund that names both a receipt and a note or neither, and the refund that takes a receipt's or a note's refunds over its amount, in the file's order.
- A refund never changes when its receipt or credit note is applied, even if the amounts on its list then come to more than is left. Each invoice on the list gets the least of what's left, the amount named and what it owes, so a refund comes out of spare money first, and then off the end of the list. From a receipt that can choose, it comes off the newest installments instead.
- `refund F1` is a debt only once its receipt has been returned. Until then, naming it is like naming an unknown invoice. A dispute on it is always ignored, with the warning for an unknown invoice.
- If a customer has both a real invoice and a refund called `refund F1`, both are owed. The real invoice is the one that's named, from its own date on.
- A receipt or a note that has all gone back gives no warning about the invoices that it names.
- Refunds don't count toward the limit of 100 trillion, and a receipt that's returned still does.
- In the tables of returns and refunds, the latest is first, and ties go by customer and then number, as text.
- A row of limits.csv for a customer with no records changes no figure and gives no warning. It's still refused if it has a mistake or is a repeat, and it's enough to add the "Over limit" column.
- A mistake in limits.csv stops `--customer` too, as one in any other file does.
- Credit limits don't count toward the limit of 100 trillion.
- Customers, invoices and terms are matched exactly, apart from spaces around them. A misspelled customer shows as a line of its own.
- A customer who owes nothing and has no credit is left out. The aged table is in order of name, and so are ties on the chase list.
- Slippage treats the account as a running total, so a receipt covers the oldest debt whichever invoices it named. It's in whole days, and is 0 unless something fell due in both periods.
- For slippage, a recent debt is compared with the customer's earlier average, or with the days since it fell due if those are fewer. So a customer who has stopped paying for over 90 days shows less slippage as time goes on, since that becomes their average.
- For slippage, what the report applies from a credit note to an invoice that it names was never billed, whatever the note's date. It comes off the earliest installments that money applied before the note left unpaid, and disputes hold the earliest of what remains.
- For slippage, in each period a dispute passes over the installments that fell due before it and that receipts naming the invoice paid.
- A credit note that names no invoice, and any part of one that stays unapplied, count for slippage as payments on the note's date.
- A disputed amount counts as on time in the recent period until its dispute is closed. In the earlier period it can only make the customer look slower, so a dispute never adds to slippage. One that stays open may hide slippage, even all of it.
- Old debt makes up for the slippage that a customer loses after they stop paying, but not smoothly. If they're billed steadily, their priority can dip by about 1% between 125 and 150 days after they stopped.
- In the CSV report, a name that a spreadsheet would run as a formula gets a leading apostrophe.
