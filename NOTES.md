# Notes

## Open questions about the spec

- **Should money that names no invoice pay a disputed amount, if that's the oldest?** It passes over it, and pays it only when nothing else is owed. Otherwise the customer would be chased for the same sum on a newer invoice.
- **Is "oldest" by invoice date or by due date?** By due date, so that an installment that isn't due yet is never paid ahead of an overdue invoice.
- **What happens to money that's left after the invoices it names?** It stays as unapplied credit, and is taken off the amount to chase.
- **How much should worsening habits weigh against the overdue amount?** Each day of slippage adds a thirtieth to the amount, up to double.
- **Are there refunds or bounced payments?** The spec names none, so negative amounts are refused. Enter one as an invoice that's due at once.

## Rules that must always hold

1. Each customer's bands, less unapplied credit, equal their balance to the cent.
2. Nothing dated after the report date affects the report.
3. A disputed amount stays in the balance, but never raises a customer's place on the chase list.
4. An invoice's installments add up to the invoice, and none falls due before it was issued.
5. Money goes to the invoices that it names, or to the oldest when it names none.
6. Nobody is chased for money that isn't late, is in dispute, or is covered by their own credit.
