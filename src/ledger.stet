// Every customer's account as it stood at the end of the report date. Entries are added to a Draft,
// in any order in which each follows the record that it refers to, and closing it gives the Ledger.
import ./account { Account, Credit, Invoice, are_unique }
import ./cash_book { CashBook, CreditRecord, Return }
import ./entries { CreditKey, Entry, Refund }
import ./invoice_book { InvoiceBook, is_debt_for }
import ./matching { counts_as }
import ./money { Amount }
import ./terms { Day }

part proofs/ledger

pub type Ledger {
  pub readonly day: Day,
  pub readonly accounts: Map<Text, Account>,
  pub readonly returns: List<Return>,
  pub readonly refunds: List<Refund>,
  pub readonly warnings: List<Text>,
}
  // Nothing dated after the report date gets in.
  claim every _, account in @accounts { account.has_nothing_after(@day) }
  claim every customer, account in @accounts { account.customer == customer }

  // No receipt or credit note is counted twice.
  claim every _, account in @accounts { account.has_unique_credits() }

pub type Draft { pub readonly day: Day, invoices: InvoiceBook, cash: CashBook, total: Amount = 0 }
  claim @invoices.day == @day and @cash.day == @day

pub fn Draft.new(day: Day) -> Draft {
  Draft { day, invoices: InvoiceBook(day), cash: CashBook(day) }
}

pub fn Draft.add(edit self, take entry: Entry) {
  proved require entry.has_nothing_after(@day)
  claim @day == old @day

  // Each entry reaches its own book, and leaves the other alone.
  claim if succeeds {
    match old entry {
      :invoice(customer, invoice) =>
        @invoices.of(customer) == (old @invoices).of(customer) + [invoice]
      :credit(key, credit) => @cash.credits.get(key) == CreditRecord { entry: credit }
      :returned(returned) => @cash.credits.get(CreditKey {
        kind: :receipt,
        customer: returned.customer,
        id: returned.receipt,
      }) is some(record) and record.is_returned
      :refund(refund) => @cash.refunds == (old @cash).refunds + [refund]
      :dispute(_) => true
    }
  }

  claim if old entry is :invoice(_, _) | :dispute(_) {
    identical(@cash, old @cash)
  } else {
    identical(@invoices, old @invoices)
  }

  match take entry {
    :invoice(customer, invoice) => @invoices.add(customer, invoice, edit @total)
    :dispute(dispute) => @invoices.add_dispute(dispute, edit @total)
    :credit(key, credit) => @cash.add_credit(key, credit, edit @total)
    :returned(returned) => @cash.add_return(returned)
    :refund(refund) => @cash.add_refund(refund)
  }
}

// Names are matched only now, since one may be that of a refund that's owed.
pub fn Draft.close(take self) -> Ledger {
  claim result.day == old @day

  // A customer owes their own invoices, and each refund from a receipt that was returned.
  claim every customer: Text {
    adds_debts(
      (old @invoices).of(customer),
      result.invoices_of(customer),
      owed_by(customer, (old @cash).refunds, (old @cash).credits),
    )
  }

  // They have their own receipts and credit notes, less what went back, and no others.
  claim every customer: Text {
    has_credits(
      customer,
      result.credits_of(customer),
      (old @cash).credits,
      result.invoices_of(customer),
    )
  }

  Draft { day, invoices, cash, .. } = take self
  (records, returns, refunds) = cash.into_parts()
  book = with_refunds_owed(invoices, refunds, records)

  var warnings = List<Text>()
  credits = credits_by_customer(records, book, edit warnings)
  warnings.extend(book.warnings)
  Ledger { day, accounts: as_accounts(book.into_invoices(), credits), returns, refunds, warnings }
}

// If the bank took a receipt back, each refund from it is owed as well.
fn with_refunds_owed(
  take book: InvoiceBook,
  refunds: [Refund],
  records: Map<CreditKey, CreditRecord>,
) -> InvoiceBook {
  proved require every refund in refunds { refund.date <= book.day and records.has(refund.source) }
  claim result.day == old book.day
  claim every customer: Text {
    adds_debts((old book).of(customer), result.of(customer), owed_by(customer, refunds, records))
  }

  for done, refund in refunds {
    invariant book.day == old book.day
    invariant every customer: Text {
      adds_debts(
        (old book).of(customer),
        book.of(customer),
        owed_by(customer, refunds[..done], records),
      )
    }

    if records[refund.source].is_returned { book.add_debt(refund) }
  }

  book
}

fn credits_by_customer(
  take records: Map<CreditKey, CreditRecord>,
  book: InvoiceBook,
  edit warnings: List<Text>,
) -> Map<Text, List<Credit>> {
  claim every customer: Text {
    has_credits(customer, listed_under(result, customer), old records, book.of(customer))
  }

  var credits = Map<Text, List<Credit>>()
  for key, record in records {
    invariant every customer: Text {
      own = listed_under(credits, customer)
      are_unique(own) and every credit in own {
        done = CreditKey { kind: credit.kind, customer, id: credit.id }
        not _rest.has(done)
          and records.get(done) is some(was)
          and counts_as(was, credit, book.of(customer))
      }
    }

    invariant every done, _ in records {
      _rest.has(done) or any credit in listed_under(credits, done.customer) {
        credit.kind == done.kind and credit.id == done.id
      }
    }

    credit = matching.credit_for(key, record, book, edit warnings)
    credits.get_or_insert(key.customer, []).push(credit)
  }

  credits
}

fn as_accounts(
  take invoices: Map<Text, List<Invoice>>,
  take credits: Map<Text, List<Credit>>,
) -> Map<Text, Account> {
  claim every customer, account in result { account.customer == customer }
  claim every customer: Text {
    invoices_in(result, customer) == listed_under(old invoices, customer)
      and credits_in(result, customer) == listed_under(old credits, customer)
  }

  var accounts = Map<Text, Account>()
  for customer, edit own in invoices {
    invariant every other: Text {
      credits_in(accounts, other).is_empty()
        and invoices_in(accounts, other)
          == if _rest.has(other) { [] } else { listed_under(old invoices, other) }
    }

    accounts[customer] = Account { customer, invoices: replace(edit own, []) }
  }

  for customer, edit own in credits {
    invariant every other: Text {
      invoices_in(accounts, other) == listed_under(old invoices, other)
        and credits_in(accounts, other)
          == if _rest.has(other) { [] } else { listed_under(old credits, other) }
    }

    accounts.get_or_insert_by(customer, () => Account { customer }).credits = replace(edit own, [])
  }

  accounts
}
