// Each customer's invoices with their disputes, and how to find one by its number.
import time { Date }
import ./account { Dispute, Invoice }
import ./entries { DisputeEntry, Refund, Refusal, count }
import ./money { Amount }
import ./terms { Day, Installment }

type Place { customer: Text, position: Size }

pub type InvoiceBook {
  pub readonly day: Day,
  pub readonly by_customer: Map<Text, List<Invoice>> = Map(),
  pub readonly warnings: List<Text> = [],
  places: Map<Text, Place> = Map(),                   // by invoice number
  refund_positions: Map<(Text, Text), Size> = Map(),  // by customer and number, as in "refund F1"
}
  claim every _, invoices in @by_customer {
    every invoice in invoices { invoice.has_nothing_after(@day) }
  }

  claim every id, place in @places { @of(place.customer).get(place.position)?.id == id }
  claim every key, position in @refund_positions { @of(key.0).get(position)?.id == key.1 }

pub spec fn InvoiceBook.of(self, customer: Str) -> [Invoice] {
  if @by_customer.get(customer) is some(invoices) { invoices } else { [] }
}

pub spec fn is_debt_for(invoice: Invoice, refund: Refund) -> Bool {
  invoice.id == "refund " + refund.id
    and invoice.date == refund.date
    and invoice.installments == [Installment { due: refund.date, amount: refund.amount }]
    and invoice.disputes.is_empty()
}

pub fn InvoiceBook.new(day: Day) -> InvoiceBook { InvoiceBook { day } }

pub fn InvoiceBook.add(edit self, customer: Str, take invoice: Invoice, edit total: Amount) {
  proved require invoice.has_nothing_after(@day)
  claim @day == old @day

  // It goes in its own customer's account, and nothing else changes.
  claim if succeeds { @of(customer) == (old self).of(customer) + [old invoice] }
  claim every other: Text { other == customer or @of(other) == (old self).of(other) }

  if @places.has(invoice.id) { fail Refusal.duplicate }
  count(edit total, invoice.amount())
  edit invoices = @by_customer.get_or_insert(customer, [])
  @places[invoice.id] = Place { customer, position: invoices.size }
  invoices.push(invoice)
}

// The refund is owed like an invoice. It can be named, but not disputed.
pub fn InvoiceBook.add_debt(edit self, refund: Refund) {
  proved require refund.date <= @day
  claim @day == old @day

  spec customer = refund.source.customer
  claim @of(customer).last() is some(invoice)
    and @of(customer) == (old self).of(customer) + [invoice]
    and is_debt_for(invoice, refund)
  claim every other: Text { other == customer or @of(other) == (old self).of(other) }

  id = "refund {refund.id}"
  edit invoices = @by_customer.get_or_insert(refund.source.customer, [])
  @refund_positions[(refund.source.customer, id)] = invoices.size
  installment = Installment { due: refund.date, amount: refund.amount }
  invoices.push(Invoice { id, date: refund.date, installments: [installment] })
}

pub fn InvoiceBook.add_dispute(edit self, entry: DisputeEntry, edit total: Amount) {
  proved require entry.opened <= @day and (entry.closed else @day) <= @day
  claim @day == old @day

  place = @places.get(entry.invoice) else {
    @warnings.push(
      "a dispute names {entry.invoice}, but there is no such invoice by {Date.from_day_number(@day)}"
    )
    return
  }

  edit invoice = @by_customer[place.customer][place.position]
  amount = entry.amount else Amount(invoice.amount())
  count(edit total, amount)
  invoice.disputes.push(Dispute { opened: entry.opened, closed: entry.closed, amount })
}

// Returns its position in the customer's invoices. A real one comes before a refund that's owed.
pub fn InvoiceBook.find(self, customer: Text, id: Text) -> Size? {
  claim if result is some(at) { at < @of(customer).size and @of(customer)[at].id == id }

  if @places.get(id) is some(place) and place.customer == customer { return place.position }
  @refund_positions.get((customer, id))
}

pub fn InvoiceBook.into_invoices(take self) -> Map<Text, List<Invoice>> { take @by_customer }
