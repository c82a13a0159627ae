// The receipts and credit notes as they were entered, and the money that went back out of them.
import ./entries { CreditEntry, CreditKey, Refund, Refusal, ReturnEntry, count }
import ./money { Amount }
import ./terms { Day }

// A receipt that the bank took back on `date`. `amount` is all of it.
pub data Return { receipt: Text, customer: Text, received: Day, date: Day, amount: Amount }

// `refunded` is none until there's a refund, since even one of 0.00 takes all of a credit of 0.00.
pub data CreditRecord { entry: CreditEntry, refunded: Amount? = none, is_returned: Bool = false }
  where (refunded else 0) <= entry.amount

pub fn CreditRecord.has_all_gone_back(self) -> Bool { @is_returned or @refunded == @entry.amount }

pub fn CreditRecord.less_refunds(self) -> Amount { @entry.amount - (@refunded else 0) }

pub type CashBook {
  pub readonly day: Day,
  pub readonly credits: Map<CreditKey, CreditRecord> = Map(),  // in the order of the files
  pub readonly returns: List<Return> = [],
  pub readonly refunds: List<Refund> = [],
  refund_numbers: Set<(Text, Text)> = Set(),  // with their customers
}
  claim every _, credit in @credits { credit.entry.date <= @day }
  claim every refund in @refunds { refund.date <= @day and @credits.has(refund.source) }
  claim every number: (Text, Text) {
    @refund_numbers.has(number)
      == @refunds.any(refund => (refund.source.customer, refund.id) == number)
  }

// Every credit but that one is just as it was.
spec fn CashBook.keeps_other_credits(self, before: CashBook, key: CreditKey) -> Bool {
  every other: CreditKey {
    other == key or @credits.get(other) == before.credits.get(other)
  }
}

pub fn CashBook.new(day: Day) -> CashBook { CashBook { day } }

pub fn CashBook.add_credit(
  edit self,
  take key: CreditKey,
  take entry: CreditEntry,
  edit total: Amount,
) {
  proved require entry.date <= @day
  claim @day == old @day
  claim if succeeds {
    not (old @credits).has(old key) and @credits.get(old key) == CreditRecord { entry: old entry }
  }

  claim @keeps_other_credits(old self, old key)
  claim @returns == old @returns and @refunds == old @refunds

  if @credits.has(key) { fail Refusal.duplicate }
  count(edit total, entry.amount)
  @credits.put(key, CreditRecord { entry })
}

pub fn CashBook.add_return(edit self, entry: ReturnEntry) {
  claim @day == old @day

  spec receipt = CreditKey { kind: :receipt, customer: entry.customer, id: entry.receipt }
  spec found = (old @credits).get(receipt)
  claim succeeds == (found is some(was) and was.entry.date <= entry.date and not was.is_returned)
  claim if succeeds and found is some(was) {
    @credits.get(receipt) == CreditRecord { ..was, is_returned: true }
      and @returns.last() is some(returned)
      and @returns == old @returns + [returned]
      and returned.amount == was.entry.amount
  }

  claim @keeps_other_credits(old self, receipt) and @refunds == old @refunds

  key = CreditKey { kind: :receipt, customer: entry.customer, id: entry.receipt }
  edit credit = @credits.get(key) else fail Refusal.no_such_credit
  if credit.entry.date > entry.date { fail Refusal.no_such_credit }
  if credit.is_returned { fail Refusal.returned_twice }

  credit.is_returned = true
  @returns.push(Return {
    receipt: entry.receipt,
    customer: entry.customer,
    received: credit.entry.date,
    date: entry.date,
    amount: credit.entry.amount,
  })
}

// A refund isn't counted toward the total, since it's part of a credit that was.
pub fn CashBook.add_refund(edit self, take refund: Refund) {
  proved require refund.date <= @day
  claim @day == old @day

  spec given = old refund
  spec found = (old @credits).get(given.source)
  claim succeeds
    == (found is some(was)
      and was.entry.date <= given.date
      and (was.refunded else 0) + given.amount <= was.entry.amount
      and not (old @refunds).any(
        other => other.source.customer == given.source.customer and other.id == given.id
      ))
  claim if succeeds and found is some(was) {
    @credits.get(given.source) is some(now)
      and now.entry == was.entry
      and now.is_returned == was.is_returned
      and now.refunded is some(refunded)
      and refunded == (was.refunded else 0) + given.amount
      and @refunds == old @refunds + [given]
  }

  claim @keeps_other_credits(old self, given.source) and @returns == old @returns

  number = (refund.source.customer, refund.id)
  if @refund_numbers.has(number) { fail Refusal.duplicate }
  edit credit = @credits.get(refund.source) else fail Refusal.no_such_credit
  if credit.entry.date > refund.date { fail Refusal.no_such_credit }
  if refund.amount > credit.less_refunds() { fail Refusal.over_refunded }

  credit.refunded = (credit.refunded else 0) + refund.amount
  @refund_numbers.add(number)
  @refunds.push(refund)
}

pub fn CashBook.into_parts(
  take self,
) -> (Map<CreditKey, CreditRecord>, List<Return>, List<Refund>) {
  CashBook { credits, returns, refunds, .. } = take self
  (credits, returns, refunds)
}
