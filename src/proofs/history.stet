// What's proved of the history that slippage is measured on.
part of history

pub spec fn paid_by(payments: [Payment], day: Int) -> Money {
  payments.sum(payment => if payment.date <= day { payment.amount } else { 0 })
}

pub spec fn credited_by(credits: [Credit], day: Int) -> Money {
  credits.sum(credit => if credit.date <= day { credit.amount } else { 0 })
}
