// Credit limits, and who is over theirs. They're kept out of the ledger and the standings, so they
// can't change any figure there.
import ./money { Amount, Money }
import ./standing { Standing }

// By customer. Anyone who isn't in it has no limit.
pub type Limits = Map<Text, Amount>

pub spec fn exact_excess(standing: Standing, limits: Limits) -> Money {
  limit = limits.get(standing.customer) else return 0
  max(standing.balance - limit, 0)
}

// How far the balance is over the customer's limit, or 0 if it isn't.
pub fn excess(standing: Standing, limits: Limits) -> Amount {
  claim result == exact_excess(standing, limits)

  limit = limits.get(standing.customer) else return 0
  if standing.balance > limit { standing.balance - limit } else { 0 }
}

pub spec fn undisputed_balance(standing: Standing) -> Money {
  standing.balance - standing.aging.exact_disputed()
}

// Whether the customer would still be over their limit if they weren't billed for what's disputed.
pub fn is_over_without_disputes(standing: Standing, limits: Limits) -> Bool {
  claim result
    == (limits.get(standing.customer) is some(limit) and undisputed_balance(standing) > limit)

  limit = limits.get(standing.customer) else return false
  standing.balance - standing.aging.disputed() > limit
}
