// Decides whom to chase, and in what order.
import ./account {
  Account, Credit, Invoice, Target, adds_disputes, are_unique, due_in, is_list, is_listed,
  is_receipt_for, listed_in, names, targets_in, total_of, unnamed_in, unsettled_in,
}
import ./aging { Aging, Band, disputed_on, overdue_on }
import ./habits { disputes_the_rest }
import ./history { History, credited_by, paid_by }
import ./limits { Limits, exact_excess, excess, is_over_without_disputes, undisputed_balance }
import ./lists {
  Divided, ListInputs, ListedInvoices, Received, Turn, after_receipts, after_turns, is_paid_in_full,
  paid_after, total_on, turns_in,
}
import ./money { Amount, Money }
import ./remittance {
  after_credit, after_credits, after_target, after_targets, goes_before, in_order_of_use,
  is_in_turn, list_inputs, received_from, received_in,
}
import ./remitted {
  Applied, Reduction, Remitted, billed_by, less_part, owed_on, reduced_by, taken_off,
}
import ./standing { Standing, assess }
import ./terms { Day, Installment }

part proofs/cancelled
part proofs/disputes
part proofs/gone_back
part proofs/limits
part proofs/never_billed

// This much slippage doubles a customer's priority, and more adds nothing. So habits can reorder
// similar debts, but never put a small one above one that's more than twice its size.
const days_to_double = 30

// Each day of slippage adds a thirtieth, of which part of a cent is dropped, and old debt is added
// twice. The whole is at most double the amount to chase.
pub spec fn exact_priority(standing: Standing) -> Money {
  for_slippage = Money.units(standing.to_chase.units * standing.slippage / 30)
  min(standing.to_chase + for_slippage + standing.old_debt * 2, standing.to_chase * 2)
}

// Slippage fades once not paying has become a customer's habit, and old debt takes its place.
pub fn priority(standing: Standing) -> Money {
  claim result == exact_priority(standing)
  claim standing.to_chase <= result <= standing.to_chase * 2

  to_chase = standing.to_chase
  days = min(standing.slippage, days_to_double)
  for_slippage = Money.units(to_chase.units * days / days_to_double)
  to_chase + min(for_slippage + standing.old_debt * 2, to_chase)
}

pub data Entry {
  customer: Text,
  to_chase: Amount,
  slippage: Size,
  priority: Money,
  over_limit: Amount,
  goes_first: Bool,
}

// Those who are over their limit come first, unless it's only by what's disputed, since a disputed
// amount never raises a place. Within each group the highest priority is first, and ties go by
// name.
pub fn chase_list(standings: [Standing], limits: Limits) -> List<Entry> {
  claim is_permutation(
    result,
    standings.map(each => entry_for(each, limits)).filter(entry => entry.to_chase > 0),
  )
  claim every later in 0..result.size {
    every earlier in 0..later { not is_ahead(result[later], result[earlier]) }
  }

  var entries = standings.map(each => entry_for(each, limits)).filter(entry => entry.to_chase > 0)
  entries.sort_by(entry => (not entry.goes_first, -entry.priority, entry.customer[..]))
  entries
}

fn entry_for(standing: Standing, limits: Limits) -> Entry {
  claim result.customer == standing.customer
    and result.to_chase == standing.to_chase
    and result.slippage == standing.slippage
    and result.priority == exact_priority(standing)
    and result.over_limit == exact_excess(standing, limits)
    and result.goes_first
      == (limits.get(standing.customer) is some(limit) and undisputed_balance(standing) > limit)

  Entry {
    customer: standing.customer,
    to_chase: standing.to_chase,
    slippage: standing.slippage,
    priority: priority(standing),
    over_limit: excess(standing, limits),
    goes_first: is_over_without_disputes(standing, limits),
  }
}

spec fn is_ahead(a: Entry, b: Entry) -> Bool {
  if a.goes_first != b.goes_first { return a.goes_first }
  a.priority > b.priority or (a.priority == b.priority and a.customer < b.customer)
}

// None of the figures that a place goes by is higher. No limit is below 0.
spec fn has_no_higher_figure(a: Standing, b: Standing) -> Bool {
  a.to_chase <= b.to_chase
    and a.old_debt <= b.old_debt
    and a.slippage <= b.slippage
    and undisputed_balance(a) <= max(undisputed_balance(b), 0)
}

proof fn no_higher_figure_ranks_no_higher(a: Standing, b: Standing) {
  require has_no_higher_figure(a, b)
  claim exact_priority(a) <= exact_priority(b)
}
