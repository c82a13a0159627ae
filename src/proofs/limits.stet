// Shows what credit limits can do to the chase list, and what they can't.
part of chase

spec fn apart_from_limit(entry: Entry) -> (Text, Money, Int, Money) {
  (entry.customer, entry.to_chase, entry.slippage, entry.priority)
}

// The list has the same customers with the same figures, whatever the limits are.
pub proof fn limits_only_reorder(standings: [Standing], limits: Limits, others: Limits) {
  claim if chase_list(standings, limits) returns list
      and chase_list(standings, others) returns other {
    is_permutation(list.map(apart_from_limit), other.map(apart_from_limit))
  }

  limits_leave_the_figures(standings, limits)
  limits_leave_the_figures(standings, others)
}

spec fn plain_entry(standing: Standing) -> (Text, Money, Int, Money) {
  (standing.customer, standing.to_chase, standing.slippage, exact_priority(standing))
}

proof fn limits_leave_the_figures(standings: [Standing], limits: Limits) {
  claim if chase_list(standings, limits) returns list {
    is_permutation(
      list.map(apart_from_limit),
      standings.map(plain_entry).filter(figures => figures.1 > 0),
    )
  }

  if chase_list(standings, limits) returns list {
    entries = standings.map(each => entry_for(each, limits))
    permutation_map(list, entries.filter(entry => entry.to_chase > 0), apart_from_limit)
    prove entries.map(apart_from_limit) == standings.map(plain_entry)
    filtering_ignores_limits(entries)
  }
}

proof fn filtering_ignores_limits(entries: [Entry]) {
  claim entries.filter(entry => entry.to_chase > 0).map(apart_from_limit)
    == entries.map(apart_from_limit).filter(figures => figures.1 > 0)
}

// Someone who's over their limit and disputes nothing is ahead of anyone who isn't over.
pub proof fn over_the_limit_is_ahead(over: Standing, within: Standing, limits: Limits) {
  require limits.get(over.customer) is some(limit) and over.balance > limit
  require over.aging.exact_disputed() == 0
  require within.balance <= (limits.get(within.customer) else within.balance)
  claim if entry_for(over, limits) returns first and entry_for(within, limits) returns second {
    is_ahead(first, second) and not is_ahead(second, first)
  }
}

// With no limits, the list goes by priority and name alone.
pub proof fn no_limits_put_nobody_first(standings: [Standing], limits: Limits) {
  require limits.is_empty()
  claim if chase_list(standings, limits) returns list {
    every at in 1..list.size {
      (-list[at - 1].priority, list[at - 1].customer) <= (-list[at].priority, list[at].customer)
    }
  }
}
