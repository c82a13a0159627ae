// Shows that a cancelled invoice, which no receipt names, doesn't change how any list is divided.
part of chase

// The lists have the same invoices, of which the later ones have moved up a place.
spec fn is_same_list(listed: [Size], without: [Size], gone: Size) -> Bool {
  listed.size == without.size
    and every entry, at in without { listed[entry] == place_before(at, gone) }
}

spec fn are_same_receipts(receipts: [Credit], without: [Credit], gone: Size) -> Bool {
  receipts.size == without.size and every at, receipt in receipts {
    receipt.date == without[at].date
      and receipt.amount == without[at].amount
      and is_same_list(listed_in(receipt), listed_in(without[at]), gone)
  }
}

proof fn lists_are_kept(amounts: [Amount], credits: [Credit], gone: Size) {
  require has_no_receipt(credits, gone)
  claim are_same_receipts(
    credits.filter(is_list),
    credits_without(amounts, credits, gone).filter(is_list),
    gone,
  )

  last = credits.last() else return
  earlier = credits[..credits.size - 1]
  lists_are_kept(amounts, earlier, gone)
  credit_keeps_its_turn(last, after_credits(amounts, earlier), gone)
}

spec fn owes_the_same(owed: [Amount], without: [Amount], gone: Size) -> Bool {
  gone < owed.size == without.size + 1
    and owed[gone] == 0
    and every at, amount in without { amount == owed[place_before(at, gone)] }
}

spec fn lacks_only(a: ListInputs, b: ListInputs, gone: Size) -> Bool {
  gone < a.invoices.size == a.before.owed.size
    and a.invoices.size <= Size.max_items()
    and b.invoices == a.invoices.without(gone)
    and are_same_receipts(a.receipts, b.receipts, gone)
    and owes_the_same(a.before.owed, b.before.owed, gone)
    and a.before.left == b.before.left
    and every at: Int {
      every day: Int {
        paid_after(a.received, place_before(at, gone), day) == paid_after(b.received, at, day)
      }
    }
}

proof fn list_is_the_same(
  a: ListInputs,
  b: ListInputs,
  listed: [Size],
  without: [Size],
  gone: Size,
) {
  require lacks_only(a, b, gone), is_same_list(listed, without, gone)
  claim total_on(listed, a.before.owed) == total_on(without, b.before.owed)
  claim turns_in(a.invoices, listed) == turns_in(b.invoices, without)

  if listed.is_empty() { return }
  end = listed.size - 1
  list_is_the_same(a, b, listed[..end], without[..end], gone)
}

proof fn paid_in_full_alike(a: ListInputs, b: ListInputs, gone: Size, count: Int, at: Size) {
  require lacks_only(a, b, gone), 0 <= count <= a.receipts.size, at < b.invoices.size
  decreases count
  claim is_paid_in_full(a.receipts[..count], a.before.owed, place_before(at, gone))
    == is_paid_in_full(b.receipts[..count], b.before.owed, at)

  if count == 0 { return }
  paid_in_full_alike(a, b, gone, count - 1, at)
  (receipt, other) = (a.receipts[count - 1], b.receipts[count - 1])
  list_is_the_same(a, b, listed_in(receipt), listed_in(other), gone)
  prove listed_in(receipt).has(place_before(at, gone)) == listed_in(other).has(at)
}

spec fn lists_the_same(list: ListedInvoices, without: ListedInvoices, gone: Size) -> Bool {
  is_same_list(list.positions, without.positions, gone)
    and list.has(gone)
    and without.invoices.size
      == without.held.size
      == without.paid_later.size
      == list.invoices.size - 1
    and every at, invoice in without.invoices {
      was_at = place_before(at, gone)
      invoice == list.invoices[was_at]
        and without.held[at] == list.held[was_at]
        and without.paid_later[at] == list.paid_later[was_at]
    }
}

spec fn is_divided_alike(now: Divided, without: Divided, gone: Size) -> Bool {
  owes_the_same(now.owed, without.owed, gone) and now.left == without.left
}

proof fn turns_match(
  now: Divided,
  list: ListedInvoices,
  without: Divided,
  other: ListedInvoices,
  turns: [Turn],
  gone: Size,
) {
  require is_divided_alike(now, without, gone), lists_the_same(list, other, gone)
  claim is_divided_alike(after_turns(now, list, turns), after_turns(without, other, turns), gone)

  last = turns.last() else return
  turns_match(now, list, without, other, turns[..turns.size - 1], gone)
  at = other.positions.get(last.entry) else return
  prove list.positions[last.entry] == place_before(at, gone)
}

proof fn receipts_match(a: ListInputs, b: ListInputs, gone: Size, count: Int) {
  require lacks_only(a, b, gone), 0 <= count <= a.receipts.size
  decreases count
  claim is_divided_alike(after_receipts(a, count), after_receipts(b, count), gone)

  if count == 0 { return }
  receipts_match(a, b, gone, count - 1)
  (receipt, other) = (a.receipts[count - 1], b.receipts[count - 1])
  (list, list_without) = (a.invoices_for(receipt), b.invoices_for(other))
  prove every at in 0..b.invoices.size {
    list_without.held[at] == list.held[place_before(at, gone)]
  } by {
    paid_in_full_alike(a, b, gone, a.receipts.size, at)
  }

  list_is_the_same(a, b, list.positions, list_without.positions, gone)
  turns_match(
    Divided { ..after_receipts(a, count - 1), left: receipt.amount },
    list,
    Divided { ..after_receipts(b, count - 1), left: receipt.amount },
    list_without,
    list.turns(),
    gone,
  )
}
