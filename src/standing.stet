// Where each customer stands on the report date.
import ./account { Account }
import ./aging { Aging }
import ./ledger { Ledger }
import ./money { Money }
import ./terms { Day }

// The balance comes straight from the records, and not from the bands that it's shown beside.
pub data Standing { customer: Text, balance: Money, aging: Aging }

pub fn assess(account: Account, day: Day) -> Standing {
  Standing {
    customer: account.customer,
    balance: account.balance(),
    aging: aging.age(account, day),
  }
}

// Leaves out customers who owe nothing and have no credit, and sorts the rest by name.
pub fn open_accounts(ledger: Ledger) -> List<Standing> {
  var standings = ledger.accounts.map((_, account) => assess(account, ledger.day))
  standings.retain(each => each.balance != 0 or each.aging.unapplied() != 0)
  standings.sort_by(each => each.customer[..])
  standings
}
