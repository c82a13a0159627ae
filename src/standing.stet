// Where each customer stands on the report date.
import ./account { Account }
import ./aging { Aging }
import ./habits
import ./history { History }
import ./ledger { Ledger }
import ./money { Amount, Money }
import ./terms { Day }

// The balance comes straight from the records, and not from the bands that it's shown beside.
pub data Standing {
  customer: Text,
  balance: Money,
  aging: Aging,
  to_chase: Amount,
  old_debt: Amount,
  slippage: Size,
}

pub fn assess(account: Account, day: Day) -> Standing {
  claim result.customer == account.customer and result.balance == account.exact_balance()
  claim result.to_chase == aging.chase_in(result.aging)
  claim result.old_debt == aging.old_debt_in(result.aging)
  claim max(result.balance - result.aging.exact_disputed(), 0) == aging.undisputed_in(result.aging)

  aged = aging.age(account, day)
  to_chase = aged.to_chase()
  old_debt = aged.old_debt()
  slippage = habits.slippage(History(account, aged.remitted), day)
  Standing {
    customer: account.customer,
    balance: account.balance(),
    aging: aged,
    to_chase,
    old_debt,
    slippage,
  }
}

// Leaves out customers who owe nothing and have no credit, and sorts the rest by name.
pub fn open_accounts(ledger: Ledger) -> List<Standing> {
  claim every line in result {
    ledger.accounts.get(line.customer) is some(account) and line == assess(account, ledger.day)
  }

  claim every customer, account in ledger.accounts {
    account.exact_balance() == 0 or result.any(line => line.customer == customer)
  }

  claim every at in 1..result.size { result[at - 1].customer <= result[at].customer }

  var standings = ledger.accounts.map((_, account) => assess(account, ledger.day))
  standings.retain(each => each.balance != 0 or each.aging.unapplied() != 0)
  standings.sort_by(each => each.customer[..])
  standings
}
