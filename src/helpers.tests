// Helpers that the tests share.
import time { Date }
import ./account { Credit, Dispute, Invoice, Target }
import ./money { Amount }
import ./terms { Day, Installment }

pub fn date(text: Str) -> Date { Date.read(text) else panic("a test's date is valid") }

pub fn day(text: Str) -> Day { date(text).day_number() }

// Each part is a due day and an amount.
pub fn invoice(id: Str, issued: Day, parts: [(Day, Amount)]) -> Invoice {
  Invoice {
    id,
    date: issued,
    installments: parts.map(((due, amount)) => Installment { due, amount }),
  }
}

pub fn unnamed(paid: Day, amount: Amount) -> Credit {
  Credit { kind: :receipt, id: "R{paid}", date: paid, amount, purpose: :on_account }
}

pub fn named(paid: Day, amount: Amount, position: Size) -> Credit {
  Credit {
    ..unnamed(paid, amount),
    purpose: :in_order([Target { invoice: position, limit: none }]),
  }
}

pub fn with_dispute(take disputed: Invoice, amount: Amount, closed: Day? = none) -> Invoice {
  disputed.disputes.push(Dispute { opened: disputed.date, closed, amount })
  disputed
}
