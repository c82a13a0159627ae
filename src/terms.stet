// Payment terms, which say when each part of an invoice falls due.
import time { Date }
import ./money { Amount, Money }

// The core keeps dates as day numbers, so that lateness is a subtraction.
pub type Day = time.DayNumber

pub type Rule =
  | net      // the invoice date, plus the months and the days
  | eom      // the end of the month that's so many months on, plus the days
  | net_eom  // the end of the month in which `net` falls

pub type Count = Int where it >= 0
pub type Share = Int where it >= 1

// One payment that the terms ask for. The invoice is divided in proportion to the shares.
pub data Stage { rule: Rule, months: Count = 0, days: Count = 0, share: Share = 1 }

pub data Installment { due: Day, amount: Amount }

// Returns none if the date would be after the year 9999.
pub fn Stage.due_date(self, issued: Date) -> Date? {
  month = try issued.plus_months(@months)
  match @rule {
    :net => month.plus_days(@days)
    :eom => end_of_month(month).plus_days(@days)
    :net_eom => end_of_month(try month.plus_days(@days))
  }
}

fn end_of_month(date: Date) -> Date { date.with_day(31) }

// Divides an invoice into installments, earliest first. Returns none if a due date would be after
// the year 9999.
pub fn schedule(stages: [Stage], issued: Date, amount: Amount) -> List<Installment>? {
  require not stages.is_empty()
  claim if result is some(parts) { parts.sum(part => part.amount) == amount }
  claim if result is some(parts) {
    every part in parts { part.due >= issued.day_number() }
  }

  shares = Money(amount).split_by_weights(stages.map(stage => stage.share))
    else panic("every share is positive")
  var parts = List<Installment>()
  for at, stage in stages {
    due = try stage.due_date(issued)
    parts.push(Installment { due: due.day_number(), amount: shares[at] })
  }

  parts.sort_by(part => part.due)
  parts
}
