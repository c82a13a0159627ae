// Payment terms, which say when each part of an invoice falls due.
import time { Date }
import ./money { Amount, Money }

// The core keeps dates as day numbers, so that lateness is a subtraction.
pub type Day = time.DayNumber

pub type Rule =
  | net      // the invoice date, plus the months and the days
  | eom      // the end of the month that's so many months on, plus the days
  | net_eom  // the end of the month in which `net` falls

pub type Count = Int where it >= 0
pub type Share = Int where it >= 1

// One payment that the terms ask for. The invoice is divided in proportion to the shares.
pub data Stage { rule: Rule, months: Count = 0, days: Count = 0, share: Share = 1 }

pub data Installment { due: Day, amount: Amount }

spec fn day_of(year: Int, month: Int, day: Int) -> Int {
  if not (0 <= year <= 9999 and 1 <= month <= 12 and 1 <= day <= 31) { return 0 }
  date = Date.of(year, month, day) else return 0
  time.epoch_day(date)
}

// The day that a stage falls due, by the calendar.
spec fn Stage.exact_due(self, issued: Date) -> Int {
  months = issued.year * 12 + issued.month - 1 + @months
  (year, month) = (months / 12, months % 12 + 1)
  last = time.month_length(year, month)
  net = day_of(year, month, min(issued.day, last)) + @days
  match @rule {
    :net => net
    :eom => day_of(year, month, last) + @days
    :net_eom => {
      date = time.date_of_epoch_day(net)
      day_of(date.year, date.month, time.month_length(date.year, date.month))
    }
  }
}

// Returns none if the date would be after the year 9999.
pub fn Stage.due_date(self, issued: Date) -> Date? {
  claim if result is some(due) { time.epoch_day(due) == @exact_due(issued) }

  month = try issued.plus_months(@months)
  match @rule {
    :net => month.plus_days(@days)
    :eom => end_of_month(month).plus_days(@days)
    :net_eom => end_of_month(try month.plus_days(@days))
  }
}

fn end_of_month(date: Date) -> Date { date.with_day(31) }

spec fn is_for(
  part: Installment,
  stage: Stage,
  stages: [Stage],
  issued: Date,
  amount: Money,
) -> Bool {
  whole = stages.sum(each => each.share)
  part.due == stage.exact_due(issued)
    and -whole < part.amount.units * whole - amount.units * stage.share < whole
}

// Divides an invoice into installments, earliest first. Returns none if a due date would be after
// the year 9999.
pub fn schedule(stages: [Stage], issued: Date, amount: Amount) -> List<Installment>? {
  require not stages.is_empty()
  claim if result is some(parts) { parts.sum(part => part.amount) == amount }
  claim if result is some(parts) {
    every part in parts { part.due >= issued.day_number() }
  }

  // Each installment has the date of one of the stages, and is within a cent of that stage's share.
  claim if result is some(parts) {
    parts.size == stages.size and every part in parts {
      any stage in stages { is_for(part, stage, stages, issued, amount) }
    }
  }

  // No stage is left out.
  claim if result is some(parts) {
    every stage in stages {
      any part in parts { is_for(part, stage, stages, issued, amount) }
    }
  }

  shares = Money(amount).split_by_weights(stages.map(stage => stage.share))
    else panic("every share is positive")
  var parts = List<Installment>()
  for at, stage in stages {
    invariant parts.size == at
      and every done in 0..at { is_for(parts[done], stages[done], stages, issued, amount) }

    due = try stage.due_date(issued)
    parts.push(Installment { due: due.day_number(), amount: shares[at] })
  }

  parts.sort_by(part => part.due)
  parts
}
