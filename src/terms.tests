import ./helpers { date, day }

fn due(stage: Stage, issued: Str) -> Text {
  if stage.due_date(date(issued)) is some(found) { "{found}" } else { "never" }
}

test "net terms count from the invoice date" {
  expect due(Stage { rule: :net }, "2026-01-15") == "2026-01-15"
  expect due(Stage { rule: :net, days: 30 }, "2026-12-15") == "2027-01-14"
  expect due(Stage { rule: :net, months: 1 }, "2026-01-31") == "2026-02-28"
}

test "end-of-month terms count from the month's last day" {
  expect due(Stage { rule: :eom }, "2028-02-01") == "2028-02-29"
  expect due(Stage { rule: :eom }, "2026-01-31") == "2026-01-31"
  expect due(Stage { rule: :eom, days: 30 }, "2026-01-02") == "2026-03-02"
  expect due(Stage { rule: :eom, months: 1 }, "2026-02-28") == "2026-03-31"
  expect due(Stage { rule: :eom, months: 1, days: 15 }, "2026-11-30") == "2027-01-15"
}

test "net_eom terms add the days, and then go to the month's end" {
  expect due(Stage { rule: :net_eom, days: 30 }, "2026-01-01") == "2026-01-31"
  expect due(Stage { rule: :net_eom, days: 30 }, "2026-01-02") == "2026-02-28"
}

test "there is no due date beyond the calendar" {
  rule = each(Rule.all)
  expect due(Stage { rule, days: 1 }, "9999-12-31") == "never"
  expect due(Stage { rule, days: Int.max_value() }, "2026-01-01") == "never"
  expect due(Stage { rule, months: Int.max_value() }, "2026-01-01") == "never"
}

test "equal installments share out the odd cent" {
  stages = [30, 60, 90].map(days => Stage { rule: :net, days })
  expect schedule(stages, date("2026-01-01"), 100.00) == [
    Installment { due: day("2026-01-31"), amount: 33.34 },
    Installment { due: day("2026-03-02"), amount: 33.33 },
    Installment { due: day("2026-04-01"), amount: 33.33 },
  ]
}

test "installments come earliest first, each with its own share" {
  stages = [Stage { rule: :eom, share: 75 }, Stage { rule: :net, share: 25 }]
  expect schedule(stages, date("2026-01-10"), 200.00) == [
    Installment { due: day("2026-01-10"), amount: 50.00 },
    Installment { due: day("2026-01-31"), amount: 150.00 },
  ]
}

test "any terms divide any invoice exactly" (first: Stage, rest: List<Stage>, amount: Amount) {
  parts = schedule([first] + rest, date("2026-01-31"), amount) else return
  expect parts.sum(part => part.amount) == amount
}
