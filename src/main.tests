// These tests run the real main on a simulated machine.
import server/scenarios { CommandResult, run_command, start_command, write_file }

const example = embed "../example/"
const expected_report: Str = embed "../test/example.out"

// Runs a test's commands on a machine that has the example in the folder "books".
fn with_example(scene: fn()) {
  scenarios.run(main, autostart: false, () => {
    for (name, bytes) in example { write_file("books/{name}", bytes) }
    scene()
  })
}

test "the example's report" with scenarios {
  with_example(() => {
    expect run_command("books --as-of 2026-06-29") == CommandResult { stdout: expected_report }
  })
}

test "the example's report as CSV" with scenarios {
  // The CSV library quotes a whole row if one of its cells starts with a minus sign.
  stdout = """
    Customer,Current,1-30,31-60,61-90,Over 90,Unapplied,Balance,Disputed,To chase,Slippage,Priority,Place
    Alder Stores,1200.00,0.00,0.00,0.00,1400.00,0.00,2600.00,0.00,1400.00,0,1400.00,3
    Birch Cafe,0.00,650.00,700.00,0.00,0.00,0.00,1350.00,0.00,1350.00,42,2700.00,1
    Cedar Hotel,0.00,500.00,0.00,0.00,3000.00,0.00,3500.00,3000.00,500.00,0,500.00,4
    Dunn & Sons,0.00,1000.00,600.00,0.00,0.00,0.00,1600.00,0.00,1600.00,0,1600.00,2
    "Elm Deli","0.00","0.00","0.00","0.00","0.00","30.00","-30.00","0.00","0.00","0","0.00",""

    """
  with_example(() => {
    expect run_command("books --as-of 2026-06-29 --csv") == CommandResult { stdout }
    expect run_command("books --csv --customer 'Elm Deli'").exit_code == 2
  })
}

test "a customer's name can't run as a formula, or reach the terminal as an escape" with scenarios {
  with_example(() => {
    write_file(
      "books/credit_notes.csv",
      "credit_note,customer,date,amount,invoices\nC1,=A1\u{1b}[2J,2026-01-01,5,\n",
    )
    expect run_command("books --as-of 2026-01-01 --csv").stdout.contains("'=A1")
    expect run_command("books --as-of 2026-01-01").stdout.contains("=A1\u{fffd}[2J")
  })
}

test "a statement lists what's unpaid" with scenarios {
  stdout = """
    Aged debts at 2026-05-18, by days overdue

    Customer      Current      1-30  31-60  61-90  Over 90  Unapplied   Balance  Disputed
    Dunn & Sons  1,000.00  1,000.00      -      -        -          -  2,000.00    600.00

    Unpaid installments

    Invoice  Date        Due         Overdue    Amount      Owed  Disputed
    1005     2026-03-16  2026-05-15   3 days  1,000.00  1,000.00    600.00
    1005     2026-03-16  2026-06-14        -  1,000.00  1,000.00         -

    To chase: 400.00

    """
  with_example(() => {
    expect run_command("books --as-of 2026-05-18 --customer 'Dunn & Sons'")
      == CommandResult { stdout }
  })
}

test "a statement lists unapplied credit" with scenarios {
  with_example(() => {
    write_file(
      "books/credit_notes.csv",
      "credit_note,customer,date,amount,invoices\nC1,Elm Deli,2026-06-01,5,\n",
    )
    expect run_command("books --as-of 2026-06-29 --customer 'Elm Deli'").stdout.ends_with("""
      -35.00         -

      Unapplied credit

      From                         Amount
      receipt R7                    30.00
      money that names no invoice    5.00

      To chase: 0.00

      """)
  })
}

test "a customer with no records yet has no statement" with scenarios {
  stderr = "aged-debts: no customer called Elm Deli has any records by 2026-05-17\n"
  with_example(() => {
    expect run_command("books --as-of 2026-05-17 --customer 'Elm Deli'")
      == CommandResult { exit_code: 2, stderr }
  })
}

test "the report date is today where the user is" with scenarios {
  with_example(() => {
    for (name, offset) in [("EAST-14", 14h), ("WEST12", -12h)] {
      stdout = run_command("TZ={name} books").stdout
      expect stdout.starts_with("Aged debts at {time.date(Clock.now() + offset)}")
    }
  })
}

test "an unknown invoice gets a warning beside the report" with scenarios {
  with_example(() => {
    write_file(
      "books/receipts.csv",
      "receipt,customer,date,amount,invoices\nR1,Zed,2026-01-01,5,77\n",
    )
    result = run_command("books --as-of 2026-01-01")
    expect result.exit_code == 0
    expect result.stdout.contains("5.00    -5.00")
    expect result.stdout.ends_with("Nobody needs chasing.\n")
    expect result.stderr
      == "aged-debts: warning: receipt R1 names 77, but Zed has no such invoice by 2026-01-01\n"
  })
}

test "a mistake in the books stops the report" with scenarios {
  with_example(() => {
    write_file("books/receipts.csv", "receipt,customer,date,amount,invoices\nR1,,2026-01-01,5,\n")
    expect run_command("books --as-of 2026-06-29") == CommandResult {
      exit_code: 1,
      stderr: "aged-debts: receipts.csv, line 2: customer is blank\n",
    }
  })
}

test "a missing file or a wrong option exits with 2" with scenarios {
  with_example(() => {
    expect run_command("x --as-of 2026-06-29")
      == CommandResult { exit_code: 2, stderr: "aged-debts: x/terms.csv: no such file or folder\n" }
    expect run_command("books --as-of 2026-02-30").exit_code == 2
    expect run_command("TZ=Nowhere/Land books").exit_code == 2
    expect run_command("--help").stdout.contains("--as-of DATE")
  })
}

test "a reader that goes away ends the tool with 141" with scenarios {
  with_example(() => {
    process = start_command("books --as-of 2026-06-29")
    process.close_output()
    expect process.wait_for_exit(1m) == 141
  })
}
