// aged-debts FOLDER [--as-of DATE] [--customer NAME | --csv]
//
// Reads the books from a folder, and prints what each customer owed on a date.
import cli
import io
import system
import time { Date }
import zone
import ./books { Books, File }
import ./ledger { Ledger }
import ./limits { Limits }
import ./report
import ./sheet { Mistake }
import ./standing

// Shows what each customer owed on a date, how late it was, and whom to chase.
// The folder may also have returns.csv, refunds.csv and limits.csv.
data Options {
  folder: cli.File,  // has terms, invoices, receipts, credit_notes and disputes, as .csv files
  as_of: Date?,      // the report date, as in 2026-06-29 (default: today)
  customer: Text?,   // list this customer's unpaid installments and unapplied credit
  csv: Bool,         // print the report as CSV, for a spreadsheet
} where not (csv and customer is not none), "--csv can't be used with --customer"

Options is cli.Cli {
  folder as "FOLDER", as_of as "--as-of DATE", customer as "--customer NAME"
}

type NoSuchCustomer { name: Text, date: Date }

fn read_books(folder: Path) -> Books {
  // The files that are needed come first, so that a fault in one of them is the one that's named.
  var texts = Map<File, Text>()
  for file in File.all.sorted_by(each => each.may_be_absent) {
    texts[file] = read_if_present(folder, file) else continue
  }

  Books { texts }
}

fn read_if_present(folder: Path, file: File) -> Text? {
  // A file that's there but can't be read is never taken as absent.
  claim if succeeds {
    (any io.read_text(_, _) returned text { result == text })
      or (file.may_be_absent and io.exists returned false)
  }

  // A broken link exists, though reading it fails just as if it didn't.
  path: Path = "{folder}/{file.full_name()}"
  if file.may_be_absent and not io.exists(path) { return none }
  io.read_text(path)
}

fn today() -> Date { zone.local(system.time_zone()).to_local(Clock.now()).date }

fn make_report(options: Options) -> Text {
  date = options.as_of else today()
  files = read_books(options.folder.path())

  // These come first, since a row that was swallowed may be why another is refused.
  warn(files.swallow_warnings(date.day_number()))
  ledger = files.ledger_on(date.day_number())
  limits = files.credit_limits()
  warn(ledger.warnings)
  render(ledger, limits, options)
}

fn warn(warnings: [Text]) {
  for warning in warnings {
    Log.line("aged-debts: warning: {system.unquoted_line(warning)}")
  }
}

// The dated records go in only through the ledger, so what's proved of it holds for the report.
fn render(ledger: Ledger, limits: Limits, options: Options) -> Text uses nothing {
  day = ledger.day
  if options.customer is some(name) {
    account = ledger.accounts.get(name)
      else fail NoSuchCustomer { name, date: Date.from_day_number(day) }
    return report.statement(standing.assess(account, day), ledger.returns, ledger.refunds)
  }

  standings = standing.open_accounts(ledger)
  if options.csv { return report.as_csv(standings, limits) }
  report.as_text(standings, limits, ledger.returns, day)
}

fn stop(exit_code: u8, message: Str) -> u8 {
  io.report(exit_code, "aged-debts: {system.unquoted_line(message)}")
}

fn main() -> u8 {
  options = cli.read<Options>("aged-debts") catch e { return cli.report(e) }
  text = make_report(options) catch failure {
    return match failure {
      Mistake(e) => stop(1, "{e.file}, line {e.line}: {e.problem}")
      NoSuchCustomer(e) => stop(2, "no customer called {e.name} has any records by {e.date}")
      io.Error(e) => stop(2, e.unquoted())
      zone.UnknownZone(_) => stop(2, "the time zone is unknown, so give a date with --as-of")
    }
  }

  io.with_stdout(add => add(text)) catch e { return stop(3, "the report is incomplete: {e}") }

  0
}
