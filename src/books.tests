import random
import ./account { Dispute, Target }
import ./helpers { day }
import ./rows { Rows }
import ./worlds { pick }

// Each argument has a file's rows, without the headings.
fn books(
  terms: Str = "N30,net,,30,",
  invoices: Str = "A1,Ann,2026-01-01,100,N30\nA2,Ann,2026-01-02,100,N30",
  receipts: Str = "",
  credit_notes: Str = "",
  disputes: Str = "",
  returns: Str = "",
  refunds: Str = "",
  limits: Str = "",
) -> Books {
  Rows {
    terms: [terms],
    invoices: [invoices],
    receipts: [receipts],
    credit_notes: [credit_notes],
    disputes: [disputes],
    returns: [returns],
    refunds: [refunds],
    limits: [limits],
  }.books()
}

// For a file whose headings aren't the usual ones.
fn books_with(file: File, text: Str) -> Books {
  var files = books()
  files.texts[file] = text
  files
}

fn Books.in_march(self) -> Ledger { @ledger_on(day("2026-03-31")) }

fn Books.mistake(self) -> Text {
  _ = (@in_march(), @credit_limits()) catch e { return "{e.file}:{e.line}: {e.problem}" }
  "none"
}

test "rows with one name are installments" {
  ledger = books(terms: "N30,net,,,3\nN30,EOM,1,,1").in_march()
  expect ledger.accounts["Ann"].invoices[0].installments.map(part => (part.due, part.amount))
    == [(day("2026-01-01"), 75), (day("2026-02-28"), 25)]
}

test "a spreadsheet's export is read as it is" {
  text = "\u{feff}Terms,Note, Amount ,DATE,Customer,Invoice\r\n"
    + "N30,x, 5.5 ,2026-01-01,\"Ann, Inc.\",A1\r\n,,,,,\r\n \r\n"
  ledger = books_with(:invoices, text).in_march()
  expect ledger.accounts["Ann, Inc."].balance() == 5.50
}

test "two other columns may have the same heading" {
  text = "invoice,Notes,customer,date,amount,terms,Notes\nA1,x,Ann,2026-01-01,5,N30,y\n"
  ledger = books_with(:invoices, text).in_march()
  expect ledger.accounts["Ann"].balance() == 5
}

test "other columns change nothing, wherever they are and whatever they're called" (seed: u64) {
  var rng = random.new(seed)
  var names: List<Text> = ["invoice", "customer", "date", "amount", "terms"]
  var cells: List<Text> = ["A1", "Ann", "2026-01-01", "100", "N30"]
  plain = books(invoices: cells.join(","))
  for _ in 0..rng.below(6) {
    at = rng.below(names.size + 1)
    names.insert(at, pick(edit rng, ["", " ", "Notes", "notes ", "closed", "amount due"]))
    cells.insert(at, pick(edit rng, ["", "7", "2027-01-01", "\"a,\nb\""]))
  }

  text = "{names.join(",")}\n{cells.join(",")}"
  expect books_with(:invoices, text).in_march() == plain.in_march()
}

test "a column that's read can't be there twice" {
  again = each("amount", " Amount")
  text = "{rows.headings_of("invoices")},{again}\n"
  expect books_with(:invoices, text).mistake() == "invoices.csv:1: two columns have the same name"
}

test "a row with too few cells or too many is refused, since its date may be in the wrong one" {
  row = each("R1,Ann,2026-04-01,5", "R1,Ann,2026-04-01,1,000.00,")
  expect books(receipts: row).mistake()
    == "receipts.csv:2: a row has a different number of cells than the header"
}

test "invoices are named with amounts or without" {
  ledger = books(
    receipts: "R1,Ann,2026-02-01,50,A2; A1;",
    credit_notes: "R1,Ann,2026-02-01,9,A1 = 4;A2=5",
  ).in_march()
  expect ledger.accounts["Ann"].credits.map(credit => credit.purpose) == [
    :list([0, 1]),
    :in_order([Target { invoice: 0, limit: 4 }, Target { invoice: 1, limit: 5 }]),
  ]
}

test "the report date counts, and later rows don't, even if they're wrong" {
  ledger = books(
    invoices: "A1,Ann,2026-04-01,x,y\nA1,Ann,2026-03-31,100,N30\nB1,Bob,2026-04-01,1,N30",
    receipts: "R1,Ann,2026-03-31,10,\nR1,Ann,2026-04-01,-1,=",
    credit_notes: "C1,Ann,2026-04-01,5,A1",
  ).in_march()
  expect ledger.accounts.keys() == ["Ann"]
  expect ledger.accounts["Ann"].balance() == 90
}

test "a dispute is read as it stood on the report date" {
  rows =
    "A1,2026-03-01,2026-03-31,10\nA1,2026-03-31,2026-04-01,\nA1,2026-04-01,x,y\nA9,2026-03-01,,"
  ledger = books(disputes: rows).in_march()
  expect ledger.accounts["Ann"].invoices[0].disputes == [
    Dispute { opened: day("2026-03-01"), closed: day("2026-03-31"), amount: 10 },
    Dispute { opened: day("2026-03-31"), closed: none, amount: 100 },
  ]
  expect ledger.warnings == ["a dispute names A9, but there is no such invoice by 2026-03-31"]
  expect books(disputes: "A1,2026-03-02,2026-03-01,").mistake()
    == "disputes.csv:2: it's closed before it's opened"
}

test "books that differ only after the report date meet the conditions of the proof" {
  known = books(receipts: "R1,Ann,2026-03-31,10,A3", disputes: "A1,2026-03-01,,")
  later = books(
    invoices: "A3,Ann,2026-04-01,x,y\nA1,Ann,2026-01-01,100,N30\nA2,Ann,2026-01-02,100,N30",
    receipts: "R1,Ann,2026-04-01,-1,=\nR1,Ann,2026-03-31,10,A3",
    credit_notes: "C1,Ann,2026-04-01,5,A1",
    disputes: "A1,2026-03-01,2026-04-01,\nA2,2026-04-01,,",
    returns: "R1,Ann,2026-04-01",
    refunds: "F1,Ann,2026-04-01,x,R1,C1",
  )
  (last_day, next_day) = (day("2026-03-31"), day("2026-04-01"))
  claim agree_until(known, later, last_day) and not agree_until(known, later, next_day)
  expect known.in_march() == later.in_march()
}

test "mistakes in the terms" {
  expect books(terms: "N30,soon,,,").mistake()
    == `terms.csv:2: rule should be net, eom or net_eom, but is "soon"`
  expect books(terms: "N30,net,,-1,").mistake()
    == `terms.csv:2: days should be a whole number from 0 up, but is "-1"`
  expect books(terms: "N30,net,,,0").mistake()
    == `terms.csv:2: share should be a whole number from 1 up, but is "0"`
  expect books(terms: "N30,net,99999,,").mistake()
    == "invoices.csv:2: it would fall due after the year 9999"
}

test "mistakes in an invoice" {
  expect books(invoices: "A1,,2026-01-01,1,N30").mistake() == "invoices.csv:2: customer is blank"
  expect books(invoices: "A1,Ann,2026-02-30,1,N30").mistake()
    == `invoices.csv:2: date should be a date such as 2026-03-31, but is "2026-02-30"`
  expect books(invoices: "A1,Ann,2026-01-01,-1,N30").mistake()
    == `invoices.csv:2: amount should be an amount such as 1250.00, but is "-1"`
  expect books(invoices: "A1,Ann,2026-01-01,1,N60").mistake()
    == `invoices.csv:2: terms should be a name in terms.csv, but is "N60"`
  expect books(invoices: "A1,Ann,2026-01-01,1,N30\nA1,Bob,2026-01-01,1,N30").mistake()
    == "invoices.csv:3: this number is already used on an earlier line"
}

test "mistakes in the invoices that a receipt names" {
  expect books(receipts: "R1,Ann,2026-02-01,50,A1=30;A2=20.01").mistake()
    == "receipts.csv:2: the invoices' amounts add up to more than 50.00"
  expect books(receipts: "R1,Ann,2026-02-01,50,A1=30;A2").mistake()
    == "receipts.csv:2: give an amount for every invoice that's named, or for none"
  cell = each("A1=", "=5", "A1=5=5")
  expect books(receipts: "R1,Ann,2026-02-01,50,{cell}").mistake()
    == "receipts.csv:2: invoices should be a list such as A1;A2 or A1=60.00;A2=40.00, but is \"{cell}\""
}

test "a repeated receipt, and a dispute that passes the limit, are mistakes on their own lines" {
  expect books(receipts: "R1,Ann,2026-02-01,5,\nR1,Bob,2026-02-01,5,\nR1,Ann,2026-02-02,6,")
      .mistake()
    == "receipts.csv:4: this number is already used on an earlier line"
  expect books(disputes: "A1,2026-02-01,,\nA2,2026-02-01,,100000000000000").mistake()
    == "disputes.csv:3: the amounts add up to more than 100 trillion"
}

test "mistakes in a file's shape" {
  text = each("", "receipts,customer,date,amount,invoices\n")
  expect books_with(:receipts, text).mistake()
    == "receipts.csv:1: there is no column called receipt"
  expect books(invoices: "A1,Ann,2026-01-01,1,000.00,N30").mistake().starts_with("invoices.csv:2: ")
}

const no_such_credit =
  "this customer has no such receipt or credit note dated on or before this row"

test "a receipt is returned from the return's date on, and only for its own customer" {
  receipts = "R1,Ann,2026-03-31,10,A1\nR2,Ann,2026-02-01,20,\nR1,Bob,2026-02-01,40,"
  returns = "R1,Ann,2026-04-01\nR1,Ann,2026-03-31\nR2,Ann,2026-04-01\n,,2026-04-01"
  ledger = books(receipts: receipts, returns: returns).in_march()
  expect ledger.accounts["Ann"].balance() == 180
  expect ledger.accounts["Bob"].balance() == -40
}

test "a return needs a receipt of that customer's, dated no later" {
  receipts = "R1,Ann,2026-02-01,5,\nR2,Ann,2026-04-01,5,"
  row = each(
    "R9,Ann,2026-03-01",
    "R1,Bob,2026-03-01",
    "R1,Ann,2026-01-31",
    "R2,Ann,2026-03-01",
    "C1,Ann,2026-03-01",
  )
  expect books(receipts: receipts, credit_notes: "C1,Ann,2026-02-01,5,", returns: row).mistake()
    == "returns.csv:2: {no_such_credit}"
}

test "a receipt can't be returned twice" {
  returns = "R1,Ann,2026-02-06\nR1,Ann,2026-02-05"
  expect books(receipts: "R1,Ann,2026-02-01,5,", returns: returns).mistake()
    == "returns.csv:3: this receipt is already returned on an earlier line"
}

// Ann has a receipt of 50 and a note of 20, which share a number. Bob has a receipt of 5.
fn refunding(refunds: Str, returns: Str = "") -> Books {
  receipts = "X,Ann,2026-02-01,50,\nR1,Bob,2026-02-01,5,"
  books(
    receipts: receipts,
    credit_notes: "X,Ann,2026-02-02,20,",
    returns: returns,
    refunds: refunds,
  )
}

test "a refund comes out of the receipt or the note that it names" {
  ledger =
    refunding("F1,Ann,2026-02-01,7,X,\nF2,Ann,2026-03-31,3,,X\nF1,Bob,2026-02-01,5,R1,").in_march()
  expect ledger.accounts["Ann"].credits.map(credit => credit.amount) == [43, 17]
  expect ledger.accounts["Bob"].balance() == 0
}

test "a note isn't returned with a receipt of the same number" {
  ledger = refunding("F1,Ann,2026-03-01,3,,X", returns: "X,Ann,2026-02-05").in_march()
  expect ledger.accounts["Ann"].credits.map(credit => credit.amount) == [0, 17]
  expect ledger.accounts["Ann"].invoices.size == 2
}

test "a refund needs a receipt or a note of that customer's, dated no later" {
  row = each(
    "F1,Ann,2026-03-01,1,R1,",
    "F1,Bob,2026-03-01,1,,R1",
    "F1,Ann,2026-01-31,1,X,",
    "F1,Ann,2026-02-01,1,,X",
    "F1,Cy,2026-03-01,1,X,",
  )
  expect refunding(row).mistake() == "refunds.csv:2: {no_such_credit}"
}

test "a refund comes from exactly one receipt or note, and has a number of its own" {
  expect refunding("F1,Ann,2026-03-01,1,{each("X,X", " , ")}").mistake()
    == "refunds.csv:2: fill in exactly one of receipt and credit_note"
  expect refunding("F1,Ann,2026-03-02,1,X,\nF1,Ann,2026-03-01,1,,X").mistake()
    == "refunds.csv:3: this number is already used on an earlier line"
}

test "refunds may add up to the receipt, returned or not, and no more" {
  returns = each("", "X,Ann,2026-02-05", "X,Ann,2026-03-31")
  rows = "F1,Ann,2026-03-20,30,X,\nF2,Ann,2026-03-10,20,X,"
  expect refunding(rows, returns).mistake() == "none"
  expect refunding("{rows}\nF3,Ann,2026-03-01,0.01,X,", returns).mistake()
    == "refunds.csv:4: the refunds add up to more than the receipt or credit note"
  expect refunding("F1,Ann,2026-03-01,20.01,,X", returns).mistake()
    == "refunds.csv:2: the refunds add up to more than the receipt or credit note"
}

// Ann and Bob each owe a refund F1, from a receipt that was returned. Ann's F2 only made R0
// smaller.
fn owing_refunds(
  receipt: Str,
  invoices: Str = "A1,Ann,2026-01-01,100,N30",
  disputes: Str = "",
) -> Ledger {
  books(
    invoices: invoices,
    receipts: "{receipt}\nR0,Ann,2026-02-01,50,\nR1,Ann,2026-02-01,50,\nR1,Bob,2026-02-01,50,",
    disputes: disputes,
    returns: "R1,Ann,2026-02-09\nR1,Bob,2026-02-09",
    refunds: "F1,Bob,2026-02-05,7,R1,\nF2,Ann,2026-02-05,8,R0,\nF1,Ann,2026-02-05,9,R1,",
  ).in_march()
}

// The amounts of the invoices that the customer's first credit is tied to.
fn Ledger.amounts_named(self, customer: Str) -> List<Amount> {
  account = @accounts[customer]
  match account.credits[0].purpose {
    :in_order(targets) => targets.map(target => account.amounts()[target.invoice])
    :list(listed) => listed.map(at => account.amounts()[at])
    :on_account | :gone_back => []
  }
}

test "a list may name a refund that its own customer owes, in any place" {
  anns = owing_refunds("R2,Ann,2026-01-20,30,refund F1;A1")
  expect anns.amounts_named("Ann") == [100, 9] and anns.warnings.is_empty()
  expect owing_refunds("R2,Ann,2026-01-20,30,refund F1=1;A1=2").amounts_named("Ann") == [9, 100]
  expect owing_refunds("R2,Bob,2026-03-01,30,refund F1=7").amounts_named("Bob") == [7]
}

test "a refund that isn't owed can't be named" {
  ledger = owing_refunds("R2,Ann,2026-03-01,30,refund F2;refund F1")
  expect ledger.amounts_named("Ann") == [9]
  expect ledger.warnings
    == ["receipt R2 names refund F2, but Ann has no such invoice by 2026-03-31"]
}

test "a customer's own real invoice is meant before a refund, and both are owed" {
  (invoices, meant, balance) = each(
    ("refund F1,Ann,2026-03-31,100,N30", 100, 37),
    ("refund F1,Ann,2026-04-01,100,N30", 9, -63),
    ("refund F1,Bob,2026-03-31,100,N30", 9, -63),
  )
  ledger = owing_refunds("R2,Ann,2026-03-01,30,refund F1;A9", invoices)
  expect ledger.amounts_named("Ann").map(amount => amount.units) == [meant * 100]
  expect ledger.accounts["Ann"].balance().units == balance * 100
}

test "a refund can't be disputed" {
  ledger = owing_refunds("", disputes: "refund F1,2026-03-01,,")
  expect ledger.accounts.all((_, account) => account.invoices.all(debt => debt.disputes.is_empty()))
  expect ledger.warnings
    == ["a dispute names refund F1, but there is no such invoice by 2026-03-31"]
}

test "money that has all gone back gives no warning, and the rest warn in the files' order" {
  ledger = books(
    receipts: "R1,Ann,2026-02-01,5,W\nR2,Ann,2026-02-01,5,X",
    credit_notes: "C1,Ann,2026-02-01,5,Y\nC2,Ann,2026-02-01,5,Z",
    disputes: "V,2026-02-01,,",
    returns: "R1,Ann,2026-02-09",
    refunds: "F1,Ann,2026-02-05,5,,C1\nF2,Ann,2026-02-05,4.99,,C2",
  ).in_march()
  expect ledger.warnings.map(warning => warning.cut(',').0)
    == ["receipt R2 names X", "credit note C2 names Z", "a dispute names V"]
}

test "a receipt of 0.00 has gone back only once it has a return or a refund" {
  receipts = "R1,Ann,2026-02-01,0,X"
  expect books(receipts: receipts).in_march().warnings.size == 1
  expect books(receipts: receipts, refunds: "F1,Ann,2026-02-05,0,R1,")
    .in_march().warnings
    .is_empty()
  expect books(receipts: receipts, returns: "R1,Ann,2026-02-05").in_march().warnings.is_empty()
}

test "limits are read as the other files are, and 0.00 is a limit" {
  text = "\u{feff}Note, LIMIT ,Customer\r\nx, 5.5 , Ann \r\n,,\r\n,0.00,\"Bob, Inc.\"\r\n"
  limits = books_with(:limits, text).credit_limits()
  expect limits.keys() == ["Ann", "Bob, Inc."]
  expect limits["Ann"] == 5.50 and limits["Bob, Inc."] == 0
}

test "a limit that's blank, negative or not an amount is refused" {
  cell = each("", "-5.00", "none", "1.500")
  expect books(limits: "Bob,5\nAnn,{cell}").mistake()
    == "limits.csv:3: limit should be an amount such as 1250.00, but is \"{cell}\""
}

test "a limit needs a customer, who can't have two, even with no records" {
  expect books(limits: " ,5").mistake() == "limits.csv:2: customer is blank"
  customer = each("Ann", "Zed")
  expect books(limits: "{customer},0\nBob,5\n {customer} ,0").mistake()
    == "limits.csv:4: this customer already has a limit on an earlier line"
}

// The file and line of each warning about a swallowed row.
fn Books.suspects(self) -> Text {
  @swallow_warnings(day("2026-03-31")).map(warning => warning.cut(':').0).join("; ")
}

test "a cell is suspect if it has a line break, and as many commas as divide the headings" {
  (cell, lines) = each(
    ("a,b,c,d,\ne", "invoices.csv, line 2"),
    ("\r\n,,,,,,,,\n", "invoices.csv, line 2"),
    ("a,b,c,\nd", ""),
    ("a,b,c,d,e,f", ""),
  )
  expect books(invoices: "A1,\"{cell}\",2026-01-01,100,N30").suspects() == lines
}

test "each suspect row is named once, by its first line" {
  cell = "\",,,,\n\""
  invoices = "\n{cell},{cell},2026-01-01,1,N30\nA2,{cell},2026-01-01,1,N30"
  expect books(invoices: invoices).suspects() == "invoices.csv, line 3; invoices.csv, line 6"
}

test "a suspect row gives no warning if it's dated after the report" {
  cell = "\",,,,,\n\""
  (date, is_known) = each(("2026-03-31", true), ("soon", true), ("2026-04-01", false))
  suspect = books(
    invoices: "A1,{cell},{date},1,N30",
    receipts: "R1,{cell},{date},1,",
    credit_notes: "C1,{cell},{date},1,",
    disputes: "{cell},{date},2026-04-01,",
    returns: "R1,{cell},{date}",
    refunds: "F1,{cell},{date},1,R1,",
  )
  files = ["invoices", "receipts", "credit_notes", "returns", "refunds", "disputes"]
  all = files.map(file => "{file}.csv, line 2").join("; ")
  expect suspect.suspects() == if is_known { all } else { "" }
}
