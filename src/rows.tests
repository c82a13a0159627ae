// Books for a test, as the rows of each file. The headings are spelled here, and not taken from the
// program, so that a slip in its own is noticed.
import ./books { Books }
import ./sheet { Sheet }

pub table headings_of(file: Str) -> Str {
  "terms"        => "terms,rule,months,days,share"
  "invoices"     => "invoice,customer,date,amount,terms"
  "receipts"     => "receipt,customer,date,amount,invoices"
  "credit_notes" => "credit_note,customer,date,amount,invoices"
  "disputes"     => "invoice,opened,closed,amount"
  "returns"      => "receipt,customer,date"
  "refunds"      => "refund,customer,date,amount,receipt,credit_note"
  "limits"       => "customer,limit"
  else           => panic("the books have no such file")
}

pub fn text_of(file: Str, rows: [Text]) -> Text { "{headings_of(file)}\n{rows.join("\n")}" }

pub const usual_terms: List<Text> = [
  "NET30,net,0,30,1", "THIRDS,net,0,30,1", "THIRDS,net,0,60,1", "THIRDS,net,0,90,1",
]

// A file that's none is absent.
pub data Rows {
  terms: List<Text> = usual_terms,
  invoices: List<Text> = [],
  receipts: List<Text> = [],
  credit_notes: List<Text> = [],
  disputes: List<Text> = [],
  returns: List<Text>? = none,
  refunds: List<Text>? = none,
  limits: List<Text>? = none,
}

// The name and the rows of each file that isn't absent.
pub fn Rows.files(self) -> List<(Str, List<Text>)> {
  all: List<(Str, List<Text>?)> = [
    ("terms", @terms),
    ("invoices", @invoices),
    ("receipts", @receipts),
    ("credit_notes", @credit_notes),
    ("disputes", @disputes),
    ("returns", @returns),
    ("refunds", @refunds),
    ("limits", @limits),
  ]

  all.filter_map(((file, rows)) => (file, try rows))
}

pub fn Rows.books(self) -> Books {
  Books {
    terms: sheet_of("terms", @terms),
    invoices: sheet_of("invoices", @invoices),
    receipts: sheet_of("receipts", @receipts),
    credit_notes: sheet_of("credit_notes", @credit_notes),
    disputes: sheet_of("disputes", @disputes),
    returns: sheet_of("returns", @returns else []),
    refunds: sheet_of("refunds", @refunds else []),
    limits: sheet_of("limits", @limits else []),
  }
}

fn sheet_of(file: Str, rows: [Text]) -> Sheet {
  Sheet { name: "{file}.csv", text: text_of(file, rows) }
}
