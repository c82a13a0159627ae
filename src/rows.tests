// Books for a test, as the rows of each file. The headings are spelled here, and not taken from the
// program, so that a slip in its own is noticed.
import ./books { Books, File }

pub table headings_of(file: Str) -> Str {
  "terms"        => "terms,rule,months,days,share"
  "invoices"     => "invoice,customer,date,amount,terms"
  "receipts"     => "receipt,customer,date,amount,invoices"
  "credit_notes" => "credit_note,customer,date,amount,invoices"
  "disputes"     => "invoice,opened,closed,amount"
  "returns"      => "receipt,customer,date"
  "refunds"      => "refund,customer,date,amount,receipt,credit_note"
  "limits"       => "customer,limit"
  else           => panic("the books have no such file")
}

pub fn text_of(file: Str, rows: [Text]) -> Text { "{headings_of(file)}\n{rows.join("\n")}" }

pub const usual_terms: List<Text> = [
  "NET30,net,0,30,1", "THIRDS,net,0,30,1", "THIRDS,net,0,60,1", "THIRDS,net,0,90,1",
]

// A file that's none is absent.
pub data Rows {
  terms: List<Text> = usual_terms,
  invoices: List<Text> = [],
  receipts: List<Text> = [],
  credit_notes: List<Text> = [],
  disputes: List<Text> = [],
  returns: List<Text>? = none,
  refunds: List<Text>? = none,
  limits: List<Text>? = none,
}

// The name and the rows of each file that isn't absent.
pub fn Rows.files(self) -> List<(Str, List<Text>)> {
  all: List<(Str, List<Text>?)> = [
    ("terms", @terms),
    ("invoices", @invoices),
    ("receipts", @receipts),
    ("credit_notes", @credit_notes),
    ("disputes", @disputes),
    ("returns", @returns),
    ("refunds", @refunds),
    ("limits", @limits),
  ]

  all.filter_map(((file, rows)) => (file, try rows))
}

pub fn Rows.books(self) -> Books {
  texts = Map.of(@files(), ((name, rows)) => {
    (File.from_name(name) else panic("the program reads every file"), text_of(name, rows))
  })

  Books { texts }
}
