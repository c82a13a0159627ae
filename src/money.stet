// Sums of money, which are exact to the cent.

pub type Money = Decimal(2)
pub type Amount = Money where it >= 0

// Reads digits with up to two decimal places. A sign, an exponent or a third place is refused,
// since 1.500 may well mean fifteen hundred.
pub fn parse_amount(text: Str) -> Amount? {
  (whole, cents) = text.cut('.')
  if not is_digits(whole) { return none }
  if cents is some(places) and not (is_digits(places) and places.size <= 2) { return none }
  Amount.of(try Money.read(text))
}

fn is_digits(text: Str) -> Bool {
  not text.is_empty() and text.bytes.all(byte => byte.is_digit())
}

// Takes what's wanted from a fund, or all that it has, and returns how much that was.
pub fn draw(edit fund: Amount, wanted: Amount) -> Amount {
  taken = min(fund, wanted)
  fund -= taken
  taken
}

test "an amount has up to two decimal places" {
  expect parse_amount("1250") == 1250.00
  expect parse_amount("0.5") == 0.50
  expect parse_amount("19.99") == 19.99
}

test "anything else is not an amount" {
  text = each("", "-5", "+5", "1e3", "1.500", "1,500", ".5", "5.", "$5", "99999999999999999999")
  expect parse_amount(text) is none
}
