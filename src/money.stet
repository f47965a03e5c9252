// Exact amounts of money, and how people write them.

pub type Money = Decimal(2)

// An amount that a budget can name. The limit leaves room to add up a great many of them.
pub type Amount = Money where 0 <= it <= 999_999_999_999.99

// Reads an amount such as 12, 12.5 or 1,450.00. It never rounds, so 1.005 is none.
pub fn parse_amount(text: Str) -> Amount? {
  (whole, fraction) = text.cut('.')
  digits = whole.replace(",", "")
  if not is_number(digits) { return none }

  // A comma has to mark thousands, or 12,50 would be read as 1,250.
  if whole != digits and (whole != digits.with_commas() or whole.starts_with("0")) { return none }
  if fraction is some(cents) and not (is_number(cents) and cents.size <= 2) { return none }

  Amount.of(try Money.read(text.replace(",", "")))
}

// Reads an amount that may have a minus sign.
pub fn parse_balance(text: Str) -> Money? {
  if text.strip_prefix("-") is some(owed) { return -(try parse_amount(owed)) }
  try parse_amount(text)
}

fn is_number(text: Str) -> Bool {
  not text.is_empty() and text.bytes.all(byte => byte.is_digit())
}

// Writes an amount as in -$1,450.00.
pub fn show(amount: Money, currency: Str) -> Text {
  sign = if amount < 0 { "-" } else { "" }
  "{sign}{currency}{amount.abs().text().with_commas()}"
}
