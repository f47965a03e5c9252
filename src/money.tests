test "amounts are read exactly" {
  expect parse_amount("12") == 12.00
  expect parse_amount("0.1") == 0.10
  expect parse_amount("1,450.07") == 1450.07
  expect parse_amount("999,999,999,999.99") == 999_999_999_999.99
  expect parse_balance("-20.05") == -20.05
}

test "an amount that would need a guess is refused" {
  text = each("", ".", "1.", ".5", "1.005", "12,50", "0,500", "1,0000", "-3", "+3", "1e3", "1 000")
  expect parse_amount(text) is none
}

expect parse_amount("1000000000000") is none
expect parse_amount("99999999999999999999999") is none
expect parse_balance("--3") is none

expect show(-1450.5, "$") == "-$1,450.50"
expect show(-0.05, "£") == "-£0.05"

test "an amount reads back as it was shown" (amount: Amount) {
  expect parse_amount(show(amount, "")) == amount
  expect parse_balance(show(-amount, "")) == -amount
}
