test parse_balance {
  "12"           => 12
  " 12.5 "       => 12.50
  ".07"          => 0.07
  "3."           => 3
  "$1,250.50"    => 1250.50
  "-$40"         => -40
  "1,230"        => 1230
  "0.12"         => 0.12
  "0123"         => 123
  "999999999.99" => 999_999_999.99
}

test "text that could be misread is refused" {
  text = each("", "-", ".", "12,50", "1,2,3", ",100", "1.005", "1.2.3", "1e3", "--1", "1 0", "ten")
  expect parse_balance(text) fails :malformed
}

test "a comma after a first digit of 0 is refused" {
  expect parse_amount(each("0,123", "012,345.00")) fails :malformed
  expect parse_balance("-0,123") fails :malformed
}

test "a number that's out of range is refused" {
  expect parse_balance(each("1000000000", "-1,000,000,000", "9".repeat(40))) fails :too_large
  expect parse_amount("-0.01") fails :negative
}

// This tries every run of up to 8 commas, zeros and other digits.
test "a figure with a comma is read only if its commas are as the program would show them" {
  (sign, cents) = (each("", "-", "$", " -$"), each("", ".50"))
  var wholes: List<Text> = [""]
  for _ in 0..8 {
    wholes = wholes.flat_map(start => ["{start}0", "{start}7", "{start},"])
    for whole in wholes.filter(whole => whole.has(',')) {
      is_read = (parse_balance("{sign}{whole}{cents}").units catch _ { none }) is not none
      expect (whole, is_read) == (whole, whole.replace(",", "").to_int()?.with_commas() == whole)
    }
  }
}

test "what's shown can be typed back" (balance: Balance) {
  expect parse_balance(format(balance)) == balance
}

expect format(-1234.5) == "-1,234.50"
