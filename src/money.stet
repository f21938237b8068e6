// Money, as people type it and read it. It's never rounded.

pub type Money = Decimal(2)

// What's entered stays under a billion, which leaves room to add it up.
pub type Amount = Money where 0 <= it <= 999_999_999.99
pub type Balance = Money where -999_999_999.99 <= it <= 999_999_999.99

pub table Problem | message: Str {
  malformed       | "isn't an amount like 1,250.50"
  negative        | "can't be negative"
  too_large       | "has to be under a billion"
}

pub fn format(money: Money) -> Text { money.text().with_commas() }

// Reads text such as "12", "-0.5" or "$1,250.50". A comma may only come between thousands, so that
// "12,50" isn't taken for 1,250, or "0,123" for 123.
pub fn parse_balance(typed: Str) -> Balance {
  text = typed.trim()
  (whole, cents) = text.trim_prefix("-").trim_prefix("$").cut('.')
  digits = whole.replace(",", "")
  fraction = cents else ""
  if not is_digits(digits + fraction) or fraction.size > 2 { fail Problem.malformed }
  if whole != digits and (whole != digits.with_commas() or whole.starts_with("0")) {
    fail Problem.malformed
  }

  size = Money.read("{digits}.{fraction}") else fail Problem.too_large
  Balance.of(if text.starts_with("-") { -size } else { size }) else fail Problem.too_large
}

pub fn parse_amount(typed: Str) -> Amount {
  Amount.of(parse_balance(typed)) else fail Problem.negative
}

fn is_digits(text: Str) -> Bool {
  not text.is_empty() and text.bytes.all(byte => byte.is_digit())
}
