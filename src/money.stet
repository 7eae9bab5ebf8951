// Amounts of money, and how banks and people write them.

pub type Money = Decimal(2)

pub const largest: Money = 9_999_999_999.99

// What one line can be for. A purchase is positive, and a refund or a payment is negative. The
// range leaves room to add up millions of the largest lines.
pub type Amount = Money where -largest <= it <= largest

// How large a purchase or a credit is.
pub type Magnitude = Money where 0 < it <= largest

const currency_signs = ["$", "€", "£", "¥", "₹"]

pub fn show(amount: Money) -> Text { amount.text().with_commas() }

// Reads an amount such as 1,234.50, -$5, (5.00), 5.00- or 1.234,50. It's none if the text could be
// read in two ways, or would have to be rounded.
pub fn parse(written: Str) -> Amount? {
  var bare = copy written
  for sign in currency_signs { bare = bare.replace(sign, "") }
  (is_negative, number) = without_sign(bare.replace("−", "-").trim())
  size = try parse_unsigned(number.trim())
  Amount.of(if is_negative { -size } else { size })
}

pub table Mistyped | message: Str {
  not_an_amount    | "Type an amount such as 47.50, with no sign and at most two places."
  out_of_range     | "An amount must be more than zero, and less than ten billion."
}

// Reads an amount that the user typed with no sign.
pub fn parse_magnitude(typed: Str) -> Magnitude {
  text = typed.trim()
  size = parse_unsigned(text) else {
    is_huge = not text.is_empty() and are_digits(text)
    fail if is_huge { Mistyped.out_of_range } else { Mistyped.not_an_amount }
  }

  Magnitude.of(size) else fail Mistyped.out_of_range
}

fn without_sign(text: Str) -> (Bool, Text) {
  if text.strip_prefix("(")?.strip_suffix(")") is some(inside) { return (true, inside) }
  if (text.strip_prefix("-") else text.strip_suffix("-")) is some(rest) { return (true, rest) }
  (false, text.trim_prefix("+"))
}

// A point or a comma starts the cents if at most two digits follow it.
fn parse_unsigned(text: Str) -> Money? {
  if not text.bytes.any(byte => byte.is_digit()) { return none }
  for (mark, grouping) in [(".", ","), (",", ".")] {
    if text.cut_text(mark) is (whole, some(cents)) and cents.size <= 2 and are_digits(cents) {
      return Money.read("{try ungrouped(whole, grouping)}.{cents}")
    }
  }

  Money.read(try ungrouped(text, ","))
}

// Returns the digits of a whole number, if any marks in it are between its thousands.
fn ungrouped(number: Str, mark: Str) -> Text? {
  groups = number.split_text(mark).list()
  if not groups.all(group => are_digits(group)) { return none }
  if groups.size > 1 {
    starts_well = 1 <= groups[0].size <= 3 and not groups[0].starts_with("0")
    if not starts_well or groups[1..].any(group => group.size != 3) { return none }
  }

  groups.join("")
}

fn are_digits(text: Str) -> Bool { text.bytes.all(byte => byte.is_digit()) }
