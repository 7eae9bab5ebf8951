// Dates as statements write them.
import time { Date }

// Whether 03/04/2026 is in March or in April.
pub type Order = month_first | day_first

const month_names = [
  "January",
  "February",
  "March",
  "April",
  "May",
  "June",
  "July",
  "August",
  "September",
  "October",
  "November",
  "December",
]

const separators = ascii_set("/-., ")

// Reads a date such as 2026-12-03, 12/03/26, 3 Dec 2026 or December 3, 2026, and ignores a time
// after it. The order only matters if the day and the month are numbers that come before the year.
pub fn parse(text: Str, order: Order) -> Date? {
  if Date.parse(text.cut('T').0) is some(date) { return date }
  fields = text.split_in(separators).filter(field => not field.is_empty())
  [first, second, third, ..] = fields else return none
  if first.size == 4 and first.bytes[0].is_digit() { return date_of(first, second, third) }

  is_month_first =
    month_named(first) is not none or (month_named(second) is none and order is :month_first)
  if is_month_first { date_of(third, first, second) } else { date_of(third, second, first) }
}

fn date_of(year: Str, month: Str, day: Str) -> Date? {
  full_year = match year.size {
    2 => "20{year}"
    4 => "{year}"
    else => return none
  }

  Date.of(try full_year.to_int(), try (month_named(month) else month.to_int()), try day.to_int())
}

// Returns the number of the month, given at least three letters of its English name.
pub fn month_named(word: Str) -> Int? {
  if word.size < 3 { return none }
  start = word.lower_ascii()
  index = try month_names.find_where(name => name.lower_ascii().starts_with(start))
  index + 1
}

pub fn month_name(month: time.Month) -> Str { month_names[month - 1] }
