import time

// Returns the merchant's words, with a bar after its name if more follows.
fn cleaned(description: Str) -> Text {
  Merchant { words, name_size } = Merchant.of(description)
  if name_size == words.size { return words.join(" ") }
  "{words[..name_size].join(" ")} | {words[name_size..].join(" ")}"
}

test "reference numbers are stripped" {
  expect cleaned("SHELL OIL 57444216 PORTLAND OR") == "SHELL OIL | PORTLAND OR"
  expect cleaned("AMZN Mktp US*2K4LM9XY1") == "AMZN MKTP | US"
  expect cleaned("SAFEWAY1234 SALEM") == "SAFEWAY | SALEM"
  expect cleaned("STARBUCKS STORE #0812 REF: 99A1 XXXX1234 XXXX") == "STARBUCKS"
  expect cleaned("NETFLIX.COM 866-579-7172 CA") == "NETFLIX | CA"
}

test "dates are stripped, wherever they are" {
  date = each("12/03", "1/3", "2026-12-03", "03DEC26", "03DEC", "3 Dec", "DEC 03", "3-DEC-2026")
  expect cleaned("{date} CORNER CAFE") == "CORNER CAFE"
  expect cleaned("CORNER CAFE {date}") == "CORNER CAFE"
}

test "a month that's joined to its year isn't taken for a name" {
  expect cleaned(each("PUREGYM JUNE26", "PUREGYM SEPT2026")) == "PUREGYM"
}

test "what the bank or the processor put in front is stripped" {
  expect cleaned("SQ *BLUE BOTTLE COFFEE") == "BLUE BOTTLE | COFFEE"
  expect cleaned("PURCHASE AUTHORIZED ON 12/03 THE HOME DEPOT 4007") == "THE HOME DEPOT"
  expect cleaned("PAYPAL *SPOTIFY") == "SPOTIFY"
  expect cleaned("CARD PAYMENT TO TESCO ON 03-12-2026") == "TESCO"
  expect cleaned("POST OFFICE") == "POST OFFICE"
}

test "a name keeps its own digits, accents and months" {
  expect cleaned("7-ELEVEN 33012") == "7 ELEVEN"
  expect cleaned("76 - 0481 SALEM") == "76 | SALEM"
  expect cleaned("1Password") == "1PASSWORD"
  expect cleaned("Trader Joe's #12") == "TRADER JOES"
  expect cleaned("H&M 0042") == "H&M"
  expect cleaned(each("Café May", "Cafe\u{301} May")) == "CAFÉ MAY"
}

test "a description that's all numbers is known by them" {
  expect cleaned("0042 1177") == "0042 1177"
  expect cleaned(each("", " * ")) == ""
}

test "the date and the reference never change the merchant" (day: time.Date, reference: u32) {
  expect cleaned("CORNER CAFE {day} REF {reference}") == "CORNER CAFE"
}

test "no way of writing a month beside a number changes the merchant" {
  month = dates.month_name(each(1..=12)).first_bytes(each(3, 4, 9))
  (number, gap) = (each("3", "26", "2026"), each("", " ", "-"))
  date = each("{month}{gap}{number}", "{number}{gap}{month}")
  expect cleaned(each("PUREGYM {date}", "{date} PUREGYM")) == "PUREGYM"
}

test "any description gives distinct words" (description: Text) {
  words = Merchant.of(description).words
  expect Set.of(words).size == words.size and not words.has("")
}
