test "amounts are read as banks write them" {
  expect parse(each("1234.50", "1,234.50", "$1,234.5", " +1234,50 €", "1.234,50")) == 1234.50
  expect parse(each("-5", "-$5.00", "$-5", "(5.00)", "($5)", "5.00-", "−5,00", "-5.")) == -5.00
  expect parse("1,234") == 1234.00
  expect parse(".07") == 0.07
}

test "an amount is never guessed at or rounded" {
  expect parse(each("", "-", ".", "$", "1.234", "0,125", "1,23,4", "1e3", "--5", "5 5", "(5"))
    is none
}

test "an amount has to be less than ten billion" {
  expect parse("-9,999,999,999.99") == -9_999_999_999.99
  expect parse(each("10000000000", "-10000000000", "9".repeat(40))) is none
}

test "an amount that's shown reads back the same" (amount: Amount) {
  expect parse(show(amount)) == amount
}

test "a typed amount has no sign, and is from a cent to under ten billion" {
  expect parse_magnitude(each("47.5", "47.50", "47,5", " 047.5 ")) == 47.50
  expect parse_magnitude(each("0.01", ".01")) == 0.01
  expect parse_magnitude(each("9999999999.99", "9,999,999,999.99")) == largest
  expect parse_magnitude(
    each("", ".", "-5", "+5", "5-", "(5)", "$5", "1.234", "1.500", "1e3")
  ) fails :not_an_amount
  expect parse_magnitude(each("0", "0.00", "10000000000", "9".repeat(40))) fails :out_of_range
}
