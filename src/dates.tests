const third_of_december = Date { year: 2026, month: 12, day: 3 }

test "a date that starts with its year, or names its month, needs no order" {
  text = each(
    "2026-12-03",
    "2026/12/3",
    "2026-12-03T10:15:00Z",
    "2026-12-03 10:15",
    "3 Dec 2026",
    "03-DEC-26",
    "December 3, 2026",
  )
  expect parse(text, each(Order.all)) == third_of_december
  expect parse("03 OCT 2026", :month_first) == Date.of(2026, 10, 3)
}

test "any other date is read in the order that's given" {
  expect parse(each("12/03/2026", "12/3/26"), :month_first) == third_of_december
  expect parse(each("03.12.2026", "3-12-26"), :day_first) == third_of_december
  expect parse("12/25/2026", :day_first) is none
}

test "what isn't a date is refused" {
  expect parse(each("", "12/03", "2026-02-30", "1/2/345", "pending", "3 De 26"), :day_first) is none
}
