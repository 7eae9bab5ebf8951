import ./reading { refusal, summary }

test "semicolons, a byte-order mark and Latin-1 are understood" {
  expected: List<Text> = ["2026-12-03 CAFÉ 4.50"]
  expect summary("\u{feff}Date;Payee;Amount\r\n2026-12-03;CAFÉ;4,50\r\n") == expected
  expect summary(concat(["Date,Payee,Amount\n2026-12-03,CAF", [0xc9], ",4.50"])) == expected
}

test "tabs and a line break in a name don't get a file refused" {
  rows = "2026-12-01,\"\t\n\t\",\"0.00\",\n".repeat(2)
  expect summary("Date,Description,Debit,Credit\n{rows}")
    == ["2026-12-01  0.00", "2026-12-01  0.00"]
}

test "the separator is the one that parts the titles, whatever the other rows hold" {
  separators = [",", ";", "\t", "|"]
  separator = each(separators)
  others = each(separators.filter(other => other != separator)).repeat(each(1, 5))
  name = each("A{others}B", "A{others}\n{others}B")
  cell = if name.contains("\n") { "\"{name}\"" } else { copy name }
  rows = "2026-11-03{separator}{cell}{separator}10\n".repeat(each(1, 2, 25))
  titles = "Date{separator}Description{separator}Amount\n"
  expect summary("{titles}{rows}").all(line => line == "2026-11-03 {name} 10.00")
  expect refusal("{rows}{titles}").starts_with("line 1: it's above the titles")
}
