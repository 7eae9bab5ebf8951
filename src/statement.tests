fn summary(file: [u8]) -> List<Text> {
  read(file).map(entry => "{entry.date} {entry.description} {entry.amount}")
}

fn refusal(file: Str) -> Text {
  _ = read(file) catch e { return e.reason }
  "it was read"
}

test "columns are found by their titles, below any heading" {
  file = """
    Card ending 1234

    Post Date,Amount (USD),Transaction Date,Description
    2026-12-04,"1,200.00",2026-12-03,"SMITH, JONES"
    ,,,
    2026-12-06,-3.5,2026-12-05, 12" SUBS
    """
  expect summary(file) == ["2026-12-03 SMITH, JONES 1200.00", `2026-12-05 12" SUBS -3.50`]
}

test "semicolons, a byte-order mark and Latin-1 are understood" {
  expected: List<Text> = ["2026-12-03 CAFÉ 4.50"]
  expect summary("\u{feff}Date;Payee;Amount\r\n2026-12-03;CAFÉ;4,50\r\n") == expected
  expect summary(concat(["Date,Payee,Amount\n2026-12-03,CAF", [0xc9], ",4.50"])) == expected
}

test "one bad line refuses the whole statement" {
  start = "Date,Description,Amount\n2026-12-01,A,1\n"
  expect refusal("{start}2026-02-30,B,1") == "line 3: can't read the date '2026-02-30'"
  expect refusal("{start}2026-12-02,B,1.005") == "line 3: can't read the amount '1.005'"
  expect refusal("{start}2026-12-02,B,1,200.00") == "line 3: it has 4 cells, and the titles have 3"
  expect refusal("{start}2026-12-02,\"B,1").contains("line 3")
}

test "a file that isn't a statement is refused" {
  expect refusal(each("", "milk\neggs\n")) == "no row has the titles Date, Description and Amount"
  expect refusal("Date,Description,Amount\n") == "it has no lines"
}

test "a damaged statement is read or refused, without a panic" (position: u8, byte: u8?) {
  var file = copy "Date,Description,Amount\n2026-12-01,\"A, B\",(1.50)\n2026-12-02,C,2\n".bytes
  index = Int(position) % file.size
  if byte is some(new) { file[index] = new } else { file.truncate(index) }
  _ = read(file) catch Unreadable(_) { return }
}
