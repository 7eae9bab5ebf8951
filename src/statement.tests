import ./reading { Layout, amount_cells, refusal, summary }

test "a file that isn't a statement is refused" {
  expect refusal(each("", "milk\neggs\n")) == "no row has the titles Date, Description and Amount"
  expect refusal("Date,Description,Amount\n") == "it has no lines"
}

test "one bad line refuses the whole statement" {
  start = "Date,Description,Amount\n2026-12-01,A,1\n"
  expect refusal("{start}2026-02-30,B,1") == "line 3: can't read the date '2026-02-30'"
  expect refusal("{start}2026-12-02,B,1.005") == "line 3: can't read the amount '1.005'"
  expect refusal("{start}2026-12-02,B,1,200.00") == "line 3: it has 4 cells, and the titles have 3"
  expect refusal("{start}2026-12-02,\"B,1").contains("line 3")
}

test "one date settles the order of them all, or else the user does" {
  start = "Date,Description,Amount\n03/12/2026,A,1\n"
  expect summary("{start}25/12/2026,B,1")[0] == "2026-12-03 A 1.00"
  expect summary("{start}03/25/2026,B,1")[0] == "2026-03-12 A 1.00"
  expect refusal(start).contains("--dates")
  expect summary(start, :day_first) == ["2026-12-03 A 1.00"]
  expect refusal("{start}03/25/2026,B,1\n25/12/2026,C,1").starts_with("line 4: can't read the date")
}

test "a damaged statement is read or refused, without a panic" (position: u8, byte: u8?) {
  var file = copy "Date,Description,Amount\n2026-12-01,\"A, B\",(1.50)\n2026-12-02,C,2\n".bytes
  index = Int(position) % file.size
  if byte is some(new) { file[index] = new } else { file.truncate(index) }
  _ = read(file) catch Unreadable(_) { return }
}

// Few dates and names make lines that are just the same, which all have to be read.
type Day = Int where 1 <= it <= 3

data Charge { day: Day, name: Text, amount: Amount, is_repeated: Bool }

test "every line of a statement is read, once" (first: Charge, rest: List<Charge>, layout: Layout) {
  var file = "Date,Description,{if layout is :two_columns { "Debit,Credit" } else { "Amount" }}\n"
  var expected = List<Entry>()
  for charge in [first] + rest {
    date = Date { year: 2026, month: 12, day: charge.day }
    for _ in 0..if charge.is_repeated { 2 } else { 1 } {
      file += "{date},\"{charge.name.replace("\"", "\"\"")}\",{amount_cells(charge.amount, layout)}\n"
      expected.push(Entry {
        date,
        description: encoding.mend(charge.name.trim()),
        amount: charge.amount,
      })
    }
  }

  expect read(file, Hints { purchases: if layout is :negated { :negative } else { :positive } })
    == expected
}
