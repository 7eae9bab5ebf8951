import ./money { Amount }
import ./reading { Layout, amount_cells, date_styles, positive, refusal, summary }

test "a line above the titles is named, whatever else is wrong with it or the file" {
  (line, titles) = each(
    ("2026-11-01,AIRLINE,900,5", "Debit,Credit"),
    ("2026-11-01,AIRLINE,n/a,5", "Debit,Credit"),
    ("2026-11-01,AIRLINE,900", "Amount,Debit,Credit"),
    ("2026-11-01,AIRLINE,900,", "Transaction Amount,Billing Amount"),
    ("2026-11-01,AIRLINE,900,too,many", "Amount"),
  )
  expect refusal("{line}\nDate,Description,{titles}\n{each("", "Total")}").starts_with("line 1: ")
}

// A row of a file whose titles may be anywhere. The last three aren't lines of the statement.
type Stray = line(Amount, is_cut_short: Bool) | account | only_a_date | only_an_amount

test "wherever the titles are, every line is read or the first one above them is named" (
  above: List<Stray>,
  layout: Layout,
  is_date_first: Bool,
) {
  pattern = if is_date_first { "#,SHOP,$,NOTE" } else { "SHOP,$,#,NOTE" }
  (amount_title, no_amount) = if layout is :two_columns {
    ("Debit,Credit", ",")
  } else {
    ("Amount", "")
  }

  var rows = List<Text>()
  for at, stray in above {
    (date, amount) = match stray {
      :line(size, _) => (date_styles[at % date_styles.size], amount_cells(size, layout))
      :account => {
        rows.push("Account 1234")
        continue
      }
      :only_a_date => ("2026-11-30", copy no_amount)
      :only_an_amount => ("Balance", amount_cells(65, layout))
    }

    full = pattern.replace("#", date).replace("$", amount)
    rows.push(
      if stray is :line(_, true) { full.trim_suffix(",NOTE").trim_suffix(",") } else { full }
    )
  }

  rows.push(pattern.replace("#", "Date").replace("$", amount_title).replace("SHOP", "Payee"))
  rows.push(pattern.replace("#", "2026-11-03").replace("$", amount_cells(0, layout)))
  if above.find_where(stray => stray is :line(_, _)) is some(at) {
    expect refusal(rows.join("\n"), positive).starts_with("line {at + 1}: it's above the titles")
  } else {
    expect summary(rows.join("\n")) == ["2026-11-03 SHOP 0.00"]
  }
}

test "two stray quotes don't make a purchase vanish" {
  file = """
    Date,Description,Amount
    2026-11-03,"BIG CAFE,10.00
    2026-11-04,PIZZA 12",20.00
    2026-11-05,SHOP,30.00
    """
  expect refusal(file, positive).starts_with("line 2: ")
  expect summary("Date,Description,Amount\n2026-11-03,\"BIG CAFE\nHIGH STREET\",10.00")
    == ["2026-11-03 BIG CAFE\nHIGH STREET 10.00"]
}

test "stray quotes in any column lose no line, however the file is laid out" {
  (separator, line_break) = (each(",", ";", "\t", "|"), each("\n", "\r\n", "\r", "\n\n"))
  var columns: List<(Str, Str)> = [
    ("Payee", each("CAFE", "")),
    ("Amount", "10.00"),
    ("Memo", "LUNCH"),
  ]
  columns.insert(each(0..=columns.size), ("Date", each(date_styles)))
  var rows = List.filled(4, columns.map(column => copy column.1))
  (column, (opening, closing)) = (each(0..columns.size), each((0, 1), (1, 3)))
  rows[opening][column].insert(0, "\"")
  rows[closing][column].add("\"")

  titles = columns.map(each => each.0).join(separator)
  file = ([titles] + rows.map(row => row.join(separator))).join(line_break)
  line = 1 + (opening + 1) * if line_break == "\n\n" { 2 } else { 1 }
  expect refusal(file, positive).starts_with("line {line}: ")
}

test "a line break is refused if it's in a description and a date follows it" {
  is_date = each(true, false)
  after = if is_date {
    each(each(date_styles), "November 24, 2026")
  } else {
    each("12 HIGH STREET", "PAID 2026-11-24", "800-542-8818")
  }

  text = "BIG CAFE{each("\n", "\r\n", "\r", "\nLEEDS\n")}{after}"
  start = "Date,Description,Amount,Memo\n2026-11-03"
  expect summary("{start},CAFE,10,\"{text}\"") == ["2026-11-03 CAFE 10.00"]
  if is_date {
    expect refusal("{start},\"{text}\",10,", positive).starts_with("line 2: ")
  } else {
    expect summary("{start},\"{text}\",10,") == ["2026-11-03 {text} 10.00"]
  }
}
