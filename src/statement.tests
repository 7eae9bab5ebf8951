fn summary(file: [u8], order: dates.Order? = none) -> List<Text> {
  read(file, Hints { dates: order, purchases: :positive })
    .map(entry => "{entry.date} {entry.description} {entry.amount}")
}

fn refusal(file: Str, hints: Hints = Hints {}) -> Text {
  _ = read(file, hints) catch e { return e.reason }
  "it was read"
}

test "columns are found by their titles, below any heading" {
  file = """
    Card ending 1234

    Post Date,Amount (USD),Transaction Date,Description
    2026-12-04,"1,200.00",2026-12-03,"SMITH, JONES"
    ,,,
    2026-12-06,-3.5,2026-12-05, 12" SUBS
    """
  expect summary(file) == ["2026-12-03 SMITH, JONES 1200.00", `2026-12-05 12" SUBS -3.50`]
}

test "semicolons, a byte-order mark and Latin-1 are understood" {
  expected: List<Text> = ["2026-12-03 CAFÉ 4.50"]
  expect summary("\u{feff}Date;Payee;Amount\r\n2026-12-03;CAFÉ;4,50\r\n") == expected
  expect summary(concat(["Date,Payee,Amount\n2026-12-03,CAF", [0xc9], ",4.50"])) == expected
}

const positive = Hints { purchases: :positive }

fn amounts(titles: Str, cells: [Str], hints: Hints = Hints {}) -> List<Amount> {
  lines = cells.map(cell => "2026-12-03,SHOP,{cell}\n").join("")
  read("Date,Description,{titles}\n{lines}", hints).map(entry => entry.amount)
}

test "purchases come out positive, however the bank marks them" {
  expected: List<Amount> = [5, 7, -2]
  expect amounts("Amount", ["5", "7", "-2", "1", "3"]) == expected + [1, 3]
  expect amounts("Amount", ["-5", "-7", "2", "-1", "-3"]) == expected + [1, 3]
  expect amounts("Amount", ["5", "7 DR", "2 CR"]) == expected
  expect amounts("Amount,Type", ["5,Debit", "7,Debit", "2,Credit"]) == expected
  expect amounts("Amount,Type", ["-5,Sale", "-7,Sale", "2,Return"]) == expected
  expect amounts("Debit,Credit", ["5,", "7,0.00", "0.00,2"]) == expected
  expect amounts("Debit,Credit", ["-5,", "-7,", ",-2"]) == expected
  expect amounts("Debit,Credit", ["5,", "7,", "-2,"]) == expected
}

test "the user says which sign is a purchase, if the lines don't" {
  expect amounts("Amount", ["5", "-2"]) fails Unreadable { .. }
  expect amounts("Amount", ["5", "-2"], Hints { purchases: :negative }) == [-5, 2]
  expect amounts("Amount", ["-5"], Hints { purchases: :positive }) == [-5]
}

test "a line needs a debit or a credit, and not both" {
  expect amounts("Debit,Credit", [each("5,2", ",")]) fails Unreadable { .. }
}

test "one date settles the order of them all, or else the user does" {
  start = "Date,Description,Amount\n03/12/2026,A,1\n"
  expect summary("{start}25/12/2026,B,1")[0] == "2026-12-03 A 1.00"
  expect summary("{start}03/25/2026,B,1")[0] == "2026-03-12 A 1.00"
  expect refusal(start).contains("--dates")
  expect summary(start, :day_first) == ["2026-12-03 A 1.00"]
  expect refusal("{start}03/25/2026,B,1\n25/12/2026,C,1").starts_with("line 4: can't read the date")
}

test "one bad line refuses the whole statement" {
  start = "Date,Description,Amount\n2026-12-01,A,1\n"
  expect refusal("{start}2026-02-30,B,1") == "line 3: can't read the date '2026-02-30'"
  expect refusal("{start}2026-12-02,B,1.005") == "line 3: can't read the amount '1.005'"
  expect refusal("{start}2026-12-02,B,1,200.00") == "line 3: it has 4 cells, and the titles have 3"
  expect refusal("{start}2026-12-02,\"B,1").contains("line 3")
}

test "a file that isn't a statement is refused" {
  expect refusal(each("", "milk\neggs\n")) == "no row has the titles Date, Description and Amount"
  expect refusal("Date,Description,Amount\n") == "it has no lines"
}

test "a damaged statement is read or refused, without a panic" (position: u8, byte: u8?) {
  var file = copy "Date,Description,Amount\n2026-12-01,\"A, B\",(1.50)\n2026-12-02,C,2\n".bytes
  index = Int(position) % file.size
  if byte is some(new) { file[index] = new } else { file.truncate(index) }
  _ = read(file) catch Unreadable(_) { return }
}

type Layout = signed | negated | marked | two_columns

// Few dates and names make lines that are just the same, which all have to be read.
type Day = Int where 1 <= it <= 3
data Charge { day: Day, name: Text, amount: Amount, is_repeated: Bool }

fn amount_cells(amount: Amount, layout: Layout) -> Text {
  size = money.show(amount.abs())
  match layout {
    :signed => "{amount}"
    :negated => "{-amount}"
    :marked => "\"{size} {if amount < 0 { "CR" } else { "DR" }}\""
    :two_columns => if amount < 0 { ",\"{size}\"" } else { "\"{size}\"," }
  }
}

test "every line of a statement is read, once" (first: Charge, rest: List<Charge>, layout: Layout) {
  var file = "Date,Description,{if layout is :two_columns { "Debit,Credit" } else { "Amount" }}\n"
  var expected = List<Entry>()
  for charge in [first] + rest {
    date = Date { year: 2026, month: 12, day: charge.day }
    for _ in 0..if charge.is_repeated { 2 } else { 1 } {
      file += "{date},\"{charge.name.replace("\"", "\"\"")}\",{amount_cells(charge.amount, layout)}\n"
      expected.push(Entry {
        date,
        description: encoding.mend(charge.name.trim()),
        amount: charge.amount,
      })
    }
  }

  expect read(file, Hints { purchases: if layout is :negated { :negative } else { :positive } })
    == expected
}

// A row of a file whose titles may be anywhere. The last three aren't lines of the statement.
type Stray = line(Amount, is_cut_short: Bool) | account | only_a_date | only_an_amount

test "wherever the titles are, every line is read or the first one above them is named" (
  above: List<Stray>,
  layout: Layout,
  is_date_first: Bool,
) {
  pattern = if is_date_first { "#,SHOP,$,NOTE" } else { "SHOP,$,#,NOTE" }
  (amount_title, no_amount) = if layout is :two_columns {
    ("Debit,Credit", ",")
  } else {
    ("Amount", "")
  }

  var rows = List<Text>()
  for at, stray in above {
    (date, amount) = match stray {
      :line(size, _) => (date_styles[at % date_styles.size], amount_cells(size, layout))
      :account => {
        rows.push("Account 1234")
        continue
      }
      :only_a_date => ("2026-11-30", copy no_amount)
      :only_an_amount => ("Balance", amount_cells(65, layout))
    }

    full = pattern.replace("#", date).replace("$", amount)
    rows.push(
      if stray is :line(_, true) { full.trim_suffix(",NOTE").trim_suffix(",") } else { full }
    )
  }

  rows.push(pattern.replace("#", "Date").replace("$", amount_title).replace("SHOP", "Payee"))
  rows.push(pattern.replace("#", "2026-11-03").replace("$", amount_cells(0, layout)))
  if above.find_where(stray => stray is :line(_, _)) is some(at) {
    expect refusal(rows.join("\n"), positive).starts_with("line {at + 1}: it's above the titles")
  } else {
    expect summary(rows.join("\n")) == ["2026-11-03 SHOP 0.00"]
  }
}

test "a line above the titles is named, whatever else is wrong with it or the file" {
  (line, titles) = each(
    ("2026-11-01,AIRLINE,900,5", "Debit,Credit"),
    ("2026-11-01,AIRLINE,n/a,5", "Debit,Credit"),
    ("2026-11-01,AIRLINE,900", "Amount,Debit,Credit"),
    ("2026-11-01,AIRLINE,900,", "Transaction Amount,Billing Amount"),
    ("2026-11-01,AIRLINE,900,too,many", "Amount"),
  )
  expect refusal("{line}\nDate,Description,{titles}\n{each("", "Total")}").starts_with("line 1: ")
}

test "a payment or a refund that the file marks isn't read as a purchase" {
  (titles, cells) = each(
    ("Amount,Debit/Credit", ["50,D", "100,C", "10,C"]),
    ("Amount,CR/DR", ["50,DR", "100,CR", "10,CR"]),
    ("Amount,Credit Debit Indicator", ["50,Debit", "100,Credit", "10,Credit"]),
    ("Amount,", ["50,DR", "100,CR", "10,CR"]),
    ("Amount,Type", ["-50,Debit", "100,Payment", "10,Other"]),
    ("Amount,Type", ["50,Purchase", "100,Payment", "10,Refund"]),
    ("Amount,Type", ["-50,Sale", "100,Payment", "10,Return"]),
    ("Amount,Debit,Credit", ["50,50,", "100,,100", "10,,10"]),
  )
  expect amounts(titles, cells) == [50, -100, -10]
  expect amounts("Amount,", ["50,", "100,CR", "10,CR", "1,", "2,"]) == [50, -100, -10, 1, 2]
}

test "a credit's mark isn't hidden by another column" {
  (titles, cells) = each(
    ("Type,Amount,", ["Chip,10.00,", "Online,20.00,", "Chip,30.00,", "Transfer,500.00,CR"]),
    ("Type,Amount,", ["Sale,10.00,", "Sale,20.00,", "Sale,30.00,", "Sale,500.00,CR"]),
    (
      "Transaction Type,Type,Amount",
      ["POS,Debit,10.00", "POS,Debit,20.00", "POS,Debit,30.00", "ACH,Credit,500.00"],
    ),
    (
      "Type,Debit/Credit,Amount",
      ["Credit,Debit,10.00", "Credit,Debit,20.00", "Credit,Debit,30.00", "Credit,Credit,500.00"],
    ),
  )
  expect amounts(titles, cells) == [10, 20, 30, -500]
}

test "a line that the bank reversed cancels the one that it reverses" {
  expect amounts("Debit,Credit", ["50,", ",500", ",-500", ",500"]) == [50, -500, 500, -500]
  expect amounts("Debit,Credit", ["50,", ",500", ",-500"]) == [50, -500, 500]
  expect amounts("Amount,Type", ["50,Debit", "70,Debit", "-70,Debit"]) == [50, 70, -70]
}

type Kind = purchase | fee | payment | refund

// A line that's reversed is followed by its opposite, and is then made again.
type Cents = Int where 1 <= it <= 99_999
data Posting { kind: Kind, cents: Cents, is_reversed: Bool }

// The signs that a bank writes on its debits and its credits.
table Signs        | debit: Int | credit: Int {
  unsigned         | 1          | 1
  credits_negative | 1          | -1
  debits_negative  | -1         | 1
}

// The cells after a line's description, with # for its amount.
table Marking | titles: Str                     | purchase: Str | fee: Str  | payment: Str | refund: Str {
  suffix      | "Amount"                        | "# DR"        | "# DR"    | "# CR"       | "# CR"
  letters     | "Amount,D/C"                    | "#,D"         | "#,D"     | "#,C"        | "#,C"
  short       | "Amount,Cr/Dr"                  | "#,Dr"        | "#,Dr"    | "#,Cr"       | "#,Cr"
  indicator   | "Amount,Credit Debit Indicator" | "#,DBIT"      | "#,DBIT"  | "#,CRDT"     | "#,CRDT"
  words       | "Amount,Debit or Credit"        | "#,Debit"     | "#,Debit" | "#,Credit"   | "#,Credit"
  kinds       | "Amount,Type"                   | "#,Sale"      | "#,Fee"   | "#,Payment"  | "#,Return"
  mixed       | "Amount,Transaction Type"       | "#,DEBIT"     | "#,FEE"   | "#,PAYMENT"  | "#,CREDIT"
  columns     | "Debit,Credit"                  | "#,"          | "#,"      | ",#"         | ",#"
  all_three   | "Amount,Debit,Credit"           | "1,#,"        | "1,#,"    | "1,,#"       | "1,,#"
}

test "however a file marks its lines, each has its true sign" (
  postings: List<Posting>,
  marking: Marking,
  signs: Signs,
) {
  var file = "Date,Description,{marking.titles}\n", expected = List<Amount>()
  for posting in [Posting { kind: :purchase, cents: 500, is_reversed: false }] + postings {
    (cells, written_sign, true_sign) = match posting.kind {
      :purchase => (marking.purchase, signs.debit, 1)
      :fee => (marking.fee, signs.debit, 1)
      :payment => (marking.payment, signs.credit, -1)
      :refund => (marking.refund, signs.credit, -1)
    }

    turns: List<Int> = if posting.is_reversed { [1, -1, 1] } else { [1] }
    for turn in turns {
      amount = Amount.units(posting.cents * turn)
      file += "2026-12-03,SHOP,{cells.replace("#", "{amount * written_sign}")}\n"
      expected.push(amount * true_sign)
    }
  }

  expect read(file).map(entry => entry.amount) == expected
}

// What one place says about a line.
table Word | text: Str | sign: Int? {
  blank    | ""        | none
  no_mark  | "Chip"    | none
  debit    | "DR"      | 1
  credit   | "CR"      | -1
  payment  | "Payment" | -1
}

// Each of these columns may be missing, or anywhere among the others.
table Place        | title: Str {
  direction        | "Debit/Credit"
  untitled         | ""
  transaction_type | "Transaction Type"
  plain_type       | "Type"
}

// `words` has one for each Place.
data Marked { is_amount_credit: Bool?, words: [Word; 4] }

test "each line takes its first mark, whatever columns there are, in any order" (
  lines: List<Marked>,
  positions: [u8?; 4],
) {
  places = Place.all.filter(place => positions[Int(place)] is not none)
  var columns: List<Place?> = [none]  // The amount.
  for place in places.filter(each => each is not :untitled) {
    columns.insert(Int(positions[Int(place)] else 0) % (columns.size + 1), place)
  }

  if places.has(:untitled) { columns.insert((columns.find(none) else 0) + 1, :untitled) }

  var rows = List<Text>(), expected = List<Amount>()
  for line in lines + [Marked { is_amount_credit: none, words: [Word.blank; 4] }] {
    suffix = line.is_amount_credit.map(is_credit => if is_credit { Word.credit } else { :debit })
    cells = columns.map(column => match column {
      some(place) => "{line.words[Int(place)].text}"
      none => "10 {suffix?.text else ""}"
    })

    rows.push(cells.join(","))
    in_order = [suffix else :blank] + places.map(place => line.words[Int(place)])
    expected.push(Amount(10) * (in_order.filter_map(word => word.sign).first() else 1))
  }

  titles = columns.map(column => column?.title else "Amount").join(",")
  expect amounts(titles, rows.map(row => row[..]), positive) == expected
}

test "a file with signs keeps them, whatever it calls a payment" {
  expect amounts("Amount,Type", [
    "-5,Payment", "-7,Payment", "2,Refund", "-1,Payment", "-3,Payment",
  ]) == [5, 7, -2, 1, 3]
  expect amounts("Amount,Type", ["5,Purchase", "-90,Payment", "90,Payment"]) == [5, -90, 90]
}

test "a file that only has marked credits needs no option" {
  expect amounts("Amount,Type", [each("90,Credit", "-90,Credit", "90,Payment")]) == [-90]
}

test "a purchase abroad is read in the card's own currency" {
  expect amounts("Transaction Amount,Currency,Billing Amount", ["42000,JPY,280.00"], positive)
    == [280]
  expect refusal("Date,Description,Amount (JPY),Amount (USD)\n2026-12-03,HOTEL,42000,280.00")
    == "line 2: 'Amount (JPY)' and 'Amount (USD)' differ: rename the title that isn't what you paid"
  expect amounts("Debit (JPY),Credit (JPY),Debit (USD),Credit (USD)", [
    each("9,,1,", ",9,,1"),
  ]) fails Unreadable { .. }
  expect amounts("Amount,Amount (abroad)", ["5,"], positive) == [5]
}

// What banks call a price abroad, and what was charged for it. Some pairs differ only by a note.
table Titles   | abroad: Str          | billed: Str      | is_clear: Bool {
  transaction  | "Transaction Amount" | "Billing Amount" | true
  plain_abroad | "Amount"             | "Billed Amount"  | true
  plain_billed | "Transaction Amount" | "Amount"         | true
  both_noted   | "Amount (JPY)"       | "Amount (USD)"   | false
  one_noted    | "Amount (original)"  | "Amount"         | false
}

data Price { abroad: Cents?, billed: Cents }

test "in any order of columns, what's read is what was billed" (
  first: Price,
  rest: List<Price>,
  titles: Titles,
  is_billed_first: Bool,
) {
  prices = [first] + rest
  var rows: List<List<Text>> = [[copy titles.abroad, copy titles.billed]]
  for price in prices {
    rows.push(["{Amount.units(price.abroad else price.billed)}", "{Amount.units(price.billed)}"])
  }

  cells = rows.map(row => (if is_billed_first { row.reversed() } else { copy row }).join(","))
  if titles.is_clear or prices.all(price => (price.abroad else price.billed) == price.billed) {
    expect amounts(cells[0], cells[1..].map(row => row[..]), positive)
      == prices.map(price => Amount.units(price.billed))
  } else {
    expect amounts(cells[0], cells[1..].map(row => row[..]), positive) fails Unreadable { .. }
  }
}

test "a quiet month with no marks asks which sign is a purchase" {
  rows = [
    "Date,Description,Amount",
    "2026-11-03,CAFE,10.00",
    "2026-11-10,PAYMENT,-500.00",
    "2026-11-12,SHOP,-20.00",
  ]
  expect refusal(rows.join("\n")).contains("--purchases")
  expect read(rows.join("\n"), Hints { purchases: :positive }).sum(entry => entry.amount) == -510
  expect amounts("Amount", ["-500"]) fails Unreadable { .. }
  expect amounts("Amount", ["10", "10", "10", "-500"]) fails Unreadable { .. }
  expect amounts("Amount", ["10", "10", "10", "10", "-500"]).sum() == -460
  expect amounts("Amount,Type", ["-10,Sale", "500,Payment", "20,Return"]).sum() == -510
}

type Few = Int where 0 <= it <= 6

table Label | word: Str {
  credit    | "CR"
  payment   | "Payment"
  refund    | "Refund"
}

// The lines of a file that marks no debits. Only the `labeled` credits have a mark.
data Mix { purchases: Few, credits: Few, zeros: Few, labeled: Few, label: Label }

test "a file is read by most lines' sign just when that leads by three" (mix: Mix, sign: Sign) {
  (purchase, credit) = if sign is :positive { ("10,", "-500,") } else { ("-10,", "500,") }
  var file = "Date,Description,Amount,Type\n", truth = List<Amount>(), swapped = List<Amount>()
  for (count, cells, amount, is_unmarked) in [
    (mix.purchases, "{purchase}", Amount(10), true),
    (mix.credits, "{credit}", Amount(-500), true),
    (mix.zeros, "0,", Amount(0), true),
    (mix.labeled, "20,{mix.label.word}", Amount(-20), false),
  ] {
    file += "2026-11-03,SHOP,{cells}\n".repeat(count)
    truth.grow_by(count, amount)
    swapped.grow_by(count, if is_unmarked { -amount } else { amount })
  }

  if truth.is_empty() { return }
  expect read(file, Hints { purchases: sign }).map(entry => entry.amount) == truth

  lead = mix.purchases - mix.credits
  if lead >= 3 or mix.purchases + mix.credits == 0 {
    expect read(file).map(entry => entry.amount) == truth
  } else if lead > -3 {
    expect refusal(file).contains("--purchases")
  } else {
    // This can't be told from a file with the other sign. README.md gives that limit.
    expect read(file).map(entry => entry.amount) == swapped
  }
}

test "a line is named for its merchant, and not for the cardholder" {
  file = each(
    "Date,Name,Details,Amount\n2026-11-03,CARDHOLDER,CAFE,10.00",
    "Date,Name,Memo,Amount\n2026-11-03,CAFE,LUNCH,10.00",
  )
  expect summary(file) == ["2026-11-03 CAFE 10.00"]
}

// Titles that only a merchant is put under, with the best first. Name may be the cardholder's, and
// Memo a note.
table Seller    | title: Str {
  description   | "Description"
  transaction   | "Transaction Description"
  merchant      | "Merchant"
  merchant_name | "Merchant Name"
  payee         | "Payee"
  details       | "Details"
  long_details  | "Transaction Details"
}

test "the merchant's column is found, whatever is beside it, in any order" {
  var columns = List<(Str, Str)>()
  if each(true, false) { columns.push((each(Seller.all).title, "CAFE")) }
  for (title, other_use) in [("Name", "CARDHOLDER"), ("Memo", "LUNCH")] {
    if each(true, false) { continue }
    cell = if columns.is_empty() { "CAFE" } else { other_use }
    columns.insert(each(0..=columns.size), (title, cell))
  }

  if columns.is_empty() { return }
  (titles, cells) = (columns.map(column => column.0), columns.map(column => column.1))
  expect summary("Date,{titles.join(",")},Amount\n2026-11-03,{cells.join(",")},10")
    == ["2026-11-03 CAFE 10.00"]
}

test "of any two titles for a description, the better one is read" {
  titles = Seller.all.map(seller => seller.title) + ["Name", "Memo"]
  worse = each(1..titles.size)
  better = each(0..worse)
  (columns, cells) = each(
    ("{titles[better]},{titles[worse]}", "CAFE,OTHER"),
    ("{titles[worse]},{titles[better]}", "OTHER,CAFE"),
  )
  expect summary("Date,{columns},Amount\n2026-11-03,{cells},10") == ["2026-11-03 CAFE 10.00"]
}

test "two stray quotes don't make a purchase vanish" {
  file = """
    Date,Description,Amount
    2026-11-03,"BIG CAFE,10.00
    2026-11-04,PIZZA 12",20.00
    2026-11-05,SHOP,30.00
    """
  expect refusal(file, positive).starts_with("line 2: ")
  expect summary("Date,Description,Amount\n2026-11-03,\"BIG CAFE\nHIGH STREET\",10.00")
    == ["2026-11-03 BIG CAFE\nHIGH STREET 10.00"]
}

const date_styles = ["2026-11-24", "11/24/26", "24.11.2026", " 24 Nov 2026", "2026-11-24T10:30"]

test "stray quotes in any column lose no line, however the file is laid out" {
  (separator, line_break) = (each(",", ";", "\t", "|"), each("\n", "\r\n", "\r", "\n\n"))
  var columns: List<(Str, Str)> = [
    ("Payee", each("CAFE", "")),
    ("Amount", "10.00"),
    ("Memo", "LUNCH"),
  ]
  columns.insert(each(0..=columns.size), ("Date", each(date_styles)))
  var rows = List.filled(4, columns.map(column => copy column.1))
  (column, (opening, closing)) = (each(0..columns.size), each((0, 1), (1, 3)))
  rows[opening][column].insert(0, "\"")
  rows[closing][column].add("\"")

  titles = columns.map(each => each.0).join(separator)
  file = ([titles] + rows.map(row => row.join(separator))).join(line_break)
  line = 1 + (opening + 1) * if line_break == "\n\n" { 2 } else { 1 }
  expect refusal(file, positive).starts_with("line {line}: ")
}

test "a line break is refused if it's in a description and a date follows it" {
  is_date = each(true, false)
  after = if is_date {
    each(each(date_styles), "November 24, 2026")
  } else {
    each("12 HIGH STREET", "PAID 2026-11-24", "800-542-8818")
  }

  text = "BIG CAFE{each("\n", "\r\n", "\r", "\nLEEDS\n")}{after}"
  start = "Date,Description,Amount,Memo\n2026-11-03"
  expect summary("{start},CAFE,10,\"{text}\"") == ["2026-11-03 CAFE 10.00"]
  if is_date {
    expect refusal("{start},\"{text}\",10,", positive).starts_with("line 2: ")
  } else {
    expect summary("{start},\"{text}\",10,") == ["2026-11-03 {text} 10.00"]
  }
}

test "tabs and a line break in a name don't get a file refused" {
  rows = "2026-12-01,\"\t\n\t\",\"0.00\",\n".repeat(2)
  expect summary("Date,Description,Debit,Credit\n{rows}")
    == ["2026-12-01  0.00", "2026-12-01  0.00"]
}

test "the separator is the one that parts the titles, whatever the other rows hold" {
  separators = [",", ";", "\t", "|"]
  separator = each(separators)
  others = each(separators.filter(other => other != separator)).repeat(each(1, 5))
  name = each("A{others}B", "A{others}\n{others}B")
  cell = if name.contains("\n") { "\"{name}\"" } else { copy name }
  rows = "2026-11-03{separator}{cell}{separator}10\n".repeat(each(1, 2, 25))
  titles = "Date{separator}Description{separator}Amount\n"
  expect summary("{titles}{rows}").all(line => line == "2026-11-03 {name} 10.00")
  expect refusal("{rows}{titles}").starts_with("line 1: it's above the titles")
}
