import ./csv_rows { Unreadable }
import ./money { Amount }
import ./reading { Cents, amounts, positive, refusal, summary }

test "columns are found by their titles, below any heading" {
  file = """
    Card ending 1234

    Post Date,Amount (USD),Transaction Date,Description
    2026-12-04,"1,200.00",2026-12-03,"SMITH, JONES"
    ,,,
    2026-12-06,-3.5,2026-12-05, 12" SUBS
    """
  expect summary(file) == ["2026-12-03 SMITH, JONES 1200.00", `2026-12-05 12" SUBS -3.50`]
}

// Titles that only a merchant is put under, with the best first. Name may be the cardholder's, and
// Memo a note.
table Seller    | title: Str {
  description   | "Description"
  transaction   | "Transaction Description"
  merchant      | "Merchant"
  merchant_name | "Merchant Name"
  payee         | "Payee"
  details       | "Details"
  long_details  | "Transaction Details"
}

test "the merchant's column is found, whatever is beside it, in any order" {
  var columns = List<(Str, Str)>()
  if each(true, false) { columns.push((each(Seller.all).title, "CAFE")) }
  for (title, other_use) in [("Name", "CARDHOLDER"), ("Memo", "LUNCH")] {
    if each(true, false) { continue }
    cell = if columns.is_empty() { "CAFE" } else { other_use }
    columns.insert(each(0..=columns.size), (title, cell))
  }

  if columns.is_empty() { return }
  (titles, cells) = (columns.map(column => column.0), columns.map(column => column.1))
  expect summary("Date,{titles.join(",")},Amount\n2026-11-03,{cells.join(",")},10")
    == ["2026-11-03 CAFE 10.00"]
}

test "of any two titles for a description, the better one is read" {
  titles = Seller.all.map(seller => seller.title) + ["Name", "Memo"]
  worse = each(1..titles.size)
  better = each(0..worse)
  (columns, cells) = each(
    ("{titles[better]},{titles[worse]}", "CAFE,OTHER"),
    ("{titles[worse]},{titles[better]}", "OTHER,CAFE"),
  )
  expect summary("Date,{columns},Amount\n2026-11-03,{cells},10") == ["2026-11-03 CAFE 10.00"]
}

test "a purchase abroad is read in the card's own currency" {
  expect amounts("Transaction Amount,Currency,Billing Amount", ["42000,JPY,280.00"], positive)
    == [280]
  expect refusal("Date,Description,Amount (JPY),Amount (USD)\n2026-12-03,HOTEL,42000,280.00")
    == "line 2: 'Amount (JPY)' and 'Amount (USD)' differ: rename the title that isn't what you paid"
  expect amounts("Debit (JPY),Credit (JPY),Debit (USD),Credit (USD)", [
    each("9,,1,", ",9,,1"),
  ]) fails Unreadable { .. }
  expect amounts("Amount,Amount (abroad)", ["5,"], positive) == [5]
}

// What banks call a price abroad, and what was charged for it. Some pairs differ only by a note.
table Titles   | abroad: Str          | billed: Str      | is_clear: Bool {
  transaction  | "Transaction Amount" | "Billing Amount" | true
  plain_abroad | "Amount"             | "Billed Amount"  | true
  plain_billed | "Transaction Amount" | "Amount"         | true
  both_noted   | "Amount (JPY)"       | "Amount (USD)"   | false
  one_noted    | "Amount (original)"  | "Amount"         | false
}

data Price { abroad: Cents?, billed: Cents }

test "in any order of columns, what's read is what was billed" (
  first: Price,
  rest: List<Price>,
  titles: Titles,
  is_billed_first: Bool,
) {
  prices = [first] + rest
  var rows: List<List<Text>> = [[copy titles.abroad, copy titles.billed]]
  for price in prices {
    rows.push(["{Amount.units(price.abroad else price.billed)}", "{Amount.units(price.billed)}"])
  }

  cells = rows.map(row => (if is_billed_first { row.reversed() } else { copy row }).join(","))
  if titles.is_clear or prices.all(price => (price.abroad else price.billed) == price.billed) {
    expect amounts(cells[0], cells[1..].map(row => row[..]), positive)
      == prices.map(price => Amount.units(price.billed))
  } else {
    expect amounts(cells[0], cells[1..].map(row => row[..]), positive) fails Unreadable { .. }
  }
}
