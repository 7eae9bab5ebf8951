// Reads a card statement from the CSV file that a bank exports.
import csv
import time { Date }
import ./csv_rows { Row, Unreadable }
import ./dates
import ./encoding
import ./hidden_lines
import ./marked_amounts
import ./money { Amount }
import ./signs { Sign }
import ./titles { Header }

// One line of a statement.
pub data Entry { date: Date, description: encoding.Mended, amount: Amount }

// What the user has said about the file. Whatever they left out is worked out from its lines.
pub data Hints { dates: dates.Order? = none, purchases: Sign? = none }

// A file's rows, on either side of its first row of titles.
data Sheet { separator: csv.Separator, above: List<Row>, header: Header, below: List<Row> }

// Returns every line of the statement, or fails. It never skips one that it can't read, since the
// total would then be wrong.
pub fn read(file: [u8], hints: Hints = Hints {}) -> List<Entry> {
  sheet = find_sheet(csv_rows.text_of(file))
  hidden_lines.check_above_titles(sheet.above, sheet.header)
  hidden_lines.check_quotes(sheet.below, sheet.header, sheet.separator)
  entries_in(sheet.below, sheet.header, hints)
}

// What the other rows hold can mislead the guess at the separator, so each is tried until one gives
// titles. If none does, a fault that the guess ran into is the likeliest reason, such as an open
// quote. The others' faults may only come from cutting the rows in the wrong places.
fn find_sheet(text: Str) -> Sheet {
  var problem = Unreadable { reason: "no row has the titles Date, Description and Amount" }
  separators = csv_rows.separators_for(text)
  for separator in separators {
    rows = csv_rows.split(text, separator) catch fault {
      if separator == separators[0] { problem = fault }
      continue
    }

    if sheet_of(rows, separator) is some(sheet) { return sheet }
  }

  fail problem
}

fn sheet_of(take rows: List<Row>, separator: csv.Separator) -> Sheet? {
  for at in 0..rows.size {
    header = Header.of(rows[at]) else continue
    above = copy rows[..at]
    rows.remove_range(0, at + 1)
    return Sheet { separator, above, header, below: rows }
  }

  none
}

fn entries_in(rows: [Row], header: Header, hints: Hints) -> List<Entry> {
  if rows.is_empty() { fail Unreadable { reason: "it has no lines" } }
  width = header.row.cells.size
  if rows.first_where(row => row.cells.size != width) is some(odd) {
    fail odd.problem("it has {odd.cells.size} cells, and the titles have {width}")
  }

  match header.amounts {
    :one(column, _) => check_twins(header, rows, column)
    :two(debit, credit) => for column in [debit, credit] { check_twins(header, rows, column) }
  }

  days = dates_in(rows, header.date, hints.dates)
  written = rows.map(row => marked_amounts.in_row(row, header.amounts))
  purchases = (hints.purchases else signs.of_purchases(written)) else fail Unreadable {
    reason: "its lines don't show which sign is a purchase: add --purchases positive or negative",
  }

  true_amounts = signs.true_amounts(written, purchases)
  List.filled_by(rows.size, index => Entry {
    date: days[index],
    description: rows[index].cells[header.description],
    amount: true_amounts[index],
  })
}

// Titles such as "Amount (JPY)" and "Amount (USD)" don't say which is the card's own currency.
fn check_twins(header: Header, rows: [Row], column: Size) {
  for twin in header.twins_of(column) {
    odd = rows.first_where(row => row.cells[twin] != "" and row.cells[twin] != row.cells[column])
      else continue
    names = "'{header.row.cells[column]}' and '{header.row.cells[twin]}'"
    fail odd.problem("{names} differ: rename the title that isn't what you paid")
  }
}

// If the user hasn't given the order, only one order may fit every line.
fn dates_in(rows: [Row], column: Size, given: dates.Order?) -> List<Date> {
  month_first = rows.filter_map(row => dates.parse(row.cells[column], :month_first))
  day_first = rows.filter_map(row => dates.parse(row.cells[column], :day_first))
  if given is none
      and month_first.size == day_first.size == rows.size
      and month_first != day_first {
    fail Unreadable {
      reason: "its dates can be read two ways: add --dates month-first or day-first",
    }
  }

  order = given else if day_first.size > month_first.size { :day_first } else { :month_first }
  rows.map(row => {
    cell = row.cells[column]
    dates.parse(cell, order) else fail row.problem("can't read the date '{cell}'")
  })
}
