// Reads a card statement from the CSV file that a bank exports.
import csv
import time { Date }
import ./money { Amount }

// One line of a statement.
pub data Entry { date: Date, description: Text, amount: Amount }

pub data Unreadable { reason: Text }

// A row of the file, and the line that it starts on.
data Row { line: Size, cells: List<Text> }

// Where each column is in a row.
data Header { size: Size, date: Size, description: Size, amount: Size }

// The titles that banks give each column, with the best first.
const date_titles = [
  "transaction date",
  "trans. date",
  "date",
  "posted date",
  "post date",
  "posting date",
]

const description_titles = [
  "description",
  "transaction description",
  "merchant",
  "merchant name",
  "payee",
  "name",
  "details",
  "memo",
]

const amount_titles = ["amount", "transaction amount", "billing amount"]

// Returns every line of the statement, or fails. It never skips one that it can't read, since the
// total would then be wrong.
pub fn read(file: [u8]) -> List<Entry> {
  rows = rows_of(if file.utf8() is some(text) { copy text } else { Text.from_latin1(file) })
  for index, row in rows {
    if header_in(row) is some(header) { return entries_in(rows[index + 1..], header) }
  }

  fail Unreadable { reason: "no row has the titles Date, Description and Amount" }
}

fn rows_of(text: Str) -> List<Row> {
  separator = csv.guess_separator(text)
  leniency = csv.Leniency { quotes: :allow_bare, trim_around_quotes: true, allow_lone_cr: true }
  repaired = csv.repair(text, separator, leniency)
  var reader = csv.reader(repaired, separator), rows = List<Row>()
  while (reader.next() catch e { fail Unreadable { reason: "{e}" } }) {
    cells = reader.row.map(cell => copy cell.trim())
    if cells.any(cell => not cell.is_empty()) { rows.push(Row { line: reader.line, cells }) }
  }

  rows
}

fn header_in(row: Row) -> Header? {
  Header {
    size: row.cells.size,
    date: try row.find_title(date_titles),
    description: try row.find_title(description_titles),
    amount: try row.find_title(amount_titles),
  }
}

// A title may be followed by a note, as in "Amount (USD)".
fn Row.find_title(self, titles: [Str]) -> Size? {
  names = @cells.map(cell => cell.cut('(').0.trim().lower_ascii())
  for title in titles {
    if names.find_where(name => name == title) is some(column) { return column }
  }

  none
}

fn entries_in(rows: [Row], header: Header) -> List<Entry> {
  if rows.is_empty() { fail Unreadable { reason: "it has no lines" } }
  rows.map(row => {
    if row.cells.size != header.size {
      fail row.problem("it has {row.cells.size} cells, and the titles have {header.size}")
    }

    date = row.cells[header.date]
    amount = row.cells[header.amount]
    Entry {
      date: Date.parse(date) else fail row.problem("can't read the date '{date}'"),
      description: row.cells[header.description],
      amount: money.parse(amount) else fail row.problem("can't read the amount '{amount}'"),
    }
  })
}

fn Row.problem(self, what: Str) -> Unreadable { Unreadable { reason: "line {@line}: {what}" } }
