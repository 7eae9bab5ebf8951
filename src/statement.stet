// Reads a card statement from the CSV file that a bank exports.
import csv
import time { Date }
import ./dates
import ./money { Amount }

// One line of a statement.
pub data Entry { date: Date, description: Text, amount: Amount }

// The sign that a bank gives to purchases.
pub type Sign = positive | negative

// What the user has said about the file. Whatever they left out is worked out from its lines.
pub data Hints { dates: dates.Order? = none, purchases: Sign? = none }

pub data Unreadable { reason: Text }

// A row of the file, and the line that it starts on.
data Row { line: Size, cells: List<Text> }

// Where each column is in a row.
data Header { size: Size, date: Size, description: Size, amounts: AmountColumns }

type AmountColumns = one(amount: Size, direction: Size?) | two(debit: Size, credit: Size)

// An amount as the file has it. It's `signed` if only its sign tells a purchase from a credit.
type Written = signed(Amount) | debit(Amount) | credit(Amount)

// The titles that banks give each column, with the best first.
const date_titles = [
  "transaction date",
  "trans. date",
  "date",
  "posted date",
  "post date",
  "posting date",
]

const description_titles = [
  "description",
  "transaction description",
  "merchant",
  "merchant name",
  "payee",
  "name",
  "details",
  "memo",
]

const amount_titles = ["amount", "transaction amount", "billing amount"]
const debit_titles = ["debit", "debit amount", "charges", "money out", "paid out"]
const credit_titles = ["credit", "credit amount", "credits", "money in", "paid in"]
const direction_titles = ["debit/credit", "credit/debit", "dr/cr", "transaction type", "type"]

// Returns every line of the statement, or fails. It never skips one that it can't read, since the
// total would then be wrong.
pub fn read(file: [u8], hints: Hints = Hints {}) -> List<Entry> {
  rows = rows_of(if file.utf8() is some(text) { copy text } else { Text.from_latin1(file) })
  for index, row in rows {
    if header_in(row) is some(header) { return entries_in(rows[index + 1..], header, hints) }
  }

  fail Unreadable { reason: "no row has the titles Date, Description and Amount" }
}

fn rows_of(text: Str) -> List<Row> {
  separator = csv.guess_separator(text)
  leniency = csv.Leniency { quotes: :allow_bare, trim_around_quotes: true, allow_lone_cr: true }
  repaired = csv.repair(text, separator, leniency)
  var reader = csv.reader(repaired, separator), rows = List<Row>()
  while (reader.next() catch e { fail Unreadable { reason: "{e}" } }) {
    cells = reader.row.map(cell => copy cell.trim())
    if cells.any(cell => not cell.is_empty()) { rows.push(Row { line: reader.line, cells }) }
  }

  rows
}

fn header_in(row: Row) -> Header? {
  amounts: AmountColumns = if row.find_title(amount_titles) is some(column) {
    :one(column, row.find_title(direction_titles))
  } else {
    :two(try row.find_title(debit_titles), try row.find_title(credit_titles))
  }

  Header {
    size: row.cells.size,
    date: try row.find_title(date_titles),
    description: try row.find_title(description_titles),
    amounts,
  }
}

// A title may be followed by a note, as in "Amount (USD)".
fn Row.find_title(self, titles: [Str]) -> Size? {
  names = @cells.map(cell => cell.cut('(').0.trim().lower_ascii())
  for title in titles {
    if names.find_where(name => name == title) is some(column) { return column }
  }

  none
}

fn entries_in(rows: [Row], header: Header, hints: Hints) -> List<Entry> {
  if rows.is_empty() { fail Unreadable { reason: "it has no lines" } }
  if rows.first_where(row => row.cells.size != header.size) is some(odd) {
    fail odd.problem("it has {odd.cells.size} cells, and the titles have {header.size}")
  }

  days = dates_in(rows, header.date, hints.dates)
  written = rows.map(row => row.amount(header.amounts))
  sign = hints.purchases else sign_of_purchases(written)
  List.filled_by(rows.size, index => Entry {
    date: days[index],
    description: rows[index].cells[header.description],
    amount: match written[index] {
      :signed(amount) => if sign is :positive { amount } else { -amount }
      :debit(amount) => amount.abs()
      :credit(amount) => -amount.abs()
    },
  })
}

// If the user hasn't given the order, only one order may fit every line.
fn dates_in(rows: [Row], column: Size, given: dates.Order?) -> List<Date> {
  month_first = rows.filter_map(row => dates.parse(row.cells[column], :month_first))
  day_first = rows.filter_map(row => dates.parse(row.cells[column], :day_first))
  if given is none
      and month_first.size == day_first.size == rows.size
      and month_first != day_first {
    fail Unreadable {
      reason: "its dates can be read two ways: add --dates month-first or day-first",
    }
  }

  order = given else if day_first.size > month_first.size { :day_first } else { :month_first }
  rows.map(row => {
    cell = row.cells[column]
    dates.parse(cell, order) else fail row.problem("can't read the date '{cell}'")
  })
}

fn Row.amount(self, columns: AmountColumns) -> Written {
  match columns {
    :one(column, direction) => {
      cell = @cells[column]
      if cell.strip_suffix("CR") is some(number) { return :credit(@parse_amount(number)) }
      amount = @parse_amount(cell.trim_suffix("DR"))
      label = if direction is some(other) { @cells[other].lower_ascii() } else { "" }
      if label is "credit" | "cr" { return :credit(amount) }
      if label is "debit" | "dr" or cell.ends_with("DR") { :debit(amount) } else { :signed(amount) }
    }
    :two(debit_column, credit_column) => {
      (debit, credit) = (@cells[debit_column], @cells[credit_column])
      if debit.is_empty() or (money.parse(debit) == 0 and not credit.is_empty()) {
        return :credit(@parse_amount(credit))
      }

      if not credit.is_empty() and money.parse(credit) != 0 {
        fail @problem("it has both a debit and a credit")
      }

      // A debit whose sign differs from the others has been reversed.
      :signed(@parse_amount(debit))
    }
  }
}

fn Row.parse_amount(self, cell: Str) -> Amount {
  money.parse(cell) else fail @problem("can't read the amount '{cell}'")
}

// Most of a card's lines are purchases.
fn sign_of_purchases(amounts: [Written]) -> Sign {
  positive = amounts.count(each => each is :signed(amount) and amount > 0)
  negative = amounts.count(each => each is :signed(amount) and amount < 0)
  if positive == negative and positive > 0 {
    fail Unreadable {
      reason: "half its amounts are negative: add --purchases positive or negative",
    }
  }

  if negative > positive { :negative } else { :positive }
}

fn Row.problem(self, what: Str) -> Unreadable { Unreadable { reason: "line {@line}: {what}" } }
