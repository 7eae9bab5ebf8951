// Reads a card statement from the CSV file that a bank exports.
import csv
import time { Date }
import ./dates
import ./encoding
import ./money { Amount }
import ./signs { Sign, Written }

// One line of a statement.
pub data Entry { date: Date, description: encoding.Mended, amount: Amount }

// What the user has said about the file. Whatever they left out is worked out from its lines.
pub data Hints { dates: dates.Order? = none, purchases: Sign? = none }

pub data Unreadable { reason: Text }

// A row of the file, and the line that it starts on. `untrimmed` has the cells with any spaces and
// line breaks at their ends.
data Row { line: Size, cells: List<Text>, untrimmed: List<Text> }

// A file's rows, on either side of its first row of titles.
data Sheet { separator: csv.Separator, above: List<Row>, header: Header, below: List<Row> }

// Where each column is in a row.
data Header { row: Row, date: Size, description: Size, amounts: AmountColumns }

// `marks` has the columns that may mark a line as a debit or a credit, with the best first.
type AmountColumns = one(amount: Size, marks: List<Size>) | two(debit: Size, credit: Size)

// The titles that banks give each column, with the best first.
const date_titles = [
  "transaction date",
  "trans. date",
  "date",
  "posted date",
  "post date",
  "posting date",
]

const description_titles = [
  "description",
  "transaction description",
  "merchant",
  "merchant name",
  "payee",
  "details",
  "transaction details",
  "name",  // Beside any of those, this may be the cardholder.
  "memo",
]

const amount_titles = ["billing amount", "billed amount", "amount", "transaction amount"]
const debit_titles = ["debit", "debit amount", "charges", "money out", "paid out"]
const credit_titles = ["credit", "credit amount", "credits", "money in", "paid in"]
const type_titles = ["transaction type", "type"]
const cell_separators: List<csv.Separator> = [',', ';', '\t', '|']
const title_separators = ascii_set("/-_ ")
const line_breaks = ascii_set("\r\n")
const byte_order_mark = "\u{feff}"

// Returns every line of the statement, or fails. It never skips one that it can't read, since the
// total would then be wrong.
pub fn read(file: [u8], hints: Hints = Hints {}) -> List<Entry> {
  // Latin-1 keeps every byte, so that each row can be decoded by itself once it's been found.
  sheet = find_sheet(Text.from_latin1(file.strip_prefix(byte_order_mark) else file))
  if sheet.above.first_where(row => row.may_be_line(sheet.header)) is some(stray) {
    fail stray.problem("it's above the titles: move them to the top")
  }

  separator = "{Char(sheet.separator)}"
  if sheet.below.first_where(row => row.joins_rows(sheet.header, separator)) is some(joined) {
    fail joined.problem("a quote joins it to the next row: remove the stray quotes")
  }

  entries_in(sheet.below, sheet.header, hints)
}

// What the other rows hold can mislead the guess at the separator, so each is tried until one gives
// titles. If none does, a fault that the guess ran into is the likeliest reason, such as an open
// quote. The others' faults may only come from cutting the rows in the wrong places.
fn find_sheet(text: Str) -> Sheet {
  var problem = Unreadable { reason: "no row has the titles Date, Description and Amount" }
  guess = csv.guess_separator(text)
  for separator in [guess] + cell_separators.filter(other => other != guess) {
    rows = rows_of(text, separator) catch fault {
      if separator == guess { problem = fault }
      continue
    }

    if sheet_of(rows, separator) is some(sheet) { return sheet }
  }

  fail problem
}

fn sheet_of(take rows: List<Row>, separator: csv.Separator) -> Sheet? {
  for at in 0..rows.size {
    header = header_in(rows[at]) else continue
    above = copy rows[..at]
    rows.remove_range(0, at + 1)
    return Sheet { separator, above, header, below: rows }
  }

  none
}

fn rows_of(text: Str, separator: csv.Separator) -> List<Row> {
  leniency = csv.Leniency { quotes: :allow_bare, trim_around_quotes: true, allow_lone_cr: true }
  repaired = csv.repair(text, separator, leniency)
  var reader = csv.reader(repaired, separator), rows = List<Row>()
  while (reader.next() catch e { fail Unreadable { reason: "{e}" } }) {
    row = Row.new(reader.line, encoding.decode_row(reader.row))
    if row.cells.any(cell => not cell.is_empty()) { rows.push(row) }
  }

  rows
}

fn Row.new(line: Size, take untrimmed: List<Text>) -> Row {
  Row { line, cells: untrimmed.map(cell => copy cell.trim()), untrimmed }
}

// Two stray quotes make one valid cell of everything between them, which hides a row.
fn Row.joins_rows(self, header: Header, separator: Str) -> Bool {
  if @untrimmed.all(cell => cell.find_in(line_breaks) is none) { return false }
  description = @untrimmed.get(header.description) else return false
  later_lines = description.split_in(line_breaks).list()[1..]
  if later_lines.any(line => is_date(line.replace(separator, " "))) { return true }

  // The quotes may be in another column, or the date may not come first.
  text = @untrimmed.join(separator)
  unquoted =
    text.split_in(line_breaks).map(line => line.split_text(separator).map(cell => copy cell))
  unquoted.count(cells => Row.new(@line, cells).is_whole_line(header)) > 1
}

// This is the strict test, for text inside quotes. That's most often a note with line breaks, which
// mustn't get a good file refused. So it needs every cell, and an amount that could be loaded.
fn Row.is_whole_line(self, header: Header) -> Bool {
  if @cells.size < header.row.cells.size { return false }
  _ = @amount(header.amounts) catch Unreadable(_) { return false }
  is_date(@cells[header.date])
}

// This is the loose test, for a row above the titles. One that fails it is skipped as a heading,
// and a line mustn't be, even if it's damaged. So any width and any amount column will do.
fn Row.may_be_line(self, header: Header) -> Bool {
  if not is_date(@cells.get(header.date) else return false) { return false }
  columns = header.row.columns_where(
    title => amount_titles.has(title) or debit_titles.has(title) or credit_titles.has(title)
  )
  columns.any(
    column => @cells.get(column) is some(cell) and money.parse(cut_mark(cell).0) is not none
  )
}

fn is_date(text: Str) -> Bool {
  dates.Order.all.any(order => dates.parse(text.trim(), order) is not none)
}

fn header_in(row: Row) -> Header? {
  Header {
    row,
    date: try row.find_title(date_titles),
    description: try row.find_title(description_titles),
    amounts: try row.amount_columns(),
  }
}

// Debit and credit columns come first, since an amount beside them may have no sign.
fn Row.amount_columns(self) -> AmountColumns? {
  if (@find_title(debit_titles), @find_title(credit_titles)) is (some(debit), some(credit)) {
    return :two(debit, credit)
  }

  amount = try @find_title(amount_titles)
  var marks = @columns_where(names_both_directions)
  if @cells.get(amount + 1) == "" { marks.push(amount + 1) }
  for name in type_titles { marks += @columns_where(title => title == name) }
  :one(amount, marks)
}

// Says whether it's a title such as Debit/Credit, CR/DR or Credit Debit Indicator.
fn names_both_directions(title: Text) -> Bool {
  marks = title.split_in(title_separators).map(word => signs.mark_of(word))
  marks.has(:debit) and marks.has(:credit)
}

// A title may be followed by a note, as in "Amount (USD)".
fn Row.titles(self) -> List<Text> { @cells.map(cell => cell.cut('(').0.trim().lower_ascii()) }

fn Row.find_title(self, wanted: [Str]) -> Size? {
  titles = @titles()
  for name in wanted {
    if titles.find_where(title => title == name) is some(column) { return column }
  }

  none
}

fn Row.columns_where(self, is_wanted: fn(Text) -> Bool) -> List<Size> {
  var columns = List<Size>()
  for column, title in @titles() {
    if is_wanted(title) { columns.push(column) }
  }

  columns
}

fn entries_in(rows: [Row], header: Header, hints: Hints) -> List<Entry> {
  if rows.is_empty() { fail Unreadable { reason: "it has no lines" } }
  width = header.row.cells.size
  if rows.first_where(row => row.cells.size != width) is some(odd) {
    fail odd.problem("it has {odd.cells.size} cells, and the titles have {width}")
  }

  match header.amounts {
    :one(column, _) => check_twins(header.row, rows, column)
    :two(debit, credit) => for column in [debit, credit] { check_twins(header.row, rows, column) }
  }

  days = dates_in(rows, header.date, hints.dates)
  written = rows.map(row => row.amount(header.amounts))
  purchases = (hints.purchases else signs.of_purchases(written)) else fail Unreadable {
    reason: "its lines don't show which sign is a purchase: add --purchases positive or negative",
  }

  true_amounts = signs.true_amounts(written, purchases)
  List.filled_by(rows.size, index => Entry {
    date: days[index],
    description: rows[index].cells[header.description],
    amount: true_amounts[index],
  })
}

// Titles such as "Amount (JPY)" and "Amount (USD)" don't say which is the card's own currency.
fn check_twins(heading: Row, rows: [Row], column: Size) {
  titles = heading.titles()
  for twin, title in titles {
    if title != titles[column] { continue }
    odd = rows.first_where(row => row.cells[twin] != "" and row.cells[twin] != row.cells[column])
      else continue
    names = "'{heading.cells[column]}' and '{heading.cells[twin]}'"
    fail odd.problem("{names} differ: rename the title that isn't what you paid")
  }
}

// If the user hasn't given the order, only one order may fit every line.
fn dates_in(rows: [Row], column: Size, given: dates.Order?) -> List<Date> {
  month_first = rows.filter_map(row => dates.parse(row.cells[column], :month_first))
  day_first = rows.filter_map(row => dates.parse(row.cells[column], :day_first))
  if given is none
      and month_first.size == day_first.size == rows.size
      and month_first != day_first {
    fail Unreadable {
      reason: "its dates can be read two ways: add --dates month-first or day-first",
    }
  }

  order = given else if day_first.size > month_first.size { :day_first } else { :month_first }
  rows.map(row => {
    cell = row.cells[column]
    dates.parse(cell, order) else fail row.problem("can't read the date '{cell}'")
  })
}

fn Row.amount(self, columns: AmountColumns) -> Written {
  match columns {
    :one(column, mark_columns) => {
      (number, own_mark) = cut_mark(@cells[column])
      if own_mark is not :unmarked { return @written(number, own_mark) }
      marks = mark_columns.map(other => signs.mark_of(@cells[other].lower_ascii()))
      @written(number, marks.first_where(mark => mark is not :unmarked) else :unmarked)
    }
    :two(debit_column, credit_column) => {
      (debit, credit) = (@cells[debit_column], @cells[credit_column])
      if debit.is_empty() or (money.parse(debit) == 0 and not credit.is_empty()) {
        return @written(credit, :credit)
      }

      if not credit.is_empty() and money.parse(credit) != 0 {
        fail @problem("it has both a debit and a credit")
      }

      @written(debit, :debit)
    }
  }
}

// Separates an amount from any CR or DR that follows it.
fn cut_mark(cell: Str) -> (Str, signs.Mark) {
  if cell.strip_suffix("CR") is some(number) { return (number, :credit) }
  if cell.strip_suffix("DR") is some(number) { return (number, :debit) }
  (cell, :unmarked)
}

fn Row.written(self, cell: Str, mark: signs.Mark) -> Written {
  Written { amount: money.parse(cell) else fail @problem("can't read the amount '{cell}'"), mark }
}

fn Row.problem(self, what: Str) -> Unreadable { Unreadable { reason: "line {@line}: {what}" } }
