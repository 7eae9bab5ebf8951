// Cuts a file into rows and cells, and knows nothing of what they mean.
import csv
import ./encoding

const cell_separators: List<csv.Separator> = [',', ';', '\t', '|']
const byte_order_mark = "\u{feff}"

pub data Unreadable { reason: Text }

// A row of the file, and the line that it starts on. `untrimmed` has the cells with any spaces and
// line breaks at their ends.
pub data Row { line: Size, cells: List<Text>, untrimmed: List<Text> }

pub fn Row.new(line: Size, take untrimmed: List<Text>) -> Row {
  Row { line, cells: untrimmed.map(cell => copy cell.trim()), untrimmed }
}

pub fn Row.problem(self, what: Str) -> Unreadable { Unreadable { reason: "line {@line}: {what}" } }

// Latin-1 keeps every byte, so that each row can be decoded by itself once it's been found.
pub fn text_of(file: [u8]) -> Text {
  Text.from_latin1(file.strip_prefix(byte_order_mark) else file)
}

// Returns every separator, starting with the one that the text seems to have.
pub fn separators_for(text: Str) -> List<csv.Separator> {
  guess = csv.guess_separator(text)
  [guess] + cell_separators.filter(other => other != guess)
}

// Leaves out the rows that are blank.
pub fn split(text: Str, separator: csv.Separator) -> List<Row> {
  leniency = csv.Leniency { quotes: :allow_bare, trim_around_quotes: true, allow_lone_cr: true }
  repaired = csv.repair(text, separator, leniency)
  var reader = csv.reader(repaired, separator), rows = List<Row>()
  while (reader.next() catch e { fail Unreadable { reason: "{e}" } }) {
    row = Row.new(reader.line, encoding.decode_row(reader.row))
    if row.cells.any(cell => not cell.is_empty()) { rows.push(row) }
  }

  rows
}
