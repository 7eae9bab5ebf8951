// These tests read names in either encoding, from statements and from saved books.
import ./book_file
import ./samples { book_of }
import ./statement

// The characters of Windows-1252, from 0x80 on. Its five unused bytes stand for themselves.
const upper_half: List<Char> =
  "€\u{81}‚ƒ„…†‡ˆ‰Š‹Œ\u{8d}Ž\u{8f}\u{90}‘’“”•–—˜™š›œ\u{9d}žŸ".char_list()
    + List.filled_by(96, at => Char(u8(0xa0 + at)))

fn as_windows_1252(bytes: [u8]) -> Text {
  Text.from_chars(bytes.map(byte => if byte < 0x80 { Char(byte) } else { upper_half[byte - 0x80] }))
}

fn descriptions(rows: [u8], start: Str = "") -> List<Text> {
  file = concat([start, "Date,Description,Amount,Memo\n", rows])
  statement.read(file, statement.Hints { purchases: :positive })
    .map(entry => copy entry.description)
}

fn row(name: [u8], memo: [u8] = []) -> List<u8> {
  concat(["2026-11-03,\"", name, "\",10,\"", memo, "\"\n"])
}

table Piece   | bytes: [u8] {
  plain       | "A".bytes
  comma       | ",".bytes
  line_break  | "A\nA".bytes
  accent      | "É".bytes
  apostrophe  | "’".bytes
  cut_letter  | [0xc3]
  old_accent  | [0xc9]
  old_quote   | [0x92]
  unused_byte | [0x81]
}

data Cells { name: [Piece; 2], memo: Piece }

test "each row is UTF-8 if it's valid and Windows-1252 if not, whatever the others hold" (
  first: Cells,
  rest: List<Cells>,
  has_byte_order_mark: Bool,
) {
  var rows = List<u8>(), expected = List<Text>()
  for cells in [first] + rest {
    name = concat([cells.name[0].bytes, cells.name[1].bytes])
    bytes = row(name, cells.memo.bytes)
    rows.extend(bytes)
    expected.push(if bytes.utf8() is none { as_windows_1252(name) } else { name.utf8_lossy() })
  }

  expect descriptions(rows, if has_byte_order_mark { "\u{feff}" } else { "" }) == expected
}

test "every letter is the same in either encoding, and in a book that read it as Latin-1" {
  name = concat(["A", [u8(each(0x80..=0xff))], "Z"])
  (right, as_latin1) = (as_windows_1252(name), Text.from_latin1(name))
  expect descriptions(concat([row(name), row(right), row(as_latin1)])) == [right, right, right]

  old_book = book_file.encode(book_of([("NAME", 10)])).replace("NAME", as_latin1)
  expect book_file.decode(old_book) == book_of([(right, 10)])
}
