// Reads text that may be UTF-8 or Windows-1252, so that a name is the same in either.

// Windows-1252 is Latin-1 with these in place of the control characters from U+0080 on. Its five
// unused bytes stay as they are.
const windows_chars: List<Char> =
  "€\u{81}‚ƒ„…†‡ˆ‰Š‹Œ\u{8d}Ž\u{8f}\u{90}‘’“”•–—˜™š›œ\u{9d}žŸ".char_list()

// Text with no trace of Windows-1252 having been read as Latin-1, such as U+0092 for an apostrophe.
pub type Mended = Text where it.chars.all(char => mend_char(char) == char)

fn mend_char(char: Char) -> Char { windows_chars.get(Int(char) - 0x80) else char }

pub fn mend(text: Str) -> Mended {
  if text.bytes.is_ascii() { return text }
  Text.from_chars(text.char_list().map(mend_char))
}

// Takes a row's cells as Latin-1, which has a character for each byte. Reads them as UTF-8 if they
// all are, and otherwise as Windows-1252.
pub fn decode_row(latin1: [Text]) -> List<Text> {
  if latin1.all(cell => cell.bytes.is_ascii()) { return latin1 }
  utf8 = latin1.filter_map(cell => cell.char_list().map(char => u8(Int(char))).into_text())
  (if utf8.size == latin1.size { utf8 } else { latin1 }).map(cell => mend(cell))
}
