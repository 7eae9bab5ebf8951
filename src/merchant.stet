// Finds the merchant in a cryptic description, by stripping its dates and reference numbers.
import unicode
import ./dates

// The words are in capitals, and none is repeated. The first `name_size` of them are probably the
// name, and the rest a branch or a town.
pub data Merchant { words: List<Text>, name_size: Size } where name_size <= words.size

// What banks and payment processors put in front of the name.
const preambles = [
  "PURCHASE AUTHORIZED ON",
  "DEBIT CARD PURCHASE",
  "CARD PAYMENT TO",
  "POS PURCHASE",
  "POS DEBIT",
  "POS",
  "CHECKCARD",
  "PAYPAL",
  "SQ",
  "TST",
  "WWW",
]

// Words that introduce a number, and go when it does.
const labels = ["REF", "AUTH", "ID", "NO", "ORDER", "INV", "TXN", "CARD", "STORE", "ON"]

const digits = ascii_set("0123456789")

pub fn Merchant.of(description: Str) -> Merchant {
  text = unicode.upper(unicode.nfkc(description)).replace("'", "").replace("’", "")
  rest = without_preamble(text)
  tokens = tokens_of(rest)
  var words = List<Text>(), first_gap: Size? = none
  for index, token in tokens {
    word = if index == 0 and starts_with_numbered_name(rest) {
      some(copy token)
    } else {
      word_at(tokens, index)
    }

    if word is some(kept) { words.push_unique(kept) }
    if word != token and first_gap is none and not words.is_empty() { first_gap = words.size }
  }

  // A line needs something to be known by, even if it's only a number.
  if words.is_empty() { words = Set.of(tokens_of(text)).keys() }
  usual_size = if words.first() == "THE" { 3 } else { 2 }
  Merchant { name_size: min(min(first_gap else usual_size, usual_size), words.size), words }
}

pub fn Merchant.text(self) -> Text { @words.join(" ") }

// Returns the words of the name that set it apart, which THE doesn't.
pub fn Merchant.key_words(self) -> List<Text> { @words[..@name_size].filter(word => word != "THE") }

fn without_preamble(text: Str) -> Str {
  for preamble in preambles {
    if text.strip_prefix(preamble) is some(rest) and rest.get(0) is some(' ' | '*' | '.') {
      return rest[1..].trim()
    }
  }

  text
}

fn tokens_of(text: Str) -> List<Text> {
  pieces = unicode.split_where(text, char => {
    is_mark = unicode.is_punctuation_or_symbol(char) and char != '&'
    is_mark or char.is_space() or not unicode.is_printable(char)
  })

  pieces.filter(piece => not piece.is_empty()).map(piece => copy piece)
}

// Says whether the text starts with a name such as O2, 76 or 7-ELEVEN, and not with a date.
fn starts_with_numbered_name(text: Str) -> Bool {
  start = text.cut(' ').0.cut('*').0
  tokens = tokens_of(text).first_items(2).map(token => copy token.trim_chars(digits))
  numbers = tokens_of(start).count(token => digit_count(token) > 0)
  numbers == 1
    and digit_count(start) <= 2
    and not tokens.any(letters => dates.month_named(letters) is not none)
}

// Returns what's left of a token once any date or reference number is gone.
fn word_at(tokens: [Text], index: Size) -> Text? {
  require index < tokens.size

  token = tokens[index]
  if digit_count(token) > 0 {
    // A branch's number may be joined to the name, as in SAFEWAY1234.
    name = token.first_bytes(token.find_in(digits) else panic("it has a digit"))
    is_joined = name.size >= 4 and digit_count(token) == token.size - name.size
    is_noise = is_filler(name) or labels.has(name) or dates.month_named(name) is not none
    return if is_joined and not is_noise { name } else { none }
  }

  follows_number = tokens.get(index - 1) is some(before) and digit_count(before) > 0
  leads_number = tokens.get(index + 1) is some(after) and digit_count(after) > 0
  is_date = dates.month_named(token) is not none and (follows_number or leads_number)
  if is_date or is_filler(token) or (leads_number and labels.has(token)) { return none }
  token
}

// Part of a web address, or the hidden digits of a card.
fn is_filler(token: Str) -> Bool {
  token is "COM" | "WWW" or (token.size >= 3 and token.bytes.all(byte => byte == 'X'))
}

fn digit_count(token: Str) -> Size { token.bytes.count(byte => byte.is_digit()) }
