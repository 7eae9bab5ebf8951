// The book as JSON. Someone may have edited the file, so it's entered again through the book's own
// methods, which refuse whatever they'd refuse from the keyboard.
import json { Json }
import time { Date, YearMonth }
import ./book { Book, Categories, Line, LineId }
import ./cards { CardName }
import ./encoding
import ./money { Amount }
import ./old_names
import ./parts { Part }
import ./rules { Rule }
import ./statement { Entry }

data SavedBook { categories: Categories, rules: List<Rule>, lines: List<SavedLine> }
SavedBook is Json { is_saved = true }

// A line has `parts` only if it was filed by hand, and `old_amounts` only if it was corrected.
// `refund_of` is a position in `lines`.
data SavedLine {
  card: CardName = cards.main,
  month: YearMonth,
  date: Date,
  description: Text,
  amount: Amount,
  parts: List<Part>?,
  refund_of: LineId?,
  old_amounts: List<Amount>?,
}

pub data Damaged { reason: Text }

pub fn encode(ledger: Book) -> Text {
  saved = SavedBook {
    categories: ledger.categories,
    rules: ledger.rules,
    lines: ledger.lines.map(line => saved_line(line)),
  }

  json.pretty(json.encode(saved)) + "\n"
}

fn saved_line(line: Line) -> SavedLine {
  Entry { date, description, amount } = line.entry
  SavedLine {
    card: line.card,
    month: line.month,
    date,
    description,
    amount,
    parts: if line.choice is :filed(split) { split } else { none },
    refund_of: if line.choice is :refund_of(purchase) { purchase } else { none },
    old_amounts: if line.old_amounts.is_empty() { none } else { line.old_amounts },
  }
}

pub fn decode(bytes: [u8]) -> Book {
  saved = json.decode_saved<SavedBook>(bytes) catch e { fail Damaged { reason: "{e}" } }
  var ledger = Book.new(saved.categories)
  for id, rule in saved.rules {
    ledger.adopt(rule) catch refusal { fail Damaged { reason: "rules[{id}]: {refusal.message}" } }
  }

  var known = List<CardName>()
  for line in saved.lines {
    card = cards.named(known, line.card) else line.card
    known.push_unique(card)
    description = encoding.mend(line.description)
    entry = Entry { date: line.date, description, amount: line.amount }
    ledger.add_line(line.month, entry, card, line.old_amounts else [])
  }

  for id, line in saved.lines {
    restore_choice(edit ledger, id, line) catch refusal {
      fail Damaged { reason: "lines[{id}]: {refusal.message}" }
    }
  }

  old_names.keep_filing(edit ledger, saved.lines.map(line => line.description[..])) catch refusal {
    panic("the book had already taken those rules: {refusal.message}")
  }

  ledger
}

fn restore_choice(edit ledger: Book, id: LineId, line: SavedLine) {
  match (line.parts, line.refund_of) {
    (none, none) => {}
    (some(split), none) => ledger.file(id, split)
    (none, some(purchase)) => ledger.link_refund(id, purchase)
    (some(_), some(_)) => fail book.Refusal.not_a_refund
  }
}
