// Small books for the tests.
import time { Date, YearMonth }
import ./book { Book, LineId }
import ./cards { CardName }
import ./money { Amount }
import ./parts { Category, Part }
import ./rules { Amounts, Rule }
import ./statement { Entry }

pub const november = YearMonth { year: 2026, month: 11 }
pub const december = YearMonth { year: 2026, month: 12 }

pub const amex: CardName = "Amex"
pub const visa: CardName = "Visa"

pub const groceries: Category = 1
pub const eating_out: Category = 2
pub const transport: Category = 3
pub const home: Category = 4
pub const clothing: Category = 7

pub const november_file: Str = embed "../samples/november.csv"
pub const december_file: Str = embed "../samples/december.csv"

// December's titles and first six lines, as the bank would give them in mid-cycle.
pub const early_december_file: Text = december_file.lines()[..7].join("\n")

pub fn entry(date: Str, description: Str, amount: Amount) -> Entry {
  Entry { date: Date.parse(date) else panic("a test's dates are valid"), description, amount }
}

// Returns a book with these lines on December's statement, a day apart.
pub fn book_of(lines: [(Str, Amount)]) -> Book {
  var ledger = Book.new()
  for index, (description, amount) in lines {
    ledger.add_line(
      december,
      entry("2026-12-{(index + 1).zero_pad(2)}", description, amount),
      cards.main,
    )
  }

  ledger
}

// Returns a book with these lines on November's statement, each on the day that's given.
pub fn november_book(lines: [(Str, Str, Amount)]) -> Book {
  var ledger = Book.new()
  for (day, description, amount) in lines {
    ledger.add_line(november, entry("2026-11-{day}", description, amount), cards.main)
  }

  ledger
}

// Returns a book with November's statement for each of two cards. Visa's lines are 0 to 3.
pub fn two_cards() -> Book {
  lines: List<(CardName, Str, Str, Amount)> = [
    (visa, "03", "SHOP", 60),
    (visa, "05", "BUS", 2.50),
    (visa, "09", "BUS", 2.50),
    (visa, "20", "CAFE", 10),
    (amex, "05", "BUS", 2.50),
    (amex, "09", "BUS", 2.50),
    (amex, "12", "SHOP", 40),
    (amex, "20", "CAFE", 12),
  ]
  var ledger = Book.new()
  for (card, day, description, amount) in lines {
    ledger.add_line(november, entry("2026-11-{day}", description, amount), card)
  }

  ledger
}

pub fn part(category: Category, amount: Amount) -> Part { Part { category, amount } }

pub fn file_under(edit ledger: Book, id: LineId, category: Category) {
  ledger.file(id, [part(category, ledger.lines[id].entry.amount)])
}

pub fn rule(words: Str, category: Category, amounts: Amounts = :any_purchase) -> Rule {
  Rule { words: words.words().map(word => copy word), amounts, like: [part(category, 1)] }
}
