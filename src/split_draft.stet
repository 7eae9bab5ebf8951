// A split while it's being typed.
import ./book { Book, Line }
import ./money { Amount, Money }
import ./parts { Category, Part }

// `typed` has a text for each category. It has no sign, even if the line is a credit.
pub type SplitDraft { amount: Amount, pub readonly typed: List<Text> }

// Starts from the line's own split, if it has one.
pub fn SplitDraft.new(ledger: Book, line: Line) -> SplitDraft {
  var typed = List.filled(ledger.categories.size, Text())
  if line.choice is :filed(split) and split.size > 1 {
    for part in split { typed[part.category] = part.amount.abs().text() }
  }

  SplitDraft { amount: line.entry.amount, typed }
}

// Ignores a key that wouldn't leave an amount, such as a third digit of cents.
pub fn SplitDraft.type_char(edit self, category: Category, char: Char) {
  // No key is dropped.
  claim @typed[category] == "{(old @typed)[category]}{char}"

  longer = "{@typed[category]}{char}"
  if size_of(longer) is not none { @typed[category] = longer }
}

pub fn SplitDraft.erase_char(edit self, category: Category) { _ = @typed[category].pop() }

fn size_of(typed: Str) -> Amount? { money.parse("0{typed}") }

fn SplitDraft.size_in(self, category: Category) -> Amount {
  size_of(@typed[category]) else panic("type_char only keeps amounts")
}

// Returns what hasn't been given to a category. It's negative if too much has.
pub fn SplitDraft.rest(self) -> Money {
  var rest: Money = @amount.abs()
  for category in 0..@typed.size { rest -= @size_in(category) }
  rest
}

// Gives the rest to the category, if nothing has been typed there.
pub fn SplitDraft.fill(edit self, category: Category) {
  if @typed[category].is_empty() and @rest() > 0 { @typed[category] = @rest().text() }
}

pub fn SplitDraft.parts(self) -> List<Part> {
  var split = List<Part>()
  for category in 0..@typed.size {
    size = @size_in(category)
    if size > 0 {
      split.push(Part { category, amount: if @amount < 0 { -size } else { size } })
    }
  }

  split
}
