// A split while it's being typed.
import ./book { Book, Line }
import ./money { Amount, Money }
import ./parts { Category, Part }

// `typed` has a text for each category. It has no sign, even if the line is a credit.
pub type SplitDraft { amount: Amount, pub readonly typed: List<Text> }

// What's typed for the category isn't an amount.
pub data BadField { category: Category, reason: money.Mistyped }

// Starts from the line's own split, if it has one.
pub fn SplitDraft.new(ledger: Book, line: Line) -> SplitDraft {
  var typed = List.filled(ledger.categories.size, Text())
  if line.choice is :filed(split) and split.size > 1 {
    for part in split { typed[part.category] = part.amount.abs().text() }
  }

  SplitDraft { amount: line.entry.amount, typed }
}

pub fn SplitDraft.type_char(edit self, category: Category, char: Char) {
  // No key is dropped, even if it leaves no amount. A later key may make it one.
  claim @typed[category] == "{(old @typed)[category]}{char}"

  @typed[category].push_char(char)
}

pub fn SplitDraft.erase_char(edit self, category: Category) { _ = @typed[category].pop() }

// A field is read as a correction is, except that it may be blank or zero.
fn SplitDraft.size_in(self, category: Category) -> Amount {
  typed = @typed[category]
  if typed.is_empty() or money.parse(typed) == 0 { return 0 }
  money.parse_magnitude(typed) catch reason { fail BadField { category, reason } }
}

// Returns what hasn't been given to a category. It's negative if too much has.
pub fn SplitDraft.rest(self) -> Money {
  var rest: Money = @amount.abs()
  for category in 0..@typed.size { rest -= @size_in(category) }
  rest
}

// Gives the rest to the category, if nothing has been typed there.
pub fn SplitDraft.fill(edit self, category: Category) {
  if @typed[category].is_empty() and @rest() > 0 { @typed[category] = @rest().text() }
}

pub fn SplitDraft.parts(self) -> List<Part> {
  var split = List<Part>()
  for category in 0..@typed.size {
    size = @size_in(category)
    if size > 0 {
      split.push(Part { category, amount: if @amount < 0 { -size } else { size } })
    }
  }

  split
}
