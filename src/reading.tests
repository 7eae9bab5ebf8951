// Writes and reads small statements, for the tests of each stage of reading one.
import ./dates
import ./money { Amount }
import ./statement { Hints, read }

pub const positive = Hints { purchases: :positive }
pub const date_styles = ["2026-11-24", "11/24/26", "24.11.2026", " 24 Nov 2026", "2026-11-24T10:30"]

pub type Cents = Int where 1 <= it <= 99_999

pub type Layout = signed | negated | marked | two_columns

pub fn amount_cells(amount: Amount, layout: Layout) -> Text {
  size = money.show(amount.abs())
  match layout {
    :signed => "{amount}"
    :negated => "{-amount}"
    :marked => "\"{size} {if amount < 0 { "CR" } else { "DR" }}\""
    :two_columns => if amount < 0 { ",\"{size}\"" } else { "\"{size}\"," }
  }
}

pub fn summary(file: [u8], order: dates.Order? = none) -> List<Text> {
  read(file, Hints { dates: order, purchases: :positive })
    .map(entry => "{entry.date} {entry.description} {entry.amount}")
}

pub fn refusal(file: Str, hints: Hints = Hints {}) -> Text {
  _ = read(file, hints) catch e { return e.reason }
  "it was read"
}

pub fn amounts(titles: Str, cells: [Str], hints: Hints = Hints {}) -> List<Amount> {
  lines = cells.map(cell => "2026-12-03,SHOP,{cell}\n").join("")
  read("Date,Description,{titles}\n{lines}", hints).map(entry => entry.amount)
}
