// What every table of lines has: a date, a merchant and an amount, then columns of its own, and
// then the card if there are several.
import unicode
import extra/term_ui as ui
import extra/tui { Style }
import ./book { Line }
import ./cards { CardName }
import ./money
import ./wording

// The page has just one month, so its dates leave out the year.
pub table Place | has_year: Bool | date_width: Size | merchant_width: ui.Length
    | amount_width: Size {
  page   | false | 6  | :fill        | 13
  dialog | true  | 10 | :weighted(3) | 10
}

// `Own` has a case for each column that's the table's own.
pub type Content<Own> = date(has_year: Bool) | merchant | amount | own(Own) | card

pub data Column<Own> { content: Content<Own>, heading: ui.TableColumn }

const card_title = "Card"

pub fn columns<Own: Copy>(
  place: Place,
  own: [(Own, ui.TableColumn)],
  names: [CardName],
) -> List<Column<Own>> {
  var all: List<Column<Own>> = [
    Column {
      content: :date(place.has_year),
      heading: ui.TableColumn { title: "Date", width: :fixed(place.date_width) },
    },
    Column {
      content: :merchant,
      heading: ui.TableColumn { title: "Merchant", width: place.merchant_width },
    },
    Column {
      content: :amount,
      heading: ui.TableColumn { title: "Amount", width: :fixed(place.amount_width), align: :right },
    },
  ]
  for (content, heading) in own { all.push(Column { content: :own(content), heading }) }
  if names.size > 1 {
    all.push(Column { content: :card, heading: card_heading(names) })
  }

  all
}

fn card_heading(names: [CardName]) -> ui.TableColumn {
  var width = card_title.size
  for name in names { width = max(width, unicode.display_width(name)) }
  ui.TableColumn { title: card_title, width: :fixed(width) }
}

// Draws the line's cell in this column. `own_text` is only called for one of the table's own.
pub fn Column.draw(self, line: Line, style: Style, own_text: fn(Own) -> Text) {
  text = match @content {
    :date(has_year) => if has_year { "{line.entry.date}" } else { wording.day(line.entry.date) }
    :merchant => line.merchant.text()
    :amount => money.show(line.entry.amount)
    :own(own) => own_text(own)
    :card => line.card
  }

  ui.label(text, style: style, align: @heading.align)
}
