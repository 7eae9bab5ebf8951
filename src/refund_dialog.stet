// Offers the purchases that the selected credit may be a refund of.
import extra/term_ui as ui
import ./app { App }
import ./book { Book }
import ./line_table
import ./refunds { Offer }
import ./standing
import ./styles
import ./wording

type OwnColumn = category | likeness

const own_columns = [
  (OwnColumn.category, ui.TableColumn { title: "Category", width: :weighted(2) }),
  (OwnColumn.likeness, ui.TableColumn { title: "Same", width: :fixed(12) }),
]

pub fn show(edit state: App) {
  credit = state.selected_line() else return
  offers = refunds.offers(state.book, credit)
  columns = line_table.columns(:dialog, own_columns, state.book.cards())
  title = "What does {wording.line(state.book, credit)} refund?"
  ui.dialog("refund", title, width: :percent(96), gap: 1, () => {
    height = ui.Length.fixed(min(offers.size, 12) + 1)
    state.dialog_row = ui.table_list(
      "offers",
      columns.map(column => column.heading),
      offers.size,
      state.dialog_row,
      height: height,
      (row, at) => cell(state.book, offers[row], columns[at]),
    )

    if offers.get(state.dialog_row) is some(offer) and ui.is_pressed(:enter, help: "this one") {
      state.link_refund(offer.purchase)
    }

    if ui.is_pressed(:escape, help: "none of these") { state.close_dialog() }
    ui.key_help()
  })
}

fn cell(ledger: Book, offer: Offer, column: line_table.Column<OwnColumn>) {
  column.draw(ledger.lines[offer.purchase], styles.plain, own => match own {
    :category => wording.filing(ledger, standing.in_book(ledger, offer.purchase).parts)
    :likeness => likeness(offer.shared_words > 0, offer.is_same_amount)
  })
}

table likeness(is_same_name: Bool, is_same_amount: Bool) -> Str {
  true  | true  => "name, amount"
  true  | false => "name"
  false | _     => "amount"
}
