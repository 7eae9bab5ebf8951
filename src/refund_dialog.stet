// Offers the purchases that the selected credit may be a refund of.
import extra/term_ui as ui
import ./app { App }
import ./card_column
import ./money
import ./refunds { Offer }
import ./standing
import ./wording

const usual_columns = [
  ui.TableColumn { title: "Date", width: :fixed(10) },
  ui.TableColumn { title: "Merchant", width: :weighted(3) },
  ui.TableColumn { title: "Amount", width: :fixed(10), align: :right },
  ui.TableColumn { title: "Category", width: :weighted(2) },
  ui.TableColumn { title: "Same", width: :fixed(12) },
]

pub fn show(edit state: App) {
  credit = state.selected_line() else return
  offers = refunds.offers(state.book, credit)
  columns = usual_columns + card_column.of(state.book.cards())
  title = "What does {wording.line(state.book, credit)} refund?"
  ui.dialog("refund", title, width: :percent(96), gap: 1, () => {
    height = ui.Length.fixed(min(offers.size, 12) + 1)
    state.dialog_row = ui.table_list(
      "offers",
      columns,
      offers.size,
      state.dialog_row,
      height: height,
      (row, column) => {
        ui.label(cell(state, offers[row], column), align: columns[column].align)
      },
    )

    if offers.get(state.dialog_row) is some(offer) and ui.is_pressed(:enter, help: "this one") {
      state.link_refund(offer.purchase)
    }

    if ui.is_pressed(:escape, help: "none of these") { state.close_dialog() }
    ui.key_help()
  })
}

fn cell(state: App, offer: Offer, column: Size) -> Text {
  line = state.book.lines[offer.purchase]
  match column {
    0 => "{line.entry.date}"
    1 => line.merchant.text()
    2 => money.show(line.entry.amount)
    3 => wording.filing(state.book, standing.in_book(state.book, offer.purchase).parts)
    4 => likeness(offer.shared_words > 0, offer.is_same_amount)
    else => line.card
  }
}

table likeness(is_same_name: Bool, is_same_amount: Bool) -> Str {
  true  | true  => "name, amount"
  true  | false => "name"
  false | _     => "amount"
}
