// Asks how much of the selected line goes to each category.
import extra/term_ui as ui
import ./app { App }
import ./book { Book }
import ./money
import ./parts { Category }
import ./split_draft { SplitDraft }
import ./styles
import ./wording

pub fn show(edit state: App) {
  id = state.selected_line() else return
  order = state.book.category_order()
  ui.dialog("split", "Split {wording.line(state.book, id)}", width: :fixed(64), () => {
    :split(draft) = state.dialog else return
    height = ui.Length.fixed(min(order.size, 12))
    state.dialog_row = ui.list("parts", order.size, state.dialog_row, height: height, row => {
      ui.row(() => {
        ui.label(state.book.categories[order[row]], width: :fill)
        ui.label("{draft.typed[order[row]]}{if row == state.dialog_row { "_" } else { " " }}")
      })
    })

    ui.separator()
    rest_of(draft, state.book)
    category = order[state.dialog_row]
    state.edit_split((edit edited) => type_amount(edit edited, category))
    if ui.is_pressed(:enter, help: "rest here, and finish") { state.finish_split(category) }
    if ui.is_pressed(:escape, help: "cancel") { state.close_dialog() }
    ui.key_help()
  })
}

fn rest_of(draft: SplitDraft, ledger: Book) {
  rest = draft.rest() catch field {
    name = ledger.categories[field.category]
    return ui.label("That isn't an amount, under {name}.", style: styles.warning)
  }

  if rest < 0 {
    return ui.label("That's {money.show(-rest)} too much.", style: styles.warning)
  }

  if rest == 0 { return ui.label("It adds up.", style: styles.good) }
  ui.label(
    "{money.show(rest)} is left. Pick a category, and type an amount.",
    style: styles.undecided,
  )
}

fn type_amount(edit draft: SplitDraft, category: Category) {
  for char in "0123456789.,".chars {
    if ui.is_pressed(:char(char)) { draft.type_char(category, char) }
  }

  if ui.is_pressed(:backspace) { draft.erase_char(category) }
}
