// Finds a category by typing, or makes a new one.
import unicode
import extra/term_ui as ui
import ./app { App }
import ./book { Book }
import ./parts { Category }
import ./styles

// Asks which category the selected line goes under. The last row offers to make a new one.
pub fn show_picker(edit state: App) {
  ui.dialog("category", "Category", () => {
    is_entered =
      ui.text_input("name", edit state.typed, placeholder: "Type to find one, or to name a new one")
    if ui.has_changed("name", state.typed) { state.dialog_row = 0 }
    name = copy unicode.trim(state.typed)
    found = matching(state.book, name)
    is_new = not name.is_empty() and state.book.category_named(name) is none

    ui.separator()
    count = if is_new { found.size + 1 } else { found.size }
    state.dialog_row = ui.list(
      "found",
      count,
      state.dialog_row,
      takes_focus: false,
      height: :fixed(10),
      row => {
        category = found.get(row) else return ui.label("New category: {name}", style: styles.good)
        ui.label(state.book.categories[category])
      },
    )

    if is_entered {
      match found.get(state.dialog_row) {
        some(category) => state.file_under(category)
        none => state.file_under_new(name)
      }
    }

    if ui.is_pressed(:escape, help: "cancel") { state.close_dialog() }
    ui.key_help()
  })
}

// Returns the categories whose names contain the text, with an exact match first.
fn matching(ledger: Book, text: Str) -> List<Category> {
  key = unicode.name_key(text)
  exact = ledger.category_named(text)
  ledger.category_order()
    .filter(category => unicode.name_key(ledger.categories[category]).contains(key))
    .sorted_by(category => exact != category)
}
