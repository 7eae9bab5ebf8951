// What the screen shows, and what each key does.
import extra/term_ui as ui
import ./app { App }
import ./merchant { Merchant }
import ./money

pub fn show(edit state: App) {
  state.selected = ui.list("lines", state.entries.size, state.selected, row => {
    entry = state.entries[row]
    ui.label("{entry.date}  {Merchant.of(entry.description).text()}  {money.show(entry.amount)}")
  })

  if ui.is_pressed(:char('q'), help: "quit") { ui.quit() }
  ui.key_help()
}
