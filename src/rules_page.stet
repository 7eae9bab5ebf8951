// The page that lists the rules, and the lines that the selected one matches.
import extra/term_ui as ui
import ./app { App }
import ./book { Book }
import ./preview
import ./rules { Rule }
import ./standing
import ./styles
import ./wording

const examples_shown = 5

pub fn show(edit state: App) {
  adopted = state.book.rules
  if adopted.is_empty() {
    ui.text("There are no rules yet. One is proposed each time that you file a line.")
    return ui.spacer()
  }

  state.page_row = ui.list("rules", adopted.size, state.page_row, takes_focus: false, row => {
    ui.label(wording.rule(state.book, adopted[row]))
  })

  ui.separator()
  matches(state.book, adopted[state.page_row])
  if ui.is_pressed(:char('x'), help: "remove") { state.remove_rule(state.page_row) }
}

fn matches(ledger: Book, rule: Rule) {
  var ids = List<book.LineId>()
  for id, line in reverse ledger.lines {
    if preview.applies(rule, line) { ids.push(id) }
  }

  ui.column(height: :fixed(examples_shown + 1), () => {
    ui.label("It matches {wording.lines(ids.size)}.", style: styles.strong)
    for id in ids.first_items(examples_shown) {
      filed = wording.filing(ledger, standing.in_book(ledger, id).parts)
      ui.label("{wording.line(ledger, id)} → {filed}")
    }
  })
}
