// What the screen shows, and what each key does.
import extra/term_ui as ui
import extra/tui { Run }
import ./app { App, Page }
import ./cards { CardName, CardView }
import ./category_dialog
import ./lines_page
import ./money
import ./refund_dialog
import ./rule_dialog
import ./rules_page
import ./split_dialog
import ./styles
import ./table_page
import ./totals
import ./wording

const not_saved = " NOT SAVED"

pub fn show(edit state: App) {
  // A notice stays until the next key, which goes on to do its usual job.
  ui.intercept_keys(_ => {
    state.notice.clear()
    false
  })

  known = state.book.cards()
  heading(state, known)
  ui.separator()

  // In a short window it's the page that's cut, and not a warning below it.
  ui.with_size((_, _) => match state.page {
    :lines => lines_page.show(edit state)
    :spending => table_page.show(edit state)
    :rules => rules_page.show(edit state)
  })

  if ui.is_pressed(:tab, help: "page") { state.turn_page() }
  if ui.is_pressed(:left) { state.show_earlier_month() }
  if ui.is_pressed(:right) { state.show_later_month() }
  if known.size > 1 and ui.is_pressed(:char('v'), help: "show next card") { state.show_next_card() }
  if ui.is_pressed(:char('u'), help: "undo") { state.undo() }
  if ui.is_pressed(:char('q'), help: "quit") { ui.quit() }
  if not state.notice.is_empty() { ui.text(state.notice, style: styles.notice) }
  if state.save_problem is some(problem) { ui.text(problem, style: styles.warning) }
  match state.dialog {
    :closed => ui.key_help()
    :pick_category => category_dialog.show_picker(edit state)
    :correct => ask_for_amount(edit state)
    :rename(category) => {
      name = copy state.book.categories[category]
      ask_to_rename(edit state, name, (edit asked) => asked.rename_category(category))
    }
    :rename_card(shown) => {
      card = copy shown
      ask_to_rename(edit state, "the card {card}", (edit asked) => asked.rename_card(card))
    }
    :remove_line => ask_to_remove_line(edit state)
    :remove_month => ask_to_remove_month(edit state)
    :refund => refund_dialog.show(edit state)
    :split(_) => split_dialog.show(edit state)
    :rule(_) => rule_dialog.show(edit state)
  }

  // This is drawn last, so that no dialog can cover it.
  if state.save_problem is not none {
    ui.overlay(:top_right, () => ui.label(not_saved, style: styles.warning))
  }
}

fn heading(state: App, known: [CardName]) {
  months = state.book.months()
  earlier = if months.any(month => month < state.month) { "← " } else { "" }
  later = if months.any(month => month > state.month) { " →" } else { "" }
  title = if months.is_empty() { "The book is empty" } else { wording.month(state.month) }
  ui.row(() => {
    ui.label(
      "{earlier}{title}{later}{whose(state.view, known)}",
      style: styles.strong,
      width: :fill,
    )
    for page in Page.all {
      ui.label(
        " {page.title} ",
        style: if page == state.page { styles.current } else { styles.quiet },
      )
    }

    // This keeps the corner clear for the overlay.
    if state.save_problem is not none { ui.label(" ".repeat(not_saved.size)) }
  })

  sums = totals.of(state.book, state.month, state.view)
  undecided = "undecided {money.show(sums.undecided)} ({wording.lines(sums.undecided_lines)})"
  ui.styled_text([
    Run { text: "Filed {money.show(sums.by_category.sum())} + " },
    Run {
      text: undecided,
      style: if sums.undecided_lines > 0 { styles.undecided } else { styles.good },
    },
    Run { text: " = statement {money.show(sums.statement)}" },
  ])
}

// Says which cards are shown, unless the user has never named one.
fn whose(shown: CardView, known: [CardName]) -> Text {
  if known.all(card => card == cards.main) { return "" }
  if shown is :only(card) { return " · {card}" }
  if known is [only] { " · {only}" } else { " · All cards" }
}

fn ask_to_rename(edit state: App, what: Str, rename: fn(edit App)) {
  ui.dialog("rename", "Rename {what}", () => {
    if ui.text_input("name", edit state.typed, placeholder: "Its new name") { rename(edit state) }
    if ui.is_pressed(:escape, help: "cancel") { state.close_dialog() }
    ui.key_help()
  })
}

fn ask_for_amount(edit state: App) {
  id = state.selected_line() else panic("the question is about the selected line")
  ui.dialog("correct", "Correct the amount", () => {
    ui.text(wording.line(state.book, id))
    if ui.text_input("amount", edit state.typed, placeholder: "Its new amount, with no sign") {
      state.correct_amount()
    }

    if ui.is_pressed(:escape, help: "cancel") { state.close_dialog() }
    ui.key_help()
  })
}

fn ask_to_remove_line(edit state: App) {
  id = state.selected_line() else panic("the question is about the selected line")
  ask_to_remove(
    edit state,
    "this line",
    wording.line(state.book, id),
    (edit asked) => asked.remove_line(),
  )
}

fn ask_to_remove_month(edit state: App) {
  lines = "{wording.lines(state.rows().size)} on {wording.card_list(state.shown_cards())}"
  detail = "That's {lines}, and your choices for them. The rules stay."
  ask_to_remove(
    edit state,
    wording.month(state.month),
    detail,
    (edit asked) => asked.remove_month(),
  )
}

fn ask_to_remove(edit state: App, what: Str, detail: Str, remove: fn(edit App)) {
  ui.dialog("remove", "Remove {what}?", gap: 1, () => {
    ui.text(detail)
    if ui.is_pressed(:char('y'), help: "remove") { remove(edit state) }
    if ui.is_pressed(:escape, help: "keep") { state.close_dialog() }
    ui.key_help()
  })
}
