// The page that shows the monthly spending table.
import extra/term_ui as ui
import extra/tui { Style }
import ./app { App }
import ./book
import ./money { Money }
import ./spending { Row }
import ./styles

const title_width = 18
const month_width = 13
const bar_width = 14

// Shows the current month, and as many earlier ones as fit.
pub fn show(edit state: App) {
  if state.book.lines.is_empty() { return }
  ui.with_size((width, _) => {
    room = max((width - title_width - bar_width - 2) / (month_width + 1), 1)
    so_far = state.book.months().filter(month => month < state.month) + [state.month]
    months = so_far.last_items(room)
    titles = months.map(month => "{month}")
    rows = spending.rows(state.book, months, state.view)
    largest = rows.map(row => charted(row)).max() else panic("the table has its totals")

    columns = [ui.TableColumn { title: "Category", width: :fixed(title_width) }]
      + titles.map(title => ui.TableColumn { title, width: :fixed(month_width), align: :right })
      + [ui.TableColumn { title: "" }]
    state.page_row = ui.table_list(
      "table",
      columns,
      rows.size,
      state.page_row,
      takes_focus: false,
      (at, column) => {
        row = rows[at]
        if column == 0 { return ui.label(row.title, style: style_of(row)) }
        amount = row.amounts.get(column - 1) else return bar(charted(row), largest)
        ui.label(
          if amount == 0 { "–" } else { money.show(amount) },
          style: style_of(row),
          align: :right,
        )
      },
    )

    if rows[state.page_row].heading is :category(category)
        and ui.is_pressed(:char('r'), help: "rename") {
      state.open(:rename(category))
    }

    if state.shown_cards() is [only] and ui.is_pressed(:char('R'), help: "rename card") {
      state.open(:rename_card(only))
    }

    has_lines = not state.rows().is_empty()
    if has_lines and ui.is_pressed(:char('X'), help: "remove month") { state.open(:remove_month) }
  })
}

fn style_of(row: Row) -> Style {
  match row.heading {
    :category(_) | :card(_) => styles.plain
    :undecided => styles.undecided
    :spending | :statement => styles.strong
  }
}

// Only what the current month spent in a category gets a bar.
fn charted(row: Row) -> Money {
  is_spending = row.heading is :category(category) and category != book.card_payment
  if is_spending { row.amounts[row.amounts.size - 1] } else { 0 }
}

fn bar(amount: Money, largest: Money) {
  length = if amount > 0 { (amount.units * bar_width).ceil_div(largest.units) } else { 0 }
  ui.label("▇".repeat(length), style: styles.key)
}
