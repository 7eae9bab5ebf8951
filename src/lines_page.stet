// The page that lists a month's lines, and files them.
import extra/term_ui as ui
import extra/tui { Run }
import ./app { App }
import ./book { Book, LineId }
import ./line_table
import ./money
import ./refunds
import ./rules
import ./standing { Reason }
import ./styles
import ./wording

type OwnColumn = category | decided_by

const own_columns = [
  (OwnColumn.category, ui.TableColumn { title: "Category" }),
  (OwnColumn.decided_by, ui.TableColumn { title: "By", width: :fixed(6) }),
]

// The keys in the order of a keyboard. Each files a line under the category of that number.
const category_keys = "1234567890"

pub fn show(edit state: App) {
  rows = state.rows()
  columns = line_table.columns(:page, own_columns, state.shown_cards())
  state.selected = ui.table_list(
    "lines",
    columns.map(column => column.heading),
    rows.size,
    state.selected,
    takes_focus: false,
    (row, at) => cell(state.book, rows[row], columns[at]),
  )

  if rows.is_empty() and state.view is :only(card) { ui.text("{card} has no lines this month.") }
  id = rows.get(state.selected) else return
  ui.separator()
  details(state.book, id)
  category_shortcuts(edit state)
  if ui.is_pressed(:char('c'), help: "category") { state.open(:pick_category) }
  if ui.is_pressed(:char('s'), help: "split") { state.start_split() }
  if ui.is_pressed(:char('e'), help: "change amount") { state.open(:correct) }
  is_credit = state.book.lines[id].entry.amount < 0
  if is_credit and ui.is_pressed(:char('r'), help: "refund") { state.offer_refunds() }
  is_filed = state.book.lines[id].choice is :filed(_)
  if is_filed and ui.is_pressed(:char('p'), help: "propose") { state.propose_rule() }
  if ui.is_pressed(:char('n'), help: "next") { state.go_to_next_undecided() }
  if ui.is_pressed(:char('x'), help: "clear") { state.clear_choice() }
  if ui.is_pressed(:char('X'), help: "remove") { state.open(:remove_line) }
}

table decided_by(reason: Reason) -> Str {
  :unexplained    => ""
  :rules_disagree => "tie"
  :by_rule(_)     => "rule"
  :by_hand        => "hand"
  :as_refund(_)   => "refund"
}

fn cell(ledger: Book, id: LineId, column: line_table.Column<OwnColumn>) {
  now = standing.in_book(ledger, id)
  style = if now.is_undecided() { styles.undecided } else { styles.plain }
  column.draw(ledger.lines[id], style, own => match own {
    :category => wording.filing(ledger, now.parts)
    :decided_by => decided_by(now.reason)
  })
}

fn details(ledger: Book, id: LineId) {
  entry = ledger.lines[id].entry
  ui.column(height: :fixed(4), () => {
    ui.label("{entry.date}  {money.show(entry.amount)}  {entry.description}", style: styles.strong)
    ui.text(explanation(ledger, id))
  })
}

fn explanation(ledger: Book, id: LineId) -> Text {
  now = standing.in_book(ledger, id)
  match now.reason {
    :unexplained => match refunds.offers(ledger, id).first() {
      some(offer) => "Is it a refund of {wording.line(ledger, offer.purchase)}? Press r."
      none => "What was this for?"
    }
    :rules_disagree => {
      line = ledger.lines[id]
      tied = rules.leaders(ledger.rules, line.merchant.words, line.entry.amount)
      listed = tied.map(at => "\n  {wording.rule(ledger, ledger.rules[at])}").join("")
      "Equally specific rules disagree, so it's up to you:{listed}"
    }
    :by_rule(at) => "Filed by the rule {wording.rule(ledger, ledger.rules[at])}."
    :as_refund(purchase) => {
      waiting = if now.is_undecided() {
        " It's undecided until that purchase is filed."
      } else {
        ""
      }

      "A refund of {wording.line(ledger, purchase)}.{waiting}"
    }
    :by_hand => "You chose {wording.filing(ledger, now.parts)}."
  }
}

fn category_shortcuts(edit state: App) {
  var runs = List<Run>()
  for key in category_keys.chars {
    category = key.to_digit(10) else panic("the keys are digits")
    name = state.book.categories.get(category) else continue

    // A space that doesn't break keeps a key on the same row as its name.
    runs.push(Run { text: "{key}\u{a0}", style: styles.key })
    runs.push(Run { text: "{name.replace(" ", "\u{a0}")}  " })
    if ui.is_pressed(:char(key)) { state.file_under(category) }
  }

  ui.styled_text(runs)
}
