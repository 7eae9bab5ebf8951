// Shows a proposed rule and what it would catch, and asks whether to adopt it.
import extra/term_ui as ui
import extra/tui { Run, Style }
import ./app { App }
import ./book { Book }
import ./line_table
import ./preview { Effect, Outcome }
import ./rule_draft { RuleDraft }
import ./styles
import ./wording

type OwnColumn = | effect

const own_columns = [
  (OwnColumn.effect, ui.TableColumn { title: "With this rule", width: :weighted(4) }),
]

pub fn show(edit state: App) {
  columns = line_table.columns(:dialog, own_columns, state.book.cards())
  ui.dialog("rule", "Make it a rule?", width: :percent(96), height: :percent(80), () => {
    :rule(draft) = state.dialog else return
    ui.text(wording.rule(state.book, draft.rule), style: styles.strong)
    word_choices(draft)
    ui.separator()
    ui.styled_text(summary(draft.outcomes))
    state.dialog_row = ui.table_list(
      "outcomes",
      columns.map(column => column.heading),
      draft.outcomes.size,
      state.dialog_row,
      (row, at) => cell(state.book, draft.outcomes[row], columns[at]),
    )

    ui.separator()
    if ui.is_pressed(:enter, help: "adopt") { state.adopt_rule() }
    if ui.is_pressed(:escape, help: "skip") { state.skip_rule() }
    adjust(edit state)
    ui.key_help()
  })
}

fn adjust(edit state: App) {
  if ui.is_pressed(:left) { state.adjust_rule(:move_cursor(-1)) }
  if ui.is_pressed(:right, help: "next word") { state.adjust_rule(:move_cursor(1)) }
  if ui.is_pressed(:char(' '), help: "word in/out") { state.adjust_rule(:toggle_word) }
  if ui.is_pressed(:char('a'), help: "amounts") { state.adjust_rule(:cycle_amounts) }
}

fn word_choices(draft: RuleDraft) {
  var runs: List<Run> = [Run { text: "Words:" }]
  for index, word in draft.words {
    is_used = draft.rule.words.has(word)
    style = Style {
      ..if is_used { styles.key } else { styles.quiet },
      reverse: index == draft.cursor,
    }

    runs.push(Run { text: " " })
    runs.push(Run { text: if is_used { "[{word}]" } else { word }, style })
  }

  ui.styled_text(runs)
}

table style_of(effect: Effect) -> Style {
  :disagrees            => styles.warning
  :ties or :moves       => styles.undecided
  :catches              => styles.good
  :outranked or :agrees => styles.quiet
}

// Counts the lines that would change, and the choices that disagree.
fn summary(outcomes: [Outcome]) -> List<Run> {
  var runs = List<Run>()
  for effect in Effect.all {
    count = outcomes.count(outcome => outcome.effect == effect)
    text = match effect {
      :disagrees => "Disagrees with {count.with_noun("choice", "choices")} of yours. "
      :ties => "Sends {wording.lines(count)} to you. "
      :moves => "Moves {wording.lines(count)}. "
      :catches => "Catches {count.with_noun("undecided line", "undecided lines")}."
      :outranked | :agrees => continue
    }

    if count > 0 or effect is :catches { runs.push(Run { text, style: style_of(effect) }) }
  }

  runs
}

fn cell(ledger: Book, outcome: Outcome, column: line_table.Column<OwnColumn>) {
  column.draw(ledger.lines[outcome.line], style_of(outcome.effect), own => match own {
    :effect => describe(ledger, outcome)
  })
}

fn describe(ledger: Book, outcome: Outcome) -> Text {
  after = wording.filing(ledger, outcome.after)
  match outcome.effect {
    :disagrees => "keeps your {after}"
    :ties => "a tie, so you decide"
    :moves => "moves from {wording.filing(ledger, outcome.before)}"
    :catches => "goes to {after}"
    :outranked => "another rule keeps {after}"
    :agrees => "already {after}"
  }
}
