// The state of the interface, and what the user can do to it. This knows nothing about the screen.
import time { YearMonth }
import unicode
import ./book { Book, LineId }
import ./cards { CardName, CardView }
import ./money
import ./parts { Category, Part }
import ./preview
import ./refunds
import ./rule_draft { Adjustment, RuleDraft }
import ./rules { RuleId }
import ./split_draft { SplitDraft }
import ./standing

pub table Page | title: Str {
  lines        | "Lines"
  spending     | "Spending"
  rules        | "Rules"
}

// A question, which takes every key while it's open.
pub type Dialog =
  | closed
  | pick_category
  | correct
  | rename(Category)
  | rename_card(CardName)
  | remove_line
  | remove_month
  | refund
  | split(SplitDraft)
  | rule(RuleDraft)

// Where the user was before a change, for undo.
data UndoStep { book: Frozen<Book>, month: YearMonth, view: CardView, selected: Size }

pub type App {
  pub readonly book: Frozen<Book>,
  pub readonly month: YearMonth,
  pub readonly view: CardView,
  // A position in `rows()`.
  pub selected: Size = 0,
  pub readonly page: Page = :lines,
  // The selected row of any other page.
  pub page_row: Size = 0,
  pub readonly dialog: Dialog = :closed,
  pub dialog_row: Size = 0,
  pub typed: Text = "",
  pub notice: Text = "",
  pub readonly has_unsaved_changes: Bool = false,
  pub readonly save_problem: Text? = none,
  past: List<UndoStep> = [],
}
  // A preview is never shown of any book but this one.
  claim @dialog.is_current(@book)

  // Every change to the book is marked as unsaved, until the app is told that it has been saved.
  claim every method except [mark_saved] {
    @has_unsaved_changes or (not old @has_unsaved_changes and identical(@book, old @book))
  }

  // Each change is one step for undo, which keeps the book as it was.
  claim every method except [undo] {
    (identical(@book, old @book) and identical(@past, old @past))
      or (@past.last() is some(step)
        and identical(step.book, old @book)
        and identical(@past, old @past + [step]))
  }

spec fn Dialog.is_current(self, ledger: Book) -> Bool {
  if self is :rule(draft) { identical(draft.previewed_book, ledger) }
}

pub fn App.new(take ledger: Book, month: YearMonth, view: CardView) -> App {
  var app = App { book: Frozen.of(ledger), month, view }
  app.show_month(month)
  app
}

// Returns the month's lines on the cards that are shown, in date order.
pub fn App.rows(self) -> List<LineId> {
  var ids = List<LineId>()
  for id, line in @book.lines {
    if line.is_in(@month, @view) { ids.push(id) }
  }

  ids.sorted_by(id => @book.lines[id].entry.date)
}

pub fn App.selected_line(self) -> LineId? { @rows().get(@selected) }

pub fn App.shown_cards(self) -> List<CardName> { @book.cards_in(@view) }

// Returns words such as " on Visa" for a notice, if there are other cards that it isn't about.
fn App.whose_lines(self) -> Text {
  if @view is :only(card) and @book.cards().size > 1 { " on {card}" } else { "" }
}

pub fn App.turn_page(edit self) {
  (@page, @page_row) = (Page.all[(Int(@page) + 1) % Page.all.size], 0)
}

pub fn App.show_earlier_month(edit self) {
  if @book.months().last_where(month => month < @month) is some(month) { @show_month(month) }
}

pub fn App.show_later_month(edit self) {
  if @book.months().first_where(month => month > @month) is some(month) { @show_month(month) }
}

// Steps from all cards through each one, and back to all.
pub fn App.show_next_card(edit self) {
  // The view changes nothing in the book, and keeps the month.
  claim identical(self, App { ..old self, view: @view, selected: @selected })

  views = [CardView.household] + @book.cards().map(card => CardView.only(card))
  at = views.find(@view) else panic("the card that's shown is in the book")
  @view = views[(at + 1) % views.size]
  @show_month(@month)
}

fn App.show_month(edit self, month: YearMonth) {
  @month = month
  @selected = @undecided_row(0) else 0
}

// Returns the first undecided row from `start` on, going round to the top if need be.
fn App.undecided_row(self, start: Size) -> Size? {
  rows = @rows()
  for step in 0..rows.size {
    row = (start + step) % rows.size
    if standing.in_book(@book, rows[row]).is_undecided() { return row }
  }

  none
}

pub fn App.go_to_next_undecided(edit self) {
  claim identical(self, App { ..old self, selected: @selected, notice: @notice })

  if @undecided_row(@selected + 1) is some(row) {
    @selected = row
  } else {
    @notice = "Every line of this month is decided{@whose_lines()}."
  }
}

pub fn App.file_under(edit self, category: Category) {
  id = @selected_line() else return
  @file(id, [Part { category, amount: @book.lines[id].entry.amount }])
}

pub fn App.file_under_new(edit self, name: Str) {
  id = @selected_line() else return
  is_filed = @change(ledger => {
    category = ledger.add_category(name)
    ledger.file(id, [Part { category, amount: ledger.lines[id].entry.amount }])
  })

  if is_filed { @follow_choice(id) }
}

pub fn App.rename_category(edit self, category: Category) {
  name = copy @typed
  if @change(ledger => ledger.rename_category(category, name)) { @close_dialog() }
}

pub fn App.rename_card(edit self, card: CardName) {
  name = CardName.of(copy unicode.trim(@typed)) else {
    @notice = "A card's name has 1 to 12 letters, digits or hyphens."
    return
  }

  if not @change(ledger => ledger.rename_card(card, name)) { return }
  if @view == :only(card) { @view = :only(name) }
  @close_dialog()
}

// Gives the selected line the amount that was typed. If that's refused, the question stays open.
pub fn App.correct_amount(edit self) {
  // No other line changes, and no rule.
  claim if (old self).selected_line() is some(selected) {
    book.changes_only(old @book, selected, @book)
  }

  // An amount that the book can take is the one that the line then has.
  claim if (old self).selected_line() is some(selected)
      and money.parse_magnitude(old @typed) returns typed
      and book.can_correct(old @book.lines, selected, typed) {
    @book.lines[selected].entry.amount.abs() == typed and @dialog is :closed
  }

  id = @selected_line() else return
  size = money.parse_magnitude(@typed) catch mistyped {
    @notice = mistyped.message
    return
  }

  was = @book.lines[id].entry.amount
  if size == was.abs() { return @close_dialog() }
  if not @change(ledger => ledger.correct(id, size)) { return }
  @close_dialog()
  now = @book.lines[id].entry.amount
  @notice = "Corrected from {money.show(was)} to {money.show(now)}. Press u to undo."
}

pub fn App.start_split(edit self) {
  id = @selected_line() else return
  @open(:split(SplitDraft.new(@book, @book.lines[id])))
}

pub fn App.edit_split(edit self, apply: fn(edit SplitDraft)) {
  if edit @dialog is :split(draft) { apply(edit draft) }
}

// Gives any rest to that category. If a field isn't an amount, or the split still doesn't add up,
// its dialog stays open.
pub fn App.finish_split(edit self, category: Category) {
  id = @selected_line() else return
  if edit @dialog is :split(draft) {
    split = {
      draft.fill(category)
      draft.parts()
    } catch field {
      @notice = "{@book.categories[field.category]}: {field.reason.message}"
      return
    }

    @file(id, split)
  }
}

fn App.file(edit self, id: LineId, split: List<Part>) {
  if @change(ledger => ledger.file(id, split)) { @follow_choice(id) }
}

// After a choice, this proposes a rule if there's one to propose, and otherwise moves on.
fn App.follow_choice(edit self, id: LineId) {
  @close_dialog()
  if RuleDraft.for_line(@book, id) is some(draft) {
    @open(:rule(draft))
  } else {
    @go_to_next_undecided()
  }
}

pub fn App.propose_rule(edit self) {
  id = @selected_line() else return
  if RuleDraft.for_line(@book, id) is some(draft) {
    @open(:rule(draft))
  } else {
    @notice = "There's no rule to propose: your rules already agree, or none could file this line."
  }
}

pub fn App.adjust_rule(edit self, adjustment: Adjustment) {
  if edit @dialog is :rule(draft) { draft.adjust(@book, adjustment) }
}

pub fn App.adopt_rule(edit self) {
  // The rule that was shown is added, unless the book refuses it.
  claim identical(@book.lines, old @book.lines)
  claim if old @dialog is :rule(draft) and (old @book).would_adopt(draft.rule) {
    identical(@book.rules, old @book.rules + [draft.rule])
  } else {
    identical(@book.rules, old @book.rules)
  }

  // It then does just what its preview showed.
  claim if old @dialog is :rule(draft) and (old @book).would_adopt(draft.rule) {
    preview.came_true(draft.outcomes, old @book, @book)
  }

  :rule(draft) = replace(edit @dialog, :closed) else return
  if @change(ledger => ledger.adopt(draft.rule)) { @go_to_next_undecided() }
}

pub fn App.skip_rule(edit self) {
  @close_dialog()
  @go_to_next_undecided()
}

pub fn App.remove_rule(edit self, id: RuleId) {
  if @change(ledger => ledger.remove_rule(id)) { @notice = "The rule is removed. Press u to undo." }
}

pub fn App.remove_line(edit self) {
  claim if (old self).selected_line() is some(selected) {
    book.lacks_only(old @book.lines, selected, @book.lines)
  }

  id = @selected_line() else return
  @close_dialog()
  if not @change(ledger => ledger.remove_line(id)) { return }
  if Size.of(@rows().size - 1) is some(last_row) {
    @selected = min(@selected, last_row)
  } else {
    @show_what_is_left()
  }

  @notice = "The line is removed. Press u to undo."
}

pub fn App.remove_month(edit self) {
  // Just the lines that were shown are taken out.
  claim book.keeps_the_rest(
    old @book.lines,
    (old @book.lines).map(line => line.is_in(old @month, old @view)),
    @book.lines,
  )

  (month, view, whose) = (@month, copy @view, @whose_lines())
  @close_dialog()
  if not @change(ledger => ledger.remove_month(month, view)) { return }
  @show_what_is_left()
  @notice = "The lines of {month}{whose} are removed. Press u to undo."
}

// A removal may have taken the last line of the card or the month that was shown.
fn App.show_what_is_left(edit self) {
  if @shown_cards().is_empty() { @view = :household }
  months = @book.months()
  @show_month(if months.has(@month) { @month } else { months.last() else @month })
}

pub fn App.offer_refunds(edit self) {
  id = @selected_line() else return
  if refunds.offers(@book, id).is_empty() {
    @notice = "No earlier purchase looks like this credit's."
  } else {
    @open(:refund)
  }
}

pub fn App.link_refund(edit self, purchase: LineId) {
  id = @selected_line() else return
  @close_dialog()
  if @change(ledger => ledger.link_refund(id, purchase)) { @go_to_next_undecided() }
}

pub fn App.open(edit self, take dialog: Dialog) {
  proved require dialog.is_current(@book)

  (@dialog, @dialog_row, @typed) = (dialog, 0, "")
}

pub fn App.close_dialog(edit self) { @dialog = :closed }

pub fn App.clear_choice(edit self) {
  id = @selected_line() else return
  if @book.lines[id].choice is :unmade {
    @notice = "This line has no choice of yours to clear."
  } else {
    _ = @change(ledger => ledger.clear_choice(id))
  }
}

pub fn App.undo(edit self) {
  claim if (old @past).last() is some(step) {
    identical(@book, step.book) and identical(@past + [step], old @past)
  } else {
    identical(@book, old @book) and @past.is_empty()
  }

  if @past.pop() is some(step) {
    @close_preview()
    shows_all = @view is :household
    (@book, @month, @view, @selected) = (step.book, step.month, step.view, step.selected)
    if shows_all { @widen_view() }
    @has_unsaved_changes = true
    @notice = "Undone."
  } else {
    @notice = "There's nothing to undo."
  }
}

// Shows all cards, with the same line selected.
fn App.widen_view(edit self) {
  claim identical(self, App { ..old self, view: :household, selected: @selected })

  line = @selected_line()
  @view = :household
  if line is some(id) {
    @selected = @rows().find(id) else panic("every card's lines are shown")
  }
}

pub fn App.mark_saved(edit self) { (@has_unsaved_changes, @save_problem) = (false, none) }

pub fn App.mark_save_failed(edit self, problem: Str) { @save_problem = problem }

// Every change to the book goes through here. If it's refused, this says why and returns false.
fn App.change(edit self, apply: fn(edit Book) fails book.Refusal) -> Bool {
  var changed = copy @book.value
  apply(edit changed) catch refusal {
    @notice = refusal.message
    return false
  }

  @close_preview()
  @past.push(UndoStep { book: @book, month: @month, view: @view, selected: @selected })
  @book = Frozen.of(changed)
  @has_unsaved_changes = true
  true
}

// A preview is out of date once the book changes.
fn App.close_preview(edit self) {
  if @dialog is :rule(_) { @close_dialog() }
}
