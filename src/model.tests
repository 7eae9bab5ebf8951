// Takes random steps in the app, and compares its book and its table with a plain model after each.
// The model is written from SPEC.md, README.md and NOTES.md, and calls none of the code that it
// checks.
import time { YearMonth }
import ./app { App }
import ./book { Book, Choice, Line, LineId }
import ./book_file
import ./cards { CardName, CardView }
import ./downloads
import ./intake
import ./merchant { Merchant }
import ./money { Amount, Money }
import ./parts { Part }
import ./preview { Outcome }
import ./returns
import ./rule_draft { Adjustment }
import ./rules { Amounts, Rule }
import ./samples { amex, december, entry, november, part, visa }
import ./spending
import ./standing
import ./statement { Entry }

// There are few of everything, so that steps often meet.
table Shop  | words: Str {
  uber      | "UBER"
  eats      | "EATS"
  uber_eats | "UBER EATS"
}

table Price | amount: Amount {
  small     | 5
  large     | 20.01
  credit    | -5
  cent      | 0.01
  cent_back | -0.01
  nothing   | 0
}

table Day | date: Str {
  october | "2026-10-10"
  early   | "2026-11-20"
  late    | "2026-11-28"
  closing | "2026-12-01"
}

table Card | title: CardName {
  first    | amex
  second   | visa
  third    | "Diners"
}

type Kind = Int where 0 <= it <= 3
type Test = any_purchase | any_credit | range | exact(Price)
type Share = whole(Kind) | thirds | halves | mostly

// A number that picks from a list, going round if the list is shorter.
type Pick = Int where 0 <= it < 18
data Charge { day: Day, shop: Shop, price: Price }

type Step =
  | file(Pick, Kind)
  | split(Pick)
  | refund(Pick, Pick)
  | likely_refund(Pick, Pick)
  | clear(Pick)
  | correct(Pick, Price)
  | adopt(Shop, Test, Share)
  | adopt_proposed(Pick, Kind, adjustment: Pick)
  | remove_rule(Pick)
  | load(Card, new: Charge, repeated: [Pick; 2])
  | remove_line(Pick)
  | remove_month(Pick)
  | next_card
  | rename_card(Pick, Card)
  | undo

// The model's lines leave `refunds` empty.
data Model { lines: List<Line> = [], rules: List<Rule> = [] }

// Returns how specific the rule is, if it matches the line.
fn model_rank(rule: Rule, line: Line) -> (Int, Int)? {
  amount = line.entry.amount
  (fits, narrowness) = match rule.amounts {
    :any_purchase => (amount >= 0, 0)
    :any_credit => (amount < 0, 0)
    :between(low, high) => (low <= amount and amount <= high, 1)
    :exactly(only) => (amount == only, 2)
  }

  has_words = rule.words.all(word => line.entry.description.contains(word))
  if fits and has_words { (rule.words.size, narrowness) } else { none }
}

// Gives these cents to the categories of `like`, with the amount's sign.
fn model_parts(amount: Amount, like: [Part], cents: [Int]) -> List<Part> {
  List
    .filled_by(
      like.size,
      at => part(like[at].category, Money.units(cents[at] * amount.units.sign())),
    )
    .filter(each => each.amount != 0 or amount == 0)
}

fn model_division(like: [Part], amount: Amount) -> List<Part> {
  weights = like.map(each => each.amount.units.abs())
  if weights.sum() == 0 { return [part(like[0].category, amount)] }
  model_parts(amount, like, returns.model_proportions(amount.units.abs(), weights))
}

// Returns where a line's money goes, which is nowhere if it's undecided.
fn Model.parts_of(self, id: LineId) -> List<Part> {
  line = @lines[id]
  match line.choice {
    :filed(chosen) => chosen
    :unmade => {
      best = @rules.filter_map(rule => model_rank(rule, line)).max() else return []
      leaders = @rules.filter(rule => model_rank(rule, line) == best)
      said = leaders.map(rule => model_division(rule.like, line.entry.amount))
      if said.all(each => each == said[0]) { said[0] } else { [] }
    }
    :refund_of(purchase) => {
      bought = @parts_of(purchase)
      if bought.is_empty() { return [] }
      var left = bought.map(each => each.amount.units)
      for other in @refunds_of(purchase).sorted_by(each => @lines[each].entry.date) {
        shares = returns.model_shares(-@lines[other].entry.amount.units, left)
        if other == id { return model_parts(line.entry.amount, bought, shares) }
        for at, share in shares { left[at] -= share }
      }

      panic("a refund is one of its purchase's")
    }
  }
}

fn Model.ids(self, is_wanted: fn(Line) -> Bool) -> List<LineId> {
  List.filled_by(@lines.size, id => LineId(id)).filter(id => is_wanted(@lines[id]))
}

fn Model.refunds_of(self, purchase: LineId) -> List<LineId> {
  @ids(line => line.choice == :refund_of(purchase))
}

fn Model.all_parts(self) -> List<List<Part>> { List.filled_by(@lines.size, id => @parts_of(id)) }

fn Model.months(self) -> List<YearMonth> { Set.of(@lines.map(line => line.month)).keys().sorted() }

fn Model.cards(self) -> List<CardName> {
  Set.of(@lines.map(line => copy line.card)).keys().sorted()
}

fn is_shown(line: Line, month: YearMonth, view: CardView) -> Bool {
  line.month == month and (view is :household or view == :only(line.card))
}

fn Model.can_refund(self, id: LineId, purchase: LineId) -> Bool {
  credit = @lines[id].entry.amount
  others = @refunds_of(purchase).filter(each => each != id).sum(each => @lines[each].entry.amount)
  credit < 0 and @lines[purchase].entry.amount + others + credit >= 0
}

// It's none if the correction is refused, or changes nothing.
fn Model.corrected(self, id: LineId, size: Amount) -> Model? {
  was = @lines[id].entry.amount
  amount = if was < 0 { -size } else { size }
  if size == 0 or amount == was { return none }

  var model = copy self
  edit line = model.lines[id]
  line.entry.amount = amount
  if not line.old_amounts.has(was) { line.old_amounts.push(was) }
  if line.choice is :filed(split) { line.choice = :filed(model_division(split, amount)) }
  for other, each in model.lines {
    if each.choice is :refund_of(purchase) and not model.can_refund(other, purchase) { return none }
  }

  model
}

fn Model.keep_only(edit self, kept: [LineId]) {
  @lines = kept.map(id => copy @lines[id])
  for edit line in @lines {
    if line.choice is :refund_of(purchase) {
      line.choice = if kept.find(purchase) is some(new_id) { :refund_of(new_id) } else { :unmade }
    }
  }
}

// `placed` has each line's parts.
fn Model.cell(
  self,
  placed: [List<Part>],
  month: YearMonth,
  view: CardView,
  heading: spending.Heading,
) -> Money {
  @ids(line => is_shown(line, month, view)).sum(id => match heading {
    :category(category) => parts_total(placed[id], each => each == category)
    :spending => parts_total(placed[id], each => each != book.card_payment)
    :undecided => if placed[id].is_empty() { Money(@lines[id].entry.amount) } else { 0 }
    :statement => Money(@lines[id].entry.amount)
    :card(card) => if @lines[id].card == card { Money(@lines[id].entry.amount) } else { 0 }
  })
}

fn parts_total(split: [Part], is_counted: fn(Size) -> Bool) -> Money {
  split.filter(each => is_counted(each.category)).sum(each => each.amount)
}

// The app beside its model. `past` has what undo should bring back.
data Trial { state: App, model: Model, past: List<Model> = [] }

// December has every kind of line. November has a purchase and a credit, on either side of them.
// Every third line is on Amex, and the rest are on Visa.
fn Trial.new() -> Trial {
  var lines: List<(YearMonth, Entry)> = [(november, entry("2026-11-20", "UBER", 20.01))]
  for shop in Shop.all {
    for price in [Price.small, :large, :credit, :cent] {
      lines.push((december, entry("2026-12-01", shop.words, price.amount)))
    }
  }

  lines.push((november, entry("2026-11-28", "EATS", -5)))
  var ledger = Book.new(), model = Model {}
  for id, (month, each) in lines {
    card = if id % 3 == 0 { amex } else { visa }
    ledger.add_line(month, each, card)
    model.lines.push(Line { card, month, entry: each, merchant: Merchant.of(each.description) })
  }

  Trial { state: App.new(ledger, december, :household), model }
}

fn Trial.check(self) {
  ledger = @state.book.value
  expect ledger.lines.map(line => Line { ..line.value, refunds: [] }) == @model.lines
  expect ledger.rules == @model.rules

  placed = @model.all_parts()
  expect List.filled_by(ledger.lines.size, id => standing.in_book(ledger, id).parts) == placed

  months = @model.months()
  expect ledger.months() == months
  expect ledger.cards() == @model.cards()
  views = [CardView.household] + @model.cards().map(card => CardView.only(card))
  for view in views {
    for row in spending.rows(ledger, months, view) {
      expect row.amounts == months.map(month => @model.cell(placed, month, view, row.heading))
    }
  }

  expect views.has(@state.view)
  expect @state.rows().sorted() == @model.ids(line => is_shown(line, @state.month, @state.view))
}

// Quits, changes the saved book as a new statement or an editor would, and starts again.
fn Trial.restart(edit self, change: fn(edit Book) fails book.Refusal) {
  var ledger = book_file.decode(book_file.encode(@state.book))
  expect ledger == @state.book.value
  change(edit ledger)
  (@state, @past) = (App.new(ledger, december, :household), [])
}

fn Trial.show_month(edit self, month: YearMonth) {
  @state.close_dialog()
  for _ in @model.months() {
    if @state.month < month { @state.show_later_month() }
    if @state.month > month { @state.show_earlier_month() }
  }
}

fn Trial.select(edit self, ids: [LineId], pick: Pick) -> LineId? {
  if ids.is_empty() { return none }
  id = ids[pick % ids.size]
  @show_month(@model.lines[id].month)
  while not is_shown(@model.lines[id], @state.month, @state.view) { @state.show_next_card() }
  @state.selected = @state.rows().find(id) else panic("a line is listed under its month")
  id
}

fn Trial.select_any(edit self, pick: Pick) -> LineId? { @select(@model.ids(_ => true), pick) }

fn Trial.expect_choice(edit self, id: LineId, take choice: Choice) {
  @past.push(@model)
  @model.lines[id].choice = choice
}

fn Trial.file(edit self, pick: Pick, kind: Kind) {
  id = @select_any(pick) else return
  @state.file_under(kind)
  @expect_choice(id, :filed([part(kind, @model.lines[id].entry.amount)]))
}

// Types a third under Groceries, and gives the rest to Eating out.
fn Trial.split(edit self, pick: Pick) {
  id = @select(@model.ids(line => line.entry.amount.abs() > 1), pick) else return
  if @model.lines[id].choice is not :unmade { @clear(id) }
  amount = @model.lines[id].entry.amount
  third = amount.div(3, :down)
  @state.start_split()
  for char in third.abs().text().chars {
    @state.edit_split((edit draft) => draft.type_char(1, char))
  }

  @state.finish_split(2)
  @expect_choice(id, :filed([part(1, third), part(2, amount - third)]))
}

fn Trial.clear(edit self, selected: LineId) {
  @state.clear_choice()
  if @model.lines[selected].choice is not :unmade { @expect_choice(selected, :unmade) }
}

// Types the price without its sign.
fn Trial.correct(edit self, pick: Pick, price: Price) {
  id = @select_any(pick) else return
  size = price.amount.abs()
  @state.typed = size.text()
  @state.correct_amount()
  expect @state.selected_line() == id
  if @model.corrected(id, size) is some(corrected) { @past.push(replace(edit @model, corrected)) }
}

fn Trial.refund(edit self, credits: [LineId], credit: Pick, purchases: [LineId], pick: Pick) {
  id = @select(credits, credit) else return
  if purchases.is_empty() { return }
  purchase = purchases[pick % purchases.size]
  @state.link_refund(purchase)
  if @model.can_refund(id, purchase) { @expect_choice(id, :refund_of(purchase)) }
}

fn Trial.load(edit self, file: [Entry], card: CardName) {
  if downloads.has_old_amount(@model.lines, card, file) {
    @restart((edit ledger) => downloads.check_corrected_load(edit ledger, file, none, card))
    @model.lines = @state.book.lines.map(line => Line { ..line.value, refunds: [] })
  } else {
    @restart((edit ledger) => { _ = intake.add(edit ledger, file, none, card) })
    downloads.model_load(edit @model.lines, file, none, card)
  }
}

fn Trial.rename_card(edit self, pick: Pick, name: CardName) {
  id = @select_any(pick) else return
  card = copy @model.lines[id].card
  @state.typed = name
  @state.rename_card(card)
  if name != card and @model.cards().has(name) { return }
  @past.push(@model)
  for edit line in @model.lines {
    if line.card == card { line.card = name }
  }
}

// Adopts the rule in the model, and checks that this does what the preview said.
fn Trial.expect_rule(edit self, rule: Rule, outcomes: [Outcome]) {
  var expected = @model.all_parts()
  for outcome in outcomes {
    expect outcome.before == expected[outcome.line]
    expected[outcome.line] = outcome.after
  }

  if not @model.rules.has(rule) {
    @past.push(@model)
    @model.rules.push(rule)
  }

  expect @model.all_parts() == expected
}

fn rule_for(shop: Shop, kind: Test, share: Share) -> Rule {
  amounts: Amounts = match kind {
    :any_purchase => :any_purchase
    :any_credit => :any_credit
    :range => :between(5, 20)
    :exact(price) => :exactly(price.amount)
  }

  like: List<Part> = match share {
    :whole(category) => [part(category, 1)]
    :thirds => [part(1, 1), part(2, 2)]
    :halves => [part(1, 5), part(3, 5)]
    :mostly => [part(1, 99), part(2, 1)]
  }

  Rule { ..samples.rule(shop.words, 0, amounts), like }
}

fn Trial.take_step(edit self, step: Step) {
  everything = @model.ids(_ => true)
  match step {
    :file(pick, kind) => @file(pick, kind)
    :split(pick) => @split(pick)
    :refund(credit, purchase) => @refund(everything, credit, everything, purchase)
    :likely_refund(credit, purchase) => {
      credits = @model.ids(line => line.entry.amount < 0)
      @refund(credits, credit, @model.ids(line => line.entry.amount > 5), purchase)
    }
    :clear(pick) => if @select_any(pick) is some(id) { @clear(id) }
    :correct(pick, price) => @correct(pick, price)
    :adopt(shop, kind, share) => {
      rule = rule_for(shop, kind, share)
      @expect_rule(rule, preview.of(@state.book, rule))
      @restart((edit ledger) => ledger.adopt(rule) catch :known_rule {})
    }
    :adopt_proposed(pick, kind, adjustment) => {
      if kind == 0 { @split(pick) } else { @file(pick, kind) }
      adjustments = [Adjustment.move_cursor(1), :toggle_word, :cycle_amounts, :cycle_amounts]
      for each in adjustments[adjustment % 5..] { @state.adjust_rule(each) }
      :rule(draft) = copy @state.dialog else return
      @expect_rule(draft.rule, draft.outcomes)
      @state.adopt_rule()
    }
    :remove_rule(pick) => if not @model.rules.is_empty() {
      id = pick % @model.rules.size
      @state.remove_rule(id)
      @past.push(@model)
      _ = @model.rules.remove(id)
    }
    :load(card, new, repeated) => {
      var file: List<Entry> = [entry(new.day.date, new.shop.words, new.price.amount)]
      file += repeated.filter_map(pick => @model.lines.get(pick)?.entry)
      @load(file, card.title)
    }
    :remove_line(pick) => if @select_any(pick) is some(id) {
      @state.remove_line()
      @past.push(@model)
      @model.keep_only(everything.filter(other => other != id))
    }
    :remove_month(pick) => if @select_any(pick) is some(id) {
      kept = @model.ids(line => not is_shown(line, @model.lines[id].month, @state.view))
      @state.remove_month()
      @past.push(@model)
      @model.keep_only(kept)
    }
    :next_card => @state.show_next_card()
    :rename_card(pick, card) => @rename_card(pick, card.title)
    :undo => {
      @state.undo()
      if @past.pop() is some(earlier) { @model = earlier }
    }
  }
}

fn try_steps(steps: [Step]) {
  var trial = Trial.new()
  for step in steps {
    trial.take_step(step)
    trial.check()
  }

  trial.restart((edit _) => {})
}

test "the app agrees with a plain model after every step" (steps: List<Step>) { try_steps(steps) }

// Few random steps would reach refunds of a split, across months, for the rest to disturb.
test "it still agrees when refunds follow a rule's split" (share: Share, steps: List<Step>) {
  start: List<Step> = [
    :adopt(:uber, :any_purchase, share),
    :likely_refund(0, 0),
    :likely_refund(3, 0),
    :likely_refund(1, 1),
  ]
  try_steps(start + steps)
}
