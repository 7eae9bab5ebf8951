// Everything that the household has loaded and decided.
part removal, proofs/book, proofs/removal

import time { YearMonth }
import unicode
import ./cards { CardName, CardView }
import ./merchant { Merchant }
import ./money { Amount, Magnitude, Money }
import ./parts { Category, Part }
import ./rules { Rule, RuleId }
import ./statement { Entry }

// Paying the card off is on the statement, but it isn't spending.
pub const card_payment: Category = 0

pub type CategoryName = Text
  where not it.is_blank() and not it.chars.any(char => char.is_unsafe_to_print())

pub type Categories = List<CategoryName> where it.size > card_payment

const first_categories: Categories = [
  "Card payment",
  "Groceries",
  "Eating out",
  "Transport",
  "Home",
  "Bills",
  "Health",
  "Clothing",
  "Fun",
  "Gifts",
]

// A position in the book's list of lines, which is in the order that they were first loaded.
pub type LineId = Size

// What the user said about a line.
pub type Choice = unmade | filed(List<Part>) | refund_of(LineId)

// `month` is the statement's, so it may not be the month of the entry's date.
pub data Line {
  card: CardName,
  month: YearMonth,
  entry: Entry,
  merchant: Merchant,
  choice: Choice = :unmade,
  // The credits that are set against this line, so that nothing need search the book for them.
  refunds: List<LineId> = [],
  // What it was for before each correction, oldest first. A file may still have it at any of these.
  old_amounts: List<Amount> = [],
}

// The lines are frozen so that copies of the book share them.
pub type Book {
  pub readonly categories: Categories,
  pub readonly lines: List<Frozen<Line>> = [],
  pub readonly rules: List<Rule> = [],
}
  // A split adds up to its line, and is in the order of its categories.
  claim every line in @lines {
    if line.choice is :filed(split) {
      adds_up(split, line.entry.amount) and parts.is_in_order(split)
    }
  }

  // Choices and rules only name categories that exist, so no money can fall outside the table.
  claim every line in @lines {
    if line.choice is :filed(split) { parts.are_under(split, @categories.size) }
  }

  claim every rule in @rules { parts.are_under(rule.like, @categories.size) }

  // A refund is a credit, and is set against a purchase.
  claim every line in @lines {
    if line.choice is :refund_of(purchase) {
      line.entry.amount < 0 and purchase < @lines.size and @lines[purchase].entry.amount > 0
    }
  }

  // A purchase is never refunded for more than it cost.
  claim every id in 0..@lines.size {
    if @lines[id].entry.amount > 0 { refunded(@lines, id) <= @lines[id].entry.amount }
  }

  // Each line lists just its own refunds, in date order, and in the order loaded within a date.
  claim every id, line in @lines {
    if line.choice is :refund_of(purchase) { @lines[purchase].refunds.has(id) }
  }

  claim every purchase, line in @lines {
    every id in line.refunds {
      id < @lines.size and @lines[id].choice == :refund_of(purchase)
    }
  }

  claim every line in @lines { are_in_turn(@lines, line.refunds) }

spec fn are_in_turn(lines: [Frozen<Line>], refunds: [LineId]) -> Bool {
  every turn, id in refunds {
    id < lines.size and every earlier in 0..turn {
      refunds[earlier] < lines.size and counts_before(lines, refunds[earlier], id)
    }
  }
}

spec fn counts_before(lines: [Frozen<Line>], one: Int, other: Int) -> Bool {
  lines[one].entry.date < lines[other].entry.date
    or (lines[one].entry.date == lines[other].entry.date and one < other)
}

pub spec fn adds_up(split: [Part], amount: Amount) -> Bool {
  split.size > 0 and split.sum(part => part.amount) == amount
}

// Returns how much of the purchase has been given back.
pub spec fn refunded(lines: [Frozen<Line>], purchase: Int) -> Money {
  lines.sum(line => if line.choice is :refund_of(id) and id == purchase {
    -line.entry.amount
  } else {
    0
  })
}

spec fn can_refund(lines: [Frozen<Line>], id: LineId, purchase: LineId) -> Bool {
  (some(credit), some(bought)) = (lines.get(id), lines.get(purchase)) else return false
  more = if credit.choice == :refund_of(purchase) { Money(0) } else { -credit.entry.amount }
  credit.entry.amount < 0 < bought.entry.amount
    and refunded(lines, purchase) + more <= bought.entry.amount
}

// It's the same line, apart from what was decided about it. This covers any field that's added.
spec fn has_same_details(was: Line, now: Line) -> Bool {
  now == Line { ..was, choice: now.choice, refunds: now.refunds }
}

// The lines are the same, apart from the choice for one of them.
spec fn differ_only_in_choice(before: [Frozen<Line>], after: [Frozen<Line>], id: Int) -> Bool {
  before.size == after.size and every at in 0..before.size {
    has_same_details(before[at], after[at]) and (at == id or after[at].choice == before[at].choice)
  }
}

pub spec fn has_same_setup(one: Book, other: Book) -> Bool {
  identical(one.categories, other.categories) and identical(one.rules, other.rules)
}

pub fn Line.is_in(self, month: YearMonth, view: CardView) -> Bool {
  claim result == (@month == month and (view is :household or view == :only(@card)))

  @month == month and view.shows(@card)
}

pub table Refusal  | message: Str {
  no_such_category | "There's no such category."
  bad_name         | "A name needs some ordinary characters."
  name_taken       | "Another category has that name."
  card_name_taken  | "Another card has that name."
  wrong_total      | "The parts don't add up to the line."
  known_rule       | "You already have that rule."
  not_a_refund     | "A refund is a credit that's set against a purchase."
  over_refunded    | "That would refund more than the purchase cost."
  mixed_split      | "This split has both positive and negative parts, so file the line again first."
}

pub fn Book.new(take categories: Categories = first_categories) -> Book { Book { categories } }

pub fn Book.add_line(
  edit self,
  month: YearMonth,
  take entry: Entry,
  card: CardName,
  take old_amounts: List<Amount> = [],
) {
  claim @lines.size == (old @lines).size + 1 and identical(@lines[..@lines.size - 1], old @lines)
  claim @lines.last() is some(line)
    and line.card == card
    and line.month == month
    and line.entry == entry
    and line.old_amounts == old_amounts
    and line.choice is :unmade
  claim has_same_setup(self, old self)

  line = Line { card, month, merchant: Merchant.of(entry.description), entry, old_amounts }
  @lines.push(Frozen.of(line))
}

pub fn Book.move_line(edit self, id: LineId, month: YearMonth) {
  require id < @lines.size

  claim @lines.size == (old @lines).size and every at, line in old @lines {
    @lines[at].value == Line { ..line.value, month: if at == id { month } else { line.month } }
  }

  claim has_same_setup(self, old self)

  @lines[id].edit_value(line => line.month = month)
}

// Returns the months that have lines, earliest first.
pub fn Book.months(self) -> List<YearMonth> {
  Set.of(@lines.map(line => line.month)).keys().sorted()
}

// Returns the cards that have lines, in alphabetical order.
pub fn Book.cards(self) -> List<CardName> {
  claim every line in @lines { result.count_of(line.card) == 1 }
  claim every card in result {
    any line in @lines { line.card == card }
  }

  var found = List<CardName>()
  for line in @lines {
    if not found.has(line.card) { found.push(line.card) }
  }

  found.sorted_by(card => cards.sort_key(card))
}

pub fn Book.cards_in(self, view: CardView) -> List<CardName> {
  claim if view is :household { result == @cards() }

  @cards().filter(card => view.shows(card))
}

pub fn Book.rename_card(edit self, card: CardName, name: CardName) {
  spec before = (old self).lines
  claim if succeeds {
    @lines.size == before.size and every id, line in before {
      @lines[id].value
        == Line { ..line.value, card: if line.card == card { name } else { line.card } }
    }
  }

  // Two cards never become one.
  claim if succeeds {
    every line in before { line.card == card or line.card != name }
  }

  claim has_same_setup(self, old self)
  claim if fails { identical(self, old self) }

  if cards.named(@cards(), name) is some(holder) and holder != card { fail Refusal.card_name_taken }
  for id in 0..@lines.size {
    if @lines[id].card == card { @lines[id].edit_value(line => line.card = name) }
  }
}

pub fn Book.category_named(self, name: Str) -> Category? {
  @categories.find_where(known => unicode.name_key(known) == unicode.name_key(name))
}

pub fn Book.add_category(edit self, name: Str) -> Category {
  claim identical(@lines, old @lines) and identical(@rules, old @rules)

  if @category_named(name) is not none { fail Refusal.name_taken }
  @categories.push(category_name(name))
  @categories.size - 1
}

pub fn Book.rename_category(edit self, category: Category, name: Str) {
  require category < @categories.size

  claim identical(@lines, old @lines) and identical(@rules, old @rules)

  if @category_named(name) is some(holder) and holder != category { fail Refusal.name_taken }
  @categories[category] = category_name(name)
}

fn category_name(typed: Str) -> CategoryName {
  CategoryName.of(copy unicode.trim(typed)) else fail Refusal.bad_name
}

// Returns the categories as they're listed, with card payments last.
pub fn Book.category_order(self) -> List<Category> {
  claim result.size == @categories.size and result.last() == card_payment
  claim every row in 0..result.size - 1 { result[row] == row + 1 }

  List.filled_by(@categories.size, row => (card_payment + 1 + row) % @categories.size)
}

// Files a line by hand, under one category or several.
pub fn Book.file(edit self, id: LineId, take split: List<Part>) {
  require id < @lines.size

  claim succeeds
    == (adds_up(split, (old @lines)[id].entry.amount)
      and every part in split { part.category < @categories.size })
  claim if succeeds {
    @lines[id].choice is :filed(kept) and is_permutation(kept, split)
  }

  claim if succeeds and parts.is_in_order(split) { @lines[id].choice == :filed(split) }
  claim every at in 0..@lines.size { refunded(@lines, at) <= refunded(old @lines, at) }

  claim differ_only_in_choice(old @lines, @lines, id) and has_same_setup(self, old self)
  claim if fails { identical(self, old self) }

  if split.any(part => part.category >= @categories.size) { fail Refusal.no_such_category }
  if split.is_empty() or parts.total(split) != @lines[id].entry.amount { fail Refusal.wrong_total }
  set_choice(edit @lines, id, :filed(split.sorted_by(part => part.category)))
}

// Returns what a purchase's refunds come to.
fn Book.given_back(self, purchase: LineId) -> Money {
  require purchase < @lines.size

  claim result == refunded(@lines, purchase)

  proof refunded_is_listed(self, purchase)
  -@lines[purchase].refunds.sum(id => @lines[id].entry.amount)
}

// Returns the most that this credit could refund of a purchase, beside its other refunds.
pub fn Book.room_for(self, credit: LineId, purchase: LineId) -> Money {
  left = @lines[purchase].entry.amount - @given_back(purchase)
  if @lines[credit].choice == :refund_of(purchase) {
    left - @lines[credit].entry.amount
  } else {
    left
  }
}

// Records that a credit is a refund of a purchase.
pub fn Book.link_refund(edit self, id: LineId, purchase: LineId) {
  require id < @lines.size

  // A credit is only refused if the purchase hasn't that much left to refund.
  claim succeeds == can_refund(old @lines, id, purchase)
  claim if succeeds { @lines[id].choice == :refund_of(purchase) }
  claim every at in 0..@lines.size {
    refunded(@lines, at)
      <= refunded(old @lines, at)
        - if at == purchase and succeeds { @lines[id].entry.amount } else { 0 }
  }

  claim differ_only_in_choice(old @lines, @lines, id) and has_same_setup(self, old self)
  claim if fails { identical(self, old self) }

  credit = @lines[id].entry.amount
  cost = @lines.get(purchase)?.entry.amount else fail Refusal.not_a_refund
  if credit >= 0 or cost <= 0 { fail Refusal.not_a_refund }
  if -credit > @room_for(id, purchase) { fail Refusal.over_refunded }
  set_choice(edit @lines, id, :refund_of(purchase))
}

pub fn Book.clear_choice(edit self, id: LineId) {
  require id < @lines.size

  claim @lines[id].choice is :unmade
  claim differ_only_in_choice(old @lines, @lines, id) and has_same_setup(self, old self)

  set_choice(edit @lines, id, :unmade)
}

// Gives a line another amount. A credit stays a credit, and a split keeps its proportions.
pub fn Book.correct(edit self, id: LineId, size: Magnitude) {
  require id < @lines.size

  spec was = (old self).lines[id]
  claim changes_only(old self, id, self)
  claim if fails { identical(self, old self) }
  claim succeeds == can_correct((old self).lines, id, size)

  // The line keeps all but its amount and the sizes of its parts.
  claim if succeeds {
    now = @lines[id]
    entry = Entry { ..was.entry, amount: if was.entry.amount < 0 { -size } else { size } }
    now.value == Line { ..was.value, entry, choice: now.choice, old_amounts: now.old_amounts }
      and (was.choice is :filed(_) or now.choice == was.choice)
  }

  claim if succeeds and was.choice is :filed(split) {
    shares = parts.share_out(@lines[id].entry.amount, split)
    @lines[id].choice == :filed(shares.filter(share => share.amount != 0))
  }

  // It forgets no amount that it has had.
  claim if succeeds {
    every amount: Amount {
      @lines[id].old_amounts.has(amount)
        == (amount == was.entry.amount or was.old_amounts.has(amount))
    }
  }

  var line = copy @lines[id].value
  amount: Amount = if line.entry.amount < 0 { -size } else { size }
  if not @refunds_allow(id, amount) { fail Refusal.over_refunded }
  if line.choice is :filed(split) {
    if parts.has_both_signs(split) { fail Refusal.mixed_split }
    line.choice = :filed(parts.divide(amount, split))
  }

  line.old_amounts.push_unique(line.entry.amount)
  line.entry.amount = amount
  @lines[id] = Frozen.of(line)
}

// Every other line is just as it was, and so are the categories and the rules.
pub spec fn changes_only(before: Book, id: Int, after: Book) -> Bool {
  has_same_setup(before, after)
    and after.lines.size == before.lines.size
    and every at, line in before.lines { at == id or after.lines[at].value == line.value }
}

pub spec fn can_correct(lines: [Frozen<Line>], id: LineId, size: Magnitude) -> Bool {
  line = lines.get(id) else return false
  match line.choice {
    :refund_of(purchase) => lines.get(purchase) is some(bought)
      and refunded(lines, purchase) + line.entry.amount + size <= bought.entry.amount
    :filed(split) => refunded(lines, id) <= size
      and (split.all(part => part.amount >= 0) or split.all(part => part.amount <= 0))
    :unmade => refunded(lines, id) <= size
  }
}

// Says whether every purchase would still cover its refunds, if the line had this amount.
fn Book.refunds_allow(self, id: LineId, amount: Amount) -> Bool {
  if amount > 0 { return @given_back(id) <= amount }
  :refund_of(purchase) = @lines[id].choice else return true
  -amount <= @room_for(id, purchase)
}

pub spec fn Book.would_adopt(self, rule: Rule) -> Bool {
  parts.are_under(rule.like, @categories.size) and not @rules.has(rule)
}

pub fn Book.adopt(edit self, take rule: Rule) {
  claim identical(@lines, old @lines)
  claim succeeds == (old self).would_adopt(rule)
  claim identical(@rules, if succeeds { old @rules + [rule] } else { old @rules })

  if rule.like.any(part => part.category >= @categories.size) { fail Refusal.no_such_category }
  if @rules.has(rule) { fail Refusal.known_rule }
  @rules.push(rule)
}

pub fn Book.remove_rule(edit self, id: RuleId) {
  require id < @rules.size

  claim identical(@lines, old @lines)
  claim identical(@rules, (old @rules).without(id))

  _ = @rules.remove(id)
}

// Every choice is stored through here, which keeps each purchase's `refunds` up to date.
fn set_choice(edit lines: List<Frozen<Line>>, id: LineId, take choice: Choice) {
  proved require id < lines.size and every purchase, line in lines {
    are_in_turn(lines, line.refunds)
      and (not line.refunds.has(id) or lines[id].choice == :refund_of(purchase))
  }

  claim every line in lines { are_in_turn(lines, line.refunds) }

  if lines[id].choice is :refund_of(purchase) {
    lines[purchase].edit_value(line => line.refunds.retain(refund => refund != id))
  }

  if choice is :refund_of(purchase) {
    refunds = with_refund(lines, lines[purchase].refunds, id)
    lines[purchase].edit_value(line => line.refunds = refunds)
  }

  lines[id].edit_value(line => line.choice = choice)
}

fn with_refund(lines: [Frozen<Line>], others: [LineId], id: LineId) -> List<LineId> {
  claim every each: LineId { result.has(each) == (each == id or others.has(each)) }
  claim if id < lines.size and are_in_turn(lines, others) and not others.has(id) {
    are_in_turn(lines, result)
  }

  later = others.find_where(other => (lines[other].entry.date, other) > (lines[id].entry.date, id))
  var refunds = copy others
  refunds.insert(later else others.size, id)
  refunds
}
