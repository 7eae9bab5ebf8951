// How the book's contents are put into words.
import time { Date, YearMonth }
import ./book { Book, LineId }
import ./cards { CardName }
import ./dates
import ./load_receipt { Receipt }
import ./merchant { Merchant }
import ./money
import ./parts { Part }
import ./rules { Amounts, Rule }

pub fn month(shown: YearMonth) -> Text { "{dates.month_name(shown.month)} {shown.year}" }

pub fn day(date: Date) -> Text {
  "{date.day.zero_pad(2)} {dates.month_name(date.month).first_bytes(3)}"
}

// Gives the line's card too, if the book has others.
pub fn line(ledger: Book, id: LineId) -> Text {
  shown = ledger.lines[id]
  card = if ledger.lines.all(other => other.card == shown.card) { "" } else { " on {shown.card}" }
  "{shown.entry.date} {shown.merchant.text()} {money.show(shown.entry.amount)}{card}"
}

// Returns "Groceries" for one part, or "Groceries 30.00 + Home 20.00" for a split, or "?".
pub fn filing(ledger: Book, split: [Part]) -> Text {
  if split.is_empty() { return "?" }
  if split is [only] { return ledger.categories[only.category] }
  split.map(part => "{ledger.categories[part.category]} {money.show(part.amount)}").join(" + ")
}

// Returns a rule such as "SHELL, from 20.00 to 80.00 → Transport".
pub fn rule(ledger: Book, shown: Rule) -> Text {
  "{shown.words.join(" ")}, {amounts(shown.amounts)} → {proportions(ledger, shown.like)}"
}

pub fn amounts(test: Amounts) -> Text {
  match test {
    :any_purchase => "any purchase"
    :any_credit => "any credit"
    :between(low, high) => "from {money.show(low)} to {money.show(high)}"
    :exactly(only) => "exactly {money.show(only)}"
  }
}

pub fn proportions(ledger: Book, like: [Part]) -> Text {
  if like is [only] { return ledger.categories[only.category] }
  percents = parts.share_out(100, like)
  percents
    .map(part => "{ledger.categories[part.category]} {part.amount.to_int(:half_up)}%")
    .join(" + ")
}

pub fn lines(count: Size) -> Text { count.with_noun("line", "lines") }

// Returns "Visa", or "Amex and Visa", or "Amex, Diners and Visa".
pub fn card_list(names: [CardName]) -> Text {
  if names.size < 2 { return names.join("") }
  "{names[..names.size - 1].join(", ")} and {names[names.size - 1]}"
}

pub fn receipt(loaded: Receipt) -> Text {
  var text = ""
  if loaded.new_card is some(card) { text += "{card} is a new card. " }
  text += "Added {lines(loaded.added)}."
  if loaded.moved > 0 {
    months = loaded.moved_from.map(each => month(each)).join(" and ")
    text += " {lines(loaded.moved)} moved from {months}."
  }

  if loaded.known > 0 {
    text += " {loaded.known.with_noun("line was", "lines were")} already in the book."
  }

  if loaded.outdated > 0 {
    text += " Your correction stands for {lines(loaded.outdated)}"
    text += " that the file has at an old amount."
  }

  if not loaded.also_on.is_empty() {
    text += " Check the card: most of this file is also on {card_list(loaded.also_on)}."
  }

  if loaded.lookalikes > 0 {
    text += " Check for an overlap: another month has {lines(loaded.lookalikes)} just the same."
  }

  if loaded.repriced.first() is some(first) {
    text += " Check for a repeat: the book had another amount for {lines(loaded.repriced.size)},"
    text += " starting with {first.date} {Merchant.of(first.description).text()}."
  }

  match loaded.guess {
    none => {}
    some(:calendar_months) => {
      text += " The new lines went under their calendar months."
      text += " If this is one statement, load it again with --month."
    }
    some(:earlier_lines(count)) => {
      text += " {month(loaded.month)} has {count.with_noun("earlier line", "earlier lines")}."
      text += " If that's another statement, load it again with --month."
    }
  }

  text
}
