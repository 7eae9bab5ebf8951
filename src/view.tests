// These tests explore the whole interface, by pressing whatever keys it listens for.
import ./book { Book, Line }
import ./book_file
import ./samples { book_of, entry, home, november, rule, transport, two_cards, visa }
import ./screen { Screen, down }

fn awkward_book(has_two_cards: Bool = false) -> Book {
  var ledger = book_of([
    ("UBER EATS 12/01", 20),
    ("UBER TRIP", -20),
    ("", 0),
    ("\x1b[2J日本\n酒", 9_999_999_999.99),
    ("UBER", -9_999_999_999.99),
  ])
  ledger.add_line(november, entry("2026-11-05", "UBER TRIP", 20.01), cards.main)
  if has_two_cards {
    ledger.add_line(samples.december, entry("2026-12-09", "UBER", 0), "楽天".repeat(6))
  }

  ledger.adopt(rule("UBER", transport))
  ledger.adopt(rule("EATS", home))
  ledger
}

test "whatever is pressed, the totals hold, the book can be saved, and undo takes it all back" (
  has_two_cards: Bool,
  choices: List<u16>,
) {
  var screen = Screen.new(awkward_book(has_two_cards)), removed = List<Line>()
  _ = screen.press("")
  for choice in choices {
    events = screen.session.active_events().filter(event => event != :key(:char('q'), :plain))
    event = events[choice % events.size]
    is_removal = screen.state.dialog is :remove_line and event == :key(:char('y'), :plain)
    if is_removal and screen.state.selected_line() is some(id) {
      removed.push(screen.state.book.lines[id].value)
    }

    screen.session.send_event(event)
    expect not screen.press("").contains("\x1b")
    if screen.state.notice == "Undone." {
      removed.retain(gone => screen.state.book.lines.all(line => line.entry != gone.entry))
    }

    for month in screen.state.book.months() {
      sums = totals.of(screen.state.book, month, :household)
      loaded: money.Money = if month == november { 20.01 } else { 0 }
      gone = removed.filter(line => line.month == month).sum(line => line.entry.amount)
      expect sums.by_category.sum() + sums.undecided == loaded - gone
    }
  }

  expect book_file.decode(book_file.encode(screen.state.book)) == screen.state.book.value
  for _ in choices { screen.state.undo() }
  expect screen.state.book.value == awkward_book(has_two_cards)
}

test "every page and dialog can be drawn at any size" {
  (columns, rows) = (each(0, 1, 20, 80, 300), each(0, 1, 8, 24, 100))
  var screen = Screen.new(awkward_book(each(false, true)), (columns, rows))
  shown = screen.press(each("", "1", "c", "s", "e", "nr", "X", "\t", "\tr", "\tR", "\tX", "\t\t"))
  expect columns < 80 or rows < 24 or shown.contains("= statement 0.00")
}

test "a failed save is shown in a short window" {
  var screen = Screen.new(book_of([("SAFEWAY", 50)]), (80, 10))
  screen.state.mark_save_failed("the disk is full")
  expect screen.press("1").contains("NOT SAVED")
}

test "a failed save is shown on every page, beside every dialog, at any size" {
  (columns, rows) = (each(20, 40, 80, 300), each(1, 4, 8, 12, 16, 24, 100))
  var screen = Screen.new(awkward_book(), (columns, rows))
  screen.state.notice = "A long notice. ".repeat(10)
  screen.state.mark_save_failed("can't save the book: a/long/path/".repeat(each(1, 9)))
  shown = screen.press(each("", "1", "c", "s", "e", "nr", "X", "\t", "\tr", "\tR", "\tX", "\t\t"))
  expect shown.contains("NOT SAVED")
}

test "a short window still has the notice, and why a save failed" {
  var screen = Screen.new(awkward_book(), (80, each(8, 10, 24)))
  screen.state.notice = "Check for an overlap."
  screen.state.mark_save_failed("the disk is full")
  expect screen.press("").contains("Check for an overlap.\nthe disk is full")
}

test "v steps through the cards, and the heading, the lines and the table keep to the view" {
  var screen = Screen.in_november(two_cards())
  for (name, total, cafes) in [
    ("Amex", "57.00", 1),
    ("Visa", "75.00", 1),
    ("All cards", "132.00", 2),
  ] {
    shown = screen.press("v")
    expect shown.starts_with("November 2026 · {name} Lines") and shown.count("Nov CAFE") == cafes
    expect shown.contains("= statement {total}") and shown.contains("q quit")
    sums = screen.spending_page()
    expect sums.contains("= Statement total {total}")
    expect sums.contains("\non Amex 57.00\non Visa 75.00\n") == (name == "All cards")
  }

  expect not screen.state.has_unsaved_changes
}

test "a book with one card has no other view" {
  var screen = Screen.new(awkward_book())
  expect screen.press("") == screen.press("v") and screen.state.view is :household
}

test "n keeps to the card that's shown" {
  var screen = Screen.in_november(two_cards(), :only(visa))
  expect screen.press("nnn").contains("2026-11-20 10.00 CAFE")
  for _ in 0..4 { _ = screen.file("1") }
  expect screen.press("n").contains("Every line of this month is decided on Visa.")
}

test "undo goes back to the line of the change, and to its card unless all are shown" {
  var screen = Screen.in_november(two_cards(), :only(visa))
  _ = screen.file("{down}{down}{down}1")
  (keys, name) = each(("u", "Visa"), ("vu", "All cards"), ("vvu", "Visa"))
  shown = screen.press(keys)
  expect shown.starts_with("November 2026 · {name}") and shown.contains("2026-11-20 10.00 CAFE")
}
