// spending [STATEMENT]
//
// Sorts the lines of a card statement into categories. Everything is kept in the book's folder, and
// is saved as it changes.
import cli
import io
import screen_io { ScreenIo }
import settings
import system
import terminal
import time { YearMonth }
import extra/term_ui as ui
import ./app { App }
import ./book { Book }
import ./book_file
import ./cards { CardName, CardView }
import ./dates
import ./intake
import ./load_receipt { Receipt }
import ./seen { Seen }
import ./signs
import ./spending
import ./statement
import ./view
import ./wording

// Sorts a card statement into categories. With no STATEMENT, it carries on where you left off.
data Options {
  statement: cli.File?,
  folder: cli.File?,         // where the book is kept, instead of ~/.local/share/spending
  card: CardName?,           // the statement's card, or the one to show
  month: YearMonth?,         // the statement's month, or the one to show, as in 2026-12
  prints_table: Bool,        // print the spending table, and exit
  date_order: dates.Order?,  // how to read a date such as 03/04/2026
  purchases: signs.Sign?,    // the sign that the statement gives to purchases
}

Options is cli.Cli {
  statement as "STATEMENT"
  folder as "--book FOLDER"
  card as "--card NAME"
  month as "--month YYYY-MM"
  prints_table as "--table"
  date_order as "--dates"
  purchases as "--purchases"
}

// How long the program has to finish after a signal such as SIGTERM.
const time_to_stop = 5s
pub const time_between_retries = 2s

// How long a save waits for another copy's to finish. The screen doesn't respond meanwhile.
const time_for_turn = 1s

// Nothing else writes the book, or tells the app that it's saved.
claim never uses files except [files.read, lock_book, replace_file]
claim never uses replace_file except [save]
claim never uses App.mark_saved except [try_to_save]

type Failure { message: Text }

fn book_folder(options: Options) -> Path {
  if options.folder is some(named) { return named.path() }
  usual = (settings.path("XDG_DATA_HOME/spending")
      else settings.path("HOME/.local/share/spending")) catch e {
    fail Failure { message: "{e}" }
  }

  usual else fail Failure { message: "HOME isn't set, so name a folder with --book" }
}

// Two copies of the program would overwrite each other's choices, so only one may have the book.
fn lock_book(folder: Path) -> io.Lock {
  {
    io.make_folders(folder)
    io.lock("{folder}/", 0s)
  } catch e {
    if e.reason is :busy {
      fail Failure { message: "the book is open in another window" }
    }

    fail Failure { message: "can't open the book: {e}" }
  }
}

fn load(folder: Path) -> Book {
  bytes = io.read("{folder}/book.json") catch e {
    if e.reason is :missing { return Book.new() }
    fail Failure { message: "can't read the book: {e}" }
  }

  Seen.keep_only(seen.version_of(bytes))
  book_file.decode(bytes) catch e { fail Failure { message: "book.json is damaged: {e.reason}" } }
}

fn save(folder: Path, ledger: Book) {
  claim if succeeds {
    any replace_file(_, bytes) returned _ { bytes == book_file.encode(ledger).bytes }
  }

  replace_file(folder, book_file.encode(ledger))
}

fn replace_file(folder: Path, bytes: [u8]) {
  claim if succeeds { io.update_private returned _ }

  var has_begun = false
  io.update_private("{folder}/book.json", wait: time_for_turn, found => {
    claim if succeeds { result == bytes }

    // It's only put in place of a version that this copy has seen.
    claim if succeeds and found is some(saved) {
      last Seen.has(asked) returned true and asked == seen.version_of(saved)
    }

    if found is some(saved) and not Seen.has(seen.version_of(saved)) {
      fail Failure { message: "can't save the book: it was changed in another window, or by hand" }
    }

    has_begun = true
    bytes
  }) catch io.Error(e) {
    // The new file may be in place, and the next try mustn't take it for another copy's work.
    if has_begun { Seen.add(seen.version_of(bytes)) }
    fail Failure { message: "can't save the book: {e}" }
  }

  Seen.keep_only(seen.version_of(bytes))
}

// Returns the card that a statement is for, as the book spells it.
fn card_to_load(known: [CardName], given: CardName?) -> CardName {
  // A statement never goes to one of several cards by guesswork.
  claim fails == (given is none and known.size > 1)

  if given is some(name) { return cards.named(known, name) else name }
  if known.size > 1 {
    fail Failure { message: "the book has {wording.card_list(known)}, so name a card with --card" }
  }

  known.first() else cards.main
}

fn add_statement(edit ledger: Book, path: Path, card: CardName, options: Options) -> Receipt {
  claim if succeeds { statement.read returned _ }

  file = io.read(path) catch e { fail Failure { message: "can't read the statement: {e}" } }
  hints = statement.Hints { dates: options.date_order, purchases: options.purchases }
  entries = statement.read(file, hints) catch e {
    fail Failure { message: "can't read the statement: {e.reason}" }
  }

  intake.add(edit ledger, entries, options.month, card)
}

fn first_view(known: [CardName], given: CardName?) -> CardView {
  name = given else return :household
  if cards.named(known, name) is some(card) { return :only(card) }
  fail Failure { message: "the book has no card named {name}, only {wording.card_list(known)}" }
}

// Loads the book, adds the statement if there is one, and chooses the month and the card to show.
fn open_book(folder: Path, options: Options) -> App {
  // A refused file leaves the book as it was.
  claim before save(_, _) { add_statement returned _ }

  var ledger = load(folder), wanted = options.month, notice = ""
  known = ledger.cards()
  if options.statement is some(file) {
    card = card_to_load(known, options.card)
    receipt = add_statement(edit ledger, file.path(), card, options)

    // Even if no line is new, the run that added them may have failed to sync the file.
    save(folder, ledger)
    own_months = ledger.lines.filter(line => line.card == card).map(line => line.month)
    wanted = if own_months.has(receipt.month) { receipt.month } else { own_months.max() }
    if options.card is not none and not known.has(card) { notice = "{card} is a new card. " }
    notice += wording.receipt(receipt)
  }

  months = ledger.months()
  latest = months.last()
    else fail Failure { message: "the book is empty: name a statement's CSV file" }
  shown = first_view(ledger.cards(), options.card)
  month = wanted else latest
  if not months.has(month) {
    fail Failure { message: "the book has no lines for {month}" }
  }

  var app = App.new(ledger, month, shown)
  app.notice = notice
  app
}

// A change is saved before the frame that shows it is painted. After a failure, the user can keep
// working, and the save is tried again every so often.
fn autosave(folder: Path, edit app: App) {
  // Afterward the book is saved, or else there's a problem for the screen to show.
  claim not app.has_unsaved_changes or app.save_problem is not none

  if app.has_unsaved_changes and app.save_problem is none { try_to_save(folder, edit app) }
  if app.save_problem is not none and ui.every("retry", time_between_retries) {
    try_to_save(folder, edit app)
  }
}

fn try_to_save(folder: Path, edit app: App) {
  // A change only counts as saved once the book that has it has been written.
  claim before App.mark_saved(marked) {
    last save(into, ledger) returned _ and into == folder and identical(ledger, marked.book.value)
  }

  save(folder, app.book) catch failure { return app.mark_save_failed(failure.message) }
  app.mark_saved()
}

// Takes over the terminal, runs the view until it ends, and then puts the terminal back.
fn run_on_screen(folder: Path, edit app: App) -> ui.Ending {
  (ending, received) = terminal.full_screen(time_to_stop, screen => with ScreenIo = screen.io() {
    ui.run(edit app, (edit draft, edit provider) => with ui.View = edit provider {
      autosave(folder, edit draft)
      view.show(edit draft)
    })
  }) catch e {
    fail Failure { message: "can't use the terminal: {e}" }
  }

  // If a signal stopped the program, it exits by that signal once main has returned.
  if received is some(signal) { Signals.exit_with_signal(signal) }
  ending
}

fn print_table(app: App, only: YearMonth?) -> u8 {
  if not app.notice.is_empty() { io.print_error(app.notice) }
  months: List<YearMonth> = if only is none { app.book.months() } else { [app.month] }
  Console.print(spending.as_text(app.book, months, app.view).trim_end())
  0
}

fn run(options: Options) -> u8 {
  folder = book_folder(options)
  only_reads = options.prints_table and options.statement is none
  _lock = if only_reads { none } else { some(lock_book(folder)) }
  var app = open_book(folder, options)
  if options.prints_table { return print_table(app, options.month) }

  ending = run_on_screen(folder, edit app)
  if app.has_unsaved_changes { save(folder, app.book) }
  match ending {
    :quit => 0
    :interrupted => 130  // as a shell reports Ctrl-C
  }
}

fn main() -> u8 {
  options = cli.read<Options>("spending") catch e { return cli.report(e) }
  with Seen = seen.Versions.new() { run(options) } catch failure {
    io.report(1, "spending: {system.unquoted_line(failure.message)}")
  }
}
