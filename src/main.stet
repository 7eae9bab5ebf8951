// spending [STATEMENT]
//
// Sorts the lines of a card statement into categories. Everything is kept in the book's folder, and
// is saved as it changes.
import cli
import io
import screen_io { ScreenIo }
import settings
import system
import terminal
import time { YearMonth }
import extra/term_ui as ui
import ./app { App }
import ./autosave
import ./book { Book }
import ./cards { CardName, CardView }
import ./dates
import ./intake
import ./load_receipt { Receipt }
import ./signs
import ./spending
import ./statement
import ./storage
import ./view
import ./wording

// Sorts a card statement into categories. With no STATEMENT, it carries on where you left off.
data Options {
  statement: cli.File?,
  folder: cli.File?,         // where the book is kept, instead of ~/.local/share/spending
  card: CardName?,           // the statement's card, or the one to show
  month: YearMonth?,         // the statement's month, or the one to show, as in 2026-12
  prints_table: Bool,        // print the spending table, and exit
  date_order: dates.Order?,  // how to read a date such as 03/04/2026
  purchases: signs.Sign?,    // the sign that the statement gives to purchases
}

Options is cli.Cli {
  statement as "STATEMENT"
  folder as "--book FOLDER"
  card as "--card NAME"
  month as "--month YYYY-MM"
  prints_table as "--table"
  date_order as "--dates"
  purchases as "--purchases"
}

// How long the program has to finish after a signal such as SIGTERM.
const time_to_stop = 5s

// Nothing else writes the book, or tells the app that it's saved.
claim never uses files except [files.read, storage.lock, storage.replace_file]
claim never uses storage.replace_file except [storage.save]
claim never uses App.mark_saved except [autosave.try_to_save]

type Failure { message: Text }

fn book_folder(options: Options) -> Path {
  if options.folder is some(named) { return named.path() }
  usual = (settings.path("XDG_DATA_HOME/spending")
      else settings.path("HOME/.local/share/spending")) catch e {
    fail Failure { message: "{e}" }
  }

  usual else fail Failure { message: "HOME isn't set, so name a folder with --book" }
}

// Returns the card that a statement is for, as the book spells it.
fn card_to_load(known: [CardName], given: CardName?) -> CardName {
  // A statement never goes to one of several cards by guesswork.
  claim fails == (given is none and known.size > 1)

  if given is some(name) { return cards.named(known, name) else name }
  if known.size > 1 {
    fail Failure { message: "the book has {wording.card_list(known)}, so name a card with --card" }
  }

  known.first() else cards.main
}

fn add_statement(edit ledger: Book, path: Path, card: CardName, options: Options) -> Receipt {
  claim if succeeds { statement.read returned _ }

  file = io.read(path) catch e { fail Failure { message: "can't read the statement: {e}" } }
  hints = statement.Hints { dates: options.date_order, purchases: options.purchases }
  entries = statement.read(file, hints) catch e {
    fail Failure { message: "can't read the statement: {e.reason}" }
  }

  is_new = options.card is not none and ledger.lines.all(line => line.card != card)
  receipt = intake.add(edit ledger, entries, options.month, card)
  Receipt { ..receipt, new_card: if is_new { card } else { none } }
}

// If all of a file's lines were skipped, its card may have none in its month.
fn month_after_load(ledger: Book, card: CardName, loaded: YearMonth) -> YearMonth? {
  own_months = ledger.lines.filter(line => line.card == card).map(line => line.month)
  if own_months.has(loaded) { loaded } else { own_months.max() }
}

fn first_view(known: [CardName], given: CardName?) -> CardView {
  name = given else return :household
  if cards.named(known, name) is some(card) { return :only(card) }
  fail Failure { message: "the book has no card named {name}, only {wording.card_list(known)}" }
}

// Starts on that month and card, or else on the latest month and all cards.
fn start_app(take ledger: Book, wanted: YearMonth?, card: CardName?) -> App {
  months = ledger.months()
  latest = months.last()
    else fail Failure { message: "the book is empty: name a statement's CSV file" }
  shown = first_view(ledger.cards(), card)
  month = wanted else latest
  if not months.has(month) {
    fail Failure { message: "the book has no lines for {month}" }
  }

  App.new(ledger, month, shown)
}

// Loads the book, and adds and saves the statement if there is one.
fn open_book(folder: Path, options: Options) -> App {
  // A refused file leaves the book as it was.
  claim before storage.save(_, _) { add_statement returned _ }

  var ledger = storage.load(folder)
  file = options.statement else return start_app(ledger, options.month, options.card)
  card = card_to_load(ledger.cards(), options.card)
  receipt = add_statement(edit ledger, file.path(), card, options)

  // Even if no line is new, the run that added them may have failed to sync the file.
  storage.save(folder, ledger)
  month = month_after_load(ledger, card, receipt.month)
  var app = start_app(ledger, month, options.card)
  app.notice = wording.receipt(receipt)
  app
}

// Takes over the terminal, runs the view until it ends, and then puts the terminal back.
fn run_on_screen(folder: Path, edit app: App) -> ui.Ending {
  (ending, received) = terminal.full_screen(time_to_stop, screen => with ScreenIo = screen.io() {
    ui.run(edit app, (edit draft, edit provider) => with ui.View = edit provider {
      autosave.before_frame(folder, edit draft)
      view.show(edit draft)
    })
  }) catch e {
    fail Failure { message: "can't use the terminal: {e}" }
  }

  // If a signal stopped the program, it exits by that signal once main has returned.
  if received is some(signal) { Signals.exit_with_signal(signal) }
  ending
}

fn print_table(app: App, only: YearMonth?) -> u8 {
  if not app.notice.is_empty() { io.print_error(app.notice) }
  months: List<YearMonth> = if only is none { app.book.months() } else { [app.month] }
  Console.print(spending.as_text(app.book, months, app.view).trim_end())
  0
}

fn run(options: Options) -> u8 {
  folder = book_folder(options)
  only_reads = options.prints_table and options.statement is none
  _lock = if only_reads { none } else { some(storage.lock(folder)) }
  var app = open_book(folder, options)
  if options.prints_table { return print_table(app, options.month) }

  ending = run_on_screen(folder, edit app)
  if app.has_unsaved_changes { storage.save(folder, app.book) }
  match ending {
    :quit => 0
    :interrupted => 130  // as a shell reports Ctrl-C
  }
}

fn main() -> u8 {
  options = cli.read<Options>("spending") catch e { return cli.report(e) }
  with storage.KnownVersions = storage.Fingerprints.new() { run(options) } catch e {
    message = match e {
      Failure(failure) => failure.message
      storage.Problem(problem) => problem.message
    }

    io.report(1, "spending: {system.unquoted_line(message)}")
  }
}
