// spending STATEMENT
//
// Sorts the lines of a card statement into categories.
import cli
import io
import screen_io { ScreenIo }
import system
import terminal
import extra/term_ui as ui
import ./app { App }
import ./book { Book }
import ./dates
import ./intake
import ./statement
import ./view

// Sorts the lines of a card statement into categories.
data Options {
  statement: cli.File,
  date_order: dates.Order?,    // how to read a date such as 03/04/2026
  purchases: statement.Sign?,  // the sign that the statement gives to purchases
}

Options is cli.Cli {
  statement as "STATEMENT", date_order as "--dates", purchases as "--purchases"
}

// How long the program has to finish after a signal such as SIGTERM.
const time_to_stop = 5s

// Takes over the terminal, runs the view until it ends, and then puts the terminal back.
fn run_on_screen(edit app: App) -> ui.Ending {
  (ending, received) = terminal.full_screen(time_to_stop, screen => with ScreenIo = screen.io() {
    ui.run(edit app, (edit draft, edit provider) => with ui.View = edit provider {
      view.show(edit draft)
    })
  })

  // If a signal stopped the program, it exits by that signal once main has returned.
  if received is some(signal) { Signals.exit_with_signal(signal) }
  ending
}

fn main() -> u8 {
  options = cli.read<Options>("spending") catch e { return cli.report(e) }
  file = io.read(options.statement.path()) catch e { return io.report(1, "spending: {e}") }
  hints = statement.Hints { dates: options.date_order, purchases: options.purchases }
  entries = statement.read(file, hints) catch e {
    return io.report(1, "spending: can't read the statement: {system.unquoted_line(e.reason)}")
  }

  var ledger = Book.new()
  receipt = intake.add(edit ledger, entries)
  var app = App.new(ledger, receipt.month)
  ending = run_on_screen(edit app) catch e {
    return io.report(1, "spending: can't use the terminal: {e}")
  }

  match ending {
    :quit => 0
    :interrupted => 130  // as a shell reports Ctrl-C
  }
}
