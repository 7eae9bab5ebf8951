// Runs the view with no terminal.
import extra/term_ui as ui
import ./app { App }
import ./book { Book }
import ./cards { CardView }
import ./samples { december, november }
import ./view

pub const up = "\x1b[A"
pub const down = "\x1b[B"
pub const right = "\x1b[C"
pub const left = "\x1b[D"
pub const escape = "\x1b"
pub const backspace = "\x7f"

pub data Screen { state: App, session: ui.Session }

pub fn Screen.new(take ledger: Book, size: (Int, Int) = (80, 24)) -> Screen {
  Screen { state: App.new(ledger, december, :household), session: ui.Session.new(size) }
}

pub fn Screen.in_november(take ledger: Book, shown: CardView = :household) -> Screen {
  Screen { state: App.new(ledger, november, shown), session: ui.Session.new((80, 24)) }
}

// Types the keys, and returns the screen's text with each run of spaces as one.
pub fn Screen.press(edit self, keys: Str) -> Text {
  @session.send_keys(keys)
  frame =
    @session.render((edit provider) => with ui.View = edit provider { view.show(edit @state) })
  frame.text().replace("\u{a0}", " ").lines().map(line => line.words().list().join(" ")).join("\n")
}

// Types a category's key, and skips the rule that's proposed.
pub fn Screen.file(edit self, key: Str) -> Text {
  _ = @press(key)
  @press(escape)
}

// Turns from Lines to Spending and back, and returns what Spending showed.
pub fn Screen.spending_page(edit self) -> Text {
  shown = @press("\t")
  _ = @press("\t\t")
  shown
}
