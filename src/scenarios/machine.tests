// Runs the real main on a simulated machine, with its book in the folder `book`.
import extra/tui
import server/scenarios { HostProcess, becomes_true, run_command, start_command }
import ../book
import ../book_file
import ../main
import ../statement

pub const positive = "--purchases positive"

pub const three_lines: List<Str> = ["11-03,SHOP,10.00", "11-04,CAFE,20.00", "11-05,FUEL,30.00"]

const statement_file = """
  Date,Description,Amount
  2026-12-03,CORNER BAKERY 0042,4.50 DR
  2026-12-05,SHELL 5744,40.00 DR
  """

// The machine starts with december.csv, and no book.
pub fn with_machine(scene: fn()) {
  scenarios.run(main.main, autostart: false, files: [("december.csv", statement_file)], scene)
}

pub fn text_of(program: HostProcess) -> Text {
  var pane = tui.Pane.new(80, 24, 0)
  _ = pane.push(program.terminal_output().bytes)
  pane.frame(0).text()
}

// Types the keys, and waits for the screen to show the text.
pub fn press(program: HostProcess, keys: Str, expected: Str) {
  program.type_text(keys)
  expect becomes_true(5s, () => text_of(program).contains(expected))
}

pub fn start(arguments: Str, expected: Str) -> HostProcess {
  program = start_command("--book book {arguments}", has_terminal: true)
  press(program, "", expected)
  program
}

pub fn quit(program: HostProcess, keys: Str = "q") -> Int? {
  program.type_text(keys)
  program.wait_for_exit(5s)
}

pub fn refusal(arguments: Str) -> Text {
  result = run_command("--book book {arguments}")
  expect result.exit_code == 1 and result.stdout.is_empty()
  result.stderr.trim_prefix("spending: ").trim()
}

// Returns the table that's printed, on one line.
pub fn printed(options: Str = "") -> Text {
  run_command("--book book --table {options}").stdout.words().list().join(" ")
}

// Returns a statement of these rows, whose dates are of 2026 and leave out the year.
pub fn file_of(rows: [Str]) -> Text {
  "Date,Description,Amount\n" + rows.map(row => "2026-{row}\n").join("")
}

// Loads a statement, and returns the notice.
pub fn notice_for(file: [u8], options: Str = "") -> Text {
  scenarios.write_file("statement.csv", file)
  result = run_command("--book book statement.csv --table {options}")
  expect result.exit_code == 0
  result.stderr.trim()
}

// Loads rows in which purchases are positive, and returns the notice.
pub fn load_rows(rows: [Str], options: Str = "") -> Text {
  notice_for(file_of(rows), "{positive} {options}")
}

// Returns the number of lines and the total of each month that's saved.
pub fn saved_months() -> List<Text> {
  ledger = book_file.decode(scenarios.read_file("book/book.json") else panic("it wasn't saved"))
  ledger.months().map(month => {
    lines = ledger.lines.filter(line => line.month == month)
    "{month}: {lines.size} for {lines.sum(line => line.entry.amount)}"
  })
}

// Returns each line and each choice that's saved.
pub fn saved_work() -> Set<(statement.Entry, book.Choice)> {
  ledger = book_file.decode(scenarios.read_file("book/book.json") else return Set())
  Set.of(ledger.lines.flat_map(line => [
    (line.entry, book.Choice.unmade),
    (line.entry, line.choice),
  ]))
}
