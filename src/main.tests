// These tests run the real main on a simulated machine.
import extra/tui
import server/scenarios {
  CommandResult, check_all_or_nothing, check_concurrent, HostProcess, becomes_true, run_command,
  start_command,
}
import sim
import tasks
import ./samples
import ./screen { escape, left, up }

const statement_file = """
  Date,Description,Amount
  2026-12-03,CORNER BAKERY 0042,4.50 DR
  2026-12-05,SHELL 5744,40.00 DR
  """

const enter_full_screen = "\x1b[?1049h"
const leave_full_screen = "\x1b[?1049l"

fn with_machine(scene: fn()) {
  scenarios.run(main, autostart: false, files: [("december.csv", statement_file)], scene)
}

fn text_of(program: HostProcess) -> Text {
  var pane = tui.Pane.new(80, 24, 0)
  _ = pane.push(program.terminal_output().bytes)
  pane.frame(0).text()
}

// Types the keys, and waits for the screen to show the text.
fn press(program: HostProcess, keys: Str, expected: Str) {
  program.type_text(keys)
  expect becomes_true(5s, () => text_of(program).contains(expected))
}

fn start(arguments: Str, expected: Str) -> HostProcess {
  program = start_command("--book book {arguments}", has_terminal: true)
  press(program, "", expected)
  program
}

fn quit(program: HostProcess, keys: Str = "q") -> Int? {
  program.type_text(keys)
  program.wait_for_exit(5s)
}

fn refusal(arguments: Str) -> Text {
  result = run_command("--book book {arguments}")
  expect result.exit_code == 1 and result.stdout.is_empty()
  result.stderr.trim_prefix("spending: ").trim()
}

test "a choice that's on the screen survives a kill" with scenarios {
  with_machine(() => {
    first = start("december.csv", "Added 2 lines.")
    press(first, "1\r", "Filed 4.50")
    first.signal(:kill)
    _ = first.wait_for_exit(1s)

    second = start("december.csv", "2 lines were already in the book.")
    press(second, "", "Filed 4.50 + undecided 40.00 (1 line) = statement 44.50")
    expect quit(second) == 0
  })
}

test "a choice that's typed just before quitting is saved" with scenarios {
  with_machine(() => {
    (keys, code) = each(("q", 0), ("\x03", 130))
    expect quit(start("december.csv", "SHELL"), "1\r{keys}") == code
    expect quit(start("", "Filed 4.50")) == 0
  })
}

test "the terminal is put back, however the program is ended" with scenarios {
  with_machine(() => {
    program = start("december.csv", "SHELL")
    expect program.terminal_output().contains(enter_full_screen)
    if each(true, false) {
      program.signal(:term)
      expect program.wait_for_exit(10s) == 143
    } else {
      expect quit(program) == 0
    }

    expect program.terminal_output().contains(leave_full_screen)
  })
}

test "a second copy is kept out while the first has the book" with scenarios {
  with_machine(() => {
    first = start("december.csv", "SHELL")
    expect refusal("december.csv") == "the book is open in another window"
    press(first, "1\r", "Filed 4.50")
    expect quit(first) == 0
    expect quit(start("", "Filed 4.50")) == 0
  })
}

fn set_free_bytes(free: Int) {
  scenarios.main_host().edit_disk(disk => disk.free_bytes = free)
}

test "a save that fails is shown, and is tried again" with scenarios {
  with_machine(() => {
    program = start("december.csv", "SHELL")
    set_free_bytes(0)
    press(program, "1\r", "NOT SAVED")
    set_free_bytes(1_000_000)
    expect becomes_true(5s, () => not text_of(program).contains("NOT SAVED"))
    program.signal(:kill)
    _ = program.wait_for_exit(1s)
    expect quit(start("", "Filed 4.50")) == 0
  })
}

test "quitting with choices that can't be saved is a failure" with scenarios {
  with_machine(() => {
    program = start("december.csv", "SHELL")
    set_free_bytes(0)
    press(program, "1\r", "NOT SAVED")
    expect quit(program) == 1
      and program.terminal_output().contains("spending: can't save the book")
  })
}

test "it says why it can't start, and leaves a damaged book alone" with scenarios {
  with_machine(() => {
    expect refusal("") == "the book is empty: name a statement's CSV file"
    expect refusal("missing.csv").contains("no such file")
    expect refusal("december.csv").starts_with("can't use the terminal")
    expect refusal("--month 2026-01") == "the book has no lines for 2026-01"

    scenarios.write_file("book/book.json", "shopping list")
    expect refusal("december.csv").starts_with("book.json is damaged")
    expect scenarios.read_file("book/book.json") == "shopping list"
  })
}

test "a book that can't be read isn't taken for an empty one" with scenarios {
  with_machine(() => {
    scenarios.write_file("book/book.json/inside", "")
    expect refusal(each("--table", "december.csv --table")).starts_with("can't read the book")
  })
}

test "the table can be printed, for every month or for one" with scenarios {
  with_machine(() => {
    november = """
      Category           2026-11
      = Spending            0.00
      Undecided            44.50
      = Statement total    44.50

      """
    expect run_command("--book book december.csv --month 2026-11 --table")
      == CommandResult { stdout: november, stderr: "Added 2 lines.\n" }

    scenarios.write_file("more.csv", "Date,Description,Amount\n03/12/2026,BUS,-2\n")
    both = run_command("--book book more.csv --dates day-first --purchases positive --table").stdout
    expect both.contains("2026-11  2026-12") and both.contains("44.50    -2.00")
    expect run_command("--book book --month 2026-11 --table").stdout == november
  })
}

// Loads a statement, and returns the notice.
fn notice_for(file: [u8], options: Str = "") -> Text {
  scenarios.write_file("statement.csv", file)
  result = run_command("--book book statement.csv --table {options}")
  expect result.exit_code == 0
  result.stderr.trim()
}

// Returns the number of lines and the total of each month that's saved.
fn saved_months() -> List<Text> {
  ledger = book_file.decode(scenarios.read_file("book/book.json") else panic("it wasn't saved"))
  ledger.months().map(month => {
    lines = ledger.lines.filter(line => line.month == month)
    "{month}: {lines.size} for {lines.sum(line => line.entry.amount)}"
  })
}

test "an early download isn't counted again with the full statement" with scenarios {
  with_machine(() => {
    expect notice_for(samples.november_file) == "Added 15 lines."
    expect notice_for(samples.early_december_file)
      == "Added 6 lines. November 2026 has 15 earlier lines."
        + " If that's another statement, load it again with --month."
    notice = notice_for(samples.december_file)
    expect saved_months() == ["2026-11: 15 for 156.99", "2026-12: 12 for 335.95"]
    expect notice == "Added 6 lines. 6 lines moved from November 2026."
  })
}

test "a fare on closing day counts on both statements, with a warning" with scenarios {
  with_machine(() => {
    _ = notice_for(
      "Date,Description,Amount\n2026-11-02,SHELL,40\n2026-11-14,BUS,2.50\n",
      "--purchases positive",
    )
    expect notice_for(
      "Date,Description,Amount\n2026-11-14,BUS,2.50\n2026-12-10,BAKERY,4\n",
      "--purchases positive",
    ) == "Added 2 lines. Check for an overlap: another month has 1 line just the same."
    expect saved_months() == ["2026-11: 2 for 42.50", "2026-12: 2 for 6.50"]
  })
}

test "a line that comes back with another amount isn't counted twice unannounced" with scenarios {
  with_machine(() => {
    // The early download was read with the wrong sign, or lacks a tip, or was cut short.
    (early, final) = each(("612.50", "612.50"), ("-40.00", "-48.00"), ("-14", "-141.27"))
    start = "Date,Description,Amount\n2026-11-17,ACME"
    sign = if early.starts_with("-") { "negative" } else { "positive" }
    _ = notice_for("{start},{early}", "--purchases {sign}")
    expect notice_for(
      "{start},{final}\n2026-11-20,BUS,-2\n2026-12-10,BAKERY,-4\n",
      "--purchases negative",
    )
      == "Added 3 lines. Check for a repeat: the book had another amount for 1 line,"
        + " starting with 2026-11-17 ACME."
  })
}

// Loads rows of 2026 in which purchases are positive, and returns the notice.
fn load_rows(rows: [Str], options: Str = "") -> Text {
  lines = rows.map(row => "2026-{row}\n").join("")
  notice_for("Date,Description,Amount\n{lines}", "--purchases positive {options}")
}

test "a line that was counted twice stays removed, until a file has it again" with scenarios {
  with_machine(() => {
    early = ["11-03,DINER,40.00", "11-04,SHOP,20.00"]
    _ = load_rows(early)
    expect quit(start("", "SHOP"), "n4\rq") == 0
    expect load_rows(["11-03,DINER,48.00", "11-04,SHOP,20.00", "11-09,CAFE,5.00"])
      == "Added 2 lines. 1 line was already in the book. Check for a repeat:"
        + " the book had another amount for 1 line, starting with 2026-11-03 DINER."

    program = start("", "statement 113.00")
    mended = "Filed 20.00 + undecided 53.00 (2 lines) = statement 73.00"
    press(program, "X", "2026-11-03 DINER 40.00")
    press(program, "y", mended)
    press(program, "u", "statement 113.00")
    expect quit(program, "Xyq") == 0
    expect quit(start("", mended)) == 0

    _ = load_rows(early)
    expect saved_months() == ["2026-11: 4 for 113.00"]
  })
}

test "loading a file again with its month mends a wrong one" with scenarios {
  with_machine(() => {
    october: List<Str> = ["10-03,SHOP,20.00", "10-20,CAFE,10.00"]
    november: List<Str> = ["11-03,GARAGE,30.00", "11-20,CAFE,5.00"]
    bus: List<Str> = ["12-02,BUS,2.50"]
    _ = load_rows(october)
    expect quit(start("", "SHOP"), "4\rq") == 0
    _ = load_rows(november)
    _ = load_rows(october + november + bus, "--month 2026-12")
    expect load_rows(october) == "Added 0 lines. 2 lines were already in the book."
    expect saved_months() == ["2026-12: 5 for 67.50"]

    expect load_rows(october, "--month 2026-10")
      == "Added 0 lines. 2 lines moved from December 2026."
    expect quit(start("--month 2026-10", "Filed 20.00 + undecided 10.00")) == 0
    _ = load_rows(november, "--month 2026-11")
    expect saved_months() == ["2026-10: 2 for 30.00", "2026-11: 2 for 35.00", "2026-12: 1 for 2.50"]
    _ = load_rows(bus, "--month 2026-11")
    expect saved_months() == ["2026-10: 2 for 30.00", "2026-11: 3 for 37.50"]
  })
}

test "a statement that one old line makes a history is pointed out, and can be mended"
    with scenarios {
  with_machine(() => {
    rows = ["10-20,DISPUTE,-40.00", "11-18,CAFE,10.00", "12-12,SHOP,20.00"]
    expect load_rows(rows)
      == "Added 3 lines. The new lines went under their calendar months."
        + " If this is one statement, load it again with --month."
    expect saved_months().size == 3
    expect load_rows(rows) == "Added 0 lines. 3 lines were already in the book."
    expect load_rows(rows, "--month 2026-12")
      == "Added 0 lines. 2 lines moved from October 2026 and November 2026."
        + " 1 line was already in the book."
    expect saved_months() == ["2026-12: 3 for -10.00"]
  })
}

test "two statements that end in one month are pointed out, and can be parted" with scenarios {
  with_machine(() => {
    first = ["10-04,SHOP,20.00", "11-02,BUS,2.50"]
    expect load_rows(first) == "Added 2 lines."
    expect load_rows(["11-05,GARAGE,30.00", "11-30,CAFE,10.00"])
      == "Added 2 lines. November 2026 has 2 earlier lines."
        + " If that's another statement, load it again with --month."
    expect saved_months() == ["2026-11: 4 for 62.50"]
    _ = load_rows(first, "--month 2026-10")
    expect saved_months() == ["2026-10: 2 for 22.50", "2026-11: 2 for 40.00"]
  })
}

test "a refused file leaves the book as it was" with scenarios {
  with_machine(() => {
    _ = load_rows(["11-03,CAFE,10.00"])
    before = scenarios.read_file("book/book.json")
    (rows, reason) = each(
      ("2026-11-10,PAYMENT,-500.00\n2026-11-12,SHOP,-20.00", "--purchases"),
      ("2026-11-03,\"BIG CAFE,10.00\n2026-11-04,PIZZA 12\",20.00", "line 3: a quote"),
    )
    scenarios.write_file("bad.csv", "Date,Description,Amount\n2026-11-03,CAFE,10.00\n{rows}")
    expect refusal("bad.csv --month 2026-12 --table").contains(reason)
    expect scenarios.read_file("book/book.json") == before
  })
}

test "a line above the titles refuses the file, and a heading doesn't" with scenarios {
  with_machine(() => {
    above = "2026-11-01,AIRLINE,900.00\n2026-11-04,CAFE,20.00\n"
    rest = """
      Date,Description,Amount
      2026-11-05,FUEL,30.00
      2026-11-06,GYM,25.00
      2026-11-03,SHOP,10.00
      """
    (first_row, line) = each(("", 1), ("Trans Date,Description,Amount\n", 2))
    scenarios.write_file("sorted.csv", "{first_row}{above}{rest}")
    expect refusal("sorted.csv --purchases positive --table")
      == "can't read the statement: line {line}: it's above the titles: move them to the top"
    expect scenarios.read_file("book/book.json") is none

    heading = "Account,1234\nClosing date,2026-11-30\nBalance as of,2026-11-30,65.00\n"
    expect notice_for("{heading}{rest}", "--purchases positive") == "Added 3 lines."
    expect saved_months() == ["2026-11: 3 for 65.00"]
  })
}

test "whatever fails, a statement is added whole or not at all" with scenarios {
  with_machine(() => {
    scenarios.write_file("november.csv", "Date,Description,Amount\n2026-11-03,BUS,2 DR\n")
    expect run_command("--book book november.csv --table").exit_code == 0
    check_all_or_nothing("--book book december.csv --table", reads: ["--book book --table"])
  })
}

test "two copies that load statements at once act as if they took turns" with scenarios {
  with_machine(() => {
    scenarios.write_file("november.csv", "Date,Description,Amount\n2026-11-03,BUS,2 DR\n")
    other = each("november.csv", "december.csv", "")
    check_concurrent("--book book december.csv --table", "--book book {other} --table", busy: [
      "another window",
    ])
  })
}

const visa_rows: List<Str> = [
  "11-03,SHOP,60.00", "11-05,BUS,2.50", "11-09,BUS,2.50", "11-20,CAFE,10.00",
]

const amex_rows: List<Str> = [
  "11-05,BUS,2.50", "11-09,BUS,2.50", "11-12,SHOP,40.00", "11-20,CAFE,12.00",
]

fn with_two_cards(scene: fn()) {
  with_machine(() => {
    expect load_rows(visa_rows, "--card Visa") == "Visa is a new card. Added 4 lines."
    expect load_rows(amex_rows, "--card Amex") == "Amex is a new card. Added 4 lines."
    scene()
  })
}

// Returns the table that's printed, on one line.
fn printed(options: Str = "") -> Text {
  run_command("--book book --table {options}").stdout.words().list().join(" ")
}

test "the same fare counts on both cards, and a card's name is known in any case" with scenarios {
  with_two_cards(() => {
    expect printed().ends_with("= Statement total 132.00 on Amex 57.00 on Visa 75.00")
    expect printed("--card visa").ends_with("= Statement total 75.00")
    before = scenarios.read_file("book/book.json")
    expect load_rows(amex_rows, "--card AMEX") == "Added 0 lines. 4 lines were already in the book."
    expect scenarios.read_file("book/book.json") == before
  })
}

test "a file with no --card goes to the book's only card" with scenarios {
  with_machine(() => {
    _ = load_rows(visa_rows, "--card Visa")
    expect load_rows(visa_rows) == "Added 0 lines. 4 lines were already in the book."
  })
}

test "a missing or bad card is refused, and the book stays as it was" with scenarios {
  with_two_cards(() => {
    before = scenarios.read_file("book/book.json")
    expect refusal("december.csv") == "the book has Amex and Visa, so name a card with --card"
    expect refusal("--card Diners") == "the book has no card named Diners, only Amex and Visa"
    spaced = run_command(`--book book december.csv --card "My card"`)
    expect spaced.exit_code == 2 and spaced.stderr.contains("1 to 12 letters, digits or hyphens")
    expect scenarios.read_file("book/book.json") == before
  })
}

test "each card's early download moves by itself" with scenarios {
  with_machine(() => {
    early: List<Str> = ["10-20,BUS,2.50", "10-25,CAFE,10.00"]
    _ = load_rows(early, "--card Visa")
    expect load_rows(early, "--card Amex")
      == "Amex is a new card. Added 2 lines. Check the card: most of this file is also on Visa."
    expect saved_months() == ["2026-10: 4 for 25.00"]
    expect load_rows(early + ["11-10,SHOP,20.00"], "--card Visa")
      == "Added 1 line. 2 lines moved from October 2026."
        + " Check the card: most of this file is also on Amex."
    expect printed().ends_with("total 12.50 32.50 on Amex 12.50 0.00 on Visa 0.00 32.50")

    // The early file opens on a month of its own card's, though Amex still has an October.
    _ = load_rows(early, "--card Visa")
    expect quit(start("statement.csv --purchases positive --card Visa", "November 2026 · Visa"))
      == 0

    _ = load_rows(early, "--card Amex --month 2026-11")
    expect saved_months() == ["2026-11: 5 for 45.00"]
  })
}

test "a card that has nothing in a month still shows that month" with scenarios {
  with_two_cards(() => {
    scenarios.write_file("more.csv", "Date,Description,Amount\n2026-12-04,GARAGE,30.00\n")
    program = start("more.csv --purchases positive --card Visa", "December 2026 · Visa")
    before = scenarios.read_file("book/book.json")
    press(program, "v", "December 2026 · All cards")
    press(program, "", "statement 30.00")
    press(program, "v", "Amex has no lines this month.")
    press(program, "", "statement 0.00")
    press(program, "1sXy\tXy\t\tu", "There's nothing to undo.")
    press(program, left, "November 2026 → · Amex")
    press(program, "", "statement 57.00")
    expect quit(program) == 0 and scenarios.read_file("book/book.json") == before
    expect printed("--card Amex").ends_with("= Statement total 57.00 0.00")
  })
}

test "a file that went to a misspelled card is pointed out, and can be taken out" with scenarios {
  with_two_cards(() => {
    expect load_rows(visa_rows, "--card Vsia")
      == "Vsia is a new card. Added 4 lines. Check the card: most of this file is also on Visa."
    program = start("--card Vsia", "November 2026 · Vsia")
    press(program, "", "statement 75.00")
    press(program, "\tX", "4 lines on Vsia")
    press(program, "y", "November 2026 · All cards")
    press(program, "", "statement 132.00")
    expect printed().ends_with("total 132.00 on Amex 57.00 on Visa 75.00")
    press(program, "u", "statement 207.00")
    expect printed().ends_with("total 207.00 on Amex 57.00 on Visa 75.00 on Vsia 75.00")
    expect quit(program) == 0
  })
}

// The Visa file, with SHOP under Home, as it was saved before there were cards.
const old_book = """
  \{"categories": ["Card payment", "Home"], "rules": [], "lines": [
    \{"month": "2026-11", "date": "2026-11-03", "description": "SHOP", "amount": 60.00,
      "parts": [\{"category": 1, "amount": 60.00}]},
    \{"month": "2026-11", "date": "2026-11-05", "description": "BUS", "amount": 2.50},
    \{"month": "2026-11", "date": "2026-11-09", "description": "BUS", "amount": 2.50},
    \{"month": "2026-11", "date": "2026-11-20", "description": "CAFE", "amount": 10.00}]}
  """

test "an old book is on Main, which can be renamed and joined by another card" with scenarios {
  with_machine(() => {
    scenarios.write_file("book/book.json", old_book)
    expect printed()
      == "Category 2026-11 Home 60.00 = Spending 60.00 Undecided 15.00 = Statement total 75.00"
    _ = load_rows(["11-25,GARAGE,30.00"])
    expect printed("--card Main").ends_with("= Statement total 105.00")
    expect quit(start("", "GARAGE"), "\tRVisa\rq") == 0
    expect quit(start("", "November 2026 · Visa")) == 0
    _ = load_rows(amex_rows, "--card Amex")
    expect printed().ends_with("total 162.00 on Amex 57.00 on Visa 105.00")
  })
}

test "a correction is saved, and neither the full statement nor the early one repeats its line"
    with scenarios {
  with_machine(() => {
    others: List<Str> = ["11-03,SHOP,60.00", "11-09,FUEL,1.00", "11-12,SHOP,-15.00"]
    early = others + ["11-05,BISTRO,40.00"]
    _ = load_rows(early)
    program = start("", "statement 86.00")
    press(program, "n2", "Make it a rule?")
    press(program, escape, "1.00  FUEL")
    press(program, "{up}e47.5\r", "Corrected from 40.00 to 47.50.")
    program.signal(:kill)
    _ = program.wait_for_exit(1s)
    expect quit(start("", "Filed 47.50 + undecided 46.00 (3 lines) = statement 93.50")) == 0

    expect load_rows(others + ["11-05,BISTRO,47.50", "11-20,CAFE,10.00"])
      == "Added 1 line. 4 lines were already in the book."
    expect load_rows(early).starts_with("Added 0 lines.")
    expect printed()
      == "Category 2026-11 Eating out 47.50 = Spending 47.50 Undecided 56.00 = Statement total 103.50"
  })
}

const three_lines: List<Str> = ["11-03,SHOP,10.00", "11-04,CAFE,20.00", "11-05,FUEL,30.00"]
const december_lines: List<Str> = ["12-03,SHOP,1.00", "12-04,CAFE,2.00", "12-05,FUEL,3.00"]

fn rename_folder(from: Path, to: Path) {
  scenarios.main_host().run_function(() => io.rename(from, to) catch e { panic("{e}") })
}

// Leaves a copy under the book's name, so that a lock on the old folder keeps nobody out.
fn replace_folder(old_name: Path) {
  saved = scenarios.read_file("book/book.json") else panic("it wasn't saved")
  rename_folder("book", old_name)
  scenarios.write_file("book/book.json", saved)
}

test "a month that's loaded into a replaced folder isn't wiped out" with scenarios {
  with_machine(() => {
    _ = load_rows(three_lines)
    first = start("", "SHOP")
    replace_folder("old")
    expect load_rows(december_lines) == "Added 3 lines."
    press(first, "1\r", "NOT SAVED")
    press(first, "", "another window")
    expect quit(first) == 1 and saved_months() == ["2026-11: 3 for 60.00", "2026-12: 3 for 6.00"]
  })
}

test "a save that's tried again leaves a new book alone, and waits for its own" with scenarios {
  with_machine(() => {
    _ = load_rows(three_lines)
    first = start("", "SHOP")
    rename_folder("book", "old")
    press(first, "1\r", "NOT SAVED")
    if each(true, false) {
      expect load_rows(december_lines) == "Added 3 lines."
      _ = tasks.sleep(5s)
      expect saved_months() == ["2026-12: 3 for 6.00"] and text_of(first).contains("NOT SAVED")
      rename_folder("book", "new")
    }

    rename_folder("old", "book")
    expect becomes_true(5s, () => not text_of(first).contains("NOT SAVED"))
    expect printed().contains("Groceries 10.00") and quit(first) == 0
  })
}

test "a save is tried again, even if it failed with its file in place" with scenarios {
  with_machine(() => {
    _ = load_rows(three_lines)
    program = start("", "SHOP")
    scenarios.set_disk_fault(:error_after(each(0, 1)))
    press(program, "1\r", "NOT SAVED")
    press(program, "2\r", "Filed 30.00")
    scenarios.set_disk_fault(:ok)
    expect becomes_true(5s, () => not text_of(program).contains("NOT SAVED"))
    expect printed().contains("= Spending 30.00") and quit(program) == 0
  })
}

test "a book that's put back as it was earlier is left alone, and a missing one is saved again"
    with scenarios {
  with_machine(() => {
    _ = load_rows(three_lines)
    earlier = scenarios.read_file("book/book.json") else panic("it wasn't saved")
    program = start("", "SHOP")
    press(program, "1\r", "Filed 10.00")
    scenarios.write_file("book/book.json", earlier)
    press(program, "2\r", "NOT SAVED")
    expect scenarios.read_file("book/book.json") == earlier

    scenarios.remove_file("book/book.json")
    expect quit(program) == 0 and printed().contains("= Spending 30.00")
  })
}

test "another window's choice is left alone, even if this one once tried to save the same"
    with scenarios {
  with_machine(() => {
    _ = load_rows(three_lines)
    first = start("", "SHOP")
    replace_folder("old")
    second = start("", "SHOP")
    press(second, "2", "Make it a rule?")
    press(second, escape, "20.00  CAFE")
    press(first, "1", "NOT SAVED")
    press(first, "\r2\r", "Filed 30.00")
    expect quit(second, "{up}1\x03") == 130
    expect quit(first) == 1 and printed().contains("Groceries 10.00 = Spending 10.00")
  })
}

// Returns each line and each choice that's saved.
fn saved_work() -> Set<(statement.Entry, book.Choice)> {
  ledger = book_file.decode(scenarios.read_file("book/book.json") else return Set())
  Set.of(ledger.lines.flat_map(line => [
    (line.entry, book.Choice.unmade),
    (line.entry, line.choice),
  ]))
}

type Mishap = nothing | replaced | moved_away
type Step = open_window | load | file(window: Size) | quit(window: Size)

// Lines are only added and filed, so whatever is missing after a step was saved over.
test "wherever the folder goes, no copy saves over another's work" (steps: [(Mishap, Step); 6])
    with scenarios {
  with_machine(() => {
    var windows: List<HostProcess> = [start("december.csv", "SHELL")]
    for at, (mishap, step) in steps {
      day = (at + 1).zero_pad(2)
      if scenarios.read_file("book/book.json") is not none {
        if mishap is :replaced { replace_folder("old{day}") }
        if mishap is :moved_away { rename_folder("book", "old{day}") }
      }

      work = saved_work()
      scenarios.write_file("{day}.csv", "Date,Description,Amount\n2026-11-{day},SHOP,{day} DR")
      match step {
        :open_window => windows.push(start_command("--book book {day}.csv", has_terminal: true))
        :load => _ = run_command("--book book {day}.csv --table")
        :file(window) => windows[window % windows.size].type_text("1{escape}")
        :quit(window) => windows[window % windows.size].type_text("q")
      }

      _ = tasks.sleep(300ms)
      expect saved_work().has_all(work)
      settled = saved_work()
      _ = tasks.sleep(time_between_retries)
      expect saved_work().has_all(settled)
    }

    for window in windows { window.signal(:kill) }
  })
}

test "a folder that's replaced in the middle of a save isn't saved over" with scenarios {
  with_machine(() => {
    _ = load_rows(three_lines)
    first = start("", "SHOP")
    operation = each(1..=40)
    (_, loaded) = sim.pause_at_file_operation(
      operation,
      1m,
      () => quit(first, "1\rq"),
      _ => {
        replace_folder("old")
        load_rows(december_lines)
      },
    )

    if operation == 40 { expect loaded is none }  // So no operation was left out.
    if loaded is not none { expect saved_months().has("2026-12: 3 for 6.00") }
  })
}

const positive = "--purchases positive"

// Returns the three lines as a file, with other bytes for one name.
fn file_with(name: Str, bytes: [u8]) -> List<u8> {
  rows = three_lines.map(row => "2026-{row}\n").join("")
  "Date,Description,Amount\n{rows}".bytes.replace(name, bytes)
}

test "a name that's cut inside a letter doesn't make another line count twice" with scenarios {
  with_machine(() => {
    early = file_with("CAFE", "CAFÉ")
    later = concat([early, "2026-11-06,BOULANGERIE P", [0xc3], ",5.00\n"])
    _ = notice_for(early, positive)
    expect notice_for(later, positive) == "Added 1 line. 3 lines were already in the book."
    expect notice_for(later, positive) == "Added 0 lines. 4 lines were already in the book."
    expect saved_months() == ["2026-11: 4 for 65.00"]
  })
}

// As it was saved when a file that wasn't UTF-8 was read as Latin-1.
const latin1_book = """
  \{"categories": ["Card payment"], "rules": [], "lines": [
    \{"month": "2026-11", "date": "2026-11-03", "description": "JOE\u{92}S", "amount": 10.00},
    \{"month": "2026-11", "date": "2026-11-04", "description": "CAFE", "amount": 20.00},
    \{"month": "2026-11", "date": "2026-11-05", "description": "FUEL", "amount": 30.00}]}
  """

test "a curly apostrophe is the same in UTF-8, in Windows-1252 and in an old book" with scenarios {
  with_machine(() => {
    files = [file_with("SHOP", "JOE’S"), file_with("SHOP", concat(["JOE", [0x92], "S"]))]
    if each(true, false) {
      _ = notice_for(files[each(0, 1)], positive)
    } else {
      scenarios.write_file("book/book.json", latin1_book)
    }

    expect notice_for(files[each(0, 1)], positive)
      == "Added 0 lines. 3 lines were already in the book."
    expect saved_months() == ["2026-11: 3 for 60.00"] and quit(start("", "10.00  JOE’S")) == 0
  })
}

test "a line is named for its Transaction Details, and not for the cardholder" with scenarios {
  with_machine(() => {
    _ = notice_for(
      "Date,Name,Transaction Details,Amount\n2026-11-03,CARDHOLDER,CAFE,10.00",
      positive,
    )
    expect saved_work().all(((entry, _)) => entry.description == "CAFE")
    expect notice_for("Date,Transaction Details,Amount\n2026-11-03,CAFE,10.00", positive)
      == "Added 0 lines. 1 line was already in the book."
  })
}
