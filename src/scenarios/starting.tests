// Starting and ending the program, and printing its table.
import server/scenarios { CommandResult, run_command }
import ../samples
import ../screen { down, escape }
import ./machine { press, quit, refusal, start, with_machine }

const enter_full_screen = "\x1b[?1049h"
const leave_full_screen = "\x1b[?1049l"

test "the terminal is put back, however the program is ended" with scenarios {
  with_machine(() => {
    program = start("december.csv", "SHELL")
    expect program.terminal_output().contains(enter_full_screen)
    if each(true, false) {
      program.signal(:term)
      expect program.wait_for_exit(10s) == 143
    } else {
      expect quit(program) == 0
    }

    expect program.terminal_output().contains(leave_full_screen)
  })
}

test "it says why it can't start, and leaves a damaged book alone" with scenarios {
  with_machine(() => {
    expect refusal("") == "the book is empty: name a statement's CSV file"
    expect refusal("missing.csv").contains("no such file")
    expect refusal("december.csv").starts_with("can't use the terminal")
    expect refusal("--month 2026-01") == "the book has no lines for 2026-01"

    scenarios.write_file("book/book.json", "shopping list")
    expect refusal("december.csv").starts_with("book.json is damaged")
    expect scenarios.read_file("book/book.json") == "shopping list"
  })
}

test "a book that can't be read isn't taken for an empty one" with scenarios {
  with_machine(() => {
    scenarios.write_file("book/book.json/inside", "")
    expect refusal(each("--table", "december.csv --table")).starts_with("can't read the book")
  })
}

test "the table can be printed, for every month or for one" with scenarios {
  with_machine(() => {
    november = """
      Category           2026-11
      = Spending            0.00
      Undecided            44.50
      = Statement total    44.50

      """
    expect run_command("--book book december.csv --month 2026-11 --table")
      == CommandResult { stdout: november, stderr: "Added 2 lines.\n" }

    scenarios.write_file("more.csv", "Date,Description,Amount\n03/12/2026,BUS,-2\n")
    both = run_command("--book book more.csv --dates day-first --purchases positive --table").stdout
    expect both.contains("2026-11  2026-12") and both.contains("44.50    -2.00")
    expect run_command("--book book --month 2026-11 --table").stdout == november
  })
}

test "with no --book, the book is kept under HOME, which has to be set" with scenarios {
  with_machine(() => {
    expect run_command("december.csv --table") == CommandResult {
      exit_code: 1,
      stderr: "spending: HOME isn't set, so name a folder with --book\n",
    }

    expect run_command("HOME=home december.csv --table").exit_code == 0
    expect scenarios.read_file("home/.local/share/spending/book.json")?.contains("SHELL") == true
  })
}

test "README.md's first month runs as it's shown" with scenarios {
  with_machine(() => {
    scenarios.write_file("november.csv", samples.november_file)
    scenarios.write_file("december.csv", samples.december_file)
    program = start("november.csv", "Added 15 lines.")
    press(program, "1", "SAFEWAY, any purchase → Groceries")
    press(program, "\r", "48.30  SHELL")
    press(program, "3\r2\r8\r", "132.40  TARGET")
    press(program, "s100{down.repeat(3)}\r", "Make it a rule?")
    press(program, escape, "39.99  AMZN")
    press(program, "4\r0\r3\r2\r5\r7\r", "Every line of this month is decided.")
    expect quit(program) == 0
    expect run_command("--book book --table").stdout == """
      Category           2026-11
      Groceries           247.19
      Eating out           43.84
      Transport           122.95
      Home                 72.39
      Bills               118.63
      Clothing            149.00
      Fun                  15.49
      = Spending          769.49
      Card payment       -612.50
      Undecided             0.00
      = Statement total   156.99

      """

    next = start("december.csv", "(4 lines) = statement 335.95")
    press(next, "r\r", "-149.00 Clothing")
    expect quit(next) == 0
  })
}
