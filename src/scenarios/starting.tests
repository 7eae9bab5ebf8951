// Starting and ending the program, and printing its table.
import server/scenarios { CommandResult, run_command }
import ./machine { quit, refusal, start, with_machine }

const enter_full_screen = "\x1b[?1049h"
const leave_full_screen = "\x1b[?1049l"

test "the terminal is put back, however the program is ended" with scenarios {
  with_machine(() => {
    program = start("december.csv", "SHELL")
    expect program.terminal_output().contains(enter_full_screen)
    if each(true, false) {
      program.signal(:term)
      expect program.wait_for_exit(10s) == 143
    } else {
      expect quit(program) == 0
    }

    expect program.terminal_output().contains(leave_full_screen)
  })
}

test "it says why it can't start, and leaves a damaged book alone" with scenarios {
  with_machine(() => {
    expect refusal("") == "the book is empty: name a statement's CSV file"
    expect refusal("missing.csv").contains("no such file")
    expect refusal("december.csv").starts_with("can't use the terminal")
    expect refusal("--month 2026-01") == "the book has no lines for 2026-01"

    scenarios.write_file("book/book.json", "shopping list")
    expect refusal("december.csv").starts_with("book.json is damaged")
    expect scenarios.read_file("book/book.json") == "shopping list"
  })
}

test "a book that can't be read isn't taken for an empty one" with scenarios {
  with_machine(() => {
    scenarios.write_file("book/book.json/inside", "")
    expect refusal(each("--table", "december.csv --table")).starts_with("can't read the book")
  })
}

test "the table can be printed, for every month or for one" with scenarios {
  with_machine(() => {
    november = """
      Category           2026-11
      = Spending            0.00
      Undecided            44.50
      = Statement total    44.50

      """
    expect run_command("--book book december.csv --month 2026-11 --table")
      == CommandResult { stdout: november, stderr: "Added 2 lines.\n" }

    scenarios.write_file("more.csv", "Date,Description,Amount\n03/12/2026,BUS,-2\n")
    both = run_command("--book book more.csv --dates day-first --purchases positive --table").stdout
    expect both.contains("2026-11  2026-12") and both.contains("44.50    -2.00")
    expect run_command("--book book --month 2026-11 --table").stdout == november
  })
}

test "with no --book, the book is kept under HOME, which has to be set" with scenarios {
  with_machine(() => {
    expect run_command("december.csv --table") == CommandResult {
      exit_code: 1,
      stderr: "spending: HOME isn't set, so name a folder with --book\n",
    }

    expect run_command("HOME=home december.csv --table").exit_code == 0
    expect scenarios.read_file("home/.local/share/spending/book.json")?.contains("SHELL") == true
  })
}
