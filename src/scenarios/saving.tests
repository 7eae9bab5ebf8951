// Keeping the book safe from kills, failing disks and other copies of the program.
import io
import server/scenarios {
  HostProcess, becomes_true, check_all_or_nothing, check_concurrent, run_command, start_command,
}
import sim
import tasks
import ../autosave { time_between_retries }
import ../screen { escape, up }
import ./machine {
  load_rows, press, printed, quit, refusal, saved_months, saved_work, start, text_of, three_lines,
  with_machine,
}

const december_lines: List<Str> = ["12-03,SHOP,1.00", "12-04,CAFE,2.00", "12-05,FUEL,3.00"]

fn set_free_bytes(free: Int) {
  scenarios.main_host().edit_disk(disk => disk.free_bytes = free)
}

fn rename_folder(from: Path, to: Path) {
  scenarios.main_host().run_function(() => io.rename(from, to) catch e { panic("{e}") })
}

// Leaves a copy under the book's name, so that a lock on the old folder keeps nobody out.
fn replace_folder(old_name: Path) {
  saved = scenarios.read_file("book/book.json") else panic("it wasn't saved")
  rename_folder("book", old_name)
  scenarios.write_file("book/book.json", saved)
}

test "a choice that's on the screen survives a kill" with scenarios {
  with_machine(() => {
    first = start("december.csv", "Added 2 lines.")
    press(first, "1\r", "Filed 4.50")
    first.signal(:kill)
    _ = first.wait_for_exit(1s)

    second = start("december.csv", "2 lines were already in the book.")
    press(second, "", "Filed 4.50 + undecided 40.00 (1 line) = statement 44.50")
    expect quit(second) == 0
  })
}

test "a choice that's typed just before quitting is saved" with scenarios {
  with_machine(() => {
    (keys, code) = each(("q", 0), ("\x03", 130))
    expect quit(start("december.csv", "SHELL"), "1\r{keys}") == code
    expect quit(start("", "Filed 4.50")) == 0
  })
}

test "a save that fails is shown, and is tried again" with scenarios {
  with_machine(() => {
    program = start("december.csv", "SHELL")
    set_free_bytes(0)
    press(program, "1\r", "NOT SAVED")
    set_free_bytes(1_000_000)
    expect becomes_true(5s, () => not text_of(program).contains("NOT SAVED"))
    program.signal(:kill)
    _ = program.wait_for_exit(1s)
    expect quit(start("", "Filed 4.50")) == 0
  })
}

test "a save is tried again, even if it failed with its file in place" with scenarios {
  with_machine(() => {
    _ = load_rows(three_lines)
    program = start("", "SHOP")
    scenarios.set_disk_fault(:error_after(each(0, 1)))
    press(program, "1\r", "NOT SAVED")
    press(program, "2\r", "Filed 30.00")
    scenarios.set_disk_fault(:ok)
    expect becomes_true(5s, () => not text_of(program).contains("NOT SAVED"))
    expect printed().contains("= Spending 30.00") and quit(program) == 0
  })
}

test "quitting with choices that can't be saved is a failure" with scenarios {
  with_machine(() => {
    program = start("december.csv", "SHELL")
    set_free_bytes(0)
    press(program, "1\r", "NOT SAVED")
    expect quit(program) == 1
      and program.terminal_output().contains("spending: can't save the book")
  })
}

test "whatever fails, a statement is added whole or not at all" with scenarios {
  with_machine(() => {
    scenarios.write_file("november.csv", "Date,Description,Amount\n2026-11-03,BUS,2 DR\n")
    expect run_command("--book book november.csv --table").exit_code == 0
    check_all_or_nothing("--book book december.csv --table", reads: ["--book book --table"])
  })
}

test "a second copy is kept out while the first has the book" with scenarios {
  with_machine(() => {
    first = start("december.csv", "SHELL")
    expect refusal("december.csv") == "the book is open in another window"
    press(first, "1\r", "Filed 4.50")
    expect quit(first) == 0
    expect quit(start("", "Filed 4.50")) == 0
  })
}

test "two copies that load statements at once act as if they took turns" with scenarios {
  with_machine(() => {
    scenarios.write_file("november.csv", "Date,Description,Amount\n2026-11-03,BUS,2 DR\n")
    other = each("november.csv", "december.csv", "")
    check_concurrent("--book book december.csv --table", "--book book {other} --table", busy: [
      "another window",
    ])
  })
}

test "a month that's loaded into a replaced folder isn't wiped out" with scenarios {
  with_machine(() => {
    _ = load_rows(three_lines)
    first = start("", "SHOP")
    replace_folder("old")
    expect load_rows(december_lines) == "Added 3 lines."
    press(first, "1\r", "NOT SAVED")
    press(first, "", "another window")
    expect quit(first) == 1 and saved_months() == ["2026-11: 3 for 60.00", "2026-12: 3 for 6.00"]
  })
}

test "a save that's tried again leaves a new book alone, and waits for its own" with scenarios {
  with_machine(() => {
    _ = load_rows(three_lines)
    first = start("", "SHOP")
    rename_folder("book", "old")
    press(first, "1\r", "NOT SAVED")
    if each(true, false) {
      expect load_rows(december_lines) == "Added 3 lines."
      _ = tasks.sleep(5s)
      expect saved_months() == ["2026-12: 3 for 6.00"] and text_of(first).contains("NOT SAVED")
      rename_folder("book", "new")
    }

    rename_folder("old", "book")
    expect becomes_true(5s, () => not text_of(first).contains("NOT SAVED"))
    expect printed().contains("Groceries 10.00") and quit(first) == 0
  })
}

test "a book that's put back as it was earlier is left alone, and a missing one is saved again"
    with scenarios {
  with_machine(() => {
    _ = load_rows(three_lines)
    earlier = scenarios.read_file("book/book.json") else panic("it wasn't saved")
    program = start("", "SHOP")
    press(program, "1\r", "Filed 10.00")
    scenarios.write_file("book/book.json", earlier)
    press(program, "2\r", "NOT SAVED")
    expect scenarios.read_file("book/book.json") == earlier

    scenarios.remove_file("book/book.json")
    expect quit(program) == 0 and printed().contains("= Spending 30.00")
  })
}

test "another window's choice is left alone, even if this one once tried to save the same"
    with scenarios {
  with_machine(() => {
    _ = load_rows(three_lines)
    first = start("", "SHOP")
    replace_folder("old")
    second = start("", "SHOP")
    press(second, "2", "Make it a rule?")
    press(second, escape, "20.00  CAFE")
    press(first, "1", "NOT SAVED")
    press(first, "\r2\r", "Filed 30.00")
    expect quit(second, "{up}1\x03") == 130
    expect quit(first) == 1 and printed().contains("Groceries 10.00 = Spending 10.00")
  })
}

test "a folder that's replaced in the middle of a save isn't saved over" with scenarios {
  with_machine(() => {
    _ = load_rows(three_lines)
    first = start("", "SHOP")
    operation = each(1..=40)
    (_, loaded) = sim.pause_at_file_operation(
      operation,
      1m,
      () => quit(first, "1\rq"),
      _ => {
        replace_folder("old")
        load_rows(december_lines)
      },
    )

    if operation == 40 { expect loaded is none }  // So no operation was left out.
    if loaded is not none { expect saved_months().has("2026-12: 3 for 6.00") }
  })
}

type Mishap = nothing | replaced | moved_away
type Step = open_window | load | file(window: Size) | quit(window: Size)

// Lines are only added and filed, so whatever is missing after a step was saved over.
test "wherever the folder goes, no copy saves over another's work" (steps: [(Mishap, Step); 6])
    with scenarios {
  with_machine(() => {
    var windows: List<HostProcess> = [start("december.csv", "SHELL")]
    for at, (mishap, step) in steps {
      day = (at + 1).zero_pad(2)
      if scenarios.read_file("book/book.json") is not none {
        if mishap is :replaced { replace_folder("old{day}") }
        if mishap is :moved_away { rename_folder("book", "old{day}") }
      }

      work = saved_work()
      scenarios.write_file("{day}.csv", "Date,Description,Amount\n2026-11-{day},SHOP,{day} DR")
      match step {
        :open_window => windows.push(start_command("--book book {day}.csv", has_terminal: true))
        :load => _ = run_command("--book book {day}.csv --table")
        :file(window) => windows[window % windows.size].type_text("1{escape}")
        :quit(window) => windows[window % windows.size].type_text("q")
      }

      _ = tasks.sleep(300ms)
      expect saved_work().has_all(work)
      settled = saved_work()
      _ = tasks.sleep(time_between_retries)
      expect saved_work().has_all(settled)
    }

    for window in windows { window.signal(:kill) }
  })
}
