// These tests run the real main on a fake terminal. Time is simulated, so waiting takes no time.
import sockets { FakeSignals }
import system { FakeDisk, FakeEnv, FakeLog, FakeStdin, FakeStdout }
import unix { FakeTerminal }
import extra/tui
import ./keyboard { add, interrupt, lone_escape, quit }

with Env = FakeEnv.new(),
  Fs, Disk, FileInfo, FileControl = FakeDisk.new(),
  Log = FakeLog.new(),
  Signals = FakeSignals.new(),
  Stdin = FakeStdin { input: [], stays_open: true },
  Stdout, Console = FakeStdout.new(),
  Terminal = FakeTerminal.new()

test "Ctrl-Q quits, and the terminal is put back" {
  // If the key were lost, the program would rightly keep running.
  run_as_written()
  Stdin.after(1s, "\t")
  Stdin.after(2s, quit)
  expect main() == 0 and Terminal.mode is :normal
  expect Stdout.out.contains("All bakers are singers.")
}

test "options choose the first puzzle and the setting" {
  run_as_written()
  Env.arguments = ["--puzzle", "6", "--never-empty"]
  Stdin.after(1s, quit)
  expect main() == 0
  expect Stdout.out.contains("All giants are shy.") and Stdout.out.contains("NEVER")
}

test "a puzzle that doesn't exist is refused" {
  Env.arguments = ["--puzzle", each("0", "65")]
  expect main() == 2
}

test "Ctrl-C isn't a success" {
  run_as_written()
  Stdin.after(1s, interrupt)
  expect main() == 130
}

test "the terminal is put back after SIGTERM" {
  run_as_written()  // If the signal were lost, the program would rightly keep running.
  Signals.after(1s, :term)
  _ = main()
  expect Terminal.mode is :normal and Signals.exit_signal == :term
}

test "it says so if there's no terminal" {
  Terminal.attached = false
  expect main() == 1 and Log.lines.any(line => line.contains("can't use the terminal"))
}

const week_3 = "# Week 3\nAll men are mortal. All Greeks are men.\n\nSome poets are rich; no rich people are sad\n"

fn run_with_sheet(contents: Str, puzzle: Int = 1, is_never_empty: Bool = false) -> u8 {
  Fs.files["sheet.txt"] = copy contents.bytes
  Env.arguments = ["--sheet", "sheet.txt", "--puzzle", "{puzzle}"]
  if is_never_empty { Env.arguments.push("--never-empty") }
  main()
}

fn printed_errors() -> Text {
  Stderr.write.calls.flat_map(call => call.args.bytes).utf8_lossy()
}

// What's on the screen just before Ctrl-Q, when these keys are typed at one of a sheet's puzzles.
fn sheet_screen_after(
  keys: Str,
  contents: Str = week_3,
  puzzle: Int = 2,
  is_never_empty: Bool = false,
) -> Text {
  run_as_written()
  Stdin.after(1s, keys)
  Stdin.after(2s, quit)
  expect run_with_sheet(contents, puzzle, is_never_empty) == 0
    and Fs.files["sheet.txt"] == contents.bytes

  var screen = tui.Pane.new(80, 24, 0)
  (drawn, _) = Stdout.out.cut_bytes("\x1b[?1049l")  // That puts the shell's screen back.
  _ = screen.push(drawn)
  screen.frame(0).text()
}

test "a sheet's puzzles take the place of the 64" {
  both = "some poets are not sad\r\rall Greeks are mortal\r"
  (keys, expected): (Text, Text) = each(
    (" ", "Puzzle 2/2, 0 solved"),
    ("some poets are not sad\r", "✓ It follows that some poets are not sad."),
    (both, "Puzzle 1/2, 2 solved"),
    ("{both}{add}all A are B\rall B are C\r", "Puzzle 3/3, 2 solved"),
  )
  expect sheet_screen_after(keys).contains(expected)
}

test "moving on from a sheet's only puzzle keeps its verdict, but ends its remark" {
  (keys, solved, sign, has_remark) =
    each(("", 1, "✓", true), ("\r", 1, "✓", false), ("\r\t", 0, "✗", false))
  contents = "All men are mortal. All Greeks are men."
  screen = sheet_screen_after("some Greks are mortal\r{keys}", contents, 1, is_never_empty: true)
  expect screen.contains("Puzzle 1/1, {solved} solved")
  expect screen.contains(sign)
  expect screen.contains("You'd be wrong if groups could be empty.") == (solved == 1)
  expect screen.contains("I read “Greks” as “Greeks”.") == has_remark
}

test "a pasted hyphen counts as the keyboard's, in a sheet, a statement or an answer" {
  happy = "✓ It follows that all non-smokers are"
  two_groups = "{add}All runners are non\u{2011}smokers\rSome non-smokers are runners\r"
  opened = "{two_groups}{lone_escape}All non-smokers are fit\r"  // Esc clears the line.
  (keys, expected): (Text, Text) = each(
    ("all non-smokers are happy\r", happy),
    ("all non\u{2010}smokers are happy\r", happy),
    (two_groups, "I read 2 groups: runners and non-smokers."),
    (opened, "Puzzle 2/2, 0 solved"),
    ("{opened}all runners are fit\r", "Puzzle 2/2, 1 solved"),
  )
  screen = sheet_screen_after(keys, "All non\u{2011}smokers are fit. All fit people are happy.", 1)
  expect screen.contains(expected) and not screen.contains("I read “")
}

test "a puzzle that isn't on the sheet is refused" {
  expect run_with_sheet(week_3, each(0, 3)) == 2 and Stdout.out.is_empty()
}

test "every bad line is reported, and the screen isn't opened" {
  contents = "All A are B. All B are C.\nAll A are B.\nNo A are B; some B are C\nAll A are B. All B are C. All A are C.\n"
  expect run_with_sheet(contents) == 1 and Stdout.out.is_empty()

  reason = "A line needs two statements, parted by a full stop or semicolon, but this has"
  expect printed_errors() == "rings: line 2: {reason} 1.\nrings: line 4: {reason} 3.\n"
}

test "a sheet with an opening A in a name is refused, advising a hyphen" {
  expect run_with_sheet("All A students are keen. Some students are lazy.") == 1
  expect printed_errors().starts_with("rings: line 1: First statement: An opening “a”")
  expect printed_errors().contains("hyphen") and Stdout.out.is_empty()
}

test "a sheet that says none but is refused" {
  Stdin.after(1s, quit)
  expect run_with_sheet("Some voters are not adults. NONE BUT members are voters.") == 1
  expect printed_errors().starts_with("rings: line 1: Second statement: ")
  expect printed_errors().contains("“but”") and Stdout.out.is_empty()
}

test "a line with therefore or so gets a sheet refused" {
  Stdin.after(1s, quit)
  contents = """
    All men are mortal; therefore all Greeks are men
    All men are mortal. All Greeks are men.
    So, all men are mortal. All Greeks are men.
    """
  expect run_with_sheet(contents) == 1 and Stdout.out.is_empty()

  reason = "marks a conclusion, but a puzzle needs two statements that are given."
  expect printed_errors().lines() == [
    "rings: line 1: Second statement: An opening “therefore” {reason}",
    "rings: line 3: First statement: An opening “so” {reason}",
  ]
}

test "a sheet with no puzzles is refused" {
  expect run_with_sheet("# Week 3\n") == 1 and Stdout.out.is_empty()
  expect printed_errors().contains("sheet.txt: there are no puzzles")
}

test "a sheet that can't be read is refused" {
  Env.arguments = ["--sheet", "missing.txt"]
  expect main() == 1 and Stdout.out.is_empty() and printed_errors().contains("missing.txt")
}

test "a sheet may have 1 MB, and no more" {
  run_as_written()
  Stdin.after(1s, quit)
  largest = week_3.pad_end(1_048_576, '#')
  expect run_with_sheet("{largest}#") == 1 and printed_errors().contains("over 1 MB")
  expect run_with_sheet(largest) == 0
}
