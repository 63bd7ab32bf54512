// Types into the built program, PROGRAM, on a terminal of its own, and checks what it draws.
//
// Keep this to starting, a key or two and quitting. Test whole screens with a ui.Session.
import exec
import io
import net
import tasks
import extra/tui

// A script can't import src/keyboard.tests.
const add = "\x0f"   // Ctrl-O
const quit = "\x11"  // Ctrl-Q

// Plays the program's output on `screen`, which is a terminal emulator, until that shows `text`.
fn wait_for(terminal: net.Conn, edit screen: tui.Pane, text: Str) {
  while not screen.frame(0).text().contains(text) {
    output = tasks.limit_waits(10s, () => terminal.next()) catch _ { none }
    _ = screen.push(output else panic("it didn't show {text}, but {screen.frame(0).text()}"))
  }
}

// Each step has some keys to type, and the text that they should bring up.
fn play(program: exec.Command, steps: [(Str, Str)]) {
  options = exec.Start {
    input: :terminal,
    output: :terminal,
    rows: 24,
    columns: 80,
    input_permit: exec.any_input(),
  }

  :started(child) = exec.start(program, options) else panic("it didn't start")
  terminal = Exec.stream(child, :input) else panic("it has no terminal")
  var screen = tui.Pane.new(80, 24, 0)
  wait_for(terminal, edit screen, "Groups MAY be empty")
  for (keys, text) in steps {
    terminal.add(keys.bytes)
    wait_for(terminal, edit screen, text)
  }

  terminal.add(quit.bytes)

  // Read to the end, since it can't end while the terminal's buffer is full.
  while tasks.limit_waits(10s, () => terminal.next()) is not none {}
  if not exec.wait_for_end(child) is :exited(0) { panic("it didn't end cleanly") }
}

fn main() {
  program = Env.get("PROGRAM") else panic("PROGRAM isn't set")
  play("{program}", [
    ("some bakers are tall\r", "Bo: a baker, a singer, not tall"),
    ("\t", "Groups are NEVER empty"),
    ("some bakres are tall\r", "I read “bakres” as “bakers”."),
  ])

  // No sheet has more puzzles than this one.
  io.save("largest.txt", "no A is B;no B is C\n".repeat(52_428))
  play("{program} --sheet largest.txt --puzzle 52428", [
    ("nothing\r", "Puzzle 52428/52428, 1 solved"),
    ("{add}All whales are mammals\rNo fish are mammals\r", "Puzzle 52429/52429, 1 solved"),
  ])

  // This took time in proportion to the square of its length.
  io.save("commas.txt", "all A{",".repeat(1_048_000)} are B. all B are C.")
  play("{program} --sheet commas.txt", [("", "All A are B.")])
}
