// Plays a whole game in the built program, PROGRAM, on a terminal of its own.
import exec
import net
import settings
import tasks
import extra/tui

// The way to the lost household in country 2027: each ledger's heading, and the row to choose.
const route: List<(Text, Size)> = [
  ("7 provinces", 3),
  ("7 counties", 4),
  ("7 districts", 4),
  ("7 parishes", 4),
  ("7 wards", 1),
  ("7 streets", 1),
  (" doors", 6),
]

// Plays the program's output on `screen`, which is a terminal emulator, until that shows `text`.
fn wait_for(terminal: net.Conn, edit screen: tui.Pane, text: Str) {
  while not screen.frame(0).text().contains(text) {
    output = tasks.limit_waits(10s, () => terminal.next()) catch _ { none }
    _ = screen.push(output else panic("it didn't show {text}, but {screen.frame(0).text()}"))
  }
}

fn main() {
  program = settings.program("PROGRAM") else panic("PROGRAM isn't set")
  options = exec.Start {
    input: :terminal,
    output: :terminal,
    rows: 24,
    columns: 80,
    input_permit: exec.any_input(),
  }

  :started(child) = exec.start("{program} 2027", options) else panic("it didn't start")
  terminal = Exec.stream(child, :input) else panic("it has no terminal")
  var screen = tui.Pane.new(80, 24, 0)
  wait_for(terminal, edit screen, "ONE HOUSEHOLD IN MILLIONS")
  terminal.add("\r".bytes)
  for (level, part) in route {
    wait_for(terminal, edit screen, level)
    terminal.add(("j".repeat(part) + "\r").bytes)
  }

  wait_for(terminal, edit screen, "You took 7 of your")
  terminal.add("n".bytes)
  wait_for(terminal, edit screen, "Country no. 2028")
  terminal.add("q".bytes)

  // Read to the end, since it can't end while the terminal's buffer is full.
  while tasks.limit_waits(10s, () => terminal.next()) is not none {}
  if not exec.wait_for_end(child) is :exited(0) { panic("it didn't end cleanly") }
}
