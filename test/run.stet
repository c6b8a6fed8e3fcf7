// Plays a whole game and a whole postbag in the built program, PROGRAM, on a terminal of its own.
import exec
import net
import system { Setting }
import tasks
import extra/tui

// The way to the lost household in country 2027: each ledger's heading, and the row to choose.
const route: List<(Text, Size)> = [
  ("7 provinces", 3),
  ("7 counties", 4),
  ("7 districts", 4),
  ("7 parishes", 4),
  ("7 wards", 1),
  ("7 streets", 1),
  (" doors", 6),
]

// The way to each door of postbag 2027: how far to go back, and then how far down each ledger.
const postbag_routes: List<(Size, List<Size>)> = [
  (0, [3, 5, 5, 2, 0, 1, 15]),
  (4, [2, 6, 3, 4, 8]),
  (4, [6, 6, 2, 0, 4]),
]

// Plays the program's output on `screen`, which is a terminal emulator, until that shows `text`.
fn wait_for(terminal: net.Conn, edit screen: tui.Pane, text: Str) {
  while not screen.frame(0).text().contains(text) {
    output = tasks.limit_waits(10s, () => terminal.next()) catch _ { none }
    _ = screen.push(output else panic("it didn't show {text}, but {screen.frame(0).text()}"))
  }
}

fn play_country(terminal: net.Conn, edit screen: tui.Pane) {
  wait_for(terminal, edit screen, "ONE HOUSEHOLD IN MILLIONS")
  terminal.add("\r".bytes)
  for (level, part) in route {
    wait_for(terminal, edit screen, level)
    terminal.add(("j".repeat(part) + "\r").bytes)
  }

  wait_for(terminal, edit screen, "You took 7 of your")
  terminal.add("n".bytes)
  wait_for(terminal, edit screen, "Country no. 2028")
}

fn play_postbag(terminal: net.Conn, edit screen: tui.Pane) {
  wait_for(terminal, edit screen, "A POSTBAG OF THREE FORMS")
  terminal.add("\r\t".bytes)
  wait_for(terminal, edit screen, "[2]")
  for at, (steps_back, rows) in postbag_routes {
    terminal.add("\x7f".repeat(steps_back).bytes)
    for steps in rows { terminal.add(("j".repeat(steps) + "\r").bytes) }
    wait_for(
      terminal,
      edit screen,
      if at < 2 { "Form {at + 1} was delivered" } else { "ALL THREE" },
    )
  }

  terminal.add("n".bytes)
  wait_for(terminal, edit screen, "Postbag no. 2028")
}

fn main() {
  program = Env.get("PROGRAM") else panic("PROGRAM isn't set")
  for is_postbag in [false, true] { play(program, is_postbag) }

  help = exec.output("{program} --help", timeout: 10s)
  if not help.contains("--postbag  deliver three forms") {
    panic("the help has no postbag: {help}")
  }

  if not help.contains("--days N   allow N days") { panic("the help has no days: {help}") }
}

fn play(program: Setting, is_postbag: Bool) {
  options = exec.Start {
    input: :terminal,
    output: :terminal,
    rows: 24,
    columns: 80,
    input_permit: exec.any_input(),
  }

  start = if is_postbag {
    exec.start("{program} --postbag 2027", options)
  } else {
    exec.start("{program} 2027", options)
  }

  :started(child) = start else panic("it didn't start")
  terminal = Exec.stream(child, :input) else panic("it has no terminal")
  var screen = tui.Pane.new(80, 24, 0)
  if is_postbag { play_postbag(terminal, edit screen) } else { play_country(terminal, edit screen) }
  terminal.add("q".bytes)

  // Read to the end, since it can't end while the terminal's buffer is full.
  while tasks.limit_waits(10s, () => terminal.next()) is not none {}
  if not exec.wait_for_end(child) is :exited(0) { panic("it didn't end cleanly") }
}
