// These tests run the real main on a fake terminal. Time is simulated, so waiting takes no time.
import sockets { FakeSignals }
import system { FakeEnv, FakeLog, FakeStdin, FakeStdout }
import unix { FakeTerminal }

with Env = FakeEnv.new(),
  Log = FakeLog.new(),
  Signals = FakeSignals.new(),
  Stdin = FakeStdin { input: [], stays_open: true },
  Stdout, Console = FakeStdout.new(),
  Terminal = FakeTerminal.new()

test "q quits, and the terminal is put back" {
  // If the q were lost, the program would rightly keep running.
  run_as_written()
  Stdin.after(1s, "j")
  Stdin.after(2s, "q")
  expect main() == 0 and Terminal.mode is :normal
  expect Stdout.out.contains("beekeeper") and not Stdout.out.contains("POSTBAG")
}

test "Ctrl-C isn't a success" {
  run_as_written()
  Stdin.after(1s, "\x03")
  expect main() == 130
}

test "the terminal is put back after SIGTERM" {
  run_as_written()  // If the signal were lost, the program would rightly keep running.
  Signals.after(1s, :term)
  _ = main()
  expect Terminal.mode is :normal and Signals.exit_signal == :term
}

test "it says so if there's no terminal" {
  Terminal.attached = false
  expect main() == 1 and Log.lines.any(line => line.contains("can't use the terminal"))
}

test "a number chooses the country" {
  run_as_written()
  Env.arguments = ["4294967295"]
  Stdin.after(1s, "q")
  expect main() == 0 and Stdout.out.contains("4294967295")
}

test "--postbag gives a postbag, with or without a number" {
  run_as_written()
  lines: List<List<Text>> = [
    ["--postbag"],
    ["--postbag", "4294967295"],
    ["4294967295", "--postbag"],
  ]
  arguments = each(lines)
  Env.arguments = arguments
  Stdin.after(1s, "q")
  expect main() == 0 and Stdout.out.contains("POSTBAG")
  expect Stdout.out.contains("4294967295") == (arguments.size == 2)
}

test "a country's number has to be in range" {
  Env.arguments = [each("-1", "4294967296", "Ruritania")]
  expect main() == 2
}

test "a second number is refused in one line, before the screen is taken over" {
  run_as_written()
  Env.arguments = ["2027", "2028"]
  expect main() == 2 and Stdout.out.is_empty() and Log.lines.size == 1
}

test "--days sets the deadline of either game, with the arguments in any order" {
  run_as_written()
  line = each(
    "--days 99",
    "--days 99 2000",
    "2000 --days 99",
    "--days 99 --postbag",
    "--days 99 --postbag 2000",
    "--postbag --days 99 2000",
    "2000 --postbag --days 99",
  )

  Env.arguments = line.words().map(word => copy word)
  Stdin.after(1s, "\r")
  Stdin.after(2s, "q")
  expect main() == 0 and Stdout.out.contains("99 days left")
  expect Stdout.out.contains("POSTBAG") == line.contains("--postbag")
  if line.contains("2000") { expect Stdout.out.contains(" no. 2000") }
}

test "--days may be as few as 7" {
  run_as_written()
  Env.arguments = ["2073", "--days", "7"]
  Stdin.after(1s, "q")
  expect main() == 0 and Stdout.out.contains(" 7 days in all.")
}

test "--days may be joined to its value by =" {
  run_as_written()
  Env.arguments = ["--days=9", "2000"]
  Stdin.after(1s, "q")
  expect main() == 0 and Stdout.out.contains(" 9 days in all.")
}

test "any other --days is refused in one line, before the screen is taken over" {
  run_as_written()
  cases: List<(List<Text>, Text)> = [
    (["--days", "6"], "must be 7 to 99"),
    (["--days", "100"], "must be 7 to 99"),
    (["--days", "-9"], "must be 7 to 99"),
    (["--days", "9.5"], "an integer"),
    (["--days", "ten"], "an integer"),
    (["--days"], "needs a value"),
    (["--days", "--postbag"], "needs a value"),
  ]

  (arguments, reason) = each(cases)
  Env.arguments = arguments
  expect main() == 2 and Stdout.out.is_empty() and Log.lines.size == 1
  expect Log.lines[0].contains("--days") and Log.lines[0].contains(reason)
}

test "--days is refused if it's given twice, whatever the values" {
  run_as_written()
  line = each(
    "--days ten --days 9 2000",
    "--days 30 --days 9",
    "--days 9 --postbag --days=9",
    "--days 9 --days ten",
    "--days=6 2000 --days=100 --days 9",
  )

  Env.arguments = line.words().map(word => copy word)
  Stdin.after(1s, "q")
  expect main() == 2 and Stdout.out.is_empty() and Log.lines.size == 1
  expect Log.lines[0].contains("--days was given twice")
}

test "--postbag may be given twice" {
  run_as_written()
  Env.arguments = ["--postbag", "--days", "30", "--postbag"]
  Stdin.after(1s, "q")
  expect main() == 0 and Stdout.out.contains("POSTBAG")
}
