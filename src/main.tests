// These tests run the real main on a fake terminal. Time is simulated, so waiting takes no time.
import sockets { FakeSignals }
import system { FakeDisk, FakeEnv, FakeLog, FakeStdin, FakeStdout }
import unix { FakeTerminal }
import extra/tui
import ./samples { septa, spores }

with Env = FakeEnv.new(),
  Fs, Disk = FakeDisk.new(),
  Log = FakeLog.new(),
  Signals = FakeSignals.new(),
  Stdin = FakeStdin { input: [], stays_open: true },
  Stdout, Console = FakeStdout.new(),
  Terminal = FakeTerminal.new()

// Only the cells that change are sent, so this plays the output on an emulator, up to where the
// program leaves the full screen.
fn last_screen() -> Text {
  var pane = tui.Pane.new(80, 24, 0)
  _ = pane.push(Stdout.out.cut_bytes("\x1b[?1049l").0)
  pane.frame(0).text()
}

test "q quits, and the terminal is put back" {
  // If the q were lost, the program would rightly keep running.
  run_as_written()
  Stdin.after(1s, "1")
  Stdin.after(2s, "q")
  expect main() == 0 and Terminal.mode is :normal
  expect Stdout.out.contains("INVENTED PRACTICE SET")
}

test "Ctrl-C isn't a success" {
  run_as_written()
  Stdin.after(1s, "\x03")
  expect main() == 130
}

test "the terminal is put back after SIGTERM" {
  run_as_written()  // If the signal were lost, the program would rightly keep running.
  Signals.after(1s, :term)
  _ = main()
  expect Terminal.mode is :normal and Signals.exit_signal == :term
}

test "it says so if there's no terminal" {
  Terminal.attached = false
  expect main() == 1 and Log.lines.any(line => line.contains("can't use the terminal"))
}

test "a user's table is opened under its own name" {
  run_as_written()
  Env.arguments = ["mine.csv"]
  Fs.files["mine.csv"] = copy "Species,Color\nExplanation,When dry.\nA,gray\nB,orange\n".bytes
  Stdin.after(1s, "2")
  Stdin.after(2s, "q")
  expect main() == 0
  expect last_screen().contains("Lichen key: mine.csv") and last_screen().contains("One match: B.")
  expect not Stdout.out.contains("PRACTICE")
}

test "a table that can't be used is reported before the screen is taken" {
  run_as_written()
  Fs.files["short.csv"] = copy "Species,Color\nExplanation,When dry.\nA\n".bytes
  Fs.files["quote.csv"] = copy "Species,\"Color".bytes
  Fs.files["latin.csv"] = [0xe9]
  (name, message) = each(
    ("short.csv", "line 3: the number of cells is 1, but the first row has 2"),
    ("quote.csv", "line 1"),
    ("latin.csv", "Save it as CSV in UTF-8"),
    ("missing.csv", "no such file"),
  )

  Env.arguments = [name]
  expect main() == 1 and Stdout.out.is_empty()
  expect Log.lines.any(line => line.contains(message))
}

test "a name that's missing or repeated is refused, and so is a missing explanation" {
  run_as_written()
  (from, to, message) = each(
    ("Gamma", "alpha", "line 5: the species alpha is listed twice"),
    ("Gamma", "", "line 5: the species has no name"),
    ("Septa", "color", "two columns are called color"),
    ("Septa", "", "column 4 has no name in the first row"),
    ("Count them.", "", "the trait Septa has no explanation in the second row"),
  )

  Fs.files["mine.csv"] = septa.replace(from, to).into_bytes()
  Env.arguments = ["mine.csv"]
  expect main() == 1 and Stdout.out.is_empty()
  expect Log.lines == ["lichen-key: {message}"]
}

test "a measurement that can't be read is refused, with its line, trait and cell" {
  run_as_written()
  cell = each(
    "15-10",
    "10 µm",
    "1.234",
    "8|16",
    "(12-)10-15",
    "1 200",
    "10000",
    "15–10",
    "(12)10-15",
    "10-15(12)",
    "(10)",
  )
  Fs.files["mine.csv"] = spores.replace("10-15", cell).into_bytes()
  Env.arguments = ["mine.csv"]
  expect main() == 1 and Stdout.out.is_empty()
  for part in ["line 3:", "Spore length [µm]", cell] {
    expect Log.lines.any(line => line.contains(part))
  }
}
