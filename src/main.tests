// These tests run the real main on a fake terminal. Time is simulated, so waiting takes no time.
import sockets { FakeSignals }
import system { FakeEnv, FakeLog, FakeStdin, FakeStdout }
import unix { FakeTerminal }
import ./sample

with Env = FakeEnv { vars: Map(), arguments: ["bank", "--today", "2027-01-11"] },
  Fs, Disk, FileInfo, FileControl = sample.disk(),
  Log = FakeLog.new(),
  Signals = FakeSignals.new(),
  Stdin = FakeStdin { input: [], stays_open: true },
  Stdout, Console = FakeStdout.new(),
  Terminal = FakeTerminal.new()

test "q quits, and the terminal is put back" {
  // If the q were lost, the program would rightly keep running.
  run_as_written()
  Stdin.after(2s, "q")
  expect main() == 0 and Terminal.mode is :normal
  expect Stdout.out.contains("Yogurt")
}

test "Ctrl-C isn't a success" {
  run_as_written()
  Stdin.after(1s, "\x03")
  expect main() == 130
}

test "Ctrl-C saves nothing from an open question, even after a pasted line break" {
  run_as_written()
  Stdin.after(1s, "pyq")
  expect main() == 0

  before = copy Fs.files
  Stdin.after(1s, "d\x1b[200~2027-01-14\n\x1b[201~")
  Stdin.after(2s, "\x03")
  expect main() == 130 and Fs.files == before
  expect Stdout.out.contains("Thu 14 Jan 2027")
}

test "the terminal is put back after SIGTERM" {
  run_as_written()  // If the signal were lost, the program would rightly keep running.
  Signals.after(1s, :term)
  _ = main()
  expect Terminal.mode is :normal and Signals.exit_signal == :term
}

test "it says so if there's no terminal" {
  Terminal.attached = false
  expect main() == 1 and Log.lines.any(line => line.contains("can't use the terminal"))
}

test "a mistake in a sheet stops it before it takes the screen" {
  Fs.files["bank/storage.csv"].extend("Dry,4\n")
  expect main() == 1 and Stdout.out.is_empty()
  expect Log.lines == ["intime: storage.csv: line 5: Dry is listed twice"]
}

test "it won't start as a new food bank while receiving.csv lists a load" {
  run_as_written()
  Stdin.after(1s, "pywq")
  expect main() == 0
  _ = Fs.files.swap_remove("bank/decisions.json")

  before = copy Fs.files
  Stdin.after(1s, "wq")
  expect main() == 1 and Fs.files == before
  expect Log.lines == [
    "intime: decisions.json is missing, but receiving.csv lists 2 pallets of Yogurt from Meadow Dairy. Restore decisions.json, or move receiving.csv away to start afresh.",
  ]
}
