// These tests run the real main on a fake terminal. Time is simulated, so waiting takes no time.
import sockets { FakeSignals }
import system { FakeDisk, FakeEnv, FakeLog, FakeStdin, FakeStdout }
import unix { FakeTerminal }
import ./fixtures

fn disk_with_wedding() -> FakeDisk {
  var disk = FakeDisk.new()
  disk.files["listing.csv"] = copy fixtures.wedding.bytes
  disk.files["pairs.csv"] = copy fixtures.wedding_pairs.bytes
  disk
}

with Env = FakeEnv { vars: Map(), arguments: ["listing.csv", "--pairs", "pairs.csv"] },
  Fs, Disk = disk_with_wedding(),
  Log = FakeLog.new(),
  Signals = FakeSignals.new(),
  Stdin = FakeStdin { input: [], stays_open: true },
  Stdout, Console = FakeStdout.new(),
  Terminal = FakeTerminal.new()

test "q quits, and the terminal is put back" {
  // If the q were lost, the program would rightly keep running.
  run_as_written()
  Stdin.after(2s, "q")
  expect main() == 0 and Terminal.mode is :normal
  expect Stdout.out.contains("Event 1")
}

test "Ctrl-C isn't a success" {
  run_as_written()
  Stdin.after(1s, "\x03")
  expect main() == 130
}

test "the terminal is put back after SIGTERM" {
  run_as_written()  // If the signal were lost, the program would rightly keep running.
  Signals.after(1s, :term)
  _ = main()
  expect Terminal.mode is :normal and Signals.exit_signal == :term
}

test "it says so if there's no terminal" {
  Terminal.attached = false
  expect main() == 1 and Log.lines.any(line => line.contains("can't use the terminal"))
}

test "a mistake in an input is reported with its file and line" {
  run_as_written()
  Fs.files["pairs.csv"] = copy "first,second\nnone.jpg,DSC_0001.NEF".bytes
  expect main() == 1 and Log.lines == ["shoot: pairs.csv, line 2: none.jpg isn't in the listing"]
}

test "a missing listing is reported" {
  run_as_written()
  Env.arguments = ["other.csv"]
  expect main() == 1 and Log.lines.any(line => line.contains("no such file"))
}

test "the pauses can be set" {
  run_as_written()
  Env.arguments.append(["--event-pause", "30m"])
  Stdin.after(1s, "q")
  expect main() == 0 and Stdout.out.contains("Event 3")
}

test "pauses that make no sense are refused" {
  run_as_written()
  Env.arguments.push(each("--burst-pause=-1s", "--scene-pause=4h"))
  expect main() == 2
}
