// These tests run the real main on a fake terminal. Time is simulated, so waiting takes no time.
import sockets { FakeSignals }
import system { FakeDisk, FakeEnv, FakeLog, FakeStdin, FakeStdout }
import unix { FakeTerminal }
import ./fixtures

fn disk_with_wedding() -> FakeDisk {
  var disk = FakeDisk.new()
  disk.files["listing.csv"] = copy fixtures.wedding.bytes
  disk.files["pairs.csv"] = copy fixtures.wedding_pairs.bytes
  disk
}

with Env = FakeEnv { vars: Map(), arguments: ["listing.csv", "--pairs", "pairs.csv"] },
  Fs, Disk = disk_with_wedding(),
  Log = FakeLog.new(),
  Signals = FakeSignals.new(),
  Stdin = FakeStdin { input: [], stays_open: true },
  Stdout, Console = FakeStdout.new(),
  Terminal = FakeTerminal.new()

test "q quits, and the terminal is put back" {
  // If the q were lost, the program would rightly keep running.
  run_as_written()
  Stdin.after(2s, "q")
  expect main() == 0 and Terminal.mode is :normal
  expect Stdout.out.contains("Event 1")
}

test "Ctrl-C isn't a success" {
  run_as_written()
  Stdin.after(1s, "\x03")
  expect main() == 130
}

test "the terminal is put back after SIGTERM" {
  run_as_written()  // If the signal were lost, the program would rightly keep running.
  Signals.after(1s, :term)
  _ = main()
  expect Terminal.mode is :normal and Signals.exit_signal == :term
}

test "it says so if there's no terminal" {
  Terminal.attached = false
  expect main() == 1 and Log.lines.any(line => line.contains("can't use the terminal"))
}

test "a mistake in an input is reported with its file and line" {
  run_as_written()
  Fs.files["pairs.csv"] = copy "first,second\nnone.jpg,DSC_0001.NEF".bytes
  expect main() == 1 and Log.lines == ["shoot: pairs.csv, line 2: none.jpg isn't in the listing"]
}

test "a missing listing is reported" {
  run_as_written()
  Env.arguments = ["other.csv"]
  expect main() == 1 and Log.lines.any(line => line.contains("no such file"))
}

test "the pauses can be set" {
  run_as_written()
  Env.arguments.append(["--event-pause", "30m"])
  Stdin.after(1s, "q")
  expect main() == 0 and Stdout.out.contains("Event 3")
}

test "the pauses may be equal or zero, and the pairs may be left out" {
  run_as_written()
  Env.arguments = ["listing.csv", "--event-pause=0s", "--scene-pause=0s", "--burst-pause=0s"]
  Stdin.after(1s, "q")
  expect main() == 0 and Stdout.out.contains("Event 7")
}

test "pauses that make no sense are refused" {
  run_as_written()
  Env.arguments.push(each("--burst-pause=-1s", "--scene-pause=4h"))
  expect main() == 2
}

// What's printed after the screen has closed.
fn printed_after(keys: Str) -> Text {
  Stdin.after(1s, keys)
  expect main() == 0
  Stdout.out.utf8_lossy().split_text("\x1b[?1049l").last() else panic("there's always one part")
}

test "p prints the chosen files in true order, whatever order they were chosen in" {
  run_as_written()
  expect printed_after("\x1b[B \x1b[A5 p")
    == "r5/IMG_0001.CR3\nr5/IMG_0001.JPG\nr5/IMG_0001.xmp\nz6/DSC_0002.NEF\njuly/IMG_0001.CR3\n"
  expect Log.lines.is_empty()
}

test "with --csv, companions share a number and each clock's standing is given" {
  run_as_written()
  Env.arguments.push("--csv")
  lines = printed_after("ap").lines().map(line => Text(line))
  expect lines[0] == "number,file,camera,time,clock"
  expect lines[3] == "1,r5/IMG_0001.xmp,R5,2026-06-13 14:00:00.000,aligned"
  expect lines[4] == "2,z6/DSC_0001.NEF,Z6,2026-06-13 14:00:00.000,aligned"
  expect lines[9] == "7,phone/IMG_0002.HEIC,Phone,2026-06-13 15:01:00.000,unaligned"
  expect lines[11] == "9,lost/IMG_0009.xmp,,,undated"
}

test "printing warns of unaligned and undated pictures" {
  run_as_written()
  expect printed_after("ap").lines().size == 11
  expect Log.lines == [
    "shoot: Phone is unaligned, so 1 picture may be out of place.",
    "shoot: The list ends with 1 undated picture.",
  ]
}

test "printing warns of a pair that was set aside, and of a correction that jumps" {
  run_as_written()
  (second_pair, warning) = each(
    (
      "IMG_0002.CR3,DSC_0002.NEF",
      "The pair on line 3 contradicts the others, so it isn't used. Its pictures end up 4m 59s apart.",
    ),
    ("IMG_0004.CR3,DSC_0002.NEF", "Z6's correction changes by +55m 00s between"),
  )
  Fs.files["pairs.csv"] = copy "first,second\nIMG_0003.CR3,DSC_0001.NEF\n{second_pair}".bytes

  // The one picture that's chosen is in neither pair.
  expect printed_after("\x1b[B p") == "july/IMG_0001.CR3\n"
  expect Log.lines.size == 1 and Log.lines[0].starts_with("shoot: {warning}")
}

test "printing warns of a sidecar that may have been left behind" {
  run_as_written()
  Env.arguments = ["listing.csv"]
  Fs.files["listing.csv"] = copy "file,camera,time\n1.CR3,R5,2026-06-13 14:00:00\n1.CR3,R5,2026-09-01 10:00:00\n1.xmp,,".bytes
  expect printed_after(" p") == "1.CR3\n"
  expect Log.lines == [
    "shoot: A chosen picture may be missing a companion. Left under Undated with such a name: 1.xmp.",
  ]
}

test "a file that's listed twice, with two ratings, is printed once" {
  run_as_written()
  again = each(
    "r5/IMG_0001.CR3,R5,2026-06-13 14:00:00,50mm,1",
    "r5/IMG_0001.xmp,,,,1",
    "lost/IMG_0009.xmp,,,,1",
  )
  Fs.files["listing.csv"] = copy "{fixtures.wedding}\n{again}".bytes
  lines = printed_after("ap").lines().map(line => Text(line))
  expect lines.size == 11 and Set.of(lines).size == 11
}

test "quitting with a choice asks first" {
  run_as_written()
  (keys, line_count) = each(("aqy", 0), ("aqp", 11), ("aqqp", 11))
  expect printed_after(keys).lines().size == line_count
}

test "p with nothing chosen doesn't quit" {
  run_as_written()
  expect printed_after("pqap").lines().size == 11
}

test "printing warns of stray quotes in a column that isn't read" {
  run_as_written()
  Env.arguments = ["listing.csv"]
  Fs.files["listing.csv"] = copy """
    file,camera,time,title
    1.CR3,A,2026-06-13 14:00:00,"Rings
    2.CR3,A,2026-06-13 14:01:00,
    3.CR3,A,2026-06-13 14:02:00,Cake 12"
    """.bytes
  expect printed_after("ap") == "1.CR3\n"
  expect Log.lines == [
    "shoot: In listing.csv, 1 row runs over several lines, from line 2. A stray quote may have swallowed other rows.",
  ]
}

type Line = Int where 1 <= it <= 5

// Each line gets a last cell that the program doesn't read, and two of those have a stray quote.
fn with_stray_quotes(lines: [Text], opens: Line, closes: Line, ending: Str) -> List<u8> {
  var text = ""
  for at, line in lines {
    text.add(
      "{line},{if at + 1 == opens { "\"" } else { "" }}note{if at + 1 == closes { "\"" } else { "" }}{ending}"
    )
  }

  text.into_bytes()
}

test "wherever quotes swallow rows, in either file, printing warns once and says where" {
  run_as_written()
  (opens, closes) = (Line(each(1..5)), Line(each(2..6)))
  if opens >= closes { return }

  var rows: List<Text> = ["file,camera,time"], pairs: List<Text> = ["first,second"]
  for at in 1..=5 {
    rows.push("a{at},A,2026-06-13 14:0{at}:00")
    pairs.push("a{at},b{at}")
  }

  rows.append(List.filled_by(5, at => "b{at + 1},B,2026-06-13 14:0{at + 1}:00"))
  (file, ending) = (each("listing.csv", "pairs.csv"), each("\n", "\r\n"))
  Fs.files["listing.csv"] = rows.join("\n").into_bytes()
  Fs.files["pairs.csv"] = copy "first,second\na5,b5".bytes
  Fs.files[file] =
    with_stray_quotes(if file == "listing.csv" { rows } else { pairs }, opens, closes, ending)
  _ = printed_after("ap")
  [warning] = Log.lines else panic("there should be one")
  expect warning.starts_with("shoot: In {file}, 1 row runs over several lines, from line {opens}.")
}

test "captions with line breaks are accepted, and warned of together" {
  run_as_written()
  Env.arguments = ["listing.csv"]
  Fs.files["listing.csv"] =
    copy "file,camera,time,title\n\n1,A,,\"One\"\n2,A,,\"a\nb\nc\"\n3,A,,\"d\n\"".bytes
  expect printed_after("ap") == "1\n2\n3\n"
  expect Log.lines == [
    "shoot: In listing.csv, 2 rows run over several lines, from line 4. A stray quote may have swallowed other rows.",
    "shoot: The list ends with 3 undated pictures.",
  ]
}
