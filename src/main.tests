// These tests run the real main on a fake terminal. Time is simulated, so waiting takes no time.
import sockets { FakeSignals }
import system { FakeDisk, FakeEnv, FakeLog, FakeStdin, FakeStdout }
import unix { FakeTerminal }
import ./fixtures { changes_of, listing_of, live_photo, one_guess, order_in, pairs_of }

fn disk_with_wedding() -> FakeDisk {
  var disk = FakeDisk.new()
  disk.files["listing.csv"] = copy fixtures.wedding.bytes
  disk.files["pairs.csv"] = pairs_of(fixtures.wedding_pair).into_bytes()
  disk
}

with Env = FakeEnv { vars: Map(), arguments: ["listing.csv", "--pairs", "pairs.csv"] },
  Fs, Disk = disk_with_wedding(),
  Log = FakeLog.new(),
  Signals = FakeSignals.new(),
  Stdin = FakeStdin { input: [], stays_open: true },
  Stdout, Console = FakeStdout.new(),
  Terminal = FakeTerminal.new()

// What's printed after the screen has closed.
fn printed_after(keys: Str) -> Text {
  Stdin.after(1s, keys)
  expect main() == 0
  Stdout.out.utf8_lossy().split_text("\x1b[?1049l").last() else panic("there's always one part")
}

// The arguments are as `shoot_of` takes them, and a file with no lines isn't given at all.
fn load_rows(rows: Str, pair_lines: Str = "", change_lines: Str = "") {
  run_as_written()
  Env.arguments = ["listing.csv", "--csv"]
  Fs.files["listing.csv"] = listing_of(rows).into_bytes()
  if not pair_lines.is_empty() { give_file("pairs", pairs_of(pair_lines)) }
  if not change_lines.is_empty() { give_file("changes", changes_of(change_lines)) }
}

fn give_file(option: Str, text: Str) {
  Env.arguments.append(["--{option}", "{option}.csv"])
  Fs.files["{option}.csv"] = copy text.bytes
}

// What's printed after these keys. The usual ones choose everything.
fn order_printed(keys: Str = "ap") -> List<Text> { order_in(printed_after(keys)) }

// Prints everything, with the camera on this row of the box as the reference.
fn order_with_reference(row: Size) -> List<Text> {
  order_printed("c\x1b[H{"\x1b[B".repeat(row)}\rqap")
}

const b_unaligned = "shoot: B is unaligned, so 1 picture may be out of place."

// ---- The terminal ----

test "q quits, and the terminal is put back" {
  // If the q were lost, the program would rightly keep running.
  run_as_written()
  Stdin.after(2s, "q")
  expect main() == 0 and Terminal.mode is :normal
  expect Stdout.out.contains("Event 1")
}

test "Ctrl-C isn't a success" {
  run_as_written()
  Stdin.after(1s, "\x03")
  expect main() == 130
}

test "the terminal is put back after SIGTERM" {
  run_as_written()  // If the signal were lost, the program would rightly keep running.
  Signals.after(1s, :term)
  _ = main()
  expect Terminal.mode is :normal and Signals.exit_signal == :term
}

test "it says so if there's no terminal" {
  Terminal.attached = false
  expect main() == 1 and Log.lines.any(line => line.contains("can't use the terminal"))
}

// ---- Options, and mistakes in the files ----

test "the pauses can be set" {
  run_as_written()
  Env.arguments.append(["--event-pause", "30m"])
  Stdin.after(1s, "q")
  expect main() == 0 and Stdout.out.contains("Event 3")
}

test "the pauses may be equal or zero, and the pairs may be left out" {
  run_as_written()
  Env.arguments = ["listing.csv", "--event-pause=0s", "--scene-pause=0s", "--burst-pause=0s"]
  Stdin.after(1s, "q")
  expect main() == 0 and Stdout.out.contains("Event 7")
}

test "pauses that make no sense are refused" {
  run_as_written()
  Env.arguments.push(each("--burst-pause=-1s", "--scene-pause=4h"))
  expect main() == 2
}

test "a missing listing is reported" {
  run_as_written()
  Env.arguments = ["other.csv"]
  expect main() == 1 and Log.lines.any(line => line.contains("no such file"))
}

test "a mistake in an input is reported with its file and line" {
  run_as_written()
  Fs.files["pairs.csv"] = pairs_of("none.jpg,DSC_0001.NEF").into_bytes()
  expect main() == 1 and Log.lines == ["shoot: pairs.csv, line 2: none.jpg isn't in the listing"]
}

test "printing warns of stray quotes in a column that isn't read" {
  run_as_written()
  Env.arguments = ["listing.csv"]
  Fs.files["listing.csv"] = copy """
    file,camera,time,title
    1.CR3,A,2026-06-13 14:00:00,"Rings
    2.CR3,A,2026-06-13 14:01:00,
    3.CR3,A,2026-06-13 14:02:00,Cake 12"
    """.bytes
  expect printed_after("ap") == "1.CR3\n"
  expect Log.lines == [
    "shoot: In listing.csv, 1 row runs over several lines, from line 2. A stray quote may have swallowed other rows.",
  ]
}

type Line = Int where 1 <= it <= 5

// Each line gets a last cell that the program doesn't read, and two of those have a stray quote.
fn with_stray_quotes(file: Str, opens: Line, closes: Line, ending: Str) -> List<u8> {
  var text = ""
  for at, line in file.lines() {
    text.add(
      "{line},{if at + 1 == opens { "\"" } else { "" }}note{if at + 1 == closes { "\"" } else { "" }}{ending}"
    )
  }

  text.into_bytes()
}

test "wherever quotes swallow rows, in either file, printing warns once and says where" {
  run_as_written()
  (opens, closes) = (Line(each(1..5)), Line(each(2..6)))
  if opens >= closes { return }

  rows = listing_of(List.filled_by(5, at => "A{at} 14:0{at}, B{at} 14:0{at}").join(","))
  pairs = pairs_of("A0,B0 A1,B1 A2,B2 A3,B3 A4,B4")
  (file, ending) = (each("listing.csv", "pairs.csv"), each("\n", "\r\n"))
  Fs.files["listing.csv"] = copy rows.bytes
  Fs.files["pairs.csv"] = pairs_of("A4,B4").into_bytes()
  Fs.files[file] =
    with_stray_quotes(if file == "listing.csv" { rows } else { pairs }, opens, closes, ending)
  _ = printed_after("ap")
  [warning] = Log.lines else panic("there should be one")
  expect warning.starts_with("shoot: In {file}, 1 row runs over several lines, from line {opens}.")
}

test "captions with line breaks are accepted, and warned of together" {
  run_as_written()
  Env.arguments = ["listing.csv"]
  Fs.files["listing.csv"] =
    copy "file,camera,time,title\n\n1,A,,\"One\"\n2,A,,\"a\nb\nc\"\n3,A,,\"d\n\"".bytes
  expect printed_after("ap") == "1\n2\n3\n"
  expect Log.lines == [
    "shoot: In listing.csv, 2 rows run over several lines, from line 4. A stray quote may have swallowed other rows.",
    "shoot: The list ends with 3 undated pictures.",
  ]
}

// ---- Printing and quitting ----

test "p prints the chosen files in true order, whatever order they were chosen in" {
  run_as_written()
  expect printed_after("\x1b[B \x1b[A5 p")
    == "r5/IMG_0001.CR3\nr5/IMG_0001.JPG\nr5/IMG_0001.xmp\nz6/DSC_0002.NEF\njuly/IMG_0001.CR3\n"
  expect Log.lines.is_empty()
}

test "with --csv, companions share a number and each clock's standing is given" {
  run_as_written()
  Env.arguments.push("--csv")
  lines = printed_after("ap").lines().map(line => Text(line))
  expect lines[0] == "number,file,camera,time,clock"
  expect lines[3] == "1,r5/IMG_0001.xmp,R5,2026-06-13 14:00:00.000,aligned"
  expect lines[4] == "2,z6/DSC_0001.NEF,Z6,2026-06-13 14:00:00.000,aligned"
  expect lines[9] == "7,phone/IMG_0002.HEIC,Phone,2026-06-13 15:01:00.000,unaligned"
  expect lines[11] == "9,lost/IMG_0009.xmp,,,undated"
}

test "printing warns of unaligned and undated pictures" {
  run_as_written()
  expect printed_after("ap").lines().size == 11
  expect Log.lines == [
    "shoot: Phone is unaligned, so 1 picture may be out of place.",
    "shoot: The list ends with 1 undated picture.",
  ]
}

test "quitting with a choice asks first" {
  run_as_written()
  (keys, line_count) = each(("aqy", 0), ("aqp", 11), ("aqqp", 11))
  expect printed_after(keys).lines().size == line_count
}

test "p with nothing chosen doesn't quit" {
  run_as_written()
  expect printed_after("pqap").lines().size == 11
}

// ---- Sidecars, and companions that are left behind ----

test "a sidecar that's named after a file is printed with it, whatever its extension" {
  extension = each("MOS", "DCR", "AVI", "QQQ")
  (raw, further) = ("L_0001.{extension}", "L_0001_01.{extension}.xmp")
  load_rows("{raw} A 14:00, {raw}.xmp, {further}")
  expect order_printed() == ["{raw} {raw}.xmp {further} 14:00"]
  expect Log.lines.is_empty()
}

test "a picture with two raw files has the sidecar of each" {
  (first, second) = each(("P1.ORF", "P1.ORI"), ("P1.3FR", "P1.FFF"))
  load_rows("{first} A 14:00, {second} A 14:00, {first}.xmp, {second}.xmp")
  expect order_printed() == ["{first} {second} {first}.xmp {second}.xmp 14:00"]
  expect Log.lines.is_empty()
}

test "a sidecar stays beside its raw file, though it has a namesake's time" {
  (path, camera, is_of_b) = each(
    ("b/IMG_1.CR3.xmp", "", true),
    ("b/IMG_1.xmp", "", true),
    ("xmp/IMG_1.xmp", "", false),
    ("b/IMG_1.xmp", "A", false),
    ("b/IMG_1.CR3.xmp", "A", false),
  )
  (of_a, of_b) = if is_of_b { ("", " {path}") } else { (" {path}", "") }
  load_rows("a/IMG_1.CR3 A 10:00, b/IMG_1.CR3 B 11:00, {path} {camera} 10:00")
  expect order_printed() == ["a/IMG_1.CR3{of_a} 10:00", "b/IMG_1.CR3{of_b} 11:00?"]
  expect Log.lines == [b_unaligned]
}

test "printing warns of a sidecar that may have been left behind" {
  run_as_written()
  Env.arguments = ["listing.csv"]
  Fs.files["listing.csv"] = listing_of("1.CR3 R5 14:00, 1.CR3 R5 09-01 10:00, 1.xmp").into_bytes()
  expect printed_after(" p") == "1.CR3\n"
  expect Log.lines == [
    "shoot: A chosen picture may be missing a companion. Left under Undated with such a name: 1.xmp.",
  ]
}

test "of several files that may have been left behind, printing names one and counts the rest" {
  load_rows("a/I_1.CR3 A 14:00, b/I_1.xmp, c/I_1.JPG")
  expect order_printed(" p") == ["a/I_1.CR3 14:00"]
  expect Log.lines == [
    "shoot: A chosen picture may be missing a companion. Left under Undated with such a name: b/I_1.xmp and 1 more.",
  ]
}

// ---- Repeated rows ----

test "a file that's listed twice, with two ratings, is printed once" {
  run_as_written()
  again = each(
    "r5/IMG_0001.CR3,R5,2026-06-13 14:00:00,50mm,1",
    "r5/IMG_0001.xmp,,,,1",
    "lost/IMG_0009.xmp,,,,1",
  )
  Fs.files["listing.csv"] = copy "{fixtures.wedding}\n{again}".bytes
  lines = printed_after("ap").lines().map(line => Text(line))
  expect lines.size == 11 and Set.of(lines).size == 11
}

test "a file that's listed again with no time is the same file" {
  rows = "a/IMG_1.CR3 A 10:00, a/IMG_1.JPG A 10:00, a/IMG_1.xmp, a/IMG_1.CR3 *5"
  load_rows(rows)
  expect order_printed(each("ap", "5ap")) == ["a/IMG_1.CR3 a/IMG_1.JPG a/IMG_1.xmp 10:00"]
  expect Log.lines.is_empty()
}

test "a row with no time stands alone if two dated pictures have its path" {
  load_rows("IMG_1.CR3 A 10:00, IMG_1.CR3 A 12:00, IMG_1.CR3")
  expect order_printed() == ["IMG_1.CR3 10:00", "IMG_1.CR3 12:00", "IMG_1.CR3 undated"]
  expect Log.lines == ["shoot: The list ends with 1 undated picture."]
}

test "two rows with no time are two pictures, if only one gives the camera" {
  load_rows("I_1.CR3 A, I_1.CR3")
  expect printed_after("ap")
    == "number,file,camera,time,clock\n1,I_1.CR3,,,undated\n2,I_1.CR3,A,,undated\n"
  expect Log.lines == ["shoot: The list ends with 2 undated pictures."]
}

// ---- Ratings ----

test "a rating of 0 doesn't hide a companion's stars, unless a sidecar cleared them" {
  rows = [
    "I_1.CR3 A 10:00 *0, I_1.JPG A 10:00 *5",
    "I_2.CR3 A 10:01, I_2.CR3.dop *0, I_2.xmp *5",
    "I_3.CR3 A 10:02 *5, I_3.xmp *0",
    "I_4.CR3 A 10:03 *2, I_4.JPG A 10:03 *5",
  ]

  load_rows(rows.join(","))

  // The last two keys quit if there's nothing to print.
  expect order_printed("5apqq") == ["I_1.CR3 I_1.JPG 10:00", "I_2.CR3 I_2.CR3.dop I_2.xmp 10:01"]
  expect Log.lines.is_empty()
}

// ---- Frames with the same time ----

// Lists these files with one time, forward or backward, and expects them to be printed as given.
fn expect_order_in_one_second(paths: Str) {
  rows = paths.words().map(path => "{path} A 14:00")
  load_rows((if each(true, false) { rows.reversed() } else { rows }).join(","))
  expect order_printed() == paths.words().map(path => "{path} 14:00")
  expect Log.lines.is_empty()
}

test "frames in one second are in order of their numbers, however their names start" {
  frames = each(
    "cake.jpg MVI_0410.MOV IMG_0411.JPG IMG_E0411.JPG IMG_0411-2.jpg kiss_0412.CR3 IMG_0413.CR3",
    "MVI_9999.MOV IMG_0001.JPG",
    "IMG_0411.JPG IMG_0411-Edit.tif IMG_0412.JPG",
  )
  expect_order_in_one_second(frames)
}

test "a rollover runs from the last hundred numbers to the first hundred, if they have four digits" {
  frames = each(
    "P1.JPG IMG_0100.JPG IMG_9900.JPG IMG_0099.JPG",
    "IMG_0001.JPG IMG_9899.JPG",
    "DSC09999.JPG DSC00001.JPG",
  )
  expect_order_in_one_second(frames)
}

// ---- Movies in another zone ----

test "no kind of movie in UTC moves the stills around it" {
  clip = "clip.{each("MP4", "MOV", "M4V", "MTS", "M2TS", "AVI", "MXF", "LRF", "LRV")}"
  load_rows(
    "IMG_0001.JPG A 09:00+02:00, IMG_0002.CR3 A 14:00, {clip} A 12:10Z, IMG_0003.CR3 A 14:20"
  )
  expect order_printed()
    == ["IMG_0001.JPG 09:00", "IMG_0002.CR3 14:00", "{clip} 14:10", "IMG_0003.CR3 14:20"]
  expect Log.lines.is_empty()
}

test "a movie by itself doesn't move a phone's next still" {
  load_rows("IMG_1.HEIC A 09:00+02:00, IMG_2.MOV A 12:00Z, IMG_3.HEIC A 14:20")
  expect order_printed() == ["IMG_1.HEIC 09:00", "IMG_2.MOV 14:00", "IMG_3.HEIC 14:20"]
  expect Log.lines.is_empty()
}

test "a raw file stays with its JPEG, though a movie in another zone is listed first" {
  namesakes = "1.MOV A 14:00Z, 1.CR3 A 14:00, 1.JPG A 14:00+02:00"
  load_rows("0.JPG A 09:00+02:00, {namesakes}, 2.CR3 A 14:20")
  expect order_printed() == ["0.JPG 09:00", "1.CR3 1.JPG 14:00", "2.CR3 14:20", "1.MOV 16:00"]
  expect Log.lines.is_empty()
}

test "a drone's movie in UTC is warned of, whatever comes with it" {
  (other, files) = each(
    ("DJI_0002.SRT", "DJI_0002.MP4 DJI_0002.SRT"),
    ("DJI_0002.LRF", "DJI_0002.LRF DJI_0002.MP4"),
    ("DJI_0002.LRF A 12:10Z", "DJI_0002.LRF DJI_0002.MP4"),
  )
  load_rows("DJI_0001.JPG A 14:00, DJI_0002.MP4 A 12:10Z, {other}, DJI_0003.JPG A 14:20")
  expect order_printed() == ["{files} 12:10", "DJI_0001.JPG 14:00", "DJI_0003.JPG 14:20"]
  expect Log.lines == ["shoot: {one_guess}"]
}

// ---- Live Photos ----

test "a Live Photo's zone is believed, and moves the next still too" {
  live = live_photo("IMG_2", "14:00", "Z")
  load_rows("IMG_1.HEIC A 09:00+02:00, {live}, IMG_3.HEIC A 14:20")
  expect order_printed() == ["IMG_1.HEIC 09:00", "IMG_2.HEIC IMG_2.MOV 16:00", "IMG_3.HEIC 16:20"]
  expect Log.lines.is_empty()
}

test "it's not a Live Photo if its still has no time, or another than its movie's" {
  still = each("I_2.HEIC A", "I_2.HEIC A 14:00")
  load_rows("I_1.HEIC A 09:00+02:00, {still}, I_2.MOV A 12:00Z, I_3.HEIC A 14:20")
  expect order_printed() == ["I_1.HEIC 09:00", "I_2.HEIC I_2.MOV 14:00", "I_3.HEIC 14:20"]
  expect Log.lines.is_empty()
}

test "after a journey, a phone's movie is in order among its Live Photos and stills" {
  starts_live = each(true, false)
  rows = [
    if starts_live { live_photo("IMG_1", "10:00", "+02:00") } else { "IMG_1.HEIC A 10:00+02:00" },
    live_photo("IMG_2", "06-20 12:00", "-04:00"),
    "IMG_3.HEIC A 06-20 13:00",
    "IMG_4.MOV A 06-20 13:30-04:00",
    live_photo("IMG_5", "06-20 14:00", "-04:00"),
  ]
  load_rows(rows.join(","))
  expect order_printed() == [
    if starts_live { "IMG_1.HEIC IMG_1.MOV 10:00" } else { "IMG_1.HEIC 10:00" },
    "IMG_2.HEIC IMG_2.MOV 06-20 18:00",
    "IMG_3.HEIC 06-20 19:00",
    "IMG_4.MOV 06-20 19:30",
    "IMG_5.HEIC IMG_5.MOV 06-20 20:00",
  ]
  expect Log.lines == if starts_live { ["shoot: {one_guess}"] } else { [] }
}

test "when summer time ends, a phone's Live Photo and still stay lined up with another camera" {
  rows = [
    live_photo("IMG_1", "10-17 10:00", "+02:00"),
    "B_1.NEF B 10-17 10:00",
    live_photo("IMG_2", "10-31 14:00", "+01:00"),
    "IMG_3.HEIC A 10-31 14:20",
    "B_2.NEF B 10-31 15:10",
  ]
  load_rows(rows.join(","), "IMG_1.HEIC,B_1.NEF")
  expect order_printed() == [
    "IMG_1.HEIC IMG_1.MOV 10-17 10:00",
    "B_1.NEF 10-17 10:00",
    "IMG_2.HEIC IMG_2.MOV 10-31 15:00",
    "B_2.NEF 10-31 15:10",
    "IMG_3.HEIC 10-31 15:20",
  ]
  expect Log.lines.is_empty()
}

test "a still between two Live Photos' zones changes at the longest pause, and is warned of" {
  rows = [
    live_photo("IMG_1", "10:00", "+02:00"),
    "IMG_2.HEIC A 06-20 11:00",
    live_photo("IMG_3", "06-20 12:00", "-04:00"),
  ]
  load_rows(rows.join(","))
  expect order_printed()
    == ["IMG_1.HEIC IMG_1.MOV 10:00", "IMG_2.HEIC 06-20 17:00", "IMG_3.HEIC IMG_3.MOV 06-20 18:00"]
  expect Log.lines == ["shoot: {one_guess}"]
}

test "times are printed in a still's own zone, and not in an earlier Live Photo's" {
  load_rows("{live_photo("IMG_1", "06-01 10:00", "Z")}, IMG_2.HEIC A 14:00+02:00")
  expect order_printed() == ["IMG_1.HEIC IMG_1.MOV 06-01 12:00", "IMG_2.HEIC 14:00"]
  expect Log.lines.is_empty()
}

test "after a flat battery, times are in the first Live Photo's zone, unless a still gives one" {
  (last, last_files, start, end) = each(
    (live_photo("I_3", "16:00", "+01:00"), "I_3.HEIC I_3.MOV", "14:00", "17:00"),
    (Text("I_3.HEIC A 16:00+01:00"), "I_3.HEIC", "13:00", "16:00"),
  )
  (first, flat) =
    (live_photo("I_1", "14:00", "+02:00"), live_photo("I_2", "2000-01-01 00:00:10", "+09:00"))
  load_rows("{first}, {flat}, {last}", "", "I_1.HEIC,I_2.HEIC, I_2.HEIC,I_3.HEIC,")
  expect order_printed()
    == ["I_1.HEIC I_1.MOV {start}", "I_2.HEIC I_2.MOV {start}", "{last_files} {end}"]
  expect Log.lines
    == ["shoot: A's stretch from I_2.HEIC was moved by +9660d 20h, to keep the stretches in order."]
}

test "a Live Photo doesn't silence the warning about another movie" {
  live = "IMG_0001.JPG A 03-01 10:00, IMG_0001.MOV A 03-01 10:00Z"
  load_rows("{live}, IMG_0002.JPG A 14:00, IMG_0003.MOV A 13:10Z, IMG_0004.JPG A 14:20")
  expect order_printed() == [
    "IMG_0001.JPG IMG_0001.MOV 03-01 10:00",
    "IMG_0003.MOV 13:10",
    "IMG_0002.JPG 14:00",
    "IMG_0004.JPG 14:20",
  ]
  expect Log.lines == ["shoot: {one_guess}"]
}

// ---- Pairs ----

const reused_by_b = "IMG_1.JPG A 09:00, A_2.JPG A 11:00, june/IMG_1.JPG B 10:00"

test "a pair's camera counts before a whole path" {
  load_rows(reused_by_b)
  give_file("pairs", "first,first_camera,second\nIMG_1.JPG,B,A_2.JPG")
  expect order_printed() == ["IMG_1.JPG 09:00", "A_2.JPG 11:00", "june/IMG_1.JPG 11:00"]
  expect Log.lines.is_empty()
}

test "with no camera, a pair means the picture that has the whole path" {
  load_rows(reused_by_b, "IMG_1.JPG,A_2.JPG")
  expect main() == 1 and Log.lines == ["shoot: pairs.csv, line 2: both pictures are from A"]
}

test "printing warns of a pair that was set aside, and of a correction that jumps" {
  run_as_written()
  (second_pair, warning) = each(
    (
      "IMG_0002.CR3,DSC_0002.NEF",
      "The pair on line 3 contradicts the others, so it isn't used. Its pictures end up 4m 59s apart.",
    ),
    ("IMG_0004.CR3,DSC_0002.NEF", "Z6's correction changes by +55m 00s between"),
  )
  Fs.files["pairs.csv"] = pairs_of("IMG_0003.CR3,DSC_0001.NEF {second_pair}").into_bytes()

  // The one picture that's chosen is in neither pair.
  expect printed_after("\x1b[B p") == "july/IMG_0001.CR3\n"
  expect Log.lines.size == 1 and Log.lines[0].starts_with("shoot: {warning}")
}

// ---- Clocks that were changed ----

test "summer time is taken out, and the drift carries across it" {
  load_rows(
    "A1 10-01 10:00, A2 10-31 10:00, B1 10-01 10:00, B2 10-11 10:00:10, B3 10-26 09:00:25, B4 10-31 09:00:30",
    "A1,B1 A2,B4",
    ",B3,-1h",
  )
  expect order_with_reference(1) == [
    "B1 10-01 10:00", "A1 10-01 10:00", "B2 10-11 10:00", "B3 10-26 10:00", "B4 10-31 10:00",
    "A2 10-31 10:00",
  ]
  expect Log.lines.is_empty()
}

test "a clock that's set afresh for each wedding is corrected by that wedding's pairs" {
  load_rows(
    "A1 10:00, A2 18:00, A3 06-20 10:00, B1 10:02, B2 18:01, B3 06-20 09:55, B4 06-20 12:00, B5 06-27 10:00",
    "A1,B1 A3,B3",
    ",B3, ,B5,",
  )
  expect order_with_reference(1) == [
    "B1 10:00", "A1 10:00", "B2 17:59", "A2 18:00", "B3 06-20 10:00", "A3 06-20 10:00",
    "B4 06-20 12:05", "B5 06-27 10:00?",
  ]
  expect Log.lines == ["shoot: Part of B is unaligned, so 1 picture may be out of place."]
}

const set_back = "A1 14:00, IMG_9997 B 14:00, IMG_9998 B 14:30, IMG_9999 B 14:50, IMG_0001 B 14:05, IMG_0002 B 14:40, IMG_0003 B 15:10"

const before_set_back: List<Text> = [
  "IMG_9997 14:00", "A1 14:00", "IMG_9998 14:30", "IMG_9999 14:50",
]

test "a clock that's set back mid-wedding keeps its pictures in order" {
  load_rows(set_back, "A1,IMG_9997", "IMG_9999,IMG_0001,-1h")
  expect order_with_reference(1)
    == before_set_back + ["IMG_0001 15:05", "IMG_0002 15:40", "IMG_0003 16:10"]
  expect Log.lines.is_empty()
}

test "without the changes, a clock that was set back is warned of" {
  load_rows(set_back, "A1,IMG_9997")
  expect order_with_reference(1) == [
    "IMG_9997 14:00", "A1 14:00", "IMG_0001 14:05", "IMG_9998 14:30", "IMG_0002 14:40",
    "IMG_9999 14:50", "IMG_0003 15:10",
  ]
  expect Log.lines
    == ["shoot: B's clock seems to have been set back between B/IMG_9999.CR3 and B/IMG_0001.CR3."]
}

test "without by, the later stretch is moved just far enough" {
  load_rows(set_back, "A1,IMG_9997", "IMG_9999,IMG_0001,")
  expect order_with_reference(1)
    == before_set_back + ["IMG_0001 14:50?", "IMG_0002 15:25?", "IMG_0003 15:55?"]
  expect Log.lines == [
    "shoot: B's stretch from B/IMG_0001.CR3 was moved by +45m 00s, to keep the stretches in order.",
    "shoot: Part of B is unaligned, so 3 pictures may be out of place.",
  ]
}

test "without by, a pair of its own sets the later stretch" {
  load_rows("{set_back}, A2 15:40", "A1,IMG_9997 A2,IMG_0002", "IMG_9999,IMG_0001,")
  expect order_with_reference(1)
    == before_set_back + ["IMG_0001 15:05", "IMG_0002 15:40", "A2 15:40", "IMG_0003 16:10"]
  expect Log.lines.is_empty()
}

test "the reference's later stretches are set by a chain, or keep their own time" {
  load_rows(
    "A1 14:00, A2 14:50, A3 14:10, A4 06-20 10:00, B1 14:01, B2 15:11, B3 06-20 10:07",
    "A1,B1 A3,B2 A4,B3",
    "A2,A3, ,A4, ,B3,",
  )
  (row, expected) = each(
    (
      0,
      [
        "A1 14:00", "B1 14:00", "A2 14:50", "A3 15:10", "B2 15:10", "A4 06-20 10:00",
        "B3 06-20 10:00",
      ],
    ),
    (
      1,
      [
        "A1 14:01", "B1 14:01", "A2 14:51", "A3 15:11", "B2 15:11", "A4 06-20 10:07",
        "B3 06-20 10:07",
      ],
    ),
  )
  expect order_with_reference(row) == expected.map(picture => Text(picture))
    and Log.lines.is_empty()
}

test "a pair that would reorder a camera's stretches isn't used" {
  load_rows("A1 10:00, A2 10:20, B1 10:00, B2 10:30, B3 12:00", "A1,B1 A2,B3", ",B3,")
  expect order_with_reference(1) == ["B1 10:00", "A1 10:00", "A2 10:20", "B2 10:30", "B3 12:00?"]
  expect Log.lines == [
    "shoot: The pair on line 3 contradicts the others, so it isn't used. Its pictures end up 1h 40m apart.",
    "shoot: Part of B is unaligned, so 1 picture may be out of place.",
  ]
}

test "the pictures after a flat battery stay in their event, with their companions" {
  load_rows(
    "A1 14:00, A2 2000-01-01 00:00:10, A/A2.xmp, A3 2000-01-01 00:20:10, A4 16:00",
    "",
    "A1,A2, A3,A4,",
  )
  expect order_with_reference(0) == ["A1 14:00", "A2 A/A2.xmp 14:00", "A3 14:20", "A4 16:00"]
  expect Stdout.out.contains("Event 1") and not Stdout.out.contains("Event 2")
  expect Log.lines
    == ["shoot: A's stretch from A/A2.CR3 was moved by +9660d 13h, to keep the stretches in order."]
}

test "a change that can't be used stops the program, with its line" {
  (more_rows, change, message) = each(
    (
      "",
      "IMG_9999,IMG_0001,-30m",
      "by leaves B/IMG_0001.CR3 15m 00s earlier than the picture before it",
    ),
    ("", "IMG_9999,IMG_0001,1h", "1h isn't a sign and a length, like -1h or +90s"),
    ("", "A1,IMG_0001,-1h", "before is from A, and after is from B"),
    (
      ", cake B 14:20",
      "IMG_9999,IMG_0001,-1h",
      "B/cake.CR3 could be before or after this change, and the pictures' numbers don't say which",
    ),
  )
  load_rows("{set_back}{more_rows}", "A1,IMG_9997", change)
  expect main() == 1 and Stdout.out.is_empty()
  expect Log.lines == ["shoot: changes.csv, line 2: {message}"]
}

test "a picture that fits one stretch needs no number" {
  load_rows("{set_back}, cake B 15:00", "A1,IMG_9997", "IMG_9999,IMG_0001,-1h")
  expect order_with_reference(1)
    == before_set_back + ["IMG_0001 15:05", "IMG_0002 15:40", "cake 16:00", "IMG_0003 16:10"]
  expect Log.lines.is_empty()
}

// ---- Starting from a list ----

const four_pictures = """
  file,camera,time,rating
  a/IMG_0001.CR3,A,2026-06-13 14:00:00,
  a/IMG_0001.JPG,A,2026-06-13 14:00:00,
  a/IMG_0001.xmp,,,3
  a/IMG_0002.CR3,A,2026-06-13 14:01:00,
  b/DSC_0007.NEF,B,2026-06-13 14:03:00,
  "scans/cake, cut.tif",,,
  """

const two_printed = "a/IMG_0001.CR3\na/IMG_0001.JPG\na/IMG_0001.xmp\nb/DSC_0007.NEF\n"

fn load_list(list: [u8], listing_text: Str = four_pictures) {
  run_as_written()
  Env.arguments = ["listing.csv", "--chosen", "chosen.txt"]
  Fs.files["listing.csv"] = copy listing_text.bytes
  Fs.files["chosen.txt"] = copy list
}

test "a printed list is carried on from" {
  load_list(two_printed)
  expect printed_after("p") == two_printed and Log.lines == [b_unaligned]
  expect Stdout.out.contains("2 chosen") and not Stdout.out.contains("skipped")
}

test "a list is printed in the order that a new pair gives" {
  load_list("a/IMG_0002.CR3\nb/DSC_0007.NEF\n")
  Env.arguments.append(["--pairs", "pairs.csv"])
  Fs.files["pairs.csv"] = pairs_of("IMG_0001.CR3,DSC_0007.NEF").into_bytes()
  expect printed_after("p") == "b/DSC_0007.NEF\na/IMG_0002.CR3\n" and Log.lines.is_empty()
}

test "a list may have names alone" {
  load_list("cake, cut.tif\r\n\r\nIMG_0002.CR3")
  expect printed_after("p") == "a/IMG_0002.CR3\nscans/cake, cut.tif\n"
  expect Log.lines == ["shoot: The list ends with 1 undated picture."]
}

test "skipped lines are counted on the screen, and printing warns of each" {
  load_list("a/IMG_0002.CR3\n\na/IMG_0003.CR3\n0007.NEF\n")
  expect printed_after("p") == "a/IMG_0002.CR3\n"
  expect Stdout.out.contains("1 chosen") and Stdout.out.contains("2 lines were skipped")
  expect Log.lines == [
    "shoot: In chosen.txt, line 3 was skipped, since a/IMG_0003.CR3 isn't in the listing.",
    "shoot: In chosen.txt, line 4 was skipped, since 0007.NEF isn't in the listing.",
  ]
}

test "u doesn't go back past the list" {
  load_list(two_printed)
  expect printed_after(each("up", "uaup", "uauup")) == two_printed and Log.lines == [b_unaligned]
}

test "a list's pictures are printed even while they're hidden" {
  load_list(two_printed)
  Stdin.after(2s, "p")
  expect printed_after("uau3") == two_printed and Log.lines == [b_unaligned]
  expect Stdout.out.contains("1 hidden")
}

test "the keys change a list's choice, and q asks before it's lost" {
  load_list(two_printed)
  (keys, chosen) = each(("q", 2), ("uaq", 4))
  Stdin.after(2s, "y")
  expect printed_after(keys) == "" and Log.lines.is_empty()
  expect Stdout.out.contains("Your choice of {chosen} pictures will be lost.")
}

test "an empty list chooses nothing" {
  load_list("")
  Stdin.after(2s, "qq")
  expect printed_after("p") == "" and Log.lines.is_empty()
  expect Stdout.out.contains("Nothing to print")
}

test "a list that's missing, or isn't UTF-8, stops the program" {
  load_list([0xff, 0xfe, 'a', 0])
  file = each("chosen.txt", "other.txt")
  Env.arguments = ["listing.csv", "--chosen", file]
  expect main() == 1 and Stdout.out.is_empty()
  expect Log.lines.size == 1 and Log.lines[0].contains(file)
}

test "one companion brings the rest, and a reused name is skipped" {
  load_list("IMG_0001.CR3\nIMG_0001.JPG", fixtures.wedding)
  expect printed_after("p") == "r5/IMG_0001.CR3\nr5/IMG_0001.JPG\nr5/IMG_0001.xmp\n"
  expect Log.lines
    == ["shoot: In chosen.txt, line 1 was skipped, since IMG_0001.CR3 could be any of 2 pictures."]
}

test "a quote in a list is part of a name, and a warning escapes control characters" {
  load_list(
    "\"12 cake.CR3\n\x1b[2J\n",
    "file,camera,time\n\"\"\"12 cake.CR3\",A,2026-06-13 14:00:00",
  )
  expect printed_after("p") == "\"12 cake.CR3\n"
  expect Log.lines
    == [`shoot: In chosen.txt, line 2 was skipped, since \x1b[2J isn't in the listing.`]
}
