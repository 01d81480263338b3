import random
import ./fixtures { Few, everything, shoot_of }
import ./indexes

// The companions give no time, so some can be matched to their raw file and some can't.
type Companion =
  | absent
  | beside
  | elsewhere
  | jpeg_elsewhere
  | second_edit
  | second_edit_elsewhere
  | beside_unknown_format

type Shot { number: Few, companion: Companion, is_chosen: Bool }

fn companion_of(shot: Shot) -> Text? {
  match shot.companion {
    :absent => none
    :beside => "raw/{shot.number}.xmp"
    :elsewhere => "xmp/{shot.number}.CR3.xmp"
    :jpeg_elsewhere => "jpeg/{shot.number}.JPG"
    :second_edit => "raw/{shot.number}_01.CR3.xmp"
    :second_edit_elsewhere => "xmp/{shot.number}_01.CR3.xmp"
    :beside_unknown_format => "raw/{shot.number}.MOS.xmp"
  }
}

test "a raw file is printed with its companion, or else with a warning" (drawn: List<Shot>) {
  shots = drawn.first_items(9)
  var rows = ""
  for day, shot in shots {
    extension = if shot.companion is :beside_unknown_format { "MOS" } else { "CR3" }
    rows.add("raw/{shot.number}.{extension} R5 06-1{day} 14:00\n")
    if companion_of(shot) is some(path) { rows.add("{path}\n") }
  }

  whole = shoot_of(rows)
  chosen = indexes.below(shots.size).filter(at => shots[at].is_chosen)
  printed = file_list(whole, chosen)
  is_warned = cautions(whole, chosen).any(text => text.contains("missing a companion"))
  for at in chosen {
    if companion_of(shots[at]) is some(path) { expect printed.contains(path) or is_warned }
  }

  // There's no warning if nothing of that name is left.
  numbers = chosen.map(at => shots[at].number)
  if shots.all(shot => shot.companion is :absent or not numbers.has(shot.number)) {
    expect not is_warned
  }

  expect cautions(whole, everything(whole)).all(text => not text.contains("missing a companion"))
}

const three_cameras = """
  A1.CR3 A 05-02 10:00
  B1.NEF B 05-02 10:00
  A2.CR3 A 06-20 10:01
  B2.NEF B 06-20 10:02
  A3.CR3 A 08-08 10:00
  C1.RAF C 08-08 10:00
  C2.RAF C 08-08 11:50
  B3.NEF B 08-08 12:00
  C3.RAF C 08-08 12:00
  B4.NEF B 08-08 12:10
  A4.CR3 A 08-08 18:00
  A5.CR3 A 08-08 19:00
  """

const two_pairs = "A1.CR3,B1.NEF A3.CR3,C1.RAF"

test "a pair that isn't used moves no pictures" {
  whole = shoot_of(three_cameras, "{two_pairs} B3.NEF,C3.RAF B4.NEF,C2.RAF")
  var expected = "number,file,camera,time,clock\n"
  for at, row in three_cameras.lines() {
    [path, camera, day, time] = row.words().list() else panic("each row has four words")
    expected.add("{at + 1},{path},{camera},2026-{day} {time}:00.000,aligned\n")
  }

  expect file_table(whole, everything(whole)) == expected
  expect cautions(whole, everything(whole)) == [
    "The pair on line 5 contradicts the others, so it isn't used. Its pictures end up 20m 00s apart.",
  ]
}

test "the later line isn't used, though it's the true one, and the list is as if it were deleted" {
  used = "{two_pairs} B4.NEF,C2.RAF"
  (whole, without) =
    (shoot_of(three_cameras, "{used} B3.NEF,C3.RAF"), shoot_of(three_cameras, used))
  expect whole.clocks.set_aside.map(pair => pair.line) == [5]
  expect file_table(whole, everything(whole)) == file_table(without, everything(without))
}

// Rows, and pairs between any of five cameras on three days. One in three is wrong.
fn doubtful_season(count: Int, edit rng: random.Rng) -> (Text, List<Text>) {
  var rows = "", pairs = List<Text>()
  for at in 0..count {
    (day, camera, minute) = (1 + rng.below(3), rng.below(5), 10 + rng.below(50))
    other = (camera + 1 + rng.below(4)) % 5
    other_minute = if rng.below(3) == 0 { 10 + rng.below(50) } else { minute }
    rows.add("a{at} {camera} 0{day}-01 1{camera}:{minute}\n")
    rows.add("b{at} {other} 0{day}-01 1{other}:{other_minute}\n")
    pairs.push("a{at},b{at}")
  }

  (rows, pairs)
}

test "whatever the pairs say, all is as if the lines that aren't used had been deleted" (
  seed: u64,
) {
  var rng = random.new(seed)
  (rows, pairs) = doubtful_season(4 + rng.below(20), edit rng)
  whole = shoot_of(rows, pairs.join(" "))
  var kept = copy pairs
  for pair in whole.clocks.set_aside.sorted_by(pair => -pair.line) {
    _ = kept.remove(pair.line - 2)
  }

  without = shoot_of(rows, kept.join(" "))
  expect file_table(whole, everything(whole)) == file_table(without, everything(without))
  expect cautions(whole, everything(whole)).filter(text => not text.contains("isn't used"))
    == cautions(without, everything(without))
}

test "printing warns of a second edit that could be either picture's" {
  whole = shoot_of("1.CR3 R5 14:00, 1.CR3 R5 09-01 10:00, 1_01.CR3.xmp")
  expect cautions(whole, [0]) == [
    "A chosen picture may be missing a companion. Left under Undated with such a name: 1_01.CR3.xmp.",
  ]
}

test "another picture's sidecar isn't warned of as a further edit" {
  rows = "1.CR3 R5 14:00, 1_01.CR3 R5 15:00, x/y/1_01.CR3.xmp Z6"
  expect cautions(shoot_of(rows), [0]).is_empty()
}
