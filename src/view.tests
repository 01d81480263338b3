// A Session runs the view with no terminal.
import extra/tui { Frame }
import ./fixtures {
  Hours, listing_of, pairs_of, sheet_of, shoot_from_csv, shoot_of, wedding, wedding_shoot,
}
import ./shoot { Shoot }
import ./shortlist

const down = "\x1b[B"
const left = "\x1b[D"

fn render(edit session: ui.Session, edit state: App) -> Frame {
  session.render((edit provider) => with ui.View = edit provider { show(edit state) })
}

fn frame_after(keys: Str, edit state: App) -> Frame {
  var session = ui.Session.new((80, 24))
  session.send_keys(keys, uses_alt: false)
  render(edit session, edit state)
}

// The screen, with each run of spaces as one.
fn screen_after(keys: Str, take whole: Shoot = wedding_shoot()) -> Text {
  var state = App.new(whole)
  frame_after(keys, edit state).text().lines().map(line => line.words().list().join(" ")).join("\n")
}

fn selected_after(keys: Str) -> Text {
  var state = App.new(wedding_shoot())
  ui.highlighted_text(frame_after(keys, edit state)).words().list().join(" ")
}

test "the season is listed as events" {
  screen = screen_after("")
  expect screen.contains("Event 1 ▸ Sat 2026-06-13 14:00 1h 01m 7 pictures A B C? ★★★★★")
  expect screen.contains("Undated ▸ 1 picture")
}

test "Enter opens a group, down to the pictures of a burst" {
  expect screen_after("\r").contains("Scene 2 ▸ 15:00:00 1m 00s 2 pictures A C?")
  screen = screen_after("\r\r\r\r")
  expect screen.contains("Season › Event 1 › Scene 1 › Burst 1")
  expect screen.contains(
    "IMG_0001.CR3 +2 14:00:00.000 50mm A R5 ★★★★★\n○ DSC_0001.NEF 14:00:00.000 24mm B Z6"
  )
}

test "going back selects the group that was open" {
  expect selected_after("{down}\r\r{left}{left}{left}").starts_with("○ Event 2")
}

test "the timeline has a lane for each camera, and marks the selected row" {
  var state = App.new(wedding_shoot())
  lines = frame_after("\r\r{down}", edit state).text().lines().map(line => Text(line.trim_end()))
  expect lines[1..5] == [
    "A R5          ▂                                                                ▁",
    "B Z6          ▁                                          ▁",
    "              ───────────────────────────────────────────▲──────────────────────",
    "2026-06-13    14:00:00                                                  14:03:00",
  ]
  expect screen_after("\r").contains("┗━━┛───")
}

test "cameras beyond the fourth share a lane" {
  rows = List.filled_by(30, camera => "{camera}.jpg c{camera} 14:00")
  var state = App.new(shoot_of(rows.join(",")))
  expect frame_after("", edit state).text().contains("27 others     █")
}

test "a picture shows its files, and how its time was corrected" {
  expect screen_after("\r\r\r").contains("r5/IMG_0001.CR3 r5/IMG_0001.JPG r5/IMG_0001.xmp")
  expect screen_after("\r\r{down}").contains("said 2026-06-13 15:02:00.000, corrected by -1h 00m.")
  expect screen_after("\r{down}\r{down}").contains("Unaligned. The camera said 2026-06-13 15:01:00")
  expect screen_after("{down}{down}\r").contains("It has no capture time")
}

test "a picture from another zone shows what its camera really said" {
  var state = App.new(shoot_of("1.jpg Phone 14:00+02:00, 2.jpg Phone 07-13 09:00-04:00"))
  expect frame_after("{down}\r\r", edit state)
    .text()
    .contains("The camera said 2026-07-13 09:00:00.000, corrected by +6h 00m.")
}

test "what a camera said is the listed time, and the correction leads from it to the true one" (
  home: Hours,
  away: Hours,
  hours_fast: Hours,
) {
  rows = "A1 10:00, B1 1{hours_fast}:00+0{home}:00, B2 07-13 12:00+0{away}:00, A2 08-13 10:00"
  var state = App.new(shoot_of(rows, "A1,B1"))
  hours = home - away - hours_fast
  correction = if hours == 0 { "" } else { ", corrected by {times.shift(hours * 3_600_000)}" }
  expect frame_after("{down}\r\r", edit state)
    .text()
    .contains("The camera said 2026-07-13 12:00:00.000{correction}.")
}

test "a digit hides the pictures with fewer stars, and the groups that have no others" {
  screen = screen_after("4")
  expect screen.contains("Season 3 of 9 ★★★★+") and screen.contains("3 of 7 A B ★★★★★")
  expect not screen.contains("Event 2") and not screen.contains("Undated")
  expect screen_after("40").contains("Season 9 pictures")
}

test "a lens is picked from a list, and works together with the stars" {
  expect screen_after("l{down}\r").contains("Season 3 of 9 50mm")
  expect screen_after("l{down}\r3").contains("Season 1 of 9 ★★★+ 50mm")
  expect screen_after("l{down}{down}\r").contains("Season 2 of 9 (no lens)")
  expect screen_after("l{down}\rl{down}\r").contains("Season 2 of 9 (no lens)")
  expect screen_after("l{down}q").contains("Season 9 pictures")
}

test "a filter that hides the whole group says so, and clearing it brings the selection back" {
  expect screen_after("\r{down}\r{down}1").contains("Nothing here passes the filter.")
  expect selected_after("\r{down}\r{down}1f").starts_with("○ IMG_0002.HEIC")
}

test "Space chooses a row, and a group shows whether some or all of it is chosen" {
  expect selected_after(" ").starts_with("● Event 1") and screen_after(" ").contains("7 chosen")
  expect selected_after("\r {left}").starts_with("◐ Event 1")
  expect screen_after("\r {left} ").contains("7 chosen")
  expect not screen_after("  ").contains("chosen")
}

test "choosing leaves hidden pictures as they are, and they're counted" {
  expect screen_after("5a0").contains("2 chosen")
  expect screen_after("a5a").contains("7 chosen, 7 hidden")
}

test "u undoes one choice at a time" {
  expect screen_after(" aau").contains("9 chosen") and screen_after(" aauu").contains("7 chosen")
  expect not screen_after(" uu").contains("chosen")
}

fn starting_from(text: Str, take whole: Shoot) -> App {
  list = shortlist.parse(text, whole.catalog.pictures)
  App.new(whole, list: list)
}

test "a list gives the same screens as choosing its pictures with the keys" {
  keys = each("", "\r", "\r\r\r", "5", " ", "a", "c{down}\r", "q")
  var listed = starting_from("july/IMG_0001.CR3", wedding_shoot())
  var pressed = App.new(wedding_shoot())
  expect frame_after(keys, edit listed).text()
    == frame_after("{down} \x1b[H{keys}", edit pressed).text()
}

test "the first screen says how many lines were skipped, even if it's small or has no pictures" {
  (text, said) =
    each(("gone", "1 line was skipped"), ("a\nb\nIMG_0001.CR3", "3 lines were skipped"))
  whole = shoot_from_csv(each(wedding, listing_of("")), pairs_of(""))
  var state = starting_from(text, whole), session = ui.Session.new((each(21, 80), each(2..25)))
  expect render(edit session, edit state).text().contains(said)
}

test "the cameras are listed with their corrections, and an unaligned one is always named" {
  expect screen_after("").contains("Unaligned: Phone. Press c")
  screen = screen_after("c")
  expect screen.contains("A R5 5 the reference") and screen.contains("B Z6 2 corrected by -1h 00m")
  expect screen.contains("C? Phone 1 unaligned: no chain to the reference")
}

// B's clock was set afresh for each of three weddings, and the last has no pair.
fn three_weddings() -> Shoot {
  rows = """
    A1 10:00, A2 18:00, A3 06-20 10:00, A4 06-20 11:00, A5 06-20 11:30
    B1 10:02, B2 18:01, B3 06-20 09:55, B4 06-20 12:00, B5 06-27 10:00
    """
  shoot_from_csv(listing_of(rows), pairs_of("A1,B1 A3,B3"), sheet_of("after", "B3 B5"))
}

test "a camera keeps one letter and one lane, and is only marked where it's unaligned" {
  season = screen_after("", three_weddings())
  expect season.contains("5 pictures A B\n") and season.contains("1 picture B?\n")
  expect season.count("\nB? B ") == 1 and not season.contains("\nB B ")
  expect season.contains("Unaligned: part of B. Press c")

  first = screen_after("\r\r\r{down}", three_weddings())
  expect first.contains("\nB B ") and not first.contains("B?")
  expect first.contains("\nThe camera said 2026-06-13 10:02:00.000, corrected by -2m 00s.")
  last = screen_after("\x1b[F\r\r", three_weddings())
  expect last.contains("B5.CR3 10:00:00.000 B? B") and last.contains("Unaligned. The camera said")
}

test "the cameras' stretches are listed, and the reference is still picked by camera" {
  screen = screen_after("c", three_weddings())
  expect screen.contains("A A 5 the reference")
    and screen.contains("B B 5 3 stretches, 1 unaligned")
  expect screen.contains("B from B/B1.CR3, 2 pictures: corrected by -2m 00s")
  expect screen.contains("B from B/B3.CR3, 2 pictures: corrected by +5m 00s")
  expect screen.contains("B? from B/B5.CR3, 1 picture: unaligned: no chain to the reference")
  expect not screen.contains("A from")

  picked = screen_after("c{down}\r", three_weddings())
  expect picked.contains("B B 5 the reference, in 3 stretches")
  expect picked.contains("B from B/B3.CR3, 2 pictures: corrected by +7m 00s")
  expect picked.contains("B from B/B5.CR3, 1 picture: the reference")
}

test "the box says what was taken out of a stretch, and warns of moves and of clocks set back" {
  rows = "A1 14:00, A2 14:50, A3 14:05, A4 16:00, A5 15:50, B1 12:00, B2 11:00"
  var state = App.new(shoot_of(rows, "", "A2,A3,-1h A4,A5,"))
  var session = ui.Session.new((80, 40))
  session.send_keys("c")
  screen = render(edit session, edit state).text()
  expect screen.contains("A from A/A3.CR3, 2 pictures: the reference, with a change of -1h 00m")
  expect screen.contains("A from A/A5.CR3, 1 picture: the reference, moved by +1h 10m")
  expect screen.contains("A's stretch from A/A5.CR3 was moved by +1h 10m")
  expect screen.contains("B's clock seems to have been set back between B/B1.CR3 and B/B2.CR3.")
  expect not screen.contains("Some pairs disagree")
}

// A's clock went back to noon thirty times.
fn with_many_stretches() -> App {
  var rows: List<Text> = ["B1 10:00", "C1 10:00", "D1 10:00"], lines = List<Text>()
  for at in 0..=30 {
    rows.push("A{2 * at} 12:00, A{2 * at + 1} 12:01")
    if at > 0 { lines.push("A{2 * at - 1},A{2 * at},") }
  }

  App.new(shoot_of(rows.join(","), "", lines.join(" ")))
}

test "the last of many stretches can be reached, as can the last warning about them" {
  var state = with_many_stretches()
  screen = frame_after("c\t{down.repeat(100)}\t{down.repeat(100)}", edit state).text()
  expect screen.contains("A from A/A60.CR3") and screen.contains("stretch from A/A60.CR3 was moved")
  expect screen.contains("in 31 stretches")
    and screen.contains("D? D")
    and screen.contains("esc close")
}

test "another camera can be made the reference" {
  expect screen_after("\rc{down}\rq").contains("Event 1 ▸ Sat 2026-06-13 15:00")
  expect screen_after("c{down}{down}\r").contains("B? Z6 2 unaligned: follows R5")
}

test "a new reference goes back to the top, and the same one changes nothing" {
  expect selected_after("{down}c{down}\rq").starts_with("○ Event 1")
  expect screen_after("\rc\rq").contains("Season › Event 1")
}

test "a clock's drift is listed after its first correction" {
  var state = App.new(wedding_shoot("{fixtures.wedding_pair} IMG_0003.CR3,DSC_0002.NEF"))
  expect frame_after("c", edit state).text().contains("corrected by -1h 00m, then +1m 00s more")
}

test "the same pictures stay chosen when the order changes" {
  // The phone's picture moves from seventh to fourth.
  var state = App.new(wedding_shoot())
  _ = frame_after("\r{down}\r{down} c{down}\r", edit state)
  expect state.chosen.positions(state.shoot.value) == [3]
  expect state.shoot.picture_at(3).camera == "Phone"
}

test "a pair that's set aside is pointed out" {
  contradicting = "IMG_0003.CR3,DSC_0001.NEF IMG_0002.CR3,DSC_0002.NEF"
  var state = App.new(wedding_shoot(contradicting))
  expect frame_after("", edit state).text().contains("Some pairs disagree.")
  expect frame_after("c", edit state).text().contains("The pair on line 3 contradicts")
}

test "a guessed zone is pointed out with the cameras" {
  var state = App.new(shoot_of("1.CR3 A 14:00, 2.MP4 A 18:05Z"))
  expect frame_after("c", edit state).text().contains("The zone of 1 picture from A is a guess")
}

// One wrong pair on line 2, and this many after it that it contradicts.
fn with_doubts(count: Int) -> App {
  var rows = "", pairs = "A0,B{count + 1}"
  for at in 0..=count + 1 {
    rows.add("A{at} 14:{at.zero_pad(2)}, B{at} 14:{at.zero_pad(2)}\n")
    if 1 <= at <= count { pairs.add(" A{at},B{at}") }
  }

  App.new(shoot_of(rows, pairs))
}

test "the last of many doubts can be reached, and they leave room for the cameras" {
  count = each(1, 4, 10, 30)
  var state = with_doubts(count)
  screen = frame_after("c\t{down.repeat(100)}", edit state).text()
  expect screen.contains("The pair on line {count + 2} contradicts")
  expect screen.contains("the reference  ") and screen.contains("corrected by")
  expect screen.contains("esc close")
}

test "? lists the keys" { expect screen_after("?").contains("u undo a choice") }

test "a narrow screen leaves out two columns, and keeps the names whole" {
  var state = App.new(wedding_shoot()), session = ui.Session.new((56, 20))
  session.send_keys("\r\r\r")
  screen = render(edit session, edit state).text()
  expect screen.contains("○ IMG_0001.CR3 +2") and not screen.contains("Lasts")
}

const demo_listing: Str = embed "../demo/listing.csv"
const demo_pairs: Str = embed "../demo/pairs.csv"

fn rows_listed(frame: Frame) -> Size {
  frame.text().lines().count(line => ["○", "◐", "●"].any(mark => line.starts_with(mark)))
}

test "a terminal of 12 rows lists three scenes, and End shows the last" {
  var state = App.new(shoot_from_csv(demo_listing, demo_pairs)), session = ui.Session.new((80, 12))
  session.send_keys("\r")
  expect rows_listed(render(edit session, edit state)) >= 3
  session.send_keys("\x1b[F")
  expect render(edit session, edit state).text().contains("Scene 5")
}

// Five cameras, with many scenes, bursts, frames and undated pictures, whose paths are long.
fn crowded(folder: Str, list: Str) -> App {
  var rows = ""
  for at in 0..80 {
    time = "1{at / 16}:0{at / 4 % 4}"
    for extension in ["CR3", "JPG"] { rows.add("{folder}/{at}.{extension} {at % 5} {time}\n") }
    if at < 5 { rows.add("{folder}/lost{at}.JPG\n") }
  }

  starting_from(list, shoot_of(rows))
}

test "with 10 rows or more, there's room for three in the list, whatever is open" {
  var state = crowded("folder".repeat(each(1, 30)), each("", "gone.CR3"))
  var session = ui.Session.new((each(40, 80), each(10..24)))
  for keys in ["", "\r", "\r", "\r", "\x1b[F", left, left, left, "\x1b[F\r", "a"] {
    session.send_keys(keys, uses_alt: false)
    frame = render(edit session, edit state)
    expect rows_listed(frame) >= min(state.rows().size, 3)
    expect not ui.highlighted_text(frame).is_blank() and frame.text().contains("enter open")
  }
}

test "the timeline only gives way if it has to" {
  (height, has_timeline) = each((14, false), (15, true))
  var state = App.new(shoot_from_csv(demo_listing, demo_pairs))
  var session = ui.Session.new((80, height))
  session.send_keys("\r")
  expect render(edit session, edit state).text().contains("A Canon R5") == has_timeline
}

test "an empty listing says so" {
  var state = App.new(shoot_of(""))
  expect frame_after("\r{left}ac\rq", edit state).text().contains("The listing has no files.")
}

test "no keys or clicks break the screen, at any size" (
  choices: List<u8>,
  columns: u8,
  height: u8,
) {
  var state = App.new(wedding_shoot()), session = ui.Session.new((Int(columns), Int(height) % 40))
  _ = render(edit session, edit state)
  for choice in choices.first_items(60) {
    events = session.active_events()
    session.send_event(events[choice % events.size])
    _ = render(edit session, edit state)
    expect state.opened.size <= 3
  }
}
