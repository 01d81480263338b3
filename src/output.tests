import ./fixtures { shoot_of }

type Few = Int where 0 <= it <= 2

// The companions give no time, so some can be matched to their raw file and some can't.
type Companion = absent | beside | elsewhere | jpeg_elsewhere
type Shot { number: Few, companion: Companion, is_chosen: Bool }

fn companion_of(shot: Shot) -> Text? {
  match shot.companion {
    :absent => none
    :beside => "raw/{shot.number}.xmp"
    :elsewhere => "xmp/{shot.number}.CR3.xmp"
    :jpeg_elsewhere => "jpeg/{shot.number}.JPG"
  }
}

test "a raw file is printed with its companion, or else with a warning" (drawn: List<Shot>) {
  shots = drawn.first_items(9)
  var rows = "file,camera,time\n"
  for day, shot in shots {
    rows.add("raw/{shot.number}.CR3,R5,2026-06-1{day} 14:00:00\n")
    if companion_of(shot) is some(path) { rows.add("{path},,\n") }
  }

  whole = shoot_of(rows, "first,second")
  chosen = List.filled_by(shots.size, at => Size(at)).filter(at => shots[at].is_chosen)
  printed = file_list(whole, chosen)
  is_warned = cautions(whole, chosen).any(text => text.contains("missing a companion"))
  for at in chosen {
    if companion_of(shots[at]) is some(path) { expect printed.contains(path) or is_warned }
  }

  // There's no warning if nothing of that name is left.
  numbers = chosen.map(at => shots[at].number)
  if shots.all(shot => shot.companion is :absent or not numbers.has(shot.number)) {
    expect not is_warned
  }

  expect cautions(whole, List.filled_by(whole.size(), at => Size(at)))
    .all(text => not text.contains("missing a companion"))
}
