import ./fixtures { at_ms, wedding_shoot }
import ./indexes
import ./listing { Record }
import ./shoot { Catalog }

// Such as "Event(Scene(1 Burst(2 3)))", where a number is a picture.
fn outline(group: Group, whole: Shoot, pauses: Pauses = Pauses {}) -> Text {
  if group.level is :picture { return "{group.number}" }
  inside = group.parts(whole, pauses).map(part => outline(part, whole, pauses))
  "{group.level.title}({inside.join(" ")})"
}

fn shoot_with_gaps(gaps: [Duration]) -> Shoot {
  var records: List<Record> = [Record { path: "first", camera: "R5", taken: at_ms(0) }], taken = 0
  for at, gap in gaps {
    taken += gap.ms()
    records.push(Record { path: "{at}", camera: "R5", taken: at_ms(taken) })
  }

  Shoot.new(Catalog.new(records), [], 0)
}

test "the wedding is split by its corrected times" {
  whole = wedding_shoot()
  expect outline(season(whole), whole)
    == "Season(Event(Scene(Burst(1 2 3) 4 5) Scene(6 7)) Event(Scene(8)) Undated(9))"
}

test "a pause has to be longer than the limit to end a group" {
  whole = shoot_with_gaps([2s, 2001ms, 5m, 5m + 1ms, 3h, 3h + 1ms])
  expect outline(season(whole), whole)
    == "Season(Event(Scene(Burst(1 2) 3 4) Scene(5) Scene(6)) Event(Scene(7)))"
}

test "bursts are numbered without the lone frames between them" {
  whole = shoot_with_gaps([1s, 9s, 9s, 1s])
  scene = Group { level: :scene, number: 1, span: Span { start: 0, end: 5 } }
  expect scene.parts(whole, Pauses {}).map(part => "{part.level.title} {part.number}")
    == ["Burst 1", "Picture 3", "Burst 2"]
}

fn pictures_in(group: Group, whole: Shoot, pauses: Pauses) -> List<Size> {
  if group.level is :picture { return [group.span.start] }
  group.parts(whole, pauses).flat_map(part => pictures_in(part, whole, pauses))
}

test "opening every group reaches each picture once, in order" (gaps: List<u8>, limits: [u8; 3]) {
  whole = shoot_with_gaps(gaps.map(gap => 1s * gap))
  pauses = Pauses { event: 1s * limits[0], scene: 1s * limits[1], burst: 1s * limits[2] }
  expect pictures_in(season(whole), whole, pauses) == indexes.below(gaps.size + 1)
}
