// Splits the true order at its pauses. A group is only ever split further, so groups nest.
import ./order { Placed }
import ./shoot { Shoot }

// A longer pause than one of these ends that kind of group.
pub data Pauses { event: Duration = 3h, scene: Duration = 5m, burst: Duration = 2s }

pub table Level | title: Str {
  season        | "Season"
  event         | "Event"
  scene         | "Scene"
  burst         | "Burst"
  picture       | "Picture"
  undated       | "Undated"
}

// The positions from `start` up to `end`.
pub data Span { start: Size, end: Size } where start <= end

// `number` counts from 1, among the groups of that level in the group above.
pub data Group { level: Level, number: Size, span: Span }

pub fn season(whole: Shoot) -> Group {
  Group { level: :season, number: 1, span: Span { start: 0, end: whole.size() } }
}

// What a group opens into. A lone frame isn't a burst, so it stands in its scene as a picture.
pub fn Group.parts(self, whole: Shoot, pauses: Pauses) -> List<Group> {
  // A group's parts cover it, end to end.
  claim if @level is not :picture and (@level is not :season or self == season(whole)) {
    covers(result.map(part => part.span), @span.start, @span.end)
  }

  // They're cut at the pauses that are too long for their own level, and nowhere else.
  claim every part in result {
    match @level {
      :season => part.level is :undated
        or (part.level is :event
          and ends_at_pause(part.span, whole.placed.size, whole.placed, pauses.event.ms()))
      :event => part.level is :scene
        and ends_at_pause(part.span, @span.end, whole.placed, pauses.scene.ms())
      :scene => (if part.span.size() == 1 { part.level is :picture } else { part.level is :burst })
        and ends_at_pause(part.span, @span.end, whole.placed, pauses.burst.ms())
      :burst | :undated | :picture => part.level is :picture and part.span.size() == 1
    }
  }

  claim every part in result {
    if part.level is :undated { part.span.start == whole.placed.size }
  }

  match @level {
    :season => {
      dated = Span { start: 0, end: whole.placed.size }
      var found = numbered(split(whole.placed, dated, pauses.event.ms()), :event)
      if dated.end < @span.end {
        found.push(Group {
          level: :undated,
          number: 1,
          span: Span { start: dated.end, end: @span.end },
        })
      }

      found
    }
    :event => numbered(split(whole.placed, @span, pauses.scene.ms()), :scene)
    :scene => numbered(split(whole.placed, @span, pauses.burst.ms()), :burst)
    :burst | :undated => List.filled_by(@span.size(), at => picture_at(@span.start + at))
    :picture => []
  }
}

pub fn Span.size(self) -> Size { @end - @start }

// A picture's number is its place in the whole season.
fn picture_at(position: Size) -> Group {
  Group { level: :picture, number: position + 1, span: Span { start: position, end: position + 1 } }
}

fn numbered(spans: [Span], level: Level) -> List<Group> {
  claim result.size == spans.size
  claim every at, group in result {
    group.span == spans[at]
      and group.level
        == if level is :burst and group.span.size() == 1 { Level.picture } else { level }
  }

  var found = List<Group>(), number = 0
  for span in spans {
    if level is :burst and span.size() == 1 {
      found.push(picture_at(span.start))
    } else {
      number += 1
      found.push(Group { level, number, span })
    }
  }

  found
}

fn split(placed: [Placed], whole: Span, pause_ms: Int) -> List<Span> {
  require whole.end <= placed.size

  // The parts cover the whole, end to end, and none is empty.
  claim covers(result, whole.start, whole.end)

  // There's no long pause inside a part, and there's one between each part and the next.
  claim every part in result {
    every at in part.start + 1..part.end { placed[at].time - placed[at - 1].time <= pause_ms }
  }

  claim every part in result {
    part.end == whole.end or placed[part.end].time - placed[part.end - 1].time > pause_ms
  }

  var parts = List<Span>(), start = whole.start
  for at in whole.start..whole.end {
    invariant start <= at and covers(parts, whole.start, start)

    if at + 1 == whole.end or placed[at + 1].time - placed[at].time > pause_ms {
      parts.push(Span { start, end: at + 1 })
      start = at + 1
    }
  }

  parts
}

// The part has no long pause inside it, and has one after it unless it's the last.
spec fn ends_at_pause(part: Span, end: Int, placed: [Placed], pause_ms: Int) -> Bool {
  part.start < part.end <= end <= placed.size
    and (every at in part.start + 1..part.end { placed[at].time - placed[at - 1].time <= pause_ms })
    and (part.end == end or placed[part.end].time - placed[part.end - 1].time > pause_ms)
}

spec fn covers(parts: [Span], start: Int, end: Int) -> Bool {
  if parts.size == 0 { return start == end }
  parts[0].start == start
    and parts[parts.size - 1].end == end
    and (every part in parts { start <= part.start < part.end <= end })
    and every i in 1..parts.size { parts[i - 1].end == parts[i].start }
}
