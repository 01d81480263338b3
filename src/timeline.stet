// A small timeline of the open group, with a lane for each camera and the selected row marked.
import unicode
import extra/term_ui as ui
import extra/tui { Frame, Style }
import ./app { App, Seen }
import ./groups { Group }
import ./look { muted }
import ./times { Time }

// Any further cameras share the last lane.
const max_lanes = 4
const label_width = 14
const bars: [Str; 8] = ["▁", "▂", "▃", "▄", "▅", "▆", "▇", "█"]

// Spreads the times from `start` to `end` over the columns.
type Scale { start: Time, end: Time, columns: Size } where start <= end, columns > 0

fn Scale.column(self, time: Time) -> Size {
  require @start <= time <= @end

  (time - @start).mul_div(@columns - 1, max(@end - @start, 1), :half_even)
    else panic("a share is no larger than the whole")
}

// A group with no dated pictures has no timeline, and it's left out if it needs more than `room`.
pub fn show(state: App, selected: Group, room: Int) {
  group = state.current()
  dated = state.shoot.placed[group.span.start..min(group.span.end, state.shoot.placed.size)]
  cameras = state.cameras_in(group)
  lane_count = min(cameras.size, max_lanes)
  height = lane_count + 2
  if cameras.is_empty() or height > room { return }

  ui.canvas(height: :fixed(height), (edit frame) => {
    if frame.columns <= label_width { return }
    scale = Scale {
      start: dated[0].time,
      end: dated[dated.size - 1].time,
      columns: frame.columns - label_width,
    }

    draw_lanes(edit frame, state, cameras, scale, selected)
    draw_axis(edit frame, lane_count, state, scale, selected)
  })
}

// How many pictures fall in one column of one lane, and whether the selected row has any of them.
type Cell { count: Size = 0, is_selected: Bool = false }

fn draw_lanes(edit frame: Frame, state: App, cameras: [Seen], scale: Scale, selected: Group) {
  var lanes = List.filled(min(cameras.size, max_lanes), List.filled(scale.columns, Cell {}))
  for position in state.shown_in(state.current()) {
    placed = state.shoot.placed.get(position) else break
    lane = cameras[..lanes.size].find_where(seen => seen.camera == placed.shot.camera)
      else lanes.size - 1
    edit cell = lanes[lane][scale.column(placed.time)]
    cell.count += 1
    if selected.span.start <= position < selected.span.end { cell.is_selected = true }
  }

  // A bar has its full height only from eight pictures up, so that a lone frame looks like one.
  var tallest = bars.size
  for lane in lanes {
    for cell in lane { tallest = max(tallest, cell.count) }
  }

  for row, lane in lanes {
    (label, style) = lane_label(state, cameras, row)
    frame.put(0, row, unicode.truncate(label, label_width - 1, "…"), style)
    for column, cell in lane {
      if cell.count == 0 { continue }
      bar = bars[(cell.count * bars.size).ceil_div(tallest) - 1]
      frame.put(label_width + column, row, bar, Style { ..style, dim: not cell.is_selected })
    }
  }
}

fn lane_label(state: App, cameras: [Seen], lane: Size) -> (Text, Style) {
  if lane == max_lanes - 1 and cameras.size > max_lanes {
    return ("{cameras.size - lane} others", look.plain)
  }

  (look.camera_label(state.shoot.value, cameras[lane]), look.camera_style(cameras[lane].camera))
}

fn draw_axis(edit frame: Frame, row: Size, state: App, scale: Scale, selected: Group) {
  frame.put(label_width, row, "─".repeat(scale.columns), muted)
  if selected.level is not :undated {
    from = scale.column(state.shoot.placed[selected.span.start].time)
    to = scale.column(state.shoot.placed[selected.span.end - 1].time)
    mark = if from == to { "▲" } else { "┗{"━".repeat(to - from - 1)}┛" }
    frame.put(label_width + from, row, mark, look.strong)
  }

  is_one_day = times.date(scale.start) == times.date(scale.end)
  (first, last) = (end_label(scale.start, is_one_day), end_label(scale.end, is_one_day))
  if is_one_day { frame.put(0, row + 1, times.date(scale.start), muted) }
  frame.put(label_width, row + 1, first, muted)
  if first.size + last.size < scale.columns {
    frame.put(frame.columns - last.size, row + 1, last, muted)
  }
}

fn end_label(time: Time, is_one_day: Bool) -> Text {
  if is_one_day { times.of_day(time) } else { "{times.date(time)} {times.of_day(time)}" }
}
