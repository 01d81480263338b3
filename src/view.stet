// The screen as a whole, and what each key does.
import extra/term_ui as ui
import ./app { App }
import ./groups { Group }
import ./look { muted, run }
import ./rows
import ./timeline
import ./times

pub fn show(edit state: App) {
  listed = state.rows()
  selected = state.selected_row(listed)
  header(state)
  if listed.is_empty() {
    ui.text("The listing has no files.")
    ui.spacer()
  } else {
    timeline.show(state, listed[selected])
    ui.separator()
    moved_to = rows.show(state, listed, selected)
    if moved_to != selected { state.select(listed[moved_to]) }
    row_keys(edit state, listed[moved_to])
    if listed[moved_to].level is :picture { details(state, listed[moved_to].span.start) }
  }

  ui.separator()
  ui.label("enter open  ← back  q quit", style: muted)
  if ui.is_pressed(:left) or ui.is_pressed(:escape) or ui.is_pressed(:backspace) { state.go_back() }
  if ui.is_pressed(:char('q')) { ui.quit() }
}

fn header(state: App) {
  var trail = "Season"
  for group in state.opened { trail.add(" › {look.group_title(group)}") }
  count = state.current().span.size().with_noun("picture", "pictures")
  ui.styled_text([run(trail, look.strong), run("  {count}", muted)], wraps: false)
}

// The selected picture's files, and what was done to its time.
fn details(state: App, position: Size) {
  ui.separator()
  ui.text(state.shoot.picture_at(position).files.join("  "))
  placed = state.shoot.placed.get(position) else return ui.label(
    "It has no capture time, and no one dated picture is clearly its own.",
    style: look.warning,
  )

  own = placed.reading.own
  said = "The camera said {times.date(own)} {times.of_day_exactly(own)}"
  moved = if placed.time == own { "" } else { ", corrected by {times.shift(placed.time - own)}" }
  if state.shoot.is_aligned(placed.reading.camera) {
    ui.label("{said}{moved}.", style: muted)
  } else {
    ui.label("Unaligned. {said}{moved}.", style: look.warning)
  }
}

fn row_keys(edit state: App, row: Group) {
  if ui.is_pressed(:enter) or ui.is_pressed(:right) { state.open(row) }
}
