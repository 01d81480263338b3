// The screen as a whole, and what each key does.
import extra/term_ui as ui
import ./app { App }
import ./groups { Group }
import ./look { muted, run }
import ./rows

pub fn show(edit state: App) {
  listed = state.rows()
  selected = state.selected_row(listed)
  header(state)
  ui.separator()
  if listed.is_empty() {
    ui.text("The listing has no files.")
    ui.spacer()
  } else {
    moved_to = rows.show(state, listed, selected)
    if moved_to != selected { state.select(listed[moved_to]) }
    row_keys(edit state, listed[moved_to])
  }

  ui.label("enter open  ← back  q quit", style: muted)
  if ui.is_pressed(:left) or ui.is_pressed(:escape) or ui.is_pressed(:backspace) { state.go_back() }
  if ui.is_pressed(:char('q')) { ui.quit() }
}

fn header(state: App) {
  var trail = "Season"
  for group in state.opened { trail.add(" › {look.group_title(group)}") }
  count = state.current().span.size().with_noun("picture", "pictures")
  ui.styled_text([run(trail, look.strong), run("  {count}", muted)], wraps: false)
}

fn row_keys(edit state: App, row: Group) {
  if ui.is_pressed(:enter) or ui.is_pressed(:right) { state.open(row) }
}
