// The screen as a whole, and what each key does.
import extra/term_ui as ui
import extra/tui { Run }
import ./app { App, Filter }
import ./dialogs
import ./doubts
import ./groups { Group }
import ./look { muted, run }
import ./rows
import ./timeline
import ./times

// The list's headings and three rows. All else between the header and the footer gives way to them.
const least_list_height = 4

pub fn show(edit state: App) {
  listed = state.rows()
  header(state)
  skipped_warning(state)
  if listed.is_empty() {
    ui.text(
      if state.shoot.size() == 0 {
        "The listing has no files."
      } else {
        "Nothing here passes the filter. Press f to clear it."
      }
    )
    ui.spacer()
  } else {
    ui.with_size((_, height) => browser(edit state, listed, height - least_list_height))
  }

  ui.separator()
  clock_warning(state)
  ui.label(
    "enter open  ← back  space choose  l lens  0-5 stars  p print  ? keys  q quit",
    style: muted,
  )
  if ui.is_pressed(:char('c')) { state.dialog = :cameras(state.shoot.reference) }
  if ui.is_pressed(:char('?')) { state.dialog = :keys }
  if ui.is_pressed(:left) or ui.is_pressed(:escape) or ui.is_pressed(:backspace) { state.go_back() }
  choice_keys(edit state)
  filter_keys(edit state)
  dialogs.show(edit state)
}

// The timeline, the list and the selected picture's details. `spare` is how many rows the list can
// do without, and the details have first call on those.
fn browser(edit state: App, listed: [Group], spare: Int) {
  selected = state.selected_row(listed)
  var moved_to = selected
  ui.with_size((_, height) => {
    room = height - least_list_height
    if room > 0 {
      timeline.show(state, listed[selected], room - 1)
      ui.separator()
    }

    moved_to = rows.show(state, listed, selected)
  })

  if moved_to != selected { state.select(listed[moved_to]) }
  row_keys(edit state, listed[moved_to])
  if listed[moved_to].level is :picture { details(state, listed[moved_to].span.start, spare) }
}

fn header(state: App) {
  var trail = "Season"
  for group in state.opened { trail.add(" › {look.group_title(group)}") }
  count = look.picture_count(state, state.current())
  runs: List<Run> = [
    run(trail, look.strong),
    run("  {count}", muted),
    run(filter_text(state.filter), look.warning),
  ]
  ui.row(gap: 1, () => {
    ui.styled_text(runs, wraps: false, width: :fill)
    if state.chosen.size() > 0 { ui.label(chosen_text(state), style: look.chosen) }
  })
}

// Hidden pictures are printed too, so the user has to be able to see that there are some.
fn chosen_text(state: App) -> Text {
  hidden = state.chosen.size() - state.chosen_count_in(groups.season(state.shoot.value))
  text = "{state.chosen.size().with_commas()} chosen"
  if hidden == 0 { text } else { "{text}, {hidden.with_commas()} hidden" }
}

// This is only shown with the season, where no picture's details need the row.
fn skipped_warning(state: App) {
  if state.skipped_lines == 0 or not state.opened.is_empty() { return }
  count = state.skipped_lines.with_noun("line was", "lines were")
  ui.label("{count} skipped in the list of chosen files. Printing says which.", style: look.warning)
}

// This stays on the screen, since the order can't be trusted without it.
fn clock_warning(state: App) {
  var text = ""
  unaligned = state.shoot.unaligned_cameras()
  if not unaligned.is_empty() { text.add("Unaligned: {unaligned.join(", ")}. ") }
  if not doubts.about_pairs(state.shoot.value).is_empty() { text = "Some pairs disagree. {text}" }
  if not text.is_empty() {
    ui.label("{text}Press c for the cameras.", style: look.warning)
  }
}

fn filter_text(filter: Filter) -> Text {
  var text = ""
  if filter.min_stars > 0 { text.add("  {look.stars(filter.min_stars)}+") }
  if filter.lens is some(lens) { text.add("  {look.lens_title(lens)}") }
  text
}

fn choice_keys(edit state: App) {
  if ui.is_pressed(:char('a')) { state.toggle(state.current()) }
  if ui.is_pressed(:char('u')) { state.undo() }
  if ui.is_pressed(:char('q')) {
    if state.chosen.size() == 0 { ui.quit() } else { state.dialog = :quitting }
  }

  if ui.is_pressed(:char('p')) {
    if state.chosen.size() == 0 {
      state.dialog = :nothing_chosen
    } else {
      dialogs.print_and_quit(edit state)
    }
  }
}

fn filter_keys(edit state: App) {
  if ui.is_pressed(:char('l')) { dialogs.open_lenses(edit state) }
  if ui.is_pressed(:char('f')) { state.filter = Filter {} }
  for stars, digit in "012345".char_list() {
    if ui.is_pressed(:char(digit)) { state.filter.min_stars = stars }
  }
}

// The selected picture's files, and what was done to its time.
fn details(state: App, position: Size, room: Int) {
  if room > 2 { ui.separator() }
  picture = state.shoot.picture_at(position)
  ui.column(height: :at_most(max(room - 2, 1)), () => ui.text(picture.files.join("  ")))
  placed = state.shoot.placed.get(position) else return ui.label(
    "It has no capture time, and can't be matched to just one dated picture.",
    style: look.warning,
  )

  own = (picture.taken else panic("a picture that's placed has a time")).stamp().time
  said = "The camera said {times.date(own)} {times.of_day_exactly(own)}"
  moved = if placed.time == own { "" } else { ", corrected by {times.shift(placed.time - own)}" }
  if state.shoot.is_aligned(placed.shot.stretch) {
    ui.label("{said}{moved}.", style: muted)
  } else {
    ui.label("Unaligned. {said}{moved}.", style: look.warning)
  }
}

fn row_keys(edit state: App, row: Group) {
  if ui.is_pressed(:enter) or ui.is_pressed(:right) { state.open(row) }
  if ui.is_pressed(:char(' ')) { state.toggle(row) }
}
