// The boxes that open over the screen.
import extra/term_ui as ui
import ./app { App }
import ./look { muted }

pub fn show(edit state: App) {
  match state.dialog else return {
    :lenses(selected) => lenses(edit state, selected)
    :quitting => quitting(edit state)
    :nothing_chosen => nothing_chosen(edit state)
  }
}

pub fn print_and_quit(edit state: App) {
  state.wants_printing = true
  ui.quit()
}

fn quitting(edit state: App) {
  ui.dialog("quitting", "Quit without printing?", () => {
    ui.text("Your choice of {state.chosen.size().with_noun("picture", "pictures")} will be lost.")
    footer(edit state, "y quit  p print and quit  esc stay")
    if ui.is_pressed(:char('y')) { ui.quit() }
    if ui.is_pressed(:char('p')) { print_and_quit(edit state) }
  })
}

fn nothing_chosen(edit state: App) {
  ui.dialog("nothing chosen", "Nothing to print", () => {
    ui.text("Choose some pictures first. Space chooses a row, and a chooses every row.")
    footer(edit state, "esc close")
  })
}

// A dialog's last line, and the keys that close it.
fn footer(edit state: App, keys: Str) {
  ui.separator()
  ui.label(keys, style: muted)
  if ui.is_pressed(:escape) or ui.is_pressed(:char('q')) { state.dialog = none }
}

// The first row is for any lens, so a lens's row is one more than its position.
pub fn open_lenses(edit state: App) {
  current = state.shoot.catalog.lenses.find_where(lens => state.filter.lens == lens.name)
  state.dialog = :lenses(if current is some(at) { at + 1 } else { 0 })
}

fn lenses(edit state: App, selected: Size) {
  whole = copy state.shoot
  all = whole.catalog.lenses
  ui.dialog("lenses", "Show the pictures from", width: :fixed(60), () => {
    row = ui.list("lens", all.size + 1, selected, height: :at_most(12), at => ui.row(gap: 1, () => {
      lens = all.get(at - 1) else return ui.label("Any lens")
      ui.label(look.lens_title(lens.name), width: :fill)
      ui.label(lens.picture_count.with_commas(), style: muted)
    }))

    if row != selected { state.dialog = :lenses(row) }

    footer(edit state, "enter pick  esc close")
    if ui.is_pressed(:enter) {
      state.filter.lens = all.get(row - 1)?.name
      state.dialog = none
    }
  })
}
