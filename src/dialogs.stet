// The boxes that open over the screen.
import extra/term_ui as ui
import ./app { App, Seen }
import ./doubts
import ./look { muted }
import ./shoot { Shoot }
import ./times

const key_meanings: [(Str, Str); 12] = [
  ("↑ ↓", "move, as do Page Up, Page Down, Home and End"),
  ("enter →", "open the group"),
  ("esc ←", "go back"),
  ("space", "choose the row's pictures, or let them go"),
  ("a", "the same, for every row"),
  ("u", "undo a choice"),
  ("l", "show one lens"),
  ("0-5", "show pictures with at least that many stars"),
  ("f", "clear the filter"),
  ("c", "see the cameras, and pick the reference"),
  ("p", "print the chosen files and quit"),
  ("q", "quit"),
]

pub fn show(edit state: App) {
  match state.dialog else return {
    :lenses(selected) => lenses(edit state, selected)
    :cameras(selected) => cameras(edit state, selected)
    :keys => keys(edit state)
    :quitting => quitting(edit state)
    :nothing_chosen => nothing_chosen(edit state)
  }
}

pub fn print_and_quit(edit state: App) {
  state.wants_printing = true
  ui.quit()
}

fn quitting(edit state: App) {
  ui.dialog("quitting", "Quit without printing?", () => {
    ui.text("Your choice of {state.chosen.size().with_noun("picture", "pictures")} will be lost.")
    footer(edit state, "y quit  p print and quit  esc stay")
    if ui.is_pressed(:char('y')) { ui.quit() }
    if ui.is_pressed(:char('p')) { print_and_quit(edit state) }
  })
}

fn nothing_chosen(edit state: App) {
  ui.dialog("nothing chosen", "Nothing to print", () => {
    ui.text("Choose some pictures first. Space chooses a row, and a chooses every row.")
    footer(edit state, "esc close")
  })
}

// A dialog's last line, and the keys that close it.
fn footer(edit state: App, help: Str) {
  ui.separator()
  ui.label(help, style: muted)
  if ui.is_pressed(:escape) or ui.is_pressed(:char('q')) { state.dialog = none }
}

// The first row is for any lens, so a lens's row is one more than its position.
pub fn open_lenses(edit state: App) {
  current = state.shoot.catalog.lenses.find_where(lens => state.filter.lens == lens.name)
  state.dialog = :lenses(if current is some(at) { at + 1 } else { 0 })
}

fn lenses(edit state: App, selected: Size) {
  whole = copy state.shoot
  all = whole.catalog.lenses
  ui.dialog("lenses", "Show the pictures from", width: :fixed(60), () => {
    row = ui.list("lens", all.size + 1, selected, height: :at_most(12), at => ui.row(gap: 1, () => {
      lens = all.get(at - 1) else return ui.label("Any lens")
      ui.label(look.lens_title(lens.name), width: :fill)
      ui.label(lens.picture_count.with_commas(), style: muted)
    }))

    if row != selected { state.dialog = :lenses(row) }

    footer(edit state, "enter pick  esc close")
    if ui.is_pressed(:enter) {
      state.filter.lens = all.get(row - 1)?.name
      state.dialog = none
    }
  })
}

fn cameras(edit state: App, selected: Size) {
  whole = copy state.shoot
  all = whole.catalog.cameras
  ui.dialog("cameras", "Cameras", width: :fixed(76), () => {
    row = ui.list(
      "camera",
      all.size,
      selected,
      height: :at_most(8),
      camera => ui.row(gap: 2, () => {
        is_aligned = whole.has_aligned(camera)
        ui.label(
          look.camera_label(whole.value, Seen { camera, is_aligned }),
          style: look.camera_style(camera),
          width: :fill,
        )
        ui.label(all[camera].picture_count.with_commas(), style: muted)
        style = if is_aligned { look.plain } else { look.warning }
        ui.label(summary(whole.value, camera), style: style, width: :fixed(40))
      }),
    )
    if row != selected { state.dialog = :cameras(row) }

    has_stretches = stretch_list(whole.value)
    warnings = doubts.about_pairs(whole.value)
      + doubts.about_changes(whole.value)
      + doubts.about_zones(whole.value, whole.placed)
    if not warnings.is_empty() {
      ui.scroll("doubts", height: :at_most(10), () => {
        for doubt in warnings {
          ui.separator()
          ui.text(doubt, style: look.warning)
        }
      })
    }

    scrolling = if has_stretches {
      "tab ↑ ↓ scroll the lists  "
    } else if warnings.size > 1 {
      "tab ↑ ↓ scroll the warnings  "
    } else {
      ""
    }

    footer(edit state, "enter make it the reference  {scrolling}esc close")
    if row < all.size and ui.is_pressed(:enter) { state.set_reference(row) }
  })
}

// Lists the stretches of each camera whose clock was changed, and returns whether there are any.
fn stretch_list(whole: Shoot) -> Bool {
  all = whole.catalog.stretches.all
  changed = Set.of(all.filter(stretch => stretch.change is not none).map(stretch => stretch.camera))
  if changed.is_empty() { return false }

  ui.separator()
  ui.scroll("stretches", height: :at_most(8), () => {
    for at, stretch in all {
      if not changed.has(stretch.camera) { continue }
      is_aligned = whole.is_aligned(at)
      tag = look.camera_tag(Seen { camera: stretch.camera, is_aligned })
      count = stretch.picture_count.with_noun("picture", "pictures")
      var text =
        "{tag} from {whole.catalog.path_of(stretch.first_picture)}, {count}: {standing(whole, at)}"
      if stretch.change?.by_ms is some(ms) {
        text.add(", with a change of {times.shift(ms)} taken out")
      }

      ui.text(text, style: if is_aligned { look.plain } else { look.warning })
    }
  })

  true
}

// How the camera's clock was set, or if it has several stretches, how many are aligned.
fn summary(whole: Shoot, camera: Size) -> Text {
  own = whole.catalog.stretches.of_camera(camera)
  if own.size == 1 { return standing(whole, own[0]) }
  if camera == whole.reference { return "the reference, in {own.size} stretches" }

  unaligned = own.count(stretch => not whole.is_aligned(stretch))
  "{own.size} stretches, {if unaligned == 0 { "all aligned" } else { "{unaligned} unaligned" }}"
}

fn standing(whole: Shoot, stretch: Size) -> Text {
  moved = whole.moves[whole.catalog.stretches.all[stretch].clock]
  set = set_by_pairs(whole, stretch)
  if moved == 0 { set } else { "{set}, moved by {times.shift(moved)}" }
}

// How the stretch's clock was set, before any move.
fn set_by_pairs(whole: Shoot, stretch: Size) -> Text {
  all = whole.catalog.stretches.all
  clock = all[stretch].clock
  setting = whole.clocks.settings[clock]
  if setting.lead == clock {
    return if whole.is_aligned(stretch) {
      "the reference"
    } else {
      "unaligned: no chain to the reference"
    }
  }

  if not whole.is_aligned(stretch) {
    return "unaligned: follows {whole.catalog.cameras[all[setting.lead].camera].name}"
  }

  anchors = setting.fitted.anchors
  (first, last) = (anchors[0].correction(), anchors[anchors.size - 1].correction())
  drift = if first == last { "" } else { ", then {times.shift(last - first)} more" }
  "corrected by {times.shift(first)}{drift}"
}

fn keys(edit state: App) {
  ui.dialog("keys", "Keys", width: :fixed(60), () => {
    for (key, meaning) in key_meanings {
      ui.row(() => {
        ui.label(key, style: look.strong, width: :fixed(9))
        ui.label(meaning)
      })
    }

    footer(edit state, "esc close")
  })
}
