// The table of what's in the open group.
import extra/term_ui as ui
import extra/tui { Run }
import ./app { App, Seen }
import ./groups { Group, Level }
import ./look { muted, run }
import ./names
import ./times

type Column = mark | name | starts | lasts | holds | cameras | rating

const full_width = 72

fn heading(column: Column, state: App) -> ui.TableColumn {
  match column {
    :mark => ui.TableColumn { title: "", width: :fixed(1) }
    :name => ui.TableColumn { title: "", width: :weighted(3) }
    :starts => ui.TableColumn {
      title: "True time",
      width: :fixed(if state.opened.is_empty() { 20 } else { 12 }),
    }
    :lasts => ui.TableColumn { title: "Lasts", width: :fixed(8) }
    :holds => ui.TableColumn { title: holds_title(state.current().level), width: :weighted(3) }
    :cameras => ui.TableColumn { title: "Cameras", width: :weighted(2) }
    :rating => ui.TableColumn { title: "Stars", width: :fixed(5) }
  }
}

// That column has a group's size, and a picture's lens.
table holds_title(open: Level) -> Str {
  :season or :event              => "Size"
  :scene                         => "Size or lens"
  :burst or :undated or :picture => "Lens"
}

// Returns the row that's selected now.
pub fn show(state: App, rows: [Group], selected: Size) -> Size {
  var now_selected = selected
  ui.with_size((width, _) => {
    // On a narrow screen, the names need the room more.
    columns = Column.all.filter(column => width >= full_width or column is not :lasts | :holds)
    headings = columns.map(column => heading(column, state))
    now_selected = ui.table_list("rows", headings, rows.size, selected, (row, column) => {
      ui.styled_text(cell(state, rows[row], columns[column]), wraps: false)
    })
  })

  now_selected
}

fn cell(state: App, row: Group, column: Column) -> List<Run> {
  whole = state.shoot.value
  first = whole.placed.get(row.span.start)
  is_picture = row.level is :picture
  match column {
    :mark => match state.chosen_count_in(row) {
      0 => [run("○", muted)]
      count if count < state.shown_in(row).size => [run("◐", look.chosen)]
      else => [run("●", look.chosen)]
    }
    :name if is_picture => {
      files = whole.picture_at(row.span.start).files
      companions = if files.size > 1 { " +{files.size - 1}" } else { "" }
      [run("{names.file_name(files[0])}"), run(companions, muted)]
    }
    :name => [run("{look.group_title(row)} ▸", look.strong)]
    :starts => {
      start = first?.time else return []
      if row.level is :event {
        return [run("{times.day(start)} {times.of_day(start)[..5]}")]
      }

      [run(if row.level is :scene { times.of_day(start) } else { times.of_day_exactly(start) })]
    }
    :lasts if is_picture or first is none => []
    :lasts => [
      run(times.length(whole.placed[row.span.end - 1].time - whole.placed[row.span.start].time)),
    ]
    :holds if is_picture => [run(whole.picture_at(row.span.start).lens)]
    :holds => [run(look.picture_count(state, row))]
    :cameras if is_picture => {
      shot = first?.shot else return [run(whole.picture_at(row.span.start).camera)]
      seen = Seen { camera: shot.camera, is_aligned: whole.is_aligned(shot.stretch) }
      [run(look.camera_label(whole, seen), look.camera_style(seen.camera))]
    }
    :cameras => state.cameras_in(row)
      .map(seen => run("{look.camera_tag(seen)} ", look.camera_style(seen.camera)))
    :rating => {
      best = state.shown_in(row).map(position => whole.picture_at(position).rating).max()
      [run(look.stars(best else panic("a row has a picture")))]
    }
  }
}
