// Where the user is in the shoot, and what she can do there. Nothing here knows about the screen.
import ./choice { Choice }
import ./groups { Group, Pauses }
import ./indexes
import ./pictures { Picture }
import ./shoot { Shoot }
import ./shortlist { Shortlist }

pub type Stars = Int where 0 <= it <= 5

// A filter only hides pictures. The groups stay as they are, and so do their numbers.
pub data Filter { lens: Text? = none, min_stars: Stars = 0 }

// With no stars asked for, even a rejected picture is shown.
fn Filter.shows(self, picture: Picture) -> Bool {
  (@lens is none or @lens == picture.lens) and (@min_stars == 0 or picture.rating >= @min_stars)
}

// A list in a dialog has the row that's selected.
pub type Dialog = lenses(Size) | cameras(Size) | keys | quitting | nothing_chosen

// The state is copied at each key, so what's large is Frozen.
pub type App {
  pub readonly shoot: Frozen<Shoot>,
  pauses: Pauses,
  // The groups that are open below the season, from the outside in.
  pub readonly opened: List<Group> = [],
  // A position in the true order and not a row, so that it keeps its meaning when the rows change.
  cursor: Size = 0,
  pub filter: Filter = Filter {},
  pub dialog: Dialog? = none,
  pub readonly chosen: Frozen<Choice>,
  // The pictures that each press chose or let go, so that it can be undone.
  undo_list: List<Frozen<List<Size>>> = [],
  // How many lines couldn't be used, of the list that she started from.
  pub readonly skipped_lines: Size,
  pub wants_printing: Bool = false,
}

// The pictures on the list start as chosen. No key chose them, so there's nothing to undo.
pub fn App.new(
  take whole: Shoot,
  pauses: Pauses = Pauses {},
  list: Shortlist = Shortlist {},
) -> App {
  // The list changes what's chosen, and not the times, the order or the pauses that make the
  // groups.
  claim identical(result.shoot.value, whole) and result.pauses == pauses
  claim every id: Size { result.chosen.has(id) == list.ids.has(id) }
  claim result.undo_list.is_empty() and result.skipped_lines == list.skipped.size

  var chosen = Choice.new()
  chosen.toggle(list.ids)
  App {
    shoot: Frozen.of(whole),
    pauses,
    chosen: Frozen.of(chosen),
    skipped_lines: list.skipped.size,
  }
}

// The groups are made afresh from the new order, so none stays open.
pub fn App.set_reference(edit self, camera: Size) {
  require camera < @shoot.catalog.cameras.size

  if camera == @shoot.reference { return }
  @shoot = Frozen.of(Shoot.new(copy @shoot.catalog, copy @shoot.pairs, camera))
  @opened.clear()
  @cursor = 0
}

// The innermost open group.
pub fn App.current(self) -> Group { @opened.last() else groups.season(@shoot.value) }

// The parts of the open group that have a picture to show.
pub fn App.rows(self) -> List<Group> {
  @current().parts(@shoot.value, @pauses).filter(part => not @shown_in(part).is_empty())
}

// The row that has the cursor, or else the nearest one.
pub fn App.selected_row(self, rows: [Group]) -> Size {
  rows.find_where(row => @cursor < row.span.end) else max(rows.size - 1, 0)
}

pub fn App.select(edit self, row: Group) { @cursor = row.span.start }

pub fn App.open(edit self, row: Group) {
  if row.level is not :picture { @opened.push(row) }
}

pub fn App.go_back(edit self) { _ = @opened.pop() }

// The positions of the group's pictures that pass the filter.
pub fn App.shown_in(self, group: Group) -> List<Size> {
  indexes.between(group.span.start, group.span.end)
    .filter(position => @filter.shows(@shoot.picture_at(position)))
}

fn App.ids_shown_in(self, group: Group) -> List<Size> {
  @shown_in(group).map(position => @shoot.id_at(position))
}

// Pictures that the filter hides are left as they are.
pub fn App.toggle(edit self, group: Group) {
  ids = @ids_shown_in(group)
  if ids.is_empty() { return }

  // Toggling just those that change has the same effect, and toggling them again undoes it.
  unchosen = ids.filter(id => not @chosen.has(id))
  toggled = if unchosen.is_empty() { ids } else { unchosen }
  @chosen.edit_value(chosen => chosen.toggle(toggled))
  @undo_list.push(Frozen.of(toggled))
}

pub fn App.undo(edit self) {
  if @undo_list.pop() is some(toggled) {
    @chosen.edit_value(chosen => chosen.toggle(toggled.value))
  }
}

pub fn App.chosen_count_in(self, group: Group) -> Size {
  @ids_shown_in(group).count(id => @chosen.has(id))
}

// A camera, and whether all the pictures of it that are in question are aligned.
pub data Seen { camera: Size, is_aligned: Bool }

// The cameras that took the group's dated pictures that pass the filter.
pub fn App.cameras_in(self, group: Group) -> List<Seen> {
  var found = Map<Size, Bool>()
  for position in @shown_in(group) {
    shot = @shoot.placed.get(position)?.shot else break
    edit is_aligned = found.get_or_insert(shot.camera, true)
    if not @shoot.is_aligned(shot.stretch) { is_aligned = false }
  }

  found.map((camera, is_aligned) => Seen { camera, is_aligned }).sorted_by(seen => seen.camera)
}
