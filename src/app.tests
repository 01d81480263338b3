import ./fixtures { wedding_shoot }
import ./output
import ./shortlist

type Step =
  | toggle_all
  | toggle(u8)
  | open(u8)
  | back
  | undo
  | stars(Stars)
  | lens(u8)
  | reference(u8)

// The wedding's pictures, written out by hand.
data Known { files: Text, lens: Text, rating: Int }

const known: List<Known> = [
  Known { files: "r5/IMG_0001.CR3\nr5/IMG_0001.JPG\nr5/IMG_0001.xmp\n", lens: "50mm", rating: 5 },
  Known { files: "z6/DSC_0001.NEF\n", lens: "24mm", rating: 0 },
  Known { files: "r5/IMG_0002.CR3\n", lens: "50mm", rating: 2 },
  Known { files: "z6/DSC_0002.NEF\n", lens: "24mm", rating: 5 },
  Known { files: "r5/IMG_0003.CR3\n", lens: "85mm", rating: 4 },
  Known { files: "r5/IMG_0004.CR3\n", lens: "85mm", rating: -1 },
  Known { files: "phone/IMG_0002.HEIC\n", lens: "", rating: 0 },
  Known { files: "july/IMG_0001.CR3\n", lens: "50mm", rating: 1 },
  Known { files: "lost/IMG_0009.xmp\n", lens: "", rating: 0 },
]

// Their true order with the R5, the Z6 or the phone as the reference. Only the Z6 is an hour fast.
const orders = [
  [0, 1, 2, 3, 4, 5, 6, 7, 8],
  [0, 1, 2, 6, 3, 4, 5, 7, 8],
  [0, 1, 2, 3, 4, 5, 6, 7, 8],
]

// The choice that follows when these pictures' row is pressed.
fn toggled(chosen: Set<Int>, pictures: [Int], filter: Filter) -> Set<Int> {
  shown = Set.of(pictures.filter(at => {
    has_lens = filter.lens is not some(lens) or lens == known[at].lens
    has_lens and max(known[at].rating, 0) >= filter.min_stars
  }))

  if chosen.has_all(shown) { chosen.difference(shown) } else { chosen.union(shown) }
}

test "whatever the user does, what's printed is the files that she chose, in true order" (
  steps: List<Step>,
  listed: List<u8>,
) {
  // She starts from a printed list, or from none.
  start = Set.of(listed.first_items(each(0, 5)).map(pick => Int(pick % 9)))
  whole = wedding_shoot()
  list = shortlist.parse(start.map(at => known[at].files).join(""), whole.catalog.pictures)
  var state = App.new(whole, list: list)
  var chosen = start, earlier = List<Set<Int>>(), filter = Filter {}, reference = 0
  for step in steps.first_items(40) {
    rows = state.rows()
    var pressed: Group? = none
    match step {
      :toggle_all => pressed = state.current()
      :toggle(row) => pressed = rows.get(row % max(rows.size, 1))
      :open(row) => if rows.get(row % max(rows.size, 1)) is some(group) { state.open(group) }
      :back => state.go_back()
      :stars(stars) => filter.min_stars = stars
      :lens(pick) => filter.lens = known.get(pick % 12)?.lens
      :undo => {
        state.undo()
        chosen = earlier.pop() else start
      }
      :reference(camera) => {
        reference = Int(camera % 3)
        state.set_reference(reference)
      }
    }

    state.filter = filter
    if pressed is some(group) {
      state.toggle(group)
      next = toggled(chosen, orders[reference][group.span.start..group.span.end], filter)
      if next != chosen { earlier.push(chosen) }
      chosen = next
    }

    expect output.file_list(state.shoot.value, state.chosen.positions(state.shoot.value))
      == orders[reference].filter(at => chosen.has(at)).map(at => known[at].files).join("")

    // Undoing needs no more memory than for the pictures that were toggled.
    history = earlier + [chosen]
    toggled_counts = List.filled_by(earlier.size, at => {
      history[at].difference(history[at + 1]).size + history[at + 1].difference(history[at]).size
    })

    expect state.kept_for_undo() <= toggled_counts.sum()
  }
}

// How many pictures' ids are stored so that choices can be undone.
fn App.kept_for_undo(self) -> Int { @undo_list.sum(ids => ids.size) }

test "letting go of one picture doesn't store the whole choice again" {
  var state = App.new(wedding_shoot())
  state.toggle(state.current())
  lone = state.rows()[1]
  for _ in 0..100 { state.toggle(lone) }
  expect state.kept_for_undo() <= known.size + 100
}
