// A whole shoot: its pictures and cameras, and their true order.
import ./alignment { Alignment, Pair, Reading }
import ./indexes
import ./listing { Record }
import ./moving
import ./names
import ./numbers
import ./order { Placed }
import ./pictures { Picture }
import ./setbacks { Setback }
import ./sifting
import ./stretches { Change, Marked, Stretches }
import ./times { Time }
import ./zones

pub data Camera { name: Text, picture_count: Size }
pub data Lens { name: Text, picture_count: Size }

// What the listing says, before any clock is corrected. A picture or a camera is known by its
// position here. The dated pictures come first, and `stretches` has a shot for each of those.
pub type Catalog {
  pub readonly pictures: List<Picture>,
  pub readonly cameras: List<Camera>,
  pub readonly stretches: Stretches,
  pub readonly lenses: List<Lens>,
  // The pictures whose zone is a guess.
  pub readonly guessed: Set<Size>,
  pub readonly setbacks: List<Setback>,
}
  // A shot is its picture's camera and time, and only undated pictures have none.
  claim @stretches.shots.size <= @pictures.size and every id, shot in @stretches.shots {
    shot.camera < @cameras.size
      and @cameras[shot.camera].name == @pictures[id].camera
      and @pictures[id].taken?.time == shot.taken
  }
  claim every id, picture in @pictures { (picture.taken is none) == (id >= @stretches.shots.size) }

  claim every stretch in @stretches.all { stretch.camera < @cameras.size }

  // Pictures that name the same camera are from the same one.
  claim @cameras.all_distinct(camera => camera.name)

// The busiest camera comes first. Pictures that name no camera count as one more, which is last.
pub fn Catalog.new(records: [Record]) -> Catalog {
  claim is_permutation(result.pictures, pictures.gather(records))

  sorted = order.by_own_clock(pictures.gather(records))
  var counts = Map<Text, Int>()
  for picture in sorted {
    if picture.taken is not none { counts.increment(picture.camera) }
  }

  cameras = counts
    .map((name, picture_count) => Camera { name, picture_count })
    .sorted_by(camera => (camera.name.is_empty(), -camera.picture_count, camera.name[..]))
  var positions = Map<Text, Size>()
  for position, camera in cameras {
    invariant every name, at in positions { at < cameras.size and cameras[at].name == name }

    positions[camera.name] = position
  }

  var dated = List<Marked>()
  for picture in sorted {
    taken = picture.taken?.time else break
    camera = positions.get(picture.camera) else panic("every dated picture's camera was counted")
    dated.push(Marked { camera, taken })
  }

  uncut = Stretches.new(dated)
  Catalog {
    cameras,
    setbacks: setbacks.among(sorted, uncut.shots),
    stretches: uncut,
    lenses: lenses_of(sorted),
    guessed: zones.guessed(sorted),
    pictures: sorted,
  }
}

// `latest` has the change that each dated picture follows, if any.
pub fn Catalog.cut(edit self, latest: [Change?]) {
  require latest.size == @stretches.shots.size

  var marked = List<Marked>()
  for id, shot in @stretches.shots {
    marked.push(Marked { camera: shot.camera, taken: shot.taken, change: latest[id] })
  }

  var zone_moves = Map<Size, Int>()
  for camera, ids in indexes.below(marked.size).group_by(id => marked[id].camera) {
    zone_moves[camera] = zones.move_of_first_still(ids, @pictures, id => latest[id]?.line else 0)
  }

  @stretches = Stretches.new(marked, zone_moves)
  @setbacks = setbacks.among(@pictures, @stretches.shots)
}

pub fn Catalog.path_of(self, id: Size) -> Str { @pictures[id].files[0] }

pub fn Catalog.number_of(self, id: Size) -> Int? { numbers.of(names.parse(@path_of(id)).stem) }

// The most used comes first.
fn lenses_of(all: [Picture]) -> List<Lens> {
  var counts = Map<Text, Int>()
  for picture in all { counts.increment(picture.lens) }
  counts
    .map((name, picture_count) => Lens { name, picture_count })
    .sorted_by(lens => (-lens.picture_count, lens.name[..]))
}

pub fn Camera.title(self) -> Str {
  if @name.is_empty() { "(no camera)" } else { @name }
}

// The busiest camera that's in a pair, since one that's in none would leave all the rest unaligned.
pub fn Catalog.usual_reference(self, pairs: [Pair]) -> Size {
  pairs.map(pair => @stretches.all[min(pair.first.clock, pair.second.clock)].camera).min() else 0
}

// A *position* counts through `placed`, and then on through the undated pictures.
pub type Shoot {
  pub readonly catalog: Catalog,
  pub readonly pairs: List<Pair>,
  pub readonly reference: Size,
  pub readonly clocks: Alignment,
  // How far each clock was moved, once the pairs had set it, to keep the stretches in order.
  pub readonly moves: List<Int>,
  pub readonly placed: List<Placed>,
}
  // Whatever makes or changes a Shoot, its clocks follow from its own pairs and reference, and its
  // order from those clocks.
  claim @clocks.settings.size == @catalog.stretches.all.size
    and @moves.size == @clocks.settings.size
  claim every setting in @clocks.settings { setting.lead < @clocks.settings.size }
  claim every pair in @pairs {
    max(pair.first.clock, pair.second.clock) < @catalog.stretches.all.size
  }
  claim @catalog.cameras.is_empty()
    or (@reference < @catalog.cameras.size
      and @catalog.stretches.of_camera(@reference).size > 0
      and alignment.follows_chains(
        @clocks.settings,
        sifting.without(@pairs, @clocks.set_aside),
        @catalog.stretches.of_camera(@reference),
      )
      and @clocks
        == sifting.sift(@catalog.stretches.all, @pairs, @catalog.stretches.of_camera(@reference))
      and moving.keep_leads(@clocks, @moves, @catalog.stretches.of_camera(@reference)[0]))
  claim @catalog.cameras.is_empty()
    or not moving.has_no_changes(@catalog.stretches.all)
    or (alignment.follows_chains(@clocks.settings, @pairs, @catalog.stretches.of_camera(@reference))
      and every move in @moves { move == 0 })
  claim alignment.meets_used_pairs(@clocks, @pairs)
  claim every pair in @pairs {
    @clocks.set_aside.has(pair) or have_one_time(@clocks, @moves, pair)
  }
  claim alignment.has_only_given_anchors(
    @clocks.settings,
    sifting.without(@pairs, @clocks.set_aside),
  )
  claim order.is_true_order(@placed, @catalog.stretches, @clocks, @moves)

// The pair's two pictures get the same true time, even once their clocks have been moved.
pub spec fn have_one_time(clocks: Alignment, moves: [Int], pair: Pair) -> Bool {
  alignment.truth_of(clocks.settings, pair.first) + moves[pair.first.clock]
    == alignment.truth_of(clocks.settings, pair.second) + moves[pair.second.clock]
}

pub fn Shoot.new(take catalog: Catalog, take pairs: List<Pair>, reference: Size) -> Shoot {
  require pairs.all(pair => max(pair.first.clock, pair.second.clock) < catalog.stretches.all.size)

  claim result.catalog == catalog and result.pairs == pairs and result.reference == reference

  var clocks = Alignment { settings: [], set_aside: [] }, moves = List<Int>()
  if not catalog.cameras.is_empty() {
    references = catalog.stretches.of_camera(reference)
    clocks = sifting.sift(catalog.stretches.all, pairs, references)
    moves = moving.moves_for(catalog.stretches.all, clocks, references[0])
      else panic("the pairs that are used leave room")
  }

  placed = order.by_true_time(catalog.stretches, clocks, moves)
  Shoot { catalog, pairs, reference, clocks, moves, placed }
}

pub fn Shoot.true_time(self, reading: Reading) -> Time {
  moving.true_time(@clocks, @moves, reading)
}

pub fn Shoot.size(self) -> Size { @catalog.pictures.size }

pub fn Shoot.id_at(self, position: Size) -> Size {
  if position < @placed.size { @placed[position].picture } else { position }
}

// Each picture has one position.
pub proof fn has_each_picture_once(whole: Shoot) {
  claim every position in 0..whole.size() { whole.id_at(position) < whole.size() }
  claim every j in 0..whole.size() {
    every i in 0..j { whole.id_at(i) != whole.id_at(j) }
  }

  claim every id in 0..whole.size() {
    any position in 0..whole.size() { whole.id_at(position) == id }
  }

  pigeonhole_in_range(whole.placed, placed => placed.picture, 0, whole.placed.size)
}

pub fn Shoot.picture_at(self, position: Size) -> read Picture {
  @catalog.pictures[@id_at(position)]
}

pub fn Shoot.is_aligned(self, stretch: Size) -> Bool {
  require stretch < @catalog.stretches.all.size

  all = @catalog.stretches.all
  all[@clocks.settings[all[stretch].clock].lead].camera == @reference
}

// Together these say that a stretch is aligned exactly when a chain of used pairs links its clock
// to the reference. With no changes, that goes for the other pairs too.
pub proof fn is_aligned_by_chains(whole: Shoot) {
  require not whole.catalog.cameras.is_empty()

  spec all = whole.catalog.stretches.all
  spec used = sifting.without(whole.pairs, whole.clocks.set_aside)
  claim every at, stretch in all {
    whole.is_aligned(at) == is_led_by_reference(whole, stretch.clock)
  }

  claim every at, stretch in all {
    if stretch.camera == whole.reference { whole.is_aligned(at) }
  }

  claim every pair in whole.pairs {
    if used.has(pair) or moving.has_no_changes(all) {
      is_led_by_reference(whole, pair.first.clock) == is_led_by_reference(whole, pair.second.clock)
    }
  }

  claim every at, stretch in all {
    if whole.is_aligned(at) and stretch.camera != whole.reference {
      any pair in used {
        alignment.was_set_by(whole.clocks.settings, pair, stretch.clock)
      }
    }
  }
}

spec fn is_led_by_reference(whole: Shoot, clock: Size) -> Bool {
  whole.catalog.stretches.all[whole.clocks.settings[clock].lead].camera == whole.reference
}

// Whether any of the camera's stretches is aligned.
pub fn Shoot.has_aligned(self, camera: Size) -> Bool {
  @catalog.stretches.of_camera(camera).any(stretch => @is_aligned(stretch))
}

pub fn Shoot.unaligned_cameras(self) -> List<Text> {
  var titles = List<Text>()
  for at, camera in @catalog.cameras {
    if @catalog.stretches.of_camera(at).all(stretch => @is_aligned(stretch)) { continue }
    titles.push(if @has_aligned(at) { "part of {camera.title()}" } else { camera.title() })
  }

  titles
}
