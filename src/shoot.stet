// A whole shoot: its pictures and cameras, and their true order.
import ./alignment { Alignment, Pair, Reading }
import ./listing { Record }
import ./order { Placed }
import ./pictures { Picture }

pub data Camera { name: Text, picture_count: Size }
pub data Lens { name: Text, picture_count: Size }

// What the listing says, before any clock is corrected. A picture or a camera is known by its
// position here. The dated pictures come first, and `readings` has an item for each of those.
pub type Catalog {
  pub readonly pictures: List<Picture>,
  pub readonly cameras: List<Camera>,
  pub readonly readings: List<Reading>,
  pub readonly lenses: List<Lens>,
}

// The busiest camera comes first. Pictures that name no camera count as one more, which is last.
pub fn Catalog.new(records: [Record]) -> Catalog {
  sorted = order.by_own_clock(pictures.gather(records))
  var counts = Map<Text, Int>()
  for picture in sorted {
    if picture.taken is not none { counts.increment(picture.camera) }
  }

  cameras = counts
    .map((name, picture_count) => Camera { name, picture_count })
    .sorted_by(camera => (camera.name.is_empty(), -camera.picture_count, camera.name[..]))
  var positions = Map<Text, Size>()
  for position, camera in cameras { positions[camera.name] = position }

  readings = sorted.filter_map(picture => picture.taken.map(own => Reading {
    camera: positions.get(picture.camera) else panic("every dated picture's camera was counted"),
    own,
  }))

  Catalog { pictures: sorted, cameras, readings, lenses: lenses_of(sorted) }
}

// The most used comes first.
fn lenses_of(all: [Picture]) -> List<Lens> {
  var counts = Map<Text, Int>()
  for picture in all { counts.increment(picture.lens) }
  counts
    .map((name, picture_count) => Lens { name, picture_count })
    .sorted_by(lens => (-lens.picture_count, lens.name[..]))
}

pub fn Camera.title(self) -> Str {
  if @name.is_empty() { "(no camera)" } else { @name }
}

// The busiest camera that's in a pair, since one that's in none would leave all the rest unaligned.
pub fn usual_reference(pairs: [Pair]) -> Size {
  pairs.map(pair => min(pair.first.camera, pair.second.camera)).min() else 0
}

// A *position* counts through `placed`, and then on through the undated pictures.
pub type Shoot {
  pub readonly catalog: Catalog,
  pub readonly pairs: List<Pair>,
  pub readonly reference: Size,
  pub readonly clocks: Alignment,
  pub readonly placed: List<Placed>,
}

pub fn Shoot.new(take catalog: Catalog, take pairs: List<Pair>, reference: Size) -> Shoot {
  clocks = if catalog.cameras.is_empty() {
    Alignment { settings: [], set_aside: [] }
  } else {
    alignment.align(catalog.cameras.size, pairs, reference)
  }

  placed = order.by_true_time(catalog.readings, clocks)
  Shoot { catalog, pairs, reference, clocks, placed }
}

pub fn Shoot.size(self) -> Size { @catalog.pictures.size }

pub fn Shoot.id_at(self, position: Size) -> Size {
  if position < @placed.size { @placed[position].picture } else { position }
}

pub fn Shoot.picture_at(self, position: Size) -> read Picture {
  @catalog.pictures[@id_at(position)]
}

pub fn Shoot.is_aligned(self, camera: Size) -> Bool { @clocks.settings[camera].lead == @reference }

pub fn Shoot.unaligned_cameras(self) -> List<Text> {
  var names = List<Text>()
  for at, camera in @catalog.cameras {
    if not @is_aligned(at) { names.push(camera.title()) }
  }

  names
}
