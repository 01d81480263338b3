// Puts pictures in order: first as each camera took them, and then all together by true time.
import ./alignment { Alignment, Reading }
import ./names
import ./pictures { Picture }
import ./times { Time }

// Sorts by each camera's own clock, with the undated pictures last. Many cameras only record whole
// seconds, so the frames of a burst are then told apart by their numbers.
pub fn by_own_clock(unsorted: [Picture]) -> List<Picture> {
  claim is_permutation(result, unsorted)
  claim every j in 0..result.size {
    every i in 0..j {
      if result[j].taken is some(later) { result[i].taken is some(earlier) and earlier <= later }
    }
  }

  var rollovers = Set<(Text, Time?)>()
  for picture in unsorted {
    if counter(picture) is some(9900..=9999) { rollovers.add((picture.camera, picture.taken)) }
  }

  unsorted.sorted_by(picture => {
    has_rolled_over =
      counter(picture) is some(0..=99) and rollovers.has((picture.camera, picture.taken))
    (
      picture.taken is none,
      picture.taken else 0,
      picture.camera[..],
      has_rolled_over,
      names.sort_key(picture.files[0]),
      picture.files[0][..],
    )
  })
}

// The four digits that end the name. After 9999, a camera starts again at 0001.
fn counter(picture: Picture) -> Int? {
  digits = names.parse(picture.files[0]).stem.last_bytes(4)
  if digits.size == 4 and digits.bytes.all(byte => byte.is_digit()) {
    digits.to_int()
  } else {
    none
  }
}

// A picture, by its position in `readings`, with its camera's time and the true one.
pub data Placed { picture: Size, reading: Reading, time: Time }

// Pictures of one camera that have the same time of their own stay as they are in `readings`.
pub fn by_true_time(readings: [Reading], clocks: Alignment) -> List<Placed> {
  claim is_true_order(result, readings, clocks)

  var order = List.filled_by(readings.size, picture => Placed {
    picture,
    reading: readings[picture],
    time: clocks.correct(readings[picture]),
  })

  // A slow clock can give two of its times the same true one, so its own time breaks the tie.
  order.sort_by(placed => (placed.time, placed.reading.clock, placed.reading.own, placed.picture))
  order
}

pub spec fn is_true_order(order: [Placed], readings: [Reading], clocks: Alignment) -> Bool {
  // Each picture is there once, with its corrected time.
  order.size == readings.size
    and order.all_distinct(placed => placed.picture)
    and (every placed in order {
      placed.picture < readings.size
        and placed.reading == readings[placed.picture]
        and placed.reading.clock < clocks.settings.size
        and placed.time == alignment.truth_of(clocks.settings, placed.reading)
    })
    // They're in order of that time, and no camera's own pictures are reordered.
    and every j in 0..order.size {
      every i in 0..j {
        order[i].time <= order[j].time and keeps_own_order(order[i], order[j])
      }
    }
}

spec fn keeps_own_order(earlier: Placed, later: Placed) -> Bool {
  earlier.reading.clock != later.reading.clock
    or earlier.reading.own < later.reading.own
    or (earlier.reading.own == later.reading.own and earlier.picture < later.picture)
}
