// Puts pictures in order: first as each camera took them, and then all together by true time.
import ./alignment { Alignment }
import ./moving
import ./names
import ./numbers
import ./pictures { Picture }
import ./stretches { Shot, Stretches }
import ./times { Time }

// Sorts by each camera's own clock, with the undated pictures last. Many cameras only record whole
// seconds, so the frames of a burst are then told apart by their numbers. How a name starts only
// breaks a tie, since one camera counts IMG_, IMG_E and MVI_ together.
pub fn by_own_clock(unsorted: [Picture]) -> List<Picture> {
  claim is_permutation(result, unsorted)
  claim every j in 0..result.size {
    every i in 0..j {
      if result[j].taken?.time is some(later) {
        result[i].taken?.time is some(earlier) and earlier <= later
      }
    }
  }

  var rollovers = Set<(Text, Time?)>()
  for picture in unsorted {
    if numbers.is_near_last_count(stem_of(picture)) {
      rollovers.add((picture.camera, picture.taken?.time))
    }
  }

  unsorted.sorted_by(picture => {
    stem = stem_of(picture)
    has_rolled_over =
      numbers.is_near_first_count(stem) and rollovers.has((picture.camera, picture.taken?.time))
    (
      picture.taken is none,
      picture.taken?.time else 0,
      picture.camera[..],
      has_rolled_over,
      names.sort_key(if picture.taken is none { "" } else { from_first_digit(stem) }),
      names.sort_key(stem),
      picture.files[0][..],
    )
  })
}

fn stem_of(picture: Picture) -> Text { names.parse(picture.files[0]).stem }

fn from_first_digit(stem: Str) -> Str {
  stem[(stem.bytes.find_where(byte => byte.is_digit()) else stem.size)..]
}

// A picture, by its position among the shots, with its camera's time and the true one.
pub data Placed { picture: Size, shot: Shot, time: Time }

// Pictures of one stretch that have the same time of their own stay as they are among the shots.
pub fn by_true_time(cut: Stretches, clocks: Alignment, moves: [Int]) -> List<Placed> {
  proved require clocks.settings.size == cut.all.size and moves.size == cut.all.size
  proved require moving.are_in_order(cut.all, clocks, moves)

  claim is_true_order(result, cut, clocks, moves)

  var order = List.filled_by(cut.shots.size, picture => Placed {
    picture,
    shot: cut.shots[picture],
    time: moving.true_time(clocks, moves, cut.reading(cut.shots[picture])),
  })

  // A slow clock can give two of its times the same true one, so its own time breaks the tie.
  order.sort_by(placed => (placed.time, placed.shot.stretch, placed.shot.taken, placed.picture))
  prove every j in 0..order.size {
    every i in 0..j { keeps_own_order(order[i], order[j]) }
  } by {
    moving.shots_follow(cut, clocks, moves, order[j].shot, order[i].shot)
  }

  order
}

pub spec fn is_true_order(
  order: [Placed],
  cut: Stretches,
  clocks: Alignment,
  moves: [Int],
) -> Bool {
  // Each picture is there once, with its corrected time.
  order.size == cut.shots.size
    and order.all_distinct(placed => placed.picture)
    and (every placed in order {
      placed.picture < cut.shots.size
        and placed.shot == cut.shots[placed.picture]
        and placed.time
          == moving.moved_time(clocks, moves, cut.all[placed.shot.stretch], placed.shot.taken)
    })
    // They're in order of that time, and no camera's own pictures are reordered.
    and every j in 0..order.size {
      every i in 0..j {
        order[i].time <= order[j].time and keeps_own_order(order[i], order[j])
      }
    }
}

// Stretch follows stretch, and each is in the order of its own times.
spec fn keeps_own_order(earlier: Placed, later: Placed) -> Bool {
  (a, b) = (earlier.shot, later.shot)
  a.camera != b.camera
    or a.stretch < b.stretch
    or (a.stretch == b.stretch and a.taken < b.taken)
    or (a.stretch == b.stretch and a.taken == b.taken and earlier.picture < later.picture)
}
