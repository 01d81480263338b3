// Finds where a clock seems to have been set back: the next frame has an earlier time.
import ./names
import ./numbers
import ./pictures { Picture }
import ./stretches { Shot }

// Less than a minute may be a camera correcting itself. A day or more is likelier a reused number.
const least_ms = 60_000
const most_ms = 86_400_000

// The pictures on each side of it.
pub data Setback { before: Size, after: Size }

// `shots` has the first of the pictures, which are the dated ones.
pub fn among(pictures: [Picture], shots: [Shot]) -> List<Setback> {
  // For each stretch and folder, the picture with each number, or none if that's reused.
  var places = Map<(Size, Text), Map<Int, Size?>>()
  for id, shot in shots {
    if pictures[id].camera.is_empty() { continue }
    name = names.parse(pictures[id].files[0])
    number = numbers.of(name.stem) else continue
    edit numbered = places.get_or_insert((shot.stretch, name.folder), Map())
    numbered[number] = if numbered.has(number) { none } else { id }
  }

  var found = List<Setback>()
  for _, numbered in places {
    for number, picture in numbered {
      after = picture else continue
      for previous in numbers.just_before(number) {
        some(some(before)) = numbered.get(previous) else continue
        are_stills =
          pictures[before].source.is_still_picture and pictures[after].source.is_still_picture
        if are_stills and least_ms < shots[before].taken - shots[after].taken < most_ms {
          found.push(Setback { before, after })
        }
      }
    }
  }

  found
}
