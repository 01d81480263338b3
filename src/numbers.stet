// What the digits that end a frame's name say about when it was taken.
//
// A camera counts in the last four digits, and starts again at 0001 after 9999. Any digits before
// those are its own affair, like the folder's 101 in P1010001. Three jobs read these numbers, and
// they differ in how much of one they use:
// - Finding a clock that was set back needs the very next frame, so it compares whole numbers. A
//   name such as 20260613_140001 then doesn't seem to follow every other that ends in 0000.
// - Picking a picture's stretch needs a distance, so it counts in the last four digits alone.
// - Ordering frames with the same time goes by their names, and only has to notice a rollover. That
//   reverses the names' order, so it takes four digits, and P1 isn't 0001.

const last_count = 9999
const count_modulus = last_count + 1

// A rollover within one burst is among this many counts on each side of it.
const rollover_reach = 100

// All the digits that end a name's stem, however many there are.
pub fn of(stem: Str) -> Int? {
  start = (stem.bytes.find_last_where(byte => not byte.is_digit()) else -1) + 1
  stem[start..].to_int()
}

// The numbers that this one may directly follow.
pub fn just_before(number: Int) -> List<Int> {
  if count_in(number) == 1 { [number - 1, number - 1 + last_count] } else { [number - 1] }
}

// How far a camera counts from one number to the other.
pub fn steps_between(from: Int, to: Int) -> Int {
  (count_in(to) - count_in(from)).floor_mod(last_count)
}

// Whether the stem ends in 9900 to 9999.
pub fn is_near_last_count(stem: Str) -> Bool {
  written_count(stem) is some(count) and count >= count_modulus - rollover_reach
}

// Whether the stem ends in 0000 to 0099.
pub fn is_near_first_count(stem: Str) -> Bool {
  written_count(stem) is some(count) and count < rollover_reach
}

fn count_in(number: Int) -> Int { number % count_modulus }

// The count, if the stem has all four of its digits.
fn written_count(stem: Str) -> Int? {
  digits = stem.last_bytes(4)
  if digits.size == 4 and digits.bytes.all(byte => byte.is_digit()) {
    digits.to_int()
  } else {
    none
  }
}
