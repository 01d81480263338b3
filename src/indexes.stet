// Lists of indexes, to filter or group where it's an item's position that's wanted.

// From 0 up to the size, which is left out.
pub fn below(size: Size) -> List<Size> { List.filled_by(size, at => Size(at)) }

// From the start up to the end, which is left out.
pub fn between(start: Size, end: Size) -> List<Size> {
  require start <= end

  List.filled_by(end - start, at => Size(start + at))
}

expect below(3) == [0, 1, 2] and below(0).is_empty()
expect between(2, 4) == [2, 3] and between(2, 2).is_empty()
