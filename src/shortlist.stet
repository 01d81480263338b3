// Reads a list of files to start with chosen, which has a path or the end of one on each line.
import ./path_index { Index, names }
import ./pictures { Picture }

// A line that fits no picture, or several. Lines count from 1.
pub data Skipped { line: Size, text: Text, picture_count: Size }

pub fn Skipped.caution(self) -> Text {
  why = if @picture_count == 0 {
    "isn't in the listing"
  } else {
    "could be any of {@picture_count} pictures"
  }

  "line {@line} was skipped, since {@text} {why}."
}

// The pictures that the lines name, by id, and the lines that couldn't be used.
pub data Shortlist { ids: List<Size> = [], skipped: List<Skipped> = [] }

// A line has to mean just one picture, or a reused number would choose an unrelated one.
pub fn parse(text: Str, all: [Picture]) -> Shortlist {
  // Each line is blank, chooses a picture that it names, or is reported with its number and text.
  claim every at, line in text.lines() { is_dealt_with(result, at + 1, line, all) }

  // A picture is only chosen for a line that names it and no other.
  claim every id in result.ids {
    any line in text.lines() { names_only(line, id, all) }
  }

  // A line that names just one picture is always used.
  claim every skipped in result.skipped {
    every id in 0..all.size { not names_only(skipped.text, id, all) }
  }

  index = Index.new(all)
  var list = Shortlist {}
  for at, line in text.lines() {
    if line.is_blank() { continue }
    found = index.pictures_named(line)
    prove every id: Size { found.has(id) == names(line, id, all) }
    prove found.size < 2
      or (found[0] != found[1] and names(line, found[0], all) and names(line, found[1], all))
    prove if found.size == 1 {
      names_only(line, found[0], all)
    } else {
      every id in 0..all.size { not names_only(line, id, all) }
    }

    if found is [id] {
      list.ids.push(id)
    } else {
      list.skipped.push(Skipped { line: at + 1, text: line, picture_count: found.size })
    }
  }

  list
}

spec fn is_dealt_with(list: Shortlist, number: Int, line: Str, all: [Picture]) -> Bool {
  line.is_blank()
    or (any id in list.ids { names_only(line, id, all) })
    or (any skipped in list.skipped { skipped.line == number and skipped.text == line })
}

spec fn names_only(line: Str, id: Int, all: [Picture]) -> Bool {
  names(line, id, all) and every other in 0..all.size { other == id or not names(line, other, all) }
}
