// Reads the pairs file, each of whose rows names two pictures of the same moment.
import ./alignment { Pair }
import ./lookup
import ./sheet { BadLine }
import ./shoot { Catalog }

pub fn parse(text: Str, catalog: Catalog) -> List<Pair> {
  var pairs = List<Pair>()
  sheet.each_row(text, ["first", "second"], row => {
    cut = catalog.stretches
    first = cut.shots[lookup.find(row, "first", catalog)]
    second = cut.shots[lookup.find(row, "second", catalog)]
    if first.camera == second.camera {
      camera = catalog.cameras[first.camera].name
      fail BadLine { line: row.line, message: "both pictures are from {camera}" }
    }

    pairs.push(Pair { line: row.line, first: cut.reading(first), second: cut.reading(second) })
  })

  pairs
}
