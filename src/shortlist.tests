import ./fixtures { Few, catalog_of, listing_of, wedding }
import ./indexes

// The first file of each picture that's chosen, and each skipped line's number, text and count.
fn read_with(listing: Str, text: Str) -> (List<Text>, List<(Size, Text, Size)>) {
  catalog = catalog_of(listing)
  list = parse(text, catalog.pictures)
  (
    Set.of(list.ids.map(id => Text(catalog.path_of(id)))).keys(),
    list.skipped.map(skipped => (skipped.line, skipped.text, skipped.picture_count)),
  )
}

test "any of a picture's files chooses it, with as much of the folder as it takes" {
  text = each("r5/IMG_0001.CR3", "IMG_0001.JPG", "IMG_0001.xmp", "IMG_0001.xmp\nIMG_0001.xmp")
  expect read_with(wedding, text) == (["r5/IMG_0001.CR3"], [])
}

test "a line has to be spelled as the listing is, from the start of a folder or a name" {
  line = each(
    "0002.CR3",
    "5/IMG_0002.CR3",
    "/IMG_0002.CR3",
    "z6/IMG_0002.CR3",
    "x/r5/IMG_0002.CR3",
    "IMG_0002",
    "img_0002.cr3",
    "IMG_0002.CR3 ",
    `"IMG_0002.CR3"`,
    "r5/",
  )
  expect read_with(wedding, line) == ([], [(1, line, 0)])
}

test "a reused name chooses neither picture, even if a companion chooses one" {
  expect read_with(wedding, "IMG_0001.CR3") == ([], [(1, "IMG_0001.CR3", 2)])
  expect read_with(wedding, "IMG_0001.JPG\nIMG_0001.CR3")
    == (["r5/IMG_0001.CR3"], [(2, "IMG_0001.CR3", 2)])
}

test "a path that's listed for two pictures chooses neither" {
  listing = listing_of("1.CR3 A 14:00, 1.CR3 A 09-01 10:00")
  expect read_with(listing, "1.CR3\n1.CR3") == ([], [(1, "1.CR3", 2), (2, "1.CR3", 2)])
}

test "a whole path is preferred to the end of another" {
  listing = listing_of("b/1.CR3 A 14:00, 1.CR3 A 09-01 10:00")
  expect read_with(listing, "1.CR3") == (["1.CR3"], [])
}

test "one picture's copies in two folders don't make their name doubtful" {
  listing = listing_of("a/1.JPG A 14:00, b/1.JPG A 14:00")
  expect read_with(listing, "1.JPG") == (["a/1.JPG"], [])
}

test "blank lines are counted but not skipped, whatever ends them" {
  (start, end) = (each("", "\u{feff}"), each("\n", "\r\n"))
  expect read_with(wedding, "{start}DSC_0001.NEF{end}{end} \t{end}gone{each("", end)}")
    == (["z6/DSC_0001.NEF"], [(4, "gone", 0)])
  expect read_with(wedding, "{start}{each("", end)}") == ([], [])
}

type Spelling { outer: Few, inner: Few, name: Few }

fn Spelling.text(self) -> Text {
  "{["", "a/", `é\`][@outer]}{["", "a/", "aa/"][@inner]}{["1.CR3", "1.JPG", " 1.CR3"][@name]}"
}

// Every way to write the path, from the whole of it down to the name.
fn ends_of(path: Str) -> List<Text> {
  var ends: List<Text> = [""]
  for char in path.chars {
    for edit end in ends { end.push_char(char) }
    if char is '/' | '\\' { ends.push("") }
  }

  ends
}

test "a list is read as a search of every picture would read it" (
  rows: List<(Spelling, Few)>,
  lines: List<Spelling>,
) {
  listed = rows.first_items(8).map(((path, day)) => "{path.text()},A,2026-06-1{day} 14:00:00")
  all = catalog_of("file,camera,time\n{listed.join("\n")}").pictures
  texts = lines.map(line => line.text())
  var expected = Shortlist {}
  for at, text in texts {
    var found = indexes.below(all.size)
    found.retain(id => all[id].files.any(path => ends_of(path).has(text)))
    if found.any(id => all[id].files.has(text)) { found.retain(id => all[id].files.has(text)) }
    if found.size == 1 {
      expected.ids.push(found[0])
    } else {
      expected.skipped.push(Skipped { line: at + 1, text, picture_count: found.size })
    }
  }

  expect parse(texts.join("\n"), all) == expected
}
