import ./fixtures { at_ms }

const header = "file,camera,time,lens,rating\n"

test "a row gives a file, and what's known about it" {
  expect parse("{header}a/1.CR3, R5 ,1970:01:01 00:00:02,\"50mm, f/1.2\",4\na/1.xmp,,,,\n") == [
    Record { path: "a/1.CR3", camera: "R5", taken: at_ms(2000), lens: "50mm, f/1.2", rating: 4 },
    Record { path: "a/1.xmp" },
  ]
}

test "columns are found by name, and lens and rating may be left out" {
  expect parse("\u{feff}Time;ISO;Camera; File\r\n1970-01-01 00:00:01;100;Z6;1.NEF\r\n")
    == [Record { path: "1.NEF", camera: "Z6", taken: at_ms(1000) }]
}

test "a clock that was never set gives no time" {
  expect parse("{header}1.NEF,Z6,0000:00:00 00:00:00,,\n")[0].taken is none
}

test "a repeated row is dropped, but a reused name isn't" {
  row = "1.NEF,Z6,1970-01-01 00:00:01,,\n"
  expect parse("{header}{row}{row}1.NEF,Z6,1970-02-01 00:00:01,,\n").size == 2
}

test "a phone's pictures stay in order when summer time ends" {
  records = parse(
    "{header}1.jpg,Phone,2026-10-25 02:50:00+02:00,,\n2.jpg,Phone,2026-10-25 02:10:00+01:00,,\n"
  )
  expect records.filter_map(record => record.taken?.time).map(times.of_day)
    == ["02:50:00", "03:10:00"]
}

test "each camera keeps its own first zone" {
  records = parse("""
    file,camera,time
    1.jpg,Phone,2026-06-13 14:00:00+02:00
    2.jpg,R5,2026-06-13 09:00:00-04:00
    3.jpg,Phone,2026-06-13 10:00:00-04:00
    4.jpg,R5,2026-06-13 17:00:00+02:00
    """)
  expect records.filter_map(record => record.taken?.time).map(times.of_day)
    == ["14:00:00", "09:00:00", "16:00:00", "11:00:00"]
}

test "a sidecar's zone isn't its camera's, since it may be the editor's" {
  records =
    parse("{header}1.xmp,R5,2026-09-01 20:00:00+09:00,,\n1.CR3,R5,2026-06-13 14:00:00+02:00,,\n")
  expect (records[1].taken?.time).map(times.of_day) == "14:00:00"
}

test "a mistake is reported with its line" {
  (row, message) = each(
    ("1.NEF,Z6,noon,,", "noon isn't a time like 2026-06-13 14:02:11"),
    ("1.NEF,Z6,,,6", "6 isn't a rating from -1 to 5"),
    (" ,Z6,,,", "the file's name is blank"),
    ("\"1\n.NEF\",Z6,,,", "the file's name has a control character"),
  )
  expect parse("{header}0.NEF,Z6,,,\n{row}\n") fails BadLine(bad)
    and bad == BadLine { line: 3, message }
}

test "stray quotes don't swallow the rows between them" {
  expect parse("{header}1.NEF,Z6,,\"50mm,1\n2.NEF,Z6,,50mm,1\n3.NEF,Z6,,50mm\",1\n") fails BadLine(
    bad
  )
    and bad
      == BadLine { line: 2, message: "lens runs over several lines, so look for a stray quote" }
}

expect parse("{header}1.NEF,Z6\n") fails BadLine { line: 2, .. }
expect parse("file,time\n") fails BadLine { message: "the header has no column named camera", .. }
expect parse("") fails BadLine { line: 1, .. }

test "no text makes the reader panic" (text: Text) {
  _ = parse("{header}{text}") catch BadLine(_) { [] }
}

type Column = Int where 0 <= it <= 4

test "wherever two quotes stray, every file is read or the listing is refused" (
  opens: (Column, Column),
  closes: (Column, Column),
) {
  var text: Text = header
  for row in 0..5 {
    var cells: List<Text> = ["{row}.NEF", "Z6", "2026-06-13 14:00:00", "50mm", "1"]
    if opens.0 == row { cells[opens.1].insert(0, "\"") }
    if closes.0 == row { cells[closes.1].add("\"") }
    text.add("{cells.join(",")}\n")
  }

  records = parse(text) catch BadLine(_) { return }
  expect records.size == 5
}
