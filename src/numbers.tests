import ./names

test "a number is the digits that end a name, before its extensions" {
  paths = ["a/5D3_0012.CR3.xmp", "7.jpg", "é9", "1a.jpg"]
  expect paths.map(path => of(names.parse(path).stem)) == [some(12), 7, 9, none]
}

test "steps are counted in the last four digits, with 0001 after 9999" {
  expect steps_between(9999, 1) == 1 and steps_between(1, 9999) == 9998
  expect steps_between(1_019_999, 1_020_002) == 2
}
