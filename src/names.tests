// These lists are written out again here, so that an extension can't drop out of the table unseen.
const raws =
  "3fr arw cr2 cr3 crw dng erf fff gpr iiq mrw nef nrw orf pef raf raw rw2 rwl sr2 srf srw x3f"

const stills = "avif heic heif hif jpeg jpg jxl png psd tif tiff webp"
const movies = "avi lrf lrv m2ts m4v mov mp4 mts mxf"
const developed = "{stills} {movies}"
const sidecars = "aae acr arp cof cop cos cot dop dr4 json nksc on1 out pp3 srt supplemental-metadata thm txt vrd wav xml xmp"

test "each extension has its kind, in either case" {
  (extensions, kind) = each((raws, Kind.raw), (developed, Kind.developed), (sidecars, Kind.sidecar))
  for extension in extensions.words() {
    expect parse("IMG_1.{extension}").kind == kind
    expect parse("IMG_1.{extension.upper_ascii()}").kind == kind
  }
}

test "only a movie's extension makes a movie" {
  for extension in "{raws} {developed} {sidecars} qqq".words() {
    expect parse("IMG_1.{extension}").is_movie() == movies.words().has(extension)
  }
}

test "a sidecar may keep the extension of any file that holds a picture" {
  for extension in each(raws, developed).words() {
    name = parse("IMG_1.{extension}.xmp")
    expect name.stem == "img_1" and name.describes == extension
  }
}

test "a name is all that comes before its extensions, however many it has" (
  inner: List<u8>,
  last: u8,
) {
  known = "{raws} {developed} {sidecars}".words().map(word => Text(word))
  stem = each("img_1", "2026.06.13-1", "shoot.raw.001", "raw")
  extensions = inner.first_items(3).map(pick => known[pick % known.size])
    + [(known + ["bak"])[last % (known.size + 1)]]
  expect parse("a.cr3/{stem}.{extensions.join(".")}").stem == stem
}

fn plain_sort_key(stem: Str) -> List<(Size, List<u8>)> {
  stem.bytes.chunks_by(byte => byte.is_digit()).map(run => {
    if not run[0].is_digit() { return (Size(0), copy run) }
    digits = run[run.skip(0, "0")..]
    (digits.size, copy digits)
  })
}

fn stem_of(picks: [u8]) -> Text {
  picks.map(pick => ["0", "1", "9", "a", "_"][pick % 5]).join("")
}

test "stems sort run by run, with numbers by their value" (
  start: List<u8>,
  a: List<u8>,
  b: List<u8>,
) {
  (first, second) = (stem_of(start + a), stem_of(start + b))
  expect (sort_key(first) < sort_key(second)) == (plain_sort_key(first) < plain_sort_key(second))
}
