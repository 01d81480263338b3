// What a file's name says about it.
import unicode

// In the order in which a picture's files are listed. `developed` is a JPEG, a movie or any other
// file that holds the picture, and a sidecar only describes one.
pub type Kind = raw | developed | sidecar

// For a/b/IMG_1.CR3.xmp, the folder is a/b/, the stem is img_1, and it describes a cr3. So
// does IMG_1.CR3.jpg.xmp, for which that was `developed_as` a jpg.
pub data Name {
  folder: Text,
  stem: Text,
  extension: Text,
  kind: Kind,
  describes: Text? = none,
  developed_as: Text? = none,
}

table kind_of(extension: Str) -> Kind? {
  "3fr" or "arw" or "cr2" or "cr3" or "crw" or "dng" or "erf" or "fff" => :raw
  "gpr" or "iiq" or "mrw" or "nef" or "nrw" or "orf" or "pef" or "raf" => :raw
  "raw" or "rw2" or "rwl" or "sr2" or "srf" or "srw" or "x3f" => :raw
  "avif" or "heic" or "heif" or "hif" or "jpeg" or "jpg" or "jxl" => :developed
  "png" or "psd" or "tif" or "tiff" or "webp" => :developed
  "aae" or "acr" or "arp" or "cof" or "cop" or "cos" or "cot" or "dop" => :sidecar
  "json" or "nksc" or "on1" or "pp3" or "thm" or "txt" or "wav" or "xmp" => :sidecar
  "dr4" or "out" or "srt" or "supplemental-metadata" or "vrd" or "xml" => :sidecar
  else                                        => if is_movie_extension(extension) { :developed } else { none }
}

fn is_movie_extension(extension: Str) -> Bool {
  extension is "avi" | "lrf" | "lrv" | "m2ts" | "m4v" | "mov" | "mp4" | "mts" | "mxf"
}

// The path without its folders, which may be separated by / or \.
pub fn file_name(path: Str) -> Str {
  slash = path.bytes.find_last_where(byte => byte is '/' | '\\') else return path
  path[slash + 1..]
}

// Case is ignored, except in the folder.
pub fn parse(path: Str) -> Name {
  folder = path[..path.size - file_name(path).size].replace("\\", "/")
  file = unicode.name_key(file_name(path))

  (rest, suffix) = file.cut_last('.')
  extension = suffix else ""

  // Only known extensions come off after the last, since a name may have dots of its own.
  var stem = rest, describes: Text? = none, developed_as: Text? = none
  while stem.cut_last('.') is (before, some(inner)) and kind_of(inner) is some(inner_kind) {
    if inner_kind is not :sidecar {
      developed_as = describes
      describes = inner
    }

    stem = before
  }

  kind = kind_of(extension) else if stem.size < rest.size { Kind.sidecar } else { Kind.developed }
  Name { folder, stem, extension, kind, describes, developed_as }
}

pub fn Name.is_movie(self) -> Bool { is_movie_extension(@extension) }

// Here a DNG counts as raw.
pub fn Name.is_raw_sidecar(self) -> Bool {
  @kind is :sidecar and @describes is some(inner) and kind_of(inner) is some(:raw)
}

// The camera maker's raw format that the file has or describes, or else blank. DNG isn't one, since
// any raw file can be converted to it.
pub fn Name.raw_format(self) -> Str {
  extension: Str = if @describes is some(inner) { inner } else { @extension }
  if kind_of(extension) is some(:raw) and extension != "dng" { extension } else { "" }
}

// A key by which stems sort as people expect, with P9 before P10. Each run of digits or of other
// characters comes after its count of digits, and ends with a zero byte, which no listed name has.
pub fn sort_key(stem: Str) -> List<u8> {
  var key = List<u8>()
  for run in stem.bytes.chunks_by(byte => byte.is_digit()) {
    significant = run[run.skip(0, "0")..]
    key.put_be64(u64(if run[0].is_digit() { significant.size } else { 0 }))
    key.extend(significant)
    key.push(0)
  }

  key
}

expect parse("a/b/IMG_1.CR3")
  == Name { folder: "a/b/", stem: "img_1", extension: "cr3", kind: :raw }

expect parse(`a\IMG_1.CR3.xmp`)
  == Name { folder: "a/", stem: "img_1", extension: "xmp", kind: :sidecar, describes: "cr3" }

expect parse("IMG_1.CR3.unheard-of").kind == :sidecar and parse("IMG_1.bmp").kind == :developed
expect parse("2026.06.13-1.jpg").stem == "2026.06.13-1" and parse("v1.2/scan").stem == "scan"
