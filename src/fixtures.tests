// A small shoot that the tests of several modules share.
import ./listing
import ./pairs
import ./shoot { Catalog, Shoot }

// The Z6 is an hour fast, and nothing links the phone to the others.
pub const wedding = """
  file,camera,time,lens,rating
  r5/IMG_0001.CR3,R5,2026-06-13 14:00:00,50mm,3
  r5/IMG_0001.JPG,R5,2026-06-13 14:00:00,50mm,
  r5/IMG_0001.xmp,,,,5
  r5/IMG_0002.CR3,R5,2026-06-13 14:00:01,50mm,2
  r5/IMG_0003.CR3,R5,2026-06-13 14:03:00,85mm,4
  r5/IMG_0004.CR3,R5,2026-06-13 15:00:00,85mm,-1
  july/IMG_0001.CR3,R5,2026-07-04 09:00:00,50mm,1
  z6/DSC_0001.NEF,Z6,2026-06-13 15:00:00,24mm,
  z6/DSC_0002.NEF,Z6,2026-06-13 15:02:00,24mm,5
  phone/IMG_0002.HEIC,Phone,2026-06-13 15:01:00,,
  lost/IMG_0009.xmp,,,,
  """

pub const wedding_pairs = "first,second\nr5/IMG_0001.CR3,DSC_0001.NEF\n"

pub fn catalog_of(listing_text: Str) -> Catalog {
  Catalog.new(listing.parse(listing_text) catch e { panic("bad listing: {e.message}") })
}

pub fn shoot_of(listing_text: Str = wedding, pairs_text: Str = wedding_pairs) -> Shoot {
  catalog = catalog_of(listing_text)
  found = pairs.parse(pairs_text, catalog) catch e { panic("bad pairs: {e.message}") }
  Shoot.new(catalog, found, catalog.usual_reference(found))
}
