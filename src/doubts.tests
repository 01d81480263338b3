import ./fixtures { shoot_of, wedding, wedding_pairs }

test "a pair that would reorder a camera's pictures is reported" {
  whole = shoot_of(wedding, "first,second\nIMG_0003.CR3,DSC_0001.NEF\nIMG_0002.CR3,DSC_0002.NEF")
  expect about_pairs(whole) == [
    "The pair on line 3 contradicts the others, so it isn't used. Its pictures end up 4m 59s apart.",
  ]
}

test "a change that's too large for drift is reported" {
  expect about_pairs(shoot_of()).is_empty()
  [doubt] = about_pairs(shoot_of(wedding, "{wedding_pairs}IMG_0004.CR3,DSC_0002.NEF"))
    else panic("there should be one")
  expect doubt.starts_with("Z6's correction changes by +58m 00s between 2026-06-13 14:00:00 and")
}

test "a minute in a month is only drift" {
  expect jump(Anchor { own: 0, truth: 0 }, Anchor { own: 2_592_000_000, truth: 2_592_060_000 })
    is none
}
