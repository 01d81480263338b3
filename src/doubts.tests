import ./fixtures { shoot_of, wedding_pair, wedding_shoot }

test "a pair that would reorder a camera's pictures is reported" {
  whole = wedding_shoot("IMG_0003.CR3,DSC_0001.NEF IMG_0002.CR3,DSC_0002.NEF")
  expect about_pairs(whole) == [
    "The pair on line 3 contradicts the others, so it isn't used. Its pictures end up 4m 59s apart.",
  ]
}

test "a change that's too large for drift is reported" {
  expect about_pairs(wedding_shoot()).is_empty()
  [doubt] = about_pairs(wedding_shoot("{wedding_pair} IMG_0004.CR3,DSC_0002.NEF"))
    else panic("there should be one")
  expect doubt.starts_with("Z6's correction changes by +58m 00s between 2026-06-13 14:00:00 and")
}

test "a minute in a month is only drift" {
  expect jump(Anchor { own: 0, truth: 0 }, Anchor { own: 2_592_000_000, truth: 2_592_060_000 })
    is none
}

test "a correction may rise or fall by 5 seconds plus 17 a day, and no more" {
  (period, allowed) = each((10_000, 5002), (86_400_000, 22_280))
  sign = each(1, -1)
  start = Anchor { own: 0, truth: 700 }
  expect jump(start, Anchor { own: period, truth: 700 + period + sign * allowed }) is none
  expect jump(start, Anchor { own: period, truth: 700 + period + sign * (allowed + 1) }) is not none
}

test "a clock that's put forward by an hour is reported, whichever pairs it falls between" {
  rows = """
    A1 03-27 12:00, A2 03-28 12:00, A3 03-29 12:00
    B1 03-27 12:00, B2 03-28 12:00, B3 03-29 13:00
    """
  expect about_pairs(shoot_of(rows, "A1,B1 A2,B2 A3,B3")) == [
    "B's correction changes by -1h 00m between 2026-03-28 12:00:00 and 2026-03-29 12:00:00. A pair is wrong, or a clock was reset and needs a pair on each side of that.",
  ]
}

test "summer time is reported in a season that's seven months long" {
  rows = "A1 03-01 12:00, A2 10-10 12:00, B1 03-01 12:00, B2 10-10 13:00"
  [doubt] = about_pairs(shoot_of(rows, "A1,B1 A2,B2")) else panic("there should be one")
  expect doubt.starts_with("B's correction changes by -1h 00m between 2026-03-01")
}

type Days = Int where 1 <= it <= 400
type MsPerDay = Int where -4000 <= it <= 4000

test "however far apart two pairs are, drift passes and an hour on top of it is reported" (
  days: Days,
  drift: MsPerDay,
) {
  (start, period) = (Anchor { own: 0, truth: 0 }, days * 86_400_000)
  expect jump(start, Anchor { own: period + days * drift, truth: period }) is none
  for hour in [3_600_000, -3_600_000] {
    expect jump(start, Anchor { own: period + days * drift + hour, truth: period }) is not none
  }
}
