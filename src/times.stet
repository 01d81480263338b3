// Capture times, as listings write them and as the screen shows them.
import time

// A reading of some camera's clock, in milliseconds since that clock said 1970. It isn't a Moment,
// since nothing ties a camera's clock to UTC.
pub type Time = Int

// A capture time as it was written. `zone` is how far it's ahead of UTC, if it says.
pub data Stamp { time: Time, zone: Duration? = none }

// Zones only count if both give one. Otherwise the two are taken to be in the same zone.
pub fn Stamp.since(self, other: Stamp) -> Int {
  ahead = if @zone is some(mine) and other.zone is some(theirs) { (mine - theirs).ms() } else { 0 }
  @time - other.time - ahead
}

// Companions' times can differ a little, as when one is rounded to FAT's two seconds.
pub const companion_tolerance_ms = 2000

// Whether two files with these times could be of one picture.
pub fn Stamp.is_close_to(self, other: Stamp) -> Bool {
  @since(other).abs() <= companion_tolerance_ms
}

// When a row or a picture was taken. `time` is the written one plus `moved_ms`, which puts it in
// its camera's first zone, and `zone` is still the one that it was written in.
pub data CaptureTime { time: Time, zone: Duration? = none, moved_ms: Int = 0 }

pub fn CaptureTime.as_written(stamp: Stamp) -> CaptureTime {
  CaptureTime { time: stamp.time, zone: stamp.zone }
}

// The time as the listing gives it.
pub fn CaptureTime.stamp(self) -> Stamp { Stamp { time: @time - @moved_ms, zone: @zone } }

pub fn CaptureTime.move_by(edit self, ms: Int) {
  @time += ms
  @moved_ms += ms
}

const weekdays: [Str; 7] = ["Mon", "Tue", "Wed", "Thu", "Fri", "Sat", "Sun"]

// Reads 2026-06-13 14:02:11 or Exif's 2026:06:13 14:02:11, with any fraction and zone.
pub fn parse(text: Str) -> Stamp? {
  date = try time.Date.parse((try text.slice(0, 10)).replace(":", "-"))
  if (try text.slice(10, 11)) is not " " | "T" { return none }

  rest = text[11..]
  zone_start = rest.bytes.find_where(byte => byte is '+' | '-' | 'Z') else rest.size
  reading = date.at(try time.TimeOfDay.parse(rest[..zone_start].trim())).ms()
  if zone_start == rest.size { return Stamp { time: reading } }
  Stamp { time: reading, zone: try parse_zone(rest[zone_start..]) }
}

fn parse_zone(text: Str) -> Duration? {
  if text == "Z" { return 0s }
  if text.size != 6 or text[0] == 'Z' { return none }

  length = Duration.from_ms((try time.TimeOfDay.parse(text.bytes[1..])).ms_since_midnight())
  if text[0] == '-' { -length } else { length }
}

// A correction can push a time out of the years 0 to 9999, and then it has no date.
fn on_calendar(reading: Time) -> Moment? {
  if time.min_millis <= reading <= time.max_millis { Moment.from_ms(reading) } else { none }
}

// Such as 2026-06-13.
pub fn date(reading: Time) -> Text {
  moment = on_calendar(reading) else return "????-??-??"
  "{time.date(moment)}"
}

// Such as Sat 2026-06-13.
pub fn day(reading: Time) -> Text {
  moment = on_calendar(reading) else return "??? {date(reading)}"
  "{weekdays[time.date(moment).weekday() - 1]} {date(reading)}"
}

// Such as 14:02:11.
pub fn of_day(reading: Time) -> Text {
  seconds = reading.floor_div(1000).floor_mod(86_400)
  "{(seconds / 3600).zero_pad(2)}:{(seconds / 60 % 60).zero_pad(2)}:{(seconds % 60).zero_pad(2)}"
}

// Such as 14:02:11.250.
pub fn of_day_exactly(reading: Time) -> Text {
  "{of_day(reading)}.{reading.floor_mod(1000).zero_pad(3)}"
}

// A length of time in its two largest units, such as 3h 05m. The rest is dropped.
pub fn length(ms: Int) -> Text {
  require ms >= 0

  seconds = ms / 1000
  match seconds {
    0..=59 => "{seconds}.{ms % 1000 / 100}s"
    60..=3599 => "{seconds / 60}m {(seconds % 60).zero_pad(2)}s"
    3600..=86_399 => "{seconds / 3600}h {(seconds / 60 % 60).zero_pad(2)}m"
    else => "{seconds / 86_400}d {(seconds / 3600 % 24).zero_pad(2)}h"
  }
}

// A length with its sign, such as -3h 05m.
pub fn shift(ms: Int) -> Text {
  if ms < 0 { "-{length(-ms)}" } else { "+{length(ms)}" }
}
