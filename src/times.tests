expect parse("1970-01-01 00:00:01") == Stamp { time: 1000 }
expect parse("1970:01:02 00:00:00.25") == Stamp { time: 86_400_250 }
expect parse("1970-01-01T00:01:00Z") == Stamp { time: 60_000, zone: 0s }
expect parse("1970:01:01 00:00:00-03:30") == Stamp { time: 0, zone: -210m }
expect parse("1970-01-01 00:00:00 +02:00") == Stamp { time: 0, zone: 2h }

test "what isn't a time is refused" {
  expect parse(
    each(
      "",
      "2026-06-13",
      "2026-02-30 10:00:00",
      "2026-06-13 25:00:00",
      "2026-06-13 10:00:00+2",
      "2026-06-13 10:00:00Z02:00",
      "2026-06-13é10:00:00",
      "13/06/2026 10:00:00",
    )
  ) is none
}

test "no text makes the parser panic" (text: Text) {
  _ = parse(text)
  _ = parse("2026-06-13 10:00:00{text}")
}

type OnCalendar = Int where time.min_millis <= it <= time.max_millis

test "a time that's written out reads back the same" (reading: OnCalendar) {
  expect parse("{date(reading)} {of_day_exactly(reading)}") == Stamp { time: reading }
}

expect day(0) == "Thu 1970-01-01" and day(time.max_millis + 1) == "??? ????-??-??"

expect [length(1250), length(61_000), length(11_100_000), length(90_000_000)]
  == ["1.2s", "1m 01s", "3h 05m", "1d 01h"]

expect shift(-61_000) == "-1m 01s" and shift(0) == "+0.0s"
