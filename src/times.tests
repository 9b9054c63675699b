import time

fn berlin() -> Zone {
  zone.parse_posix("CET-1CEST,M3.5.0,M10.5.0/3") else panic("that's a zone")
}

test "a time is local unless it has an offset" {
  expect parse("2026-01-05T09:30", berlin()) == time.parse("2026-01-05T08:30:00Z")
  expect parse("2026-07-05T09:30", berlin()) == time.parse("2026-07-05T07:30:00Z")
  expect parse("2026-01-05T09:30-05:00", berlin()) == time.parse("2026-01-05T14:30:00Z")
  expect parse("2026-01-05T09:30Z", berlin()) == time.parse("2026-01-05T09:30:00Z")
}

test "a time in a change of the clocks isn't guessed" {
  expect parse("2026-10-25T02:30", berlin()) fails :ambiguous
  expect parse("2026-03-29T02:30", berlin()) fails :skipped
  expect parse("2026-10-25T02:30+01:00", berlin()) == time.parse("2026-10-25T01:30:00Z")
}

test "anything else isn't a time" {
  text = each("", "2026-01-05", "2026-02-30T09:30", "2026-01-05T25:00", "2026-01-05T09:30:15")
  expect parse(text, berlin()) fails :malformed
}

test "a time that's printed can be typed back in, in any zone" (minutes: u32) {
  moment = Moment.epoch() + 1m * Int(minutes / 2)  // Up to the year 6053.
  expect parse(format(moment, berlin()), Zone.new_utc()) == moment
}
