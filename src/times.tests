import time

fn berlin() -> Zone {
  zone.parse_posix("CET-1CEST,M3.5.0,M10.5.0/3") else panic("that's a zone")
}

test "a time is local unless it has an offset" {
  expect parse("2026-01-05T09:30", berlin()) == time.parse("2026-01-05T08:30:00Z")
  expect parse("2026-07-05T09:30", berlin()) == time.parse("2026-07-05T07:30:00Z")
  expect parse("2026-01-05T09:30-05:00", berlin()) == time.parse("2026-01-05T14:30:00Z")
  expect parse("2026-01-05T09:30Z", berlin()) == time.parse("2026-01-05T09:30:00Z")
}

test "a time in a change of the clocks isn't guessed" {
  expect parse("2026-10-25T02:30", berlin()) fails :ambiguous
  expect parse("2026-03-29T02:30", berlin()) fails :skipped
  expect parse("2026-10-25T02:30+01:00", berlin()) == time.parse("2026-10-25T01:30:00Z")
}

test "anything else isn't a time" {
  text = each("", "2026-01-05", "2026-02-30T09:30", "2026-01-05T25:00", "2026-01-05T09:30:15")
  expect parse(text, berlin()) fails :malformed
}

test "an offset with a digit missing isn't guessed" {
  offset = each("+1", "+100", "+010", "+1:00", "+01:0", "+01:", "+ 1:00", "+01: 0")
  expect parse("2026-01-05T09:30{offset}", berlin()) fails :malformed
}

test "a time that's printed can be typed back in, in any zone" (minutes: u32) {
  moment = Moment.epoch() + 1m * Int(minutes / 2)  // Up to the year 6053.
  expect parse(format(moment, berlin()), Zone.new_utc()) == moment
}

table Offset | suffix: Str | minutes: Int {
  local      | ""          | 0
  utc        | "Z"         | 0
  hours      | "+01"       | 60
  compact    | "+0100"     | 60
  full       | "+01:00"    | 60
  behind     | "-03:30"    | -210
}

test "a time is read as it's written, and one slip in it never makes another time" (
  minutes: u32,
  offset: Offset,
) {
  utc = Zone.new_utc()
  moment = Moment.epoch() + 1m * Int(minutes / 2)
  clock = utc.format("%FT%H:%M", moment)
  expect parse("{clock}{offset.suffix}", utc) == moment - 1m * offset.minutes

  // Each character is left out, doubled, or has a space or a sign in its place or before it.
  for at in 0..clock.size {
    own = clock[at..at + 1]
    for slip in ["", "{own}{own}", " ", "\u{a0}", "+", " {own}", "+{own}"] {
      expect parse("{clock[..at]}{slip}{clock[at + 1..]}{offset.suffix}", utc) fails :malformed
    }
  }
}

test "a time in a file may have a space for the T, and seconds, which never round it up" (
  minutes: u32,
  second: Second,
  offset: Offset,
) {
  utc = Zone.new_utc()
  moment = Moment.epoch() + 1m * Int(minutes / 2)
  for pattern in ["%FT%H:%M", "%F %H:%M"] {
    for (seconds, read) in [("", 0), (":00", 0), (":59", 59), (":{second.zero_pad(2)}", second)] {
      cell = "{utc.format(pattern, moment)}{seconds}{offset.suffix}"
      expect parse_cell(cell, utc) == (moment - 1m * offset.minutes, read)
    }
  }
}

test "a time in a file is otherwise as strict as one that's typed" {
  expect parse_cell("2026-10-25 02:30:10", berlin()) fails :ambiguous
  expect parse_cell("2026-03-29 02:30:10", berlin()) fails :skipped
  for clock in ["09:3", "9:30:15", "09:3:15", " 09:30", "09:30 ", "09:30:15 ", "09:3é"] {
    expect parse_cell("2026-01-05 {clock}", berlin()) fails :malformed
  }

  for seconds in ["", "1", "1Z", "60", "155", "15.5", "15:15", "1é", "15é"] {
    expect parse_cell("2026-01-05 09:30:{seconds}", berlin()) fails :malformed
  }

  for cell in ["", "2026-01-05", "2026-01-05_09:30", "2026-01-05\u{a0}09:30"] {
    expect parse_cell(cell, berlin()) fails :malformed
  }
}
