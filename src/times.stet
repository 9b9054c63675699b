// Times as technicians type and read them, to the minute.
import zone { Zone }

// A date alone isn't accepted, since a round and a swap are often on the same day.
pub table Problem | message: Str {
  malformed       | "isn't a time such as 2027-01-05T09:30 or 2027-01-05T09:30+01:00"
  ambiguous       | "came twice as the clocks went back, so add its offset, such as +01:00"
  skipped         | "was skipped as the clocks went forward"
}

// Reads a time, which is in the `local` zone unless it has an offset.
pub fn parse(text: Str, local: Zone) -> Moment {
  if not has_every_digit(text) { fail Problem.malformed }

  parsed =
    zone.parse("%FT%H:%M", text) else zone.parse("%FT%H:%M%:z", text) else fail Problem.malformed
  match parsed.moment_in(local) {
    :unique(moment) => moment
    :ambiguous(_, _) => fail Problem.ambiguous
    :skipped(_, _) => fail Problem.skipped
  }
}

pub type Second = Int where 0 <= it <= 59

// Reads a time in a file, where it may also have a space for the T, and seconds. Returns its
// minute, and the second within that.
pub fn parse_cell(cell: Str, local: Zone) -> (Moment, Second) {
  if not has_every_digit(cell) { fail Problem.malformed }

  separator = if cell[10] == ' ' { "T" } else { cell[10..11] }
  rest = cell[16..]
  (second, offset) = if rest.bytes is [':', '0'..='5', '0'..='9', ..] {
    (Int(rest[1] - '0') * 10 + Int(rest[2] - '0'), rest[3..])
  } else {
    (0, rest)
  }

  (parse("{cell[..10]}{separator}{cell[11..16]}{offset}", local), second)
}

// `zone.parse` lets a field be short or begin with a space, and would read 09:3 as 09:03.
fn has_every_digit(text: Str) -> Bool {
  shape = "####-##-##T##:##"
  if text.size < shape.size { return false }
  for at, mark in shape.bytes {
    if mark == '#' and not text[at].is_digit() { return false }
  }

  true
}

// Writes a time with its offset, so that it can be typed back in anywhere.
pub fn format(moment: Moment, local: Zone) -> Text { local.format("%FT%H:%M%:z", moment) }
