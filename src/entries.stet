// Reads a round's readings as they're typed on the command line.
import ./battery_string { PositionNumber, Round }
import ./drift { MicroOhms }

// `listed` is how many positions a round that's typed in order has covered. One that names its
// positions has none.
pub data Entries { readings: Round, listed: Int? }

pub type Problem = bad_entry(Text) | repeated(PositionNumber) | mixed_forms | no_readings

// Reads either a value for each position in order, with - to skip one, or POSITION=VALUE pairs.
pub fn parse(words: [Text]) -> Entries {
  named = words.count(word => word.has('='))
  if 0 < named < words.size { fail Problem.mixed_forms }

  var readings = Round()
  for index, word in words {
    if word == "-" { continue }
    (position, micro_ohms) = parse_entry(word, index + 1) else fail Problem.bad_entry(word)
    if readings.has(position) { fail Problem.repeated(position) }
    readings[position] = micro_ohms
  }

  if readings.is_empty() { fail Problem.no_readings }
  Entries { readings, listed: if named == 0 { words.size } else { none } }
}

fn parse_entry(word: Str, place_in_list: Int) -> (PositionNumber, MicroOhms)? {
  (position, value) = match word.cut('=') {
    (before, some(after)) => (try before.to_int(), after)
    (_, none) => (place_in_list, word)
  }

  (try PositionNumber.of(position), try MicroOhms.of(try value.to_int()))
}
