// Reads a round's readings as they're typed on the command line.
import ./battery_string { PositionNumber, Round }
import ./drift { MicroOhms }

// `listed` is how many positions a round that's typed in order has covered. One that names its
// positions has none.
pub data Entries { readings: Round, listed: Int? }

pub type Problem = bad_entry(Text) | repeated(PositionNumber) | mixed_forms | no_readings

// Reads either a value for each position in order, with - to skip one, or POSITION=VALUE pairs.
pub fn parse(words: [Text]) -> Entries {
  claim if succeeds {
    result.listed == if words.any(word => word.has('=')) { none } else { some(words.size) }
  }

  // No value is dropped, made up, or moved to another position.
  claim if succeeds {
    every position: PositionNumber {
      every value: MicroOhms {
        (result.readings.get(position) == value)
          == any i in 0..words.size { gives(words[i], i + 1, position, value) }
      }
    }
  }

  named = words.count(word => word.has('='))
  if 0 < named < words.size { fail Problem.mixed_forms }

  var readings = Round()
  for index, word in words {
    invariant every position: PositionNumber {
      every value: MicroOhms {
        (readings.get(position) == value)
          == any i in 0..index { gives(words[i], i + 1, position, value) }
      }
    }

    if word == "-" { continue }
    (position, micro_ohms) = parse_entry(word, index + 1) else fail Problem.bad_entry(word)
    if readings.has(position) { fail Problem.repeated(position) }
    readings[position] = micro_ohms
  }

  if readings.is_empty() { fail Problem.no_readings }
  Entries { readings, listed: if named == 0 { words.size } else { none } }
}

fn parse_entry(word: Str, place_in_list: Int) -> (PositionNumber, MicroOhms)? {
  (position, value) = match word.cut('=') {
    (before, some(after)) => (try before.to_int(), after)
    (_, none) => (place_in_list, word)
  }

  (try PositionNumber.of(position), try MicroOhms.of(try value.to_int()))
}

// True if the word, at this place in the list, gives this value for this position.
spec fn gives(word: Str, place_in_list: Int, position: Int, value: Int) -> Bool {
  at = word.find('=') else return position == place_in_list and parsed_int(word) == value
  parsed_int(word[..at]) == position and parsed_int(word[at + 1..]) == value
}
