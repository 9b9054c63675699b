fn parse_line(line: Str) -> Entries { parse(line.words().map(word => "{word}")) }

test "values in order are numbered from 1, and - skips a position" {
  entries = parse_line("3100 - 3300 -")
  expect entries.readings == Map.of_pairs([(1, 3100), (3, 3300)])
  expect entries.listed == 4
}

test "pairs name their positions" {
  entries = parse_line("7=3700 2=3200")
  expect entries.readings == Map.of_pairs([(2, 3200), (7, 3700)])
  expect entries.listed is none
}

test "a reading is a positive whole number, at a possible position" {
  word = each("0", "-5", "3.5", "OL", "9223372036854775808", "0=3100", "65536=1", "1=", "=1", "1=-")
  expect parse_line(word) fails :bad_entry(_)
}

test "a round that could be read in two ways, or has no reading, is refused" {
  expect parse_line("1=3100 1=3200") fails :repeated(1)
  expect parse_line(each("3100 2=3200", "- 2=3200")) fails :mixed_forms
  expect parse_line(each("", "- -")) fails :no_readings
}
