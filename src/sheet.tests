import ./helpers { day, spaces }

// The clock says 10 January 1970.
fn read(file: [u8], given: Given = Given {}) -> Sheet { parse(file, given, Zone.new_utc(), day(9)) }

const header = "string,position,time,event,micro_ohms\n"
const good_row = "A,1,1970-01-02T00:00,,3500\n"

fn row_at(line: Size, on: Int, event: Event, second: Second = 0) -> Row {
  Row { line, string: "A", position: 1, time: day(on), second, event }
}

test "columns come in any order and case, and others are ignored even if they're repeated" {
  file =
    "\u{feff}Note,MilliOhms,TIME,note,,Position,Note,String\r\nx,3.51,1970-01-02 00:00:59,,,1,,A"
  expect read(file) == Sheet { rows: [row_at(2, 1, :reading(3510), 59)], skipped: 0 }
}

test "an option stands in for a missing column" {
  given = Given { string: "A", time: day(1) }
  expect read("position,micro_ohms\n1,3500\n", given).rows == [row_at(2, 1, :reading(3500))]
}

test "a header needs each thing just once" {
  expect read("position,time,micro_ohms") fails :at_line(1, :missing_column(:string))
  expect read("string,position,micro_ohms") fails :at_line(1, :missing_column(:time))
  expect read("string,pos ition,time,micro_ohms") fails :at_line(1, :missing_column(:position))
  expect read("string,position,time") fails :at_line(1, :not_one_unit)
  expect read("string,position,time,micro_ohms,milliohms") fails :at_line(1, :not_one_unit)
  expect read("string,position,time,micro_ohms,Time") fails :at_line(1, :repeated_column(:time))
  expect read(header, Given { string: "A" }) fails :at_line(1, :column_and_option(:string))
  expect read(header, Given { time: day(1) }) fails :at_line(1, :column_and_option(:time))
}

test "a heading is matched without any white space at its ends" {
  space = each("{spaces}\t\r\n".char_list())
  (before, after) = each(("{space}", ""), ("", "{space}"), (" {space}", "{space} "))
  rows = "{good_row}A,1,1970-01-03T00:00,swap,\n"
  for unit in ["micro_ohms", "milliohms"] {
    names = ["string", "position", "time", "Event", unit]
    padded = names.map(name => "\"{before}{name}{after}\"").join(",")
    expect read("{padded}\n{rows}").changes() == read("{names.join(",")}\n{rows}").changes()
  }

  expect read("time,\"{before}time{after}\"") fails :at_line(1, :repeated_column(:time))
}

test "rows take effect by time, with a minute's swaps first, and otherwise as they're written" {
  file = """
    {header}A,1,1970-01-03T00:00:10,reading,3002
    A,1,1970-01-03T00:00:05,,3001
    A,1,1970-01-03T00:00:00,swap,
    A,1,1970-01-03T23:00+23:00,,3003
    A,1,1970-01-02T00:00,,3000
    """
  expect read(file).rows == [
    row_at(6, 1, :reading(3000)),
    row_at(4, 2, :swap),
    row_at(2, 2, :reading(3002), 10),
    row_at(3, 2, :reading(3001), 5),
    row_at(5, 2, :reading(3003)),
  ]
}

// A row for one of a few positions, minutes and seconds, so that they often meet.
data Timed { is_swap: Bool, place: Place, is_later: Bool, second: Tick, is_abroad: Bool }

table Place | cells: Str {
  first     | "A,1"
  neighbour | "A,2"
  namesake  | "B,1"
}

table Tick | suffix: Str | number: Int {
  unsaid   | ""          | 0
  zero     | ":00"       | 0
  next     | ":01"       | 1
  last     | ":59"       | 59
}

test "a file is refused at its first reading that's before a swap in its minute, if it has one" (
  rows: [Timed; 8],
) {
  var file: Text = header
  for row in rows {
    (hour, offset) = if row.is_abroad { ("10", "+01:00") } else { ("09", "") }
    time = "1970-01-02 {hour}:0{Int(row.is_later)}{row.second.suffix}{offset}"
    file += "{row.place.cells},{time},{if row.is_swap { "swap," } else { ",3500" }}\n"
  }

  early = rows.find_where(
    row => not row.is_swap
      and rows.any(
        other => other.is_swap
          and (other.place, other.is_later) == (row.place, row.is_later)
          and row.second.number < other.second.number
      )
  )
  if early is some(index) {
    expect read(file) fails Problem.at_line(index + 2, :reading_before_swap)
  } else {
    expect read(file).rows.size == rows.size
  }
}

test "a skipped row may come before a swap in its minute" {
  expect read("{header}A,1,1970-01-02T00:00:10,,\nA,1,1970-01-02T00:00:50,swap,").skipped == 1
}

test "a reading can't precede its jar where the zone's minutes start at other moments than UTC's" {
  liberia = zone.parse_posix("MMT0:44:30") else panic("that's a zone")
  file = "{header}A,1,1970-01-02 09:47:50Z,swap,\nA,1,1970-01-02 09:03:10,,5600\n"
  expect parse(file, Given {}, liberia, day(9)) fails :at_line(3, :reading_before_swap)
}

test "a reading with no value is skipped, and a file needs some other row" {
  skipped = "A,2,1970-01-02T00:00,reading,\nA,3,,,\"\"\n,,,,\n\n"
  expect read(header + good_row + skipped)
    == Sheet { rows: [row_at(2, 1, :reading(3500))], skipped: 3 }
  expect read(each("", "\u{feff}", "\n\r\n", header, header + skipped)) fails :no_rows
}

test "a quoted cell may hold commas and quotes, and no cell is trimmed" {
  file = "{header}\"19\"\" rack, left\",1,1970-01-02T00:00,,1\n A ,1,1970-01-02T00:00,,1\n"
  expect read(file).rows.map(row => row.string) == [`19" rack, left`, " A "]
}

fn expect_fault(row: [u8], fault: Fault) {
  expect read(concat([header, good_row, row, "\n", good_row])) fails Problem.at_line(3, fault)
}

test "one bad row refuses the file, and its line is given" {
  expect_fault("A,1,1970-01-02T00:00,", :wrong_cell_count(4, 5))
  expect_fault("A,1,1970-01-02T00:00,,3,51", :wrong_cell_count(6, 5))
  expect_fault(" ", :wrong_cell_count(1, 5))
  expect_fault(",1,1970-01-02T00:00,,3500", :bad_name)
  expect_fault("\"A\nB\",1,1970-01-02T00:00,,3500", :bad_name)
  expect_fault("A,0,1970-01-02T00:00,,3500", :bad_position("0"))
  expect_fault("A,65536,1970-01-02T00:00,swap,", :bad_position("65536"))
  expect_fault("A,1,1970-01-02,,3500", :bad_time("1970-01-02", :malformed))
  expect_fault("A,1,1970-01-10T00:01,,3500", :in_the_future(day(9)))
  expect_fault("A,1,1970-01-10T00:01,swap,", :in_the_future(day(9)))
  expect_fault("A,1,1970-01-02T00:00,Swap,", :bad_event("Swap"))
  expect_fault("A,1,1970-01-02T00:00,swap,3500", :swap_with_value)
  expect_fault("A,1,1970-01-02T00:00,, ", :bad_reading(" ", :micro_ohms))
  expect_fault("A,1,1970-01-02T00:00,,3.51", :bad_reading("3.51", :micro_ohms))
  expect_fault("\"A,1,1970-01-02T00:00,,3500", :not_csv(:unclosed_quote))
  expect_fault("A\"B,1,1970-01-02T00:00,,3500", :not_csv(:bare_quote))
  expect_fault(concat(["S", [0xfc], "d,1,1970-01-02T00:00,,3500"]), :not_utf8)
}

test "a row in the clock's own minute isn't in the future" {
  expect read("{header}A,1,1970-01-10T00:00:59,swap,").rows == [row_at(2, 9, :swap, 59)]
}

test "lines are counted through blank ones, and through the breaks in a quoted cell" {
  file = "\r\nposition,micro_ohms,note\r\n\r\n1,3500,\"two\r\nlines\"\r\n1,3500,\r\n"
  expect read(file, Given { string: "A", time: day(1) }).rows.map(row => row.line) == [4, 6]
}

test "an ignored cell is refused just if it has a line break and as many commas as the header" {
  line_break = each("", "\n", "\r\n", "\r")
  commas = each(0..=4)
  value = each("3500", "")
  file = "position,micro_ohms,note,\n1,3500,,\n2,{value},,\"a{line_break}{",".repeat(commas)}\"\n"
  given = Given { string: "A", time: day(1) }
  if line_break != "" and commas >= 3 {
    expect read(file, given) fails :at_line(3, :hidden_row)
  } else {
    expect read(file, given).rows.size == if value == "" { 1 } else { 2 }
  }
}

test "a ditto mark in the header doesn't swallow the first row" {
  file = "position,micro_ohms,\"\n1,5600,\"\n2,3500,\n"
  expect read(file, Given { string: "A", time: day(1) }) fails :at_line(1, :hidden_row)
}

table Note | cell: Str {
  blank    | ""
  word     | "clean"
  ditto    | `"`
  quoted   | `"wet, cracked"`
}

type NoteColumn = Int where 0 <= it <= 2

// A file that's written by hand has a row on each line, and its heading may be a ditto mark too.
test "whatever its notes are, each line of a file is read as its own row, or the file is refused" (
  lines: [(Note, u16?); 4],
  heading: Note,
  column: NoteColumn,
  has_returns: Bool,
) {
  var file = "", expected = Sheet { rows: [], skipped: 0 }
  for index in 0..=lines.size {
    (note, value) = if index == 0 { (heading, none) } else { lines[index - 1] }
    var cells: List<Text> = if index == 0 { ["position", "micro_ohms"] } else { ["{index}", ""] }
    if value is some(number) {
      cells[1] = "{Int(number) + 1}"
      expected.rows.push(Row { ..row_at(index + 1, 1, :reading(Int(number) + 1)), position: index })
    } else if index > 0 {
      expected.skipped += 1
    }

    cells.insert(column, note.cell)
    file.add(cells.join(",") + if has_returns { "\r\n" } else { "\n" })
  }

  sheet = read(file, Given { string: "A", time: day(1) }) catch _ {
    expect heading is :ditto or lines.any(line => line.0 is :ditto) or expected.rows.is_empty()
    return
  }

  expect sheet == expected
}

test "any damage to a file is read or refused, without a panic" (at: u8, damage: List<u8>) {
  file = "{header}{good_row}\"A\",1,1970-01-03 00:00:15+01:00,swap,\r\n".bytes
  cut = Int(at) % file.size
  sheet = read(concat([file[..cut], damage, file[cut + 1..]])) catch _ { return }
  expect not sheet.rows.is_empty()
}
