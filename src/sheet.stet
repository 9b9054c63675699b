// Reads a file of readings and swaps, in comma-separated values, as changes to a ledger.
import csv
import unicode
import zone { Zone }
import ./battery_string { PositionNumber }
import ./drift { MicroOhms }
import ./jar { Reading }
import ./ledger { Action, Change, Name }
import ./times { Second }
import ./units { Unit }

// What the command line gives in place of a column.
pub data Given { string: Name? = none, time: Moment? = none }

pub data Row {
  line: Size,  // where the row starts in its file
  string: Name,
  position: PositionNumber,
  time: Moment,  // the minute, which is all that a ledger keeps
  second: Second,
  event: Event,
}

pub type Event = swap | reading(MicroOhms)

// The rows are in the order that they take effect. `skipped` counts the readings with no value.
pub data Sheet { rows: List<Row>, skipped: Size }

pub type Column = string | position | time | event | micro_ohms | milliohms

pub type Problem = at_line(Size, Fault) | no_rows

pub type Fault =
  | not_utf8
  | not_csv(csv.ErrorKind)
  | missing_column(Column)
  | repeated_column(Column)
  | column_and_option(Column)
  | not_one_unit
  | wrong_cell_count(found: Size, expected: Size)
  | hidden_row
  | bad_name
  | bad_position(Text)
  | bad_time(Text, times.Problem)
  | in_the_future(now: Moment)
  | bad_event(Text)
  | bad_reading(Text, Unit)
  | swap_with_value
  | reading_before_swap

// Reads and checks the whole file. None of this depends on what a ledger holds.
pub fn parse(file: [u8], given: Given, local: Zone, now: Moment) -> Sheet {
  claim if succeeds { is_in_time_order(result.rows) }
  claim if succeeds {
    every row in result.rows { not row.is_early(result.rows) }
  }

  text = file.utf8() else fail Problem.at_line(first_line_not_utf8(file), :not_utf8)

  // `csv.named_reader` would refuse a repeated name even in columns that are ignored.
  var reader = csv.reader(text, ',')
  if not advance(edit reader) { fail Problem.no_rows }
  header = read_header(reader.row, given) catch fault { fail Problem.at_line(reader.line, fault) }

  var rows = List<Row>(), skipped: Size = 0
  while advance(edit reader) {
    line = reader.line
    found = header.read_row(reader.row, line, local, now) catch fault {
      fail Problem.at_line(line, fault)
    }

    if found is some(row) { rows.push(row) } else { skipped += 1 }
  }

  if rows.is_empty() { fail Problem.no_rows }
  ordered = in_time_order(rows)
  if first_early_line(ordered) is some(line) { fail Problem.at_line(line, :reading_before_swap) }
  Sheet { rows: ordered, skipped }
}

fn first_line_not_utf8(file: [u8]) -> Size {
  index = file.split('\n').list().find_where(line => line.utf8() is none)
    else panic("lines of UTF-8 make a file of UTF-8")
  index + 1
}

// Moves on to the next row that isn't blank, and returns false if there's none.
fn advance(edit reader: csv.Reader) -> Bool {
  reader.next() catch e { fail Problem.at_line(e.line, :not_csv(e.kind)) }
}

// A minute's swaps come before its readings. Other ties stay in the file's order.
fn in_time_order(take rows: List<Row>) -> List<Row> {
  claim is_in_time_order(result) and is_permutation(result, old rows)

  rows.sort_by(row => (row.time, row.event is :reading(_)))
  rows
}

spec fn is_in_time_order(rows: [Row]) -> Bool {
  every later in 0..rows.size {
    every earlier in 0..later {
      rows[earlier].time < rows[later].time
        or (rows[earlier].time == rows[later].time
          and (rows[earlier].event is :swap or rows[later].event is not :swap))
    }
  }
}

// Returns the line of the file's first reading that takes effect after a swap which it came before.
fn first_early_line(rows: [Row]) -> Size? {
  proved require is_in_time_order(rows)
  claim every row in rows {
    if row.is_early(rows) { result is some(line) and line <= row.line }
  }

  claim if result is some(line) {
    any row in rows { row.line == line and row.is_early(rows) }
  }

  var last_swaps = Map<(Name, PositionNumber), Moment>(), first: Size? = none
  for at, row in rows {
    // The map has the exact time of each position's latest swap so far.
    invariant every i in 0..at {
      if rows[i].event is :swap {
        last_swaps.get(rows[i].place()) is some(swapped) and rows[i].exact_time() <= swapped
      }
    }

    invariant every place, swapped in last_swaps {
      any i in 0..at {
        rows[i].event is :swap and rows[i].place() == place and rows[i].exact_time() == swapped
      }
    }

    is_before_swap = last_swaps.get(row.place()) is some(swapped) and row.exact_time() < swapped
    match row.event {
      :swap => if not is_before_swap { last_swaps[row.place()] = row.exact_time() }
      :reading(_) => if is_before_swap { first = min(first else row.line, row.line) }
    }
  }

  first
}

fn Row.place(self) -> (Name, PositionNumber) { (@string, @position) }
fn Row.exact_time(self) -> Moment { @time + 1s * @second }

// True of a reading that the ledger would give to a jar which the rows say wasn't installed yet.
spec fn Row.is_early(self, rows: [Row]) -> Bool {
  @event is :reading(_) and any swap in rows {
    swap.event is :swap
      and swap.string == @string
      and swap.position == @position
      and swap.time <= @time
      and @time + 1s * @second < swap.time + 1s * swap.second
  }
}

// Where each row has its cells, counting from 0.
data Header {
  size: Size,
  string: Source<Name>,
  position: Size,
  time: Source<Moment>,
  event: Size?,
  value: Size,
  unit: Unit,
  ignored: List<Size>,
}

type Source<T> = cell(Size) | option(T)

fn read_header(names: [Text], given: Given) -> Header {
  var columns = Map<Column, Size>(), ignored = List<Size>()
  for index, name in names {
    column = Column.from_name(unicode.trim(name).lower_ascii()) else {
      ignored.push(index)
      continue
    }

    if columns.has(column) { fail Fault.repeated_column(column) }
    columns[column] = index
  }

  if hides_row(names, ignored) { fail Fault.hidden_row }

  string = source(columns, :string, given.string)
  position = columns.get(:position) else fail Fault.missing_column(:position)
  time = source(columns, :time, given.time)
  (value, unit) = match (columns.get(:micro_ohms), columns.get(:milliohms)) {
    (some(index), none) => (index, Unit.micro_ohms)
    (none, some(index)) => (index, Unit.milliohms)
    else => fail Fault.not_one_unit
  }

  event = columns.get(:event)
  Header { size: names.size, string, position, time, event, value, unit, ignored }
}

// Two ditto marks in a column read as one quoted cell, with a line break and a whole row's commas.
fn hides_row(cells: [Text], ignored: [Size]) -> Bool {
  ignored.any(index => {
    cell = cells[index]
    (cell.has('\n') or cell.has('\r')) and cell.count(",") >= cells.size - 1
  })
}

fn source<T: Copy>(columns: Map<Column, Size>, column: Column, option: T?) -> Source<T> {
  match (columns.get(column), option) {
    (some(index), none) => :cell(index)
    (none, some(value)) => :option(value)
    (none, none) => fail Fault.missing_column(column)
    (some(_), some(_)) => fail Fault.column_and_option(column)
  }
}

// Returns none for a reading with no value, without reading its string, position or time.
fn Header.read_row(self, cells: [Text], line: Size, local: Zone, now: Moment) -> Row? {
  // One cell too few or too many would shift the later ones to other columns.
  if cells.size != @size { fail Fault.wrong_cell_count(cells.size, @size) }
  if hides_row(cells, @ignored) { fail Fault.hidden_row }

  event =
    try read_event(if @event is some(index) { cells[index] } else { "" }, cells[@value], @unit)
  string = match @string {
    :option(name) => name
    :cell(index) => Name.of(cells[index]) else fail Fault.bad_name
  }

  position = read_position(cells[@position]) else fail Fault.bad_position(cells[@position])
  (time, second) = match @time {
    :option(moment) => (moment, 0)
    :cell(index) => times.parse_cell(cells[index], local) catch e {
      fail Fault.bad_time(cells[index], e)
    }
  }

  if time > now { fail Fault.in_the_future(now) }
  Row { line, string, position, time, second, event }
}

fn read_event(kind: Str, value: Str, unit: Unit) -> Event? {
  match kind {
    "swap" => if value.is_empty() { :swap } else { fail Fault.swap_with_value }
    "reading" | "" => {
      if value.is_empty() { return none }
      :reading(unit.read(value) else fail Fault.bad_reading(value, unit))
    }
    else => fail Fault.bad_event(kind)
  }
}

fn read_position(cell: Str) -> PositionNumber? { PositionNumber.of(try cell.to_int()) }

pub fn Sheet.changes(self) -> List<Change> {
  claim result.size == @rows.size and ledger.are_importable(result)
  claim every i, row in @rows { row.is_entered_by(result[i]) }

  @rows.map(row => row.change())
}

// True if the change enters the row's own swap or reading, and nothing else.
spec fn Row.is_entered_by(self, change: Change) -> Bool {
  every name: Name {
    every number: PositionNumber {
      is_here = name == @string and number == @position
      (every time: Moment {
        change.enters_swap(name, number, time) == (is_here and time == @time and @event is :swap)
      })
        and every reading: Reading {
          change.enters_reading(name, number, reading)
            == (is_here and reading.taken_at == @time and @event == :reading(reading.micro_ohms))
        }
    }
  }
}

// Returns the change that typing the row as a `round` or a `swap` would make.
fn Row.change(self) -> Change {
  action: Action = match @event {
    :swap => :swap(@position, @time)
    :reading(micro_ohms) => :round(@time, Map.of_pairs([(@position, micro_ohms)]), none)
  }

  Change { string: @string, action }
}
