// Compares what technicians read with a plain model of the spec. The model has no jars. It keeps
// the swaps and the readings in flat lists, and works out from their times which belong together.
import ./battery_string { Move }
import ./helpers { day }
import ./ledger { Action, Change }
import ./sheet

type Place = Int where 1 <= it <= 2
type Day = Int where 0 <= it <= 9  // The string is installed on day 1.

table Value | micro_ohms: Int {
  low       | 701
  usual     | 1000
  nearly    | 1199
  high      | 1200
  very_high | 1500
}

table Setting | warning: Int | failure: Int {
  standard    | 200          | 500
  strict      | 199          | 200
  lax         | 500          | 1000
}

type Step =
  | round(Day, Value?, Value?)
  | swap(Place, Day)
  | strike(Place, Day)
  | strike_swap(Place, Day)
  | move(Days)
  | set_levels(Setting)
  | import([Visit; 3])

// The command line refuses a move to the same time.
data Days { from: Day, to: Day } where from != to

// What a file says of one position on one day, in up to two rows.
data Visit { place: Place, on: Day, value: Value?, is_swapped: Bool }

data Taken { place: Int, on: Int, micro_ohms: Int }
data Model { swaps: List<(Int, Int)> = [], readings: List<Taken> = [], levels: Setting = :standard }

fn taken_in(on: Day, first: Value?, second: Value?) -> List<Taken> {
  var round = List<Taken>()
  if first is some(value) {
    round.push(Taken { place: 1, on, micro_ohms: value.micro_ohms })
  }

  if second is some(value) {
    round.push(Taken { place: 2, on, micro_ohms: value.micro_ohms })
  }

  round
}

// Returns false if the step should be refused.
fn Model.step(edit self, step: Step) -> Bool {
  match step {
    :round(on, first, second) => {
      fresh = taken_in(on, first, second).filter(new => not @readings.has(new))
      clashes = fresh.any(new => @readings.any(had => had.place == new.place and had.on == on))
      if clashes or (on < 1 and not fresh.is_empty()) { return false }
      @readings.extend(fresh)
    }
    :swap(place, on) => {
      if @swaps.has((place, on)) { return true }
      if on <= 1 or @swaps.any(had => had.0 == place and had.1 > on) { return false }
      if @readings.any(had => had.place == place and had.on >= on) { return false }
      @swaps.push((place, on))
    }
    :strike(place, on) => {
      index = @readings.find_where(had => had.place == place and had.on == on) else return false
      _ = @readings.remove(index)
    }
    :strike_swap(place, on) => {
      index = @swaps.find((place, on)) else return false
      _ = @swaps.remove(index)
    }
    :move(Days { from, to }) => {
      if to < 1 or not @readings.any(had => had.on == from) { return false }

      var after = List<Taken>()
      for had in @readings {
        after.push_unique(if had.on == from { Taken { ..had, on: to } } else { had })
      }

      if [1, 2].any(place => after.count(had => had.place == place and had.on == to) > 1) {
        return false
      }

      @readings = after
    }
    :set_levels(setting) => @levels = setting
    :import(visits) => {
      if visits.all(visit => visit.value is none and not visit.is_swapped) { return false }

      var after = self
      for on in 0..=9 {
        own = visits.filter(visit => visit.on == on)
        for visit in own {
          if visit.is_swapped and not after.step(:swap(visit.place, on)) { return false }
        }

        for Visit { place, value, .. } in own {
          round: Step = if place == 1 { :round(on, value, none) } else { :round(on, none, value) }
          if not after.step(round) { return false }
        }
      }

      self = after
    }
  }

  true
}

fn Model.swaps_until(self, place: Int, on: Int) -> Int {
  @swaps.count(had => had.0 == place and had.1 <= on)
}

// Returns "reading drift flag" for each reading of each jar that the position has held.
fn Model.history(self, place: Int) -> List<List<Text>> {
  List.filled_by(@swaps_until(place, 9) + 1, jar => {
    own = @readings.filter(had => had.place == place and @swaps_until(place, had.on) == jar)
    values = own.sorted_by(had => had.on).map(had => had.micro_ohms)
    first = values.first_items(3).sorted()
    values.map(value => {
      base = first[0]
      permille = (value - base) * 1000 / base
      flag = if permille >= @levels.failure {
        "failure"
      } else if permille >= @levels.warning {
        "warning"
      } else {
        "ok"
      }

      "{value} {if permille > 0 { "+" } else { "" }}{permille} {flag}"
    })
  })
}

// Returns the rows of an export, by position and then by day, without their last three cells.
fn Model.export(self) -> List<Text> {
  var rows = List<Text>()
  for place in 1..=2 {
    for on in 0..=9 {
      if @swaps.has((place, on)) { rows.push("A,{place},{midnight(on)},swap,") }
      for had in @readings.filter(had => had.place == place and had.on == on) {
        rows.push("A,{place},{midnight(on)},reading,{had.micro_ohms}")
      }
    }
  }

  rows
}

fn midnight(on: Int) -> Text { "1970-01-{(on + 1).zero_pad(2)}T00:00+00:00" }

fn changes_in(file: Str) -> List<Change> {
  sheet.parse(file, sheet.Given {}, Zone.new_utc(), day(9)).changes()
}

fn Step.changes(self) -> List<Change> {
  action: Action = match self {
    :round(on, first, second) => {
      readings = taken_in(on, first, second)
      :round(day(on), Map.of(readings, taken => (taken.place, taken.micro_ohms)), none)
    }
    :swap(place, on) => :swap(place, day(on))
    :strike(place, on) => :strike(place, day(on))
    :strike_swap(place, on) => :strike_swap(place, day(on))
    :move(Days { from, to }) => :move_round(Move { from: day(from), to: day(to) })
    :set_levels(setting) =>
      :set_levels(Levels { warning: setting.warning, failure: setting.failure })
    :import(visits) => {
      rows = visits.map(visit => visit.rows())
      return changes_in("string,position,time,event,micro_ohms\n{rows.join("")}")
    }
  }

  [Change { string: "A", action }]
}

// The reading is written first, though it takes effect second.
fn Visit.rows(self) -> Text {
  start = "A,{@place},{midnight(@on)}"
  reading = "{start},,{if @value is some(value) { "{value.micro_ohms}" } else { "" }}\n"
  if @is_swapped { "{reading}{start},swap,\n" } else { reading }
}

// Returns the last three cells of each of a report's rows that has this text.
fn row_ends(report: Str, marker: Str) -> List<Text> {
  rows = report.lines().filter(line => line.contains(marker) and not line.starts_with("jar "))
  rows.map(row => row.words().list().last_items(3).join(" "))
}

// Returns the position in each of a status table's rows that has a reading.
fn row_places(report: Str) -> List<Int> {
  rows = report.lines().filter(line => line.contains("1970"))
  rows.filter_map(row => row.words().list()[1].to_int())
}

// Returns the drift in "reading drift flag".
fn drift_in(row: Str) -> Int {
  row.words().list()[1].to_int() else panic("a drift is a number")
}

test "the reports agree with a plain model" (steps: List<Step>) {
  var ledger = Ledger(), model = Model {}
  _ = ledger.apply(Change { string: "A", action: :add_string(2, day(1)) })
  for step in steps {
    // A command that's refused leaves nothing saved.
    var trial = ledger
    outcomes: List<battery_string.Outcome>? = trial.apply_all(step.changes()) catch _ { none }
    had = model.swaps.size + model.readings.size
    expect (outcomes is not none) == model.step(step)
    made = outcomes else continue
    ledger = trial
    if step is :import(_) {
      expect made.count(each => each is :recorded) == model.swaps.size + model.readings.size - had
    }
  }

  utc = Zone.new_utc()
  var latest = List<(Int, Text)>()
  for place in 1..=2 {
    expected = model.history(place)
    sections =
      history(ledger.string("A"), place, utc).split_text("\n\n").map(jar => row_ends(jar, "1970"))
    expect sections == expected
    if expected[expected.size - 1].last() is some(row) { latest.push((place, row)) }
  }

  shown = show(ledger, none, utc)
  expect row_places(shown) == latest.map(((place, _)) => place)
  expect row_ends(shown, "1970") == latest.map(((_, row)) => row)

  // Within one string, a greater drift never has a lower flag, so the drift alone gives the order.
  worst_first = latest
    .filter(((_, row)) => not row.ends_with("ok"))
    .sorted_by(((place, row)) => (-drift_in(row), place))
  flagged = flags(ledger, none, utc)
  expect row_places(flagged) == worst_first.map(((place, _)) => place)
  expect row_ends(flagged, "1970") == worst_first.map(((_, row)) => row)

  exported = export(ledger, none, utc).lines()[1..].map(line => line.split(',').list())
  expect exported.map(cells => cells[..5].join(",")) == model.export()
  measured = exported.filter(cells => cells[3] == "reading")
  expect measured.map(cells => "{cells[4]} {cells[6]} {cells[7]}")
    == (model.history(1) + model.history(2)).flat_map(jar => jar.map(row => row.replace("+", "")))
}
