import ./helpers { day }
import ./battery_string { Move }
import ./drift

fn rebuilt(ledger: Ledger) -> Ledger {
  var fresh = Ledger()
  each_change(ledger, change => {
    _ = fresh.apply(change) catch _ { panic("a checkpoint's change was refused") }
  })

  fresh
}

fn jars(string: BatteryString) -> List<List<Jar>> {
  string.positions.ids()
    .map(position => string.jars_of(position).map(id => copy string.jars.at(id)))
}

type Few = Int where 1 <= it <= 3
type Day = Int where 0 <= it <= 9

type Step =
  | read(Few, Day, Few)
  | swap(Few, Day)
  | strike(Few, Day)
  | strike_swap(Few, Day)
  | move(Day, Few)  // to so many days later, wrapping round
  | levels(Few)

fn Step.action(self) -> Action {
  match self {
    :read(position, on, value) => :round(day(on), Map.of_pairs([(position, value)]), none)
    :swap(position, on) => :swap(position, day(on))
    :strike(position, on) => :strike(position, day(on))
    :strike_swap(position, on) => :strike_swap(position, day(on))
    :move(on, days) => :move_round(Move { from: day(on), to: day((on + days) % 10) })
    :levels(warning) => :set_levels(drift.Levels { warning, failure: 9 })
  }
}

test "a checkpoint rebuilds every jar of every string" (steps: List<(Bool, Step)>) {
  var ledger = Ledger()
  for string in ["A", "B"] {
    _ = ledger.apply(Change { string, action: :add_string(3, day(1)) })
  }

  for (is_a, step) in steps {
    change = Change { string: if is_a { "A" } else { "B" }, action: step.action() }
    _ = ledger.apply(change) catch battery_string.Refusal(_) { continue }
  }

  loaded = rebuilt(ledger)
  expect loaded.strings.keys() == ["A", "B"]
  for name, string in ledger.strings {
    expect jars(loaded.string(name)) == jars(string)
    expect loaded.string(name).levels == string.levels
  }
}
