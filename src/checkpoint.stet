// A checkpoint is the fewest changes that rebuild a ledger. It has no format of its own, so what's
// loaded from one passes the same checks as what's typed in.
import ./battery_string { BatteryString, Round }
import ./ledger { Action, Change, Ledger }

pub fn each_change(ledger: Ledger, put: fn(Change)) {
  for name, string in ledger.strings {
    each_action(string, action => put(Change { string: name, action }))
  }
}

// Every swap comes before every round, so each reading finds its jar already there.
fn each_action(string: BatteryString, put: fn(Action)) {
  put(:add_string(string.size(), string.installed_at))
  put(:set_levels(string.levels))

  var rounds = Map<Moment, Round>()
  for index, position in string.positions.ids() {
    number = index + 1
    for id in string.jars_of(position) {
      jar = string.jars.at(id)
      if jar.retired_at is some(time) { put(:swap(number, time)) }
      for reading in jar.readings {
        rounds.get_or_insert_by(reading.taken_at, () => Round()).put(number, reading.micro_ohms)
      }
    }
  }

  for taken_at in rounds.keys().sorted() { put(:round(taken_at, rounds[taken_at], none)) }
}
