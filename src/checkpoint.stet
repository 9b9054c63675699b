// A checkpoint is a list of changes that rebuilds a ledger. It adds each string, sets its levels,
// even if they're the default ones, and enters its swaps and rounds. It has no format of its own,
// so what's loaded from one passes the same checks as what's typed in. checkpoint_proof.stet proves
// that the changes do rebuild the ledger.
part checkpoint_proof

import idmap { Id }
import ./battery_string { BatteryString, PositionNumber, Round }
import ./jar { Jar, Reading }
import ./ledger { Action, Change, Ledger, Name, is_allowed, is_effect, is_repeat }

pub fn each_change(ledger: Ledger, put: fn(Change)) {
  for name, string in ledger.strings {
    for action in actions(string) { put(Change { string: name, action }) }
  }
}

// Every swap comes before every round, so each reading finds its jar already there.
fn actions(string: BatteryString) -> List<Action> {
  claim describes(result, string)

  var list = List<Action>()
  list.push(:add_string(string.size(), string.installed_at))
  list.push(:set_levels(string.levels))
  list.append(swaps(string))
  list.append(rounds(string))
  list
}

// Lists each position's swaps in the order that they were made.
fn swaps(string: BatteryString) -> List<Action> {
  claim every action in result { action is :swap(_, _) and is_true_of(action, string) }
  claim has_swaps(result, string, string.positions.size()) and is_in_order(result)

  var list = List<Action>()
  for index in 0..string.size() {
    number = index + 1
    ids = string.jars_of(string.positions.id_at(index))
    for at, id in ids {
      invariant has_swaps(list, string, index) and is_in_order(list)
      invariant every done in 0..at {
        if string.jars.at(ids[done]).retired_at is some(time) { list.has(:swap(number, time)) }
      }

      invariant every action in list {
        action is :swap(listed, time)
          and listed <= number
          and is_true_of(action, string)
          and (listed < number
            or every next in at..ids.size { time <= string.jars.at(ids[next]).installed_at })
      }

      if string.jars.at(id).retired_at is some(time) { list.push(:swap(number, time)) }
    }
  }

  list
}

// Lists a round for each time at which a reading was taken.
fn rounds(string: BatteryString) -> List<Action> {
  claim every action in result { action is :round(_, _, _) and is_true_of(action, string) }
  claim has_readings(result, string)

  var by_time = Map<Moment, Round>()
  for index in 0..string.size() {
    invariant is_gathered(by_time, string, index, [])

    ids = string.jars_of(string.positions.id_at(index))
    for at, id in ids {
      invariant is_gathered(by_time, string, index, ids[..at])

      gather(edit by_time, index + 1, string.jars.at(id))
    }
  }

  by_time.keys().sorted().map(taken_at => Action.round(taken_at, by_time[taken_at], none))
}

// Adds each of the jar's readings to the round for its time.
fn gather(edit by_time: Map<Moment, Round>, number: PositionNumber, jar: Jar) {
  proved require every earlier: Reading {
    if rounds_include(by_time, number, earlier) { earlier.taken_at < jar.installed_at }
  }

  claim rounds_grew_by(old by_time, by_time, number, jar.readings)

  for at, reading in jar.readings {
    invariant rounds_grew_by(old by_time, by_time, number, jar.readings[..at])

    by_time.get_or_insert_by(reading.taken_at, () => Round()).put(number, reading.micro_ohms)
  }
}

// True if the list adds the string and sets its levels, and then has all of its swaps and readings
// and no others, in an order in which they can be made.
spec fn describes(list: [Action], string: BatteryString) -> Bool {
  list.size >= 2
    and list[0] is :add_string(_, _)
    and list[1] is :set_levels(_)
    and has_swaps(list, string, string.positions.size())
    and has_readings(list, string)
    and is_in_order(list)
    and every action in list { is_true_of(action, string) }
}

spec fn is_true_of(action: Action, string: BatteryString) -> Bool {
  match action {
    :add_string(size, installed_at) =>
      size == string.positions.size() and installed_at == string.installed_at
    :set_levels(levels) => levels == string.levels
    :swap(number, time) => string.was_swapped(number, time)
    :round(taken_at, round, listed) => listed is none and string.has_round(taken_at, round)
    :strike(_, _) | :strike_swap(_, _) | :move_round(_) => false
  }
}

spec fn is_in_order(list: [Action]) -> Bool {
  every later in 0..list.size {
    every earlier in 0..later {
      match (list[earlier], list[later]) {
        (:round(_, _, _), :swap(_, _)) => false
        (:swap(a, first), :swap(b, second)) => a != b or first < second
        else => true
      }
    }
  }
}

// True if the list has every swap of the first `count` positions.
spec fn has_swaps(list: [Action], string: BatteryString, count: Int) -> Bool {
  every number: PositionNumber {
    every time: Moment {
      if number <= count and string.was_swapped(number, time) { list.has(:swap(number, time)) }
    }
  }
}

spec fn has_readings(list: [Action], string: BatteryString) -> Bool {
  every number: PositionNumber {
    every reading: Reading {
      if string.has_reading(number, reading) {
        any action in list { enters(action, number, reading) }
      }
    }
  }
}

spec fn enters(action: Action, number: PositionNumber, reading: Reading) -> Bool {
  action is :round(taken_at, round, _)
    and taken_at == reading.taken_at
    and round.get(number) == reading.micro_ohms
}

spec fn rounds_include(
  by_time: Map<Moment, Round>,
  number: PositionNumber,
  reading: Reading,
) -> Bool {
  by_time.get(reading.taken_at) is some(round) and round.get(number) == reading.micro_ohms
}

// True if the rounds hold just the readings of the first `count` positions, and of these jars of
// the next one.
spec fn is_gathered(
  by_time: Map<Moment, Round>,
  string: BatteryString,
  count: Int,
  ids: [Id<Jar>],
) -> Bool {
  every number: PositionNumber {
    every reading: Reading {
      rounds_include(by_time, number, reading)
        == ((number <= count and string.has_reading(number, reading))
          or (number == count + 1 and any id in ids {
            string.jars.get(id) is some(jar) and jar.readings.has(reading)
          }))
    }
  }
}

// True if the rounds have gained these readings of one position, and are otherwise the same.
spec fn rounds_grew_by(
  before: Map<Moment, Round>,
  after: Map<Moment, Round>,
  position: PositionNumber,
  readings: [Reading],
) -> Bool {
  every number: PositionNumber {
    every reading: Reading {
      rounds_include(after, number, reading)
        == (rounds_include(before, number, reading)
          or (number == position and readings.has(reading)))
    }
  }
}
