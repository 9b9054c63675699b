// The proof that a checkpoint rebuilds its ledger. The program calls nothing here.
//
// Replaying a string's actions gives it the same swaps and readings, and those decide its jars.
part of checkpoint

// Applies the changes that `each_change` gives to an empty ledger, as loading them does. None is
// refused, and the result has the same strings, each with the same levels and jars.
pub fn reloaded(saved: Ledger) -> Ledger {
  claim succeeds
  claim if succeeds {
    every name: Name { is_copy(result.strings.get(name), saved.strings.get(name)) }
  }

  var loaded = Ledger()
  for name, string in saved.strings { rebuild(edit loaded, name, string) }

  loaded
}

spec fn is_copy(loaded: BatteryString?, saved: BatteryString?) -> Bool {
  opaque
  original = saved else return loaded is none
  loaded is some(string)
    and string.positions.size() == original.positions.size()
    and string.installed_at == original.installed_at
    and string.levels == original.levels
    and every number: PositionNumber { history(string, number) == history(original, number) }
}

// Every jar that the position has held, oldest first, each with its times and its readings.
spec fn history(string: BatteryString, number: PositionNumber) -> [Jar] {
  if number > string.positions.size() { return [] }
  string.held.members_of(string.positions.id_at(number - 1)).map(id => string.jars.at(id))
}

fn rebuild(edit loaded: Ledger, name: Name, string: BatteryString) {
  proved require not loaded.strings.has(name)
  claim succeeds
  claim is_copy(loaded.strings.get(name), string)
  claim loaded.has_same_others(old loaded, name)

  list = actions(string)
  for at, action in list {
    // The induction: each action is accepted, and adds just its own swap or readings.
    invariant is_rebuilt_to(loaded.strings.get(name), list, at, string)

    spec before = loaded.strings.get(name)
    proof next_is_accepted(before, list, at, string)
    _ = loaded.apply(Change { string: name, action })
    proof next_is_rebuilt(before, list, at, string, loaded.strings.get(name))
  }

  proof all_make_a_copy(loaded.strings.get(name), list, string)
}

// True if `partial` has the swaps and readings of the first `count` actions, and no others.
spec fn is_rebuilt_to(
  partial: BatteryString?,
  list: [Action],
  count: Int,
  string: BatteryString,
) -> Bool {
  opaque
  now = partial else return count == 0
  0 < count <= list.size
    and now.positions.size() == string.positions.size()
    and now.installed_at == string.installed_at
    and (count < 2 or now.levels == string.levels)
    and every number: PositionNumber {
      every time: Moment {
        now.was_swapped(number, time) == any i in 0..count { list[i] == :swap(number, time) }
      }
    }
    and every number: PositionNumber {
      every reading: Reading {
        now.has_reading(number, reading) == any i in 0..count { enters(list[i], number, reading) }
      }
    }
}

proof fn next_is_accepted(before: BatteryString?, list: [Action], at: Int, string: BatteryString) {
  require 0 <= at < list.size
    and describes(list, string)
    and is_rebuilt_to(before, list, at, string)
  claim is_repeat(before, list[at]) or is_allowed(before, list[at])

  now = before else return
  match list[at] {
    :swap(number, time) => later_swap_is_accepted(now, number, time)
    :round(taken_at, round, _) => known_round_is_accepted(now, string, taken_at, round)
    else => {}
  }
}

proof fn next_is_rebuilt(
  before: BatteryString?,
  list: [Action],
  at: Int,
  string: BatteryString,
  after: BatteryString?,
) {
  require 0 <= at < list.size
    and describes(list, string)
    and is_rebuilt_to(before, list, at, string)
  require if is_repeat(before, list[at]) {
    identical(after, before)
  } else {
    after is some(now) and is_effect(before, list[at], now)
  }

  claim is_rebuilt_to(after, list, at + 1, string)
}

proof fn later_swap_is_accepted(string: BatteryString, number: PositionNumber, time: Moment) {
  require number <= string.positions.size() and string.installed_at < time
  require every reading: Reading { not string.has_reading(number, reading) }
  require every earlier: Moment {
    if string.was_swapped(number, earlier) { earlier < time }
  }

  claim string.accepts_swap(number, time)
}

proof fn known_round_is_accepted(
  partial: BatteryString,
  whole: BatteryString,
  taken_at: Moment,
  round: Round,
) {
  require partial.positions.size() == whole.positions.size()
    and partial.installed_at == whole.installed_at
  require every position: PositionNumber {
    every reading: Reading {
      if partial.has_reading(position, reading) { whole.has_reading(position, reading) }
    }
  }

  require whole.has_round(taken_at, round)
  claim partial.accepts_round(taken_at, round)
}

proof fn all_make_a_copy(loaded: BatteryString?, list: [Action], string: BatteryString) {
  require describes(list, string) and is_rebuilt_to(loaded, list, list.size, string)
  claim is_copy(loaded, string)

  now = loaded else return
  prove has_same_events(now, string)
  prove every number: PositionNumber { history(now, number) == history(string, number) } by {
    same_events_make_same_jars(now, string, number)
  }
}

spec fn has_same_events(a: BatteryString, b: BatteryString) -> Bool {
  opaque
  a.positions.size() == b.positions.size()
    and a.installed_at == b.installed_at
    and every number: PositionNumber {
      every time: Moment { a.was_swapped(number, time) == b.was_swapped(number, time) }
    }
    and every number: PositionNumber {
      every reading: Reading {
        a.has_reading(number, reading) == b.has_reading(number, reading)
      }
    }
}

proof fn same_events_make_same_jars(a: BatteryString, b: BatteryString, number: PositionNumber) {
  require has_same_events(a, b)
  claim history(a, number) == history(b, number)

  if number > a.positions.size() { return }
  prove every jar in history(a, number) { history(b, number).has(jar) } by {
    is_in_both(a, b, number, jar)
  }

  prove every jar in history(b, number) { history(a, number).has(jar) } by {
    is_in_both(b, a, number, jar)
  }

  same_members_sorted(
    history(a, number),
    history(b, number),
    (x, y) => x.installed_at < y.installed_at,
  )
}

proof fn is_in_both(a: BatteryString, b: BatteryString, number: PositionNumber, jar: Jar) {
  require has_same_events(a, b) and history(a, number).has(jar)
  claim history(b, number).has(jar)

  id = a.held.members_of(a.positions.id_at(number - 1)).first_where(each => a.jars.at(each) == jar)
    else return
  others = b.held.members_of(b.positions.id_at(number - 1))
  prove any other in others { b.jars.at(other).serves(jar.installed_at) }
  twin = others.first_where(other => b.jars.at(other).serves(jar.installed_at)) else return
  are_twins(a, b, number, id, twin)
}

// With the same swaps and readings, jars that were in a position at the same time are alike.
proof fn are_twins(
  a: BatteryString,
  b: BatteryString,
  number: PositionNumber,
  id: Id<Jar>,
  twin: Id<Jar>,
) {
  require has_same_events(a, b) and a.is_jar_of(id, number) and b.is_jar_of(twin, number)
  require b.jars.at(twin).serves(a.jars.at(id).installed_at)
  claim a.jars.at(id) == b.jars.at(twin)

  jar = a.jars.at(id)
  other = b.jars.at(twin)
  prove jar.installed_at == a.installed_at or a.was_swapped(number, jar.installed_at)
  prove jar.installed_at == b.installed_at or b.was_swapped(number, jar.installed_at)
  prove jar.installed_at == other.installed_at
  prove if jar.retired_at is some(end) { a.was_swapped(number, end) and b.was_swapped(number, end) }
  prove if other.retired_at is some(end) {
    b.was_swapped(number, end) and a.was_swapped(number, end)
  }

  prove jar.retired_at == other.retired_at
  prove every reading in jar.readings {
    a.has_reading(number, reading) and b.has_reading(number, reading)
  }

  prove every reading in other.readings {
    b.has_reading(number, reading) and a.has_reading(number, reading)
  }

  prove every reading in jar.readings { other.readings.has(reading) }
  prove every reading in other.readings { jar.readings.has(reading) }
  same_members_sorted(jar.readings, other.readings, (x, y) => x.taken_at < y.taken_at)
}
