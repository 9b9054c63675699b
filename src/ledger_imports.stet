// What a list of rounds and swaps, such as an import, does to a ledger.
part of ledger

import ./jar { Reading }

pub spec fn are_importable(changes: [Change]) -> Bool {
  every change in changes { change.is_importable() }
}

// True of a swap, or of a round that names its positions.
spec fn Change.is_importable(self) -> Bool { @action is :round(_, _, none) | :swap(_, _) }

// True if the ledger has the same strings as before, and each has gained just what the first
// `count` changes enter.
spec fn Ledger.has_gained(self, before: Ledger, changes: [Change], count: Int) -> Bool {
  opaque
  every name: Name {
    gains(before.strings.get(name), @strings.get(name), name, changes, count)
  }
}

// True if each position has the readings and swaps that it had, and those that the changes give it,
// and no others.
spec fn gains(
  before: BatteryString?,
  after: BatteryString?,
  name: Name,
  changes: [Change],
  count: Int,
) -> Bool {
  opaque
  was = before else return after is none
  now = after else return false
  0 <= count <= changes.size
    and now.levels == was.levels
    and now.installed_at == was.installed_at
    and now.positions.size() == was.positions.size()
    and every number: PositionNumber {
      every reading: Reading {
        now.has_reading(number, reading)
          == (was.has_reading(number, reading)
            or any i in 0..count { changes[i].enters_reading(name, number, reading) })
      }
    }
    and every number: PositionNumber {
      every time: Moment {
        now.was_swapped(number, time)
          == (was.was_swapped(number, time)
            or any i in 0..count { changes[i].enters_swap(name, number, time) })
      }
    }
}

pub spec fn Change.enters_reading(
  self,
  name: Name,
  number: PositionNumber,
  reading: Reading,
) -> Bool {
  @string == name
    and @action is :round(taken_at, readings, _)
    and taken_at == reading.taken_at
    and readings.get(number) == reading.micro_ohms
}

pub spec fn Change.enters_swap(self, name: Name, number: PositionNumber, time: Moment) -> Bool {
  @string == name and @action == :swap(number, time)
}

// True if each of the first `count` changes would be a repeat.
spec fn Ledger.holds(self, changes: [Change], count: Int) -> Bool {
  0 <= count <= changes.size and every i in 0..count {
    is_repeat(@strings.get(changes[i].string), changes[i].action)
  }
}

// True if `after` is what a round or a swap leaves of a string, whether or not it's a repeat.
spec fn is_entered(before: BatteryString?, change: Change, after: BatteryString?) -> Bool {
  if is_repeat(before, change.action) { return identical(after, before) }
  after is some(now) and is_effect(before, change.action, now)
}

proof fn next_is_gained(start: Ledger, before: Ledger, after: Ledger, changes: [Change], at: Int) {
  require 0 <= at < changes.size
    and are_importable(changes)
    and before.has_gained(start, changes, at)
  require after.has_same_others(before, changes[at].string)
  require is_entered(
    before.strings.get(changes[at].string),
    changes[at],
    after.strings.get(changes[at].string),
  )
  claim after.has_gained(start, changes, at + 1)

  prove every name: Name {
    gains(start.strings.get(name), after.strings.get(name), name, changes, at + 1)
  } by {
    string_gains_next(
      start.strings.get(name),
      before.strings.get(name),
      after.strings.get(name),
      name,
      changes,
      at,
    )
  }
}

proof fn string_gains_next(
  start: BatteryString?,
  before: BatteryString?,
  after: BatteryString?,
  name: Name,
  changes: [Change],
  at: Int,
) {
  require 0 <= at < changes.size
    and are_importable(changes)
    and gains(start, before, name, changes, at)
  require if name == changes[at].string {
    is_entered(before, changes[at], after)
  } else {
    identical(after, before)
  }

  claim gains(start, after, name, changes, at + 1)
}

proof fn next_is_held(before: Ledger, after: Ledger, changes: [Change], at: Int) {
  require 0 <= at < changes.size and are_importable(changes) and before.holds(changes, at)
  require after.has_same_others(before, changes[at].string)
  require is_entered(
    before.strings.get(changes[at].string),
    changes[at],
    after.strings.get(changes[at].string),
  )
  claim after.holds(changes, at + 1)

  name = changes[at].string
  prove every i in 0..at + 1 {
    if changes[i].string == name { is_repeat(after.strings.get(name), changes[i].action) }
  } by {
    stays_held(before.strings.get(name), changes[at], after.strings.get(name), changes[i])
  }
}

// A round or a swap is a repeat once it's entered, and entering another doesn't change that.
proof fn stays_held(before: BatteryString?, entered: Change, after: BatteryString?, other: Change) {
  require entered.is_importable() and other.is_importable() and is_entered(before, entered, after)
  require identical(other, entered) or is_repeat(before, other.action)
  claim is_repeat(after, other.action)

  (some(was), some(now)) = (before, after) else return
  prove every number: PositionNumber {
    every reading: Reading {
      if was.has_reading(number, reading) { now.has_reading(number, reading) }
    }
  }
}

// Importing a file again records nothing twice. Nothing calls this: it states the rule.
pub fn are_recorded_only_once(take ledger: Ledger, changes: [Change]) -> Bool {
  claim if are_importable(changes) { result }

  _ = ledger.apply_all(changes) catch _ { return true }
  again = ledger.apply_all(changes) catch _ { return false }
  not is_any_new(again)
}
