// Every string of a plant room, and the changes that can be made to them.
part ledger_imports

import bytes { Bytes }
import ./battery_string { BatteryString, Move, Outcome, PositionNumber, Refusal, Round, is_any_new }
import ./drift { Levels }

pub type Name = Text where is_name(it), "can't be blank, or hold control characters"

fn is_name(text: Str) -> Bool {
  not text.is_blank() and not text.char_list().any(char => char.is_unsafe_to_print())
}

// A change to one string. All of a command's changes are saved in one record of the log.
pub data Change { string: Name, action: Action }

pub type Action =
  | add_string(size: PositionNumber, installed_at: Moment)
  // `listed` is how many positions were gone through, if the readings were entered in order.
  | round(taken_at: Moment, readings: Round, listed: Int?)
  | strike(position: PositionNumber, taken_at: Moment)
  | swap(position: PositionNumber, time: Moment)
  | set_levels(Levels)
  | strike_swap(position: PositionNumber, time: Moment)
  | move_round(Move)

pub Change is Bytes { is_saved = true }

// No change's bytes begin with this.
const list_mark: u8 = 0

// A change on its own is written as every version has written it, and several as a marked list.
pub fn encode(changes: List<Change>) -> List<u8> {
  if changes is [only] { bytes.encode(only) } else { [list_mark] + bytes.encode(changes) }
}

pub fn decode(record: [u8]) -> List<Change>? {
  if record.first() == list_mark { return bytes.try_decode<List<Change>>(record[1..]) }
  [try bytes.try_decode<Change>(record)]
}

pub proof fn changes_read_back_as_written(changes: List<Change>) {
  claim decode(encode(changes)) == changes
}

pub type NameError = no_such_string(Text) | name_taken(Text)

// Which of a list of changes was refused, and why.
pub data Refused { index: Size, reason: Reason }
pub type Reason = name(NameError) | rule(Refusal)

pub type Ledger { pub readonly strings: Map<Name, BatteryString> }

pub fn Ledger.new() -> Ledger { Ledger { strings: Map() } }

pub fn Ledger.string(self, name: Str) -> read BatteryString {
  @strings.get(name) else fail NameError.no_such_string(name)
}

pub fn Ledger.apply(edit self, change: Change) -> Outcome {
  spec before = (old @strings).get(change.string)
  claim succeeds == (is_repeat(before, change.action) or is_allowed(before, change.action))
  claim (succeeds and result == :already_recorded) == is_repeat(before, change.action)
  claim if succeeds and result != :already_recorded {
    @strings.get(change.string) is some(after) and is_effect(before, change.action, after)
  }

  // A move, and nothing else, says how many readings the string had at the old time.
  claim if succeeds { (result is :moved(_)) == (change.action is :move_round(_)) }
  claim if succeeds and result is :moved(count) and change.action is :move_round(move) {
    before is some(was) and count == was.count_measured(move.from, was.positions.size())
  }

  claim if fails or result == :already_recorded { identical(self, old self) }
  claim @has_same_others(old self, change.string)

  edit string = @strings.get(change.string) else {
    :add_string(size, installed_at) =
      change.action else fail NameError.no_such_string(change.string)
    @strings[change.string] = BatteryString(size, installed_at)
    return :recorded
  }

  match change.action {
    :add_string(size, installed_at) => {
      is_same = string.size() == size and string.installed_at == installed_at
      if is_same { :already_recorded } else { fail NameError.name_taken(change.string) }
    }
    :round(taken_at, readings, listed) => {
      // One value too few or too many would shift the later ones to their neighbours.
      if listed is some(count) and count != string.size() {
        fail Refusal.wrong_count(count, string.size())
      }

      string.record_round(taken_at, readings)
    }
    :strike(position, taken_at) => {
      string.strike(position, taken_at)
      :recorded
    }
    :swap(position, time) => string.swap(position, time)
    :strike_swap(position, time) => {
      string.strike_swap(position, time)
      :recorded
    }
    :move_round(move) => :moved(string.move_round(move))
    :set_levels(levels) => {
      if string.levels == levels { return :already_recorded }
      string.levels = levels
      :recorded
    }
  }
}

// Makes the changes in order, and returns the outcome of each. If one is refused, those before it
// stay made, so the caller has to drop the ledger.
pub fn Ledger.apply_all(edit self, changes: [Change]) -> List<Outcome> {
  // Each change is applied once, in its turn, and the answers are those of `apply`.
  claim before Ledger.apply(_, change) { changes.get(Ledger.apply.calls.size) == change }
  claim if succeeds {
    result.size == changes.size and Ledger.apply.calls.size == changes.size
  }

  claim if succeeds {
    is_any_new(result) == (Ledger.apply returned :recorded | :moved(_))
  }

  claim fails == (Ledger.apply failed _)

  // Rounds and swaps add all that they enter and nothing else, and lose nothing.
  claim if succeeds and are_importable(changes) { @has_gained(old self, changes, changes.size) }
  claim if succeeds and are_importable(changes) { @holds(changes, changes.size) }
  claim if (old self).holds(changes, changes.size) { succeeds and not is_any_new(result) }

  var outcomes = List<Outcome>()
  for index, change in changes {
    // The induction: the ledger has gained just the changes so far, and still holds each of them.
    invariant if are_importable(changes) {
      @has_gained(old self, changes, index) and @holds(changes, index)
    }

    spec previous = self
    outcome = @apply(change) catch failure {
      reason: Reason = match failure {
        NameError(error) => :name(error)
        Refusal(refusal) => :rule(refusal)
      }

      fail Refused { index, reason }
    }

    prove if are_importable(changes) {
      @has_gained(old self, changes, index + 1) and @holds(changes, index + 1)
    } by {
      next_is_gained(old self, previous, self, changes, index)
      next_is_held(previous, self, changes, index)
    }

    outcomes.push(outcome)
  }

  outcomes
}

// True if every string but the one with this name is as it was.
pub spec fn Ledger.has_same_others(self, before: Ledger, name: Name) -> Bool {
  every other: Name {
    other == name or identical(@strings.get(other), before.strings.get(other))
  }
}

// In these rules, `before` is the string that the change names, or none if there isn't one yet.

// True if the string already shows the action. A strike or a move leaves no trace, so it's never a
// repeat.
pub spec fn is_repeat(before: BatteryString?, action: Action) -> Bool {
  string = before else return false
  match action {
    :add_string(size, installed_at) =>
      string.positions.size() == size and string.installed_at == installed_at
    :round(taken_at, readings, listed) =>
      fits(string, listed) and string.has_round(taken_at, readings)
    :strike(_, _) | :strike_swap(_, _) | :move_round(_) => false
    :swap(position, time) => string.was_swapped(position, time)
    :set_levels(levels) => string.levels == levels
  }
}

// True if an action that isn't a repeat has to be recorded, and false if it has to be refused.
pub spec fn is_allowed(before: BatteryString?, action: Action) -> Bool {
  string = before else return action is :add_string(_, _)
  match action {
    :add_string(_, _) => false
    :round(taken_at, readings, listed) =>
      fits(string, listed) and string.accepts_round(taken_at, readings)
    :strike(position, taken_at) => string.was_measured(position, taken_at)
    :swap(position, time) => string.accepts_swap(position, time)
    :strike_swap(position, time) => string.was_swapped(position, time)
    :move_round(move) => string.accepts_move(move)
    :set_levels(_) => true
  }
}

// A round that was entered in order has to have an entry for each position.
spec fn fits(string: BatteryString, listed: Int?) -> Bool {
  listed is none or listed == string.positions.size()
}

// True if `after` is what recording the action has to leave.
pub spec fn is_effect(before: BatteryString?, action: Action, after: BatteryString) -> Bool {
  string = before
    else return action is :add_string(size, installed_at) and after.is_new(size, installed_at)

  match action {
    :add_string(_, _) => false
    :round(taken_at, readings, _) =>
      after.is_round_of(string, taken_at, readings) and after.has_round(taken_at, readings)
    :strike(position, taken_at) => after.is_strike_of(string, position, taken_at)
    :swap(position, time) => after.is_swap_of(string, position, time)
    :strike_swap(position, time) => after.is_swap_strike_of(string, position, time)
    :move_round(move) => after.is_move_of(string, move)
    :set_levels(levels) => after.levels == levels
      and after.installed_at == string.installed_at
      and identical(after.positions, string.positions)
      and identical(after.held, string.held)
      and identical(after.jars, string.jars)
  }
}

// Running a command again never records it twice. Nothing calls this: it states the rule.
pub fn is_recorded_only_once(take ledger: Ledger, change: Change) -> Bool {
  claim result

  _ = ledger.apply(change) catch _ { return true }
  again = ledger.apply(change) catch _ {
    return change.action is :strike(_, _) | :strike_swap(_, _) | :move_round(_)
  }

  again is :already_recorded
}
