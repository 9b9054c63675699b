// Every string of a plant room, and the changes that can be made to them.
import bytes { Bytes }
import ./battery_string { BatteryString, Outcome, PositionNumber, Refusal, Round }
import ./drift { Levels }

pub type Name = Text where is_name(it), "can't be blank, or hold control characters"

fn is_name(text: Str) -> Bool {
  not text.is_blank() and not text.char_list().any(char => char.is_unsafe_to_print())
}

// One change is one record in the log, so it's saved whole or not at all.
pub data Change { string: Name, action: Action }

pub type Action =
  | add_string(size: PositionNumber, installed_at: Moment)
  // `listed` is how many positions were gone through, if the readings were entered in order.
  | round(taken_at: Moment, readings: Round, listed: Int?)
  | strike(position: PositionNumber, taken_at: Moment)
  | swap(position: PositionNumber, time: Moment)
  | set_levels(Levels)

pub Change is Bytes { is_saved = true }

pub type NameError = no_such_string(Text) | name_taken(Text)

pub type Ledger { pub readonly strings: Map<Name, BatteryString> }

pub fn Ledger.new() -> Ledger { Ledger { strings: Map() } }

pub fn Ledger.string(self, name: Str) -> read BatteryString {
  @strings.get(name) else fail NameError.no_such_string(name)
}

pub fn Ledger.apply(edit self, change: Change) -> Outcome {
  claim if fails { identical(self, old self) }
  claim every other: Name {
    other == change.string or identical(@strings.get(other), (old @strings).get(other))
  }

  edit string = @strings.get(change.string) else {
    :add_string(size, installed_at) =
      change.action else fail NameError.no_such_string(change.string)
    @strings[change.string] = BatteryString(size, installed_at)
    return :recorded
  }

  match change.action {
    :add_string(size, installed_at) => {
      is_repeat = string.size() == size and string.installed_at == installed_at
      if is_repeat { :already_recorded } else { fail NameError.name_taken(change.string) }
    }
    :round(taken_at, readings, listed) => {
      // One value too few or too many would shift the later ones to their neighbours.
      if listed is some(count) and count != string.size() {
        fail Refusal.wrong_count(count, string.size())
      }

      string.record_round(taken_at, readings)
    }
    :strike(position, taken_at) => {
      string.strike(position, taken_at)
      :recorded
    }
    :swap(position, time) => string.swap(position, time)
    :set_levels(levels) => {
      if string.levels == levels { return :already_recorded }
      string.levels = levels
      :recorded
    }
  }
}
