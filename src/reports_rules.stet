// The terms in which the reports' claims are stated.
part of reports

// True if the jar's latest reading is at least this many permille above one of its first three. It
// goes straight from the readings, with none of the code's baseline, drift or rounding.
spec fn is_past(jar: Jar, level: Int) -> Bool {
  opaque
  jar.readings.last() is some(latest) and any i in 0..min(3, jar.readings.size) {
    1000 * latest.micro_ohms >= (1000 + level) * jar.readings[i].micro_ohms
  }
}

proof fn drift_reaches_a_level_exactly(jar: Jar, level: Int) {
  require level > 0
  claim is_past(jar, level) == (jar.latest_drift() is some(drift) and drift >= level)
}

// True if every jar of this string that's in service and past the warning level is listed.
spec fn lists_all_past(rows: [Status], ledger: Ledger, name: Name) -> Bool {
  opaque
  ledger.strings.get(name) is some(string) and every position in 1..string.positions.size() + 1 {
    if is_past(string.present_jar(position), string.levels.warning) { lists(rows, name, position) }
  }
}

proof fn none_is_left_out(statuses: [Status], rows: [Status], ledger: Ledger, name: Name) {
  require ledger.strings.get(name) is some(string)
    and lists_positions(statuses, name, string.positions.size())
  require every status in statuses { status.is_true_of(ledger) }
  require every status in statuses {
    if status.is_flagged() { rows.has(status) }
  }

  claim lists_all_past(rows, ledger, name)

  surveyed = ledger.strings.get(name) else return
  prove every position in 1..surveyed.positions.size() + 1 {
    if is_past(surveyed.present_jar(position), surveyed.levels.warning) {
      lists(rows, name, position)
    }
  } by {
    prove lists(statuses, name, position)
  }
}

spec fn is_covered(ledger: Ledger, only: Name?, name: Name) -> Bool {
  only == name or (only is none and ledger.strings.has(name))
}

spec fn Status.is_true_of(self, ledger: Ledger) -> Bool {
  ledger.strings.get(@string) is some(string) and @shows(string)
}

// True if the status has the jar that's in its position now, with that jar's own drift and flag.
spec fn Status.shows(self, string: BatteryString) -> Bool {
  @position <= string.positions.size()
    and identical(@jar, string.present_jar(@position))
    and @health?.drift == @jar.latest_drift()
    and @is_flagged() == is_past(@jar, string.levels.warning)
    and (@health?.flag == :failure) == is_past(@jar, string.levels.failure)
}

spec fn Status.is_flagged(self) -> Bool { @health is some(health) and health.flag != :ok }

spec fn Status.is_of_one(self, names: [Name]) -> Bool {
  any name in names { name == @string }
}

spec fn Status.is_named_in(self, cells: [Text]) -> Bool {
  cells.size >= 2 and cells[0] == @string and cells[1].bytes == signed_decimal(@position)
}

// True if there's a status for every position of each of these strings.
spec fn lists_strings(statuses: [Status], ledger: Ledger, names: [Name]) -> Bool {
  every name in names {
    ledger.strings.get(name) is some(string)
      and lists_positions(statuses, name, string.positions.size())
  }
}

// True if there's a status for each of the string's first `count` positions.
spec fn lists_positions(statuses: [Status], name: Name, count: Int) -> Bool {
  every position in 1..count + 1 { lists(statuses, name, position) }
}

spec fn lists(statuses: [Status], name: Name, position: Int) -> Bool {
  any status in statuses { status.string == name and status.position == position }
}

// These orders are strict, so nothing is listed twice.

spec fn is_ascending(names: [Name]) -> Bool {
  every later in 0..names.size {
    every earlier in 0..later { names[earlier] < names[later] }
  }
}

spec fn is_by_place(statuses: [Status]) -> Bool {
  every later in 0..statuses.size {
    every earlier in 0..later { statuses[earlier].is_placed_before(statuses[later]) }
  }
}

spec fn Status.is_placed_before(self, other: Status) -> Bool {
  @string < other.string or (@string == other.string and @position < other.position)
}

spec fn is_worst_first(rows: [Status]) -> Bool {
  every later in 0..rows.size {
    every earlier in 0..later { rows[earlier].is_listed_before(rows[later]) }
  }
}

spec fn Status.is_listed_before(self, other: Status) -> Bool {
  (some(mine), some(theirs)) = (@health, other.health) else return false
  if mine.flag != theirs.flag { return mine.flag == :failure }
  if mine.drift != theirs.drift { return mine.drift > theirs.drift }
  @is_placed_before(other)
}
