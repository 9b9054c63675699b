// The tables that technicians read.
part reports_rules

import unicode
import zone { Zone }
import ./battery_string { BatteryString, PositionNumber }
import ./drift { Flag, Levels, Permille }
import ./jar { Jar }
import ./ledger { Ledger, Name }
import ./times

// The jar that's in service in one position. `health` is none until it has a reading.
data Status { string: Str, position: PositionNumber, jar: read Jar, health: Health? }
data Health { drift: Permille, flag: Flag }

// A report covers the one string that's named, or else all of them.
fn chosen_names(ledger: Ledger, only: Name?) -> List<Name> {
  claim every name: Name { result.has(name) == is_covered(ledger, only, name) }
  claim is_ascending(result)

  if only is some(name) { [name] } else { ledger.strings.keys().sorted() }
}

// Returns the status of every position of these strings, once each.
fn survey(ledger: Ledger, names: [Name]) -> List<Status> {
  proved require is_ascending(names)
  claim succeeds == every name in names { ledger.strings.has(name) }
  claim if succeeds { lists_strings(result, ledger, names) and is_by_place(result) }
  claim if succeeds {
    every status in result { status.is_true_of(ledger) and status.is_of_one(names) }
  }

  var statuses = List<Status>()
  for at, name in names {
    string = ledger.string(name)
    for index in 0..string.size() {
      invariant lists_strings(statuses, ledger, names[..at]) and is_by_place(statuses)
      invariant lists_positions(statuses, name, index)
      invariant every status in statuses {
        status.is_true_of(ledger)
          and (status.is_of_one(names[..at])
            or (status.string == name and status.position <= index))
      }

      statuses.push(status_of(name, string, index + 1))
    }
  }

  statuses
}

fn status_of(name: Str, string: BatteryString, position: PositionNumber) -> Status {
  claim succeeds == (position <= string.positions.size())
  claim if succeeds { result.string == name and result.position == position }
  claim if succeeds { result.shows(string) }

  jar = string.jar_in_service(position)

  // At both levels, the rounded drift gives the same answer as the readings do.
  proof drift_reaches_a_level_exactly(jar, string.levels.warning)
  proof drift_reaches_a_level_exactly(jar, string.levels.failure)
  health = jar.latest_drift().map(drift => Health { drift, flag: string.levels.flag(drift) })
  Status { string: name, position, jar, health }
}

// Lists each string's levels, and every jar in service.
pub fn show(ledger: Ledger, only: Name?, local: Zone) -> Text {
  names = chosen_names(ledger, only)
  var heading = ""
  for name in names {
    levels = ledger.string(name).levels
    heading.add("{name}: warning at +{levels.warning}, failure at +{levels.failure} permille\n")
  }

  statuses = survey(ledger, names)
  heading + status_table(statuses, local) + summary(statuses)
}

// Lists the jars in service whose latest reading is flagged: failures first, and then by drift.
pub fn flags(ledger: Ledger, only: Name?, local: Zone) -> Text {
  claim fails == (only is some(name) and not ledger.strings.has(name))
  claim if succeeds {
    any status_table(_, _) returned table { result.starts_with(table) }
  }

  // No jar that's past a level is left out.
  claim before status_table(rows, _) {
    every name: Name {
      if is_covered(ledger, only, name) { lists_all_past(rows, ledger, name) }
    }
  }

  // No other jar is listed, and each has its true drift and flag.
  claim before status_table(rows, _) {
    every row in rows {
      row.is_true_of(ledger) and row.is_flagged() and (only is none or only == row.string)
    }
  }

  claim before status_table(rows, _) { is_worst_first(rows) }

  names = chosen_names(ledger, only)
  statuses = survey(ledger, names)
  worst_first = flagged(statuses)
  prove every name in names { lists_all_past(worst_first, ledger, name) } by {
    none_is_left_out(statuses, worst_first, ledger, name)
  }

  status_table(worst_first, local) + summary(statuses)
}

// Jars with the same flag and drift stay in the order that they came in.
fn flagged(statuses: [Status]) -> List<Status> {
  proved require is_by_place(statuses)
  claim every row in result { row.is_flagged() and statuses.has(row) }
  claim every status in statuses {
    if status.is_flagged() { result.has(status) }
  }

  claim is_worst_first(result)

  var rows = statuses.filter(status => status.health?.flag is some(:warning | :failure))
  rows.sort_by(status => {
    health = status.health else panic("a flagged jar has been measured")
    (-health.flag.severity, -health.drift)
  })

  rows
}

// A jar that has no reading is counted apart, so that it isn't taken for a healthy one.
fn summary(statuses: [Status]) -> Text {
  var counts = Flag.all.reversed()
    .map(flag => "{statuses.count(status => status.health?.flag == flag)} {flag.name}")
  counts.push("{statuses.count(status => status.health is none)} not measured")
  "{statuses.size} {if statuses.size == 1 { "jar" } else { "jars" }}: {counts.join(", ")}\n"
}

fn status_table(statuses: [Status], local: Zone) -> Text {
  // The table has a heading, and then a row that names each jar, in the order given.
  claim statuses.is_empty() or any unicode.format_table(_, _) returned table { table == result }
  claim before unicode.format_table(rows, _) {
    rows.size == statuses.size + 1
      and every i, status in statuses { status.is_named_in(rows[i + 1]) }
  }

  if statuses.is_empty() { return "" }

  var rows: List<List<Text>> = [
    ["string", "position", "measured", "baseline", "latest", "drift", "flag"],
  ]
  for status in statuses { rows.push(status.row(local)) }
  unicode.format_table(rows, [:left, :right, :left, :right, :right, :right])
}

fn Status.row(self, local: Zone) -> List<Text> {
  (some(latest), some(health)) =
    (@jar.readings.last(), @health) else return [@string, "{@position}", "never"]

  taken_at = times.format(latest.taken_at, local)
  [
    @string,
    "{@position}",
    taken_at,
    baseline(@jar),
    "{latest.micro_ohms}",
    signed(health.drift),
    health.flag.name,
  ]
}

// A baseline that later readings may still move is marked with a ~.
fn baseline(jar: Jar) -> Text {
  micro_ohms = jar.baseline() else return "none"
  if jar.readings.size < drift.baseline_readings { "~{micro_ohms}" } else { "{micro_ohms}" }
}

fn signed(permille: Permille) -> Text {
  if permille > 0 { "+{permille}" } else { "{permille}" }
}

// Lists every jar that a position has held, oldest first, each with all of its readings.
pub fn history(string: BatteryString, position: PositionNumber, local: Zone) -> Text {
  var sections = List<Text>()
  for index, id in string.jars_of(string.position(position)) {
    jar = string.jars.at(id)
    heading = "jar {index + 1}: {service(jar, local)}, baseline {baseline(jar)}\n"
    sections.push(heading + readings_table(jar, string.levels, local))
  }

  sections.join("\n")
}

fn service(jar: Jar, local: Zone) -> Text {
  installed = "installed {times.format(jar.installed_at, local)}"
  retired_at = jar.retired_at else return "{installed}, in service"
  "{installed}, retired {times.format(retired_at, local)}"
}

fn readings_table(jar: Jar, levels: Levels, local: Zone) -> Text {
  if jar.readings.is_empty() { return "" }

  var rows: List<List<Text>> = [["measured", "reading", "drift", "flag"]]
  for index, reading in jar.readings {
    taken_at = times.format(reading.taken_at, local)
    drift = jar.drift_of(index)
    rows.push([taken_at, "{reading.micro_ohms}", signed(drift), levels.flag(drift).name])
  }

  unicode.format_table(rows, [:left, :right, :right])
}

// Lists every reading and swap as comma-separated values, in a form that can be imported.
pub fn export(ledger: Ledger, only: Name?, local: Zone) -> Text {
  claim fails == (only is some(name) and not ledger.strings.has(name))

  var lines = "string,position,time,event,micro_ohms,baseline,drift,flag\n"
  for name in chosen_names(ledger, only) {
    string = ledger.string(name)
    for index in 0..string.size() {
      place = "{name_cell(name)},{index + 1}"
      for id in string.jars_of(string.positions.id_at(index)) {
        lines.add(exported_jar(place, string.jars.at(id), string.levels, local))
      }
    }
  }

  lines
}

// Returns a line for each of the jar's readings, and then one for the swap that retired it.
fn exported_jar(place: Str, jar: Jar, levels: Levels, local: Zone) -> Text {
  var lines = ""
  for index, reading in jar.readings {
    base = jar.baseline() else panic("a jar with a reading has a baseline")
    drift = jar.drift_of(index)
    cells = "{reading.micro_ohms},{base},{drift},{levels.flag(drift).name}"
    lines.add("{place},{times.format(reading.taken_at, local)},reading,{cells}\n")
  }

  if jar.retired_at is some(time) { lines.add("{place},{times.format(time, local)},swap,,,,\n") }
  lines
}

// `csv.Writer` would also quote a name that begins with U+FEFF. No name holds a line break.
fn name_cell(name: Name) -> Text {
  if name.has(',') or name.has('"') { "\"{name.replace("\"", "\"\"")}\"" } else { name }
}
