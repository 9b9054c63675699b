// The tables that technicians read.
import unicode
import zone { Zone }
import ./battery_string { BatteryString, PositionNumber }
import ./drift { Flag, Levels, Permille }
import ./jar { Jar }
import ./ledger { Ledger, Name }
import ./times

// The jar that's in service in one position. `health` is none until it has a reading.
data Status { string: Str, position: PositionNumber, jar: read Jar, health: Health? }
data Health { drift: Permille, flag: Flag }

// A report covers the one string that's named, or else all of them.
fn chosen_names(ledger: Ledger, only: Name?) -> List<Name> {
  if only is some(name) { [name] } else { ledger.strings.keys().sorted() }
}

fn survey(ledger: Ledger, names: [Name]) -> List<Status> {
  var statuses = List<Status>()
  for name in names {
    string = ledger.string(name)
    for position in 1..=string.size() {
      jar = string.jar_in_service(position)
      health = jar.latest_drift().map(drift => Health { drift, flag: string.levels.flag(drift) })
      statuses.push(Status { string: name, position, jar, health })
    }
  }

  statuses
}

// Lists each string's levels, and every jar in service.
pub fn show(ledger: Ledger, only: Name?, local: Zone) -> Text {
  names = chosen_names(ledger, only)
  var heading = ""
  for name in names {
    levels = ledger.string(name).levels
    heading.add("{name}: warning at +{levels.warning}, failure at +{levels.failure} permille\n")
  }

  statuses = survey(ledger, names)
  heading + status_table(statuses, local) + summary(statuses)
}

// Lists the jars in service whose latest reading is flagged: failures first, and then by drift.
pub fn flags(ledger: Ledger, only: Name?, local: Zone) -> Text {
  names = chosen_names(ledger, only)
  statuses = survey(ledger, names)
  var flagged = statuses.filter(status => status.health?.flag is some(:warning | :failure))
  flagged.sort_by(status => {
    health = status.health else panic("a flagged jar has been measured")
    (-health.flag.severity, -health.drift)
  })

  status_table(flagged, local) + summary(statuses)
}

// A jar that has no reading is counted apart, so that it isn't taken for a healthy one.
fn summary(statuses: [Status]) -> Text {
  var counts = Flag.all.reversed()
    .map(flag => "{statuses.count(status => status.health?.flag == flag)} {flag.name}")
  counts.push("{statuses.count(status => status.health is none)} not measured")
  "{statuses.size} {if statuses.size == 1 { "jar" } else { "jars" }}: {counts.join(", ")}\n"
}

fn status_table(statuses: [Status], local: Zone) -> Text {
  if statuses.is_empty() { return "" }

  var rows: List<List<Text>> = [
    ["string", "position", "measured", "baseline", "latest", "drift", "flag"],
  ]
  for status in statuses { rows.push(status.row(local)) }
  unicode.format_table(rows, [:left, :right, :left, :right, :right, :right])
}

fn Status.row(self, local: Zone) -> List<Text> {
  (some(latest), some(health)) =
    (@jar.readings.last(), @health) else return [@string, "{@position}", "never"]

  taken_at = times.format(latest.taken_at, local)
  [
    @string,
    "{@position}",
    taken_at,
    baseline(@jar),
    "{latest.micro_ohms}",
    signed(health.drift),
    health.flag.name,
  ]
}

// A baseline that later readings may still move is marked with a ~.
fn baseline(jar: Jar) -> Text {
  micro_ohms = jar.baseline() else return "none"
  if jar.readings.size < drift.baseline_readings { "~{micro_ohms}" } else { "{micro_ohms}" }
}

fn signed(permille: Permille) -> Text {
  if permille > 0 { "+{permille}" } else { "{permille}" }
}

// Lists every jar that a position has held, oldest first, each with all of its readings.
pub fn history(string: BatteryString, position: PositionNumber, local: Zone) -> Text {
  var sections = List<Text>()
  for index, id in string.jars_of(string.position(position)) {
    jar = string.jars.at(id)
    heading = "jar {index + 1}: {service(jar, local)}, baseline {baseline(jar)}\n"
    sections.push(heading + readings_table(jar, string.levels, local))
  }

  sections.join("\n")
}

fn service(jar: Jar, local: Zone) -> Text {
  installed = "installed {times.format(jar.installed_at, local)}"
  retired_at = jar.retired_at else return "{installed}, in service"
  "{installed}, retired {times.format(retired_at, local)}"
}

fn readings_table(jar: Jar, levels: Levels, local: Zone) -> Text {
  if jar.readings.is_empty() { return "" }

  var rows: List<List<Text>> = [["measured", "reading", "drift", "flag"]]
  for index, reading in jar.readings {
    taken_at = times.format(reading.taken_at, local)
    drift = jar.drift_of(index)
    rows.push([taken_at, "{reading.micro_ohms}", signed(drift), levels.flag(drift).name])
  }

  unicode.format_table(rows, [:left, :right, :right])
}
