// The `import` command. sheet.tests has the finer points of reading a file.
import random
import server/scenarios { CommandResult, run_command, write_file }
import ../main {
  already_recorded, berlin, enter, expect_report, failure, imported, jars, log_contents, no_ledger,
  no_string, with_ledger, with_machine,
}
import ./histories { Month, Place, Value, Visit, start_of, tester_file, with_history }

test "a spreadsheet and a tester's file are imported, and can be exported" with scenarios {
  with_history(() => {
    expect jars("import tester.csv --string A") == imported("recorded", 3, 0, 0, 0)
    expect_report(
      "export",
      """
        string,position,time,event,micro_ohms,baseline,drift,flag
        A,1,2026-01-05T09:00+00:00,reading,3500,3480,5,ok
        A,1,2026-04-06T09:00+00:00,reading,3480,3480,0,ok
        A,1,2026-10-05T09:03+00:00,reading,4350,3480,250,warning
        A,2,2026-01-05T09:00+00:00,reading,3470,3470,0,ok
        A,2,2026-04-06T09:00+00:00,reading,5400,3470,556,failure
        A,2,2026-07-06T09:00+00:00,swap,,,,
        A,2,2026-07-06T09:00+00:00,reading,2900,2900,0,ok
        A,2,2026-10-05T09:03+00:00,reading,3000,2900,34,ok
        A,3,2026-01-05T09:00+00:00,reading,3600,3600,0,ok
        A,3,2026-10-05T09:04+00:00,reading,5401,3600,500,failure
        "UPS 2, left",1,2026-01-05T09:30+00:00,reading,410,410,0,ok
        """,
    )
  })
}

test "a dry run shows the counts and every string's flags, and writes nothing" with scenarios {
  with_history(() => {
    flags = """
      string  position  measured                baseline  latest  drift  flag
      A              3  2026-10-05T09:04+00:00     ~3600    5401   +500  failure
      A              1  2026-10-05T09:03+00:00      3480    4350   +250  warning
      4 jars: 1 failure, 1 warning, 2 ok, 0 not measured
      """
    dry_run = "import tester.csv --string A --dry-run"
    before = log_contents()
    expect_report(dry_run, "{imported("not saved", 3, 0, 0, 0).stdout}{flags}")
    expect log_contents() == before

    expect jars("import tester.csv --string A") == imported("recorded", 3, 0, 0, 0)
    expect_report("flags", flags)
    expect_report(dry_run, "{imported("not saved", 0, 0, 3, 0).stdout}{flags}")
    expect run_command("missing {dry_run}") == run_command("missing flags")
  })
}

test "importing a file again records nothing, but for what was struck since" with scenarios {
  with_history(() => {
    before = (log_contents(), jars("export"))
    expect jars("import history.csv") == imported("already recorded", 0, 0, 9, 1)
    expect log_contents() == before.0

    enter("strike A 1 --at 2026-04-06T09:00")
    expect jars("import history.csv") == imported("recorded", 1, 0, 8, 1)
    expect jars("export") == before.1

    // A struck swap is a new one, so it can't come back behind a reading.
    enter("strike-swap A 2 --at 2026-07-06T09:00")
    expect jars("import history.csv").stderr.starts_with("jars: line 3: the jar in position 2 has")
    enter("strike A 2 --at 2026-07-06T09:00")
    expect jars("import history.csv") == imported("recorded", 1, 1, 7, 1)
  })
}

// A dry run makes the same checks.
fn expect_refused(file: Str, options: Str, expected: CommandResult) {
  write_file("bad.csv", file)
  before = log_contents()
  expect jars("import {options} bad.csv") == expected
  expect jars("import {options} bad.csv --dry-run") == expected
  expect log_contents() == before
}

// The first two rows are new, and are of different strings.
const good_start = """
  string,position,time,event,micro_ohms
  "UPS 2, left",1,2026-04-06T09:30+00:00,,415
  A,3,2026-04-07T09:00+00:00,,3610
  """

table BadRow     | row: Str                           | exit_code: Int | reason: Str {
  late_swap      | "A,1,2026-03-01T12:00+00:00,swap," | 1              | "the jar in position 1 has a reading at 2026-04-06T09:00+00:00. If that's of the new jar, strike it first"
  early_swap     | "A,2,2026-07-01T12:00,swap,"       | 1              | "the jar in position 2 was installed at 2026-07-06T09:00+00:00, so a swap has to be later"
  against_ledger | "A,1,2026-04-06T09:00,,3481"       | 1              | "position 1 already has a reading of 3480 at that time"
  against_file   | "A,3,2026-04-07 09:00:30,,3611"    | 1              | "position 3 already has a reading of 3610 at that time"
  no_string      | "A ,1,2026-08-01T09:00,,3500"      | 1              | "there's no string called A "
  no_position    | "A,4,2026-08-01T09:00,,3500"       | 1              | "there's no position 4: the string ends at 3"
  no_jar         | "A,1,2026-01-05T07:59,,3500"       | 1              | "position 1 had no jar yet at that time"
  bad_position   | "A,0,2026-08-01T09:00,,3500"       | 2              | `"0" isn't a position from 1 to 65535`
  bad_value      | "A,1,2026-08-01T09:00,,3.5"        | 2              | `"3.5" isn't a reading in whole micro-ohms, such as 3510`
  open_quote     | `A,1,2026-08-01T09:00,,"35`        | 2              | "a quote isn't closed"
}

test "one bad row refuses the whole file, and the message gives its line" with scenarios {
  with_history(() => {
    bad = each(BadRow.all)
    expect_refused("{good_start}\n{bad.row}\n", "", failure(bad.exit_code, "line 4: {bad.reason}"))
  })
}

test "a file that can't be used exits with 2, even if the ledger would refuse an earlier row"
    with scenarios {
  with_history(() => {
    expect_refused(
      "position,milliohms\n1,3.51\n2,2.9105\n",
      "--string A --at 2026-09-01T09:00+00:00",
      failure(
        2,
        `line 3: "2.9105" isn't a reading in milliohms with up to three decimals, such as 3.51`,
      ),
    )
    expect_refused(
      good_start,
      "--string A",
      failure(2, "line 1: there's a string column, so no option can stand in for it"),
    )
    expect_refused(
      tester_file,
      "",
      failure(2, "line 1: there's no string column, so give --string"),
    )
    expect_refused(
      "position,milliohms\n1,\n",
      "--string A --at 2026-09-01T09:00",
      failure(2, "the file has no readings or swaps"),
    )
    expect jars("import missing.csv") == failure(2, `"missing.csv": no such file or folder`)

    write_file("future.csv", "{good_start}\n{BadRow.no_jar.row}\nA,1,2920-01-01T09:00,,3500")
    future = jars("import future.csv")
    expect future.exit_code == 2
    expect future.stderr.starts_with("jars: line 5: the time is in the future")
  })
}

test "an import's options are checked as they are for a round" with scenarios {
  with_history(() => {
    write_file("plain.csv", "position,milliohms\n1,3.51\n")
    for at in ["2026-09-01T09:3", "'2026-09-01 09:30'", "2026-09-01T09:30:00", "2920-01-01T09:00"] {
      expect jars("import plain.csv --string A --at {at}") == jars("round A 1=3510 --at {at}")
    }

    expect jars("import plain.csv --string ' ' --at 2026-09-01T09:00").exit_code == 2
    expect jars("import plain.csv --string A --at 2026-09-01T09:00")
      == imported("recorded", 1, 0, 0, 0)
    expect jars("round A 1=3510 --at 2026-09-01T09:00") == already_recorded
    expect run_command("missing import history.csv") == no_ledger
  })
}

// The new jar in position 1 reads 2500 and then 3900, which would be ok for its predecessor.
const year_file = """
  position,time,micro_ohms,Event{" "}
  1,2026-01-05T09:00+00:00,3500,
  2,2026-01-05T09:00+00:00,3500,
  3,2026-01-05T09:00+00:00,3500,
  1,2026-02-05T09:00+00:00,3500,
  1,2026-03-05T09:00+00:00,3500,
  1,2026-04-01T09:00+00:00,,swap
  1,2026-04-01T10:00+00:00,2500,
  1,2026-09-01T10:00+00:00,3900,

  """

// Runs a scene on a machine that has imported `year_file`.
fn with_year(scene: fn()) {
  with_ledger(installed_at: "2026-01-05T08:00+00:00", () => {
    write_file("year.csv", year_file)
    expect jars("import year.csv --string A") == imported("recorded", 7, 1, 0, 0)
    scene()
  })
}

test "a space in a heading doesn't lose the swaps under it" with scenarios {
  with_year(() => {
    expect_report(
      "flags",
      """
        string  position  measured                baseline  latest  drift  flag
        A              1  2026-09-01T10:00+00:00     ~2500    3900   +560  failure
        3 jars: 1 failure, 0 warning, 2 ok, 0 not measured
        """,
    )
  })
}

const swallowed_rows = "check the quotes: a cell has a line break and enough commas to hide a row, as ditto marks (\") cause"

test "ditto marks don't swallow a row, or give its reading to another position" with scenarios {
  with_year(() => {
    file = each(
      "position,micro_ohms,note\n1,3950,clean\n2,3500,\"\n3,5600,\"\n",
      "position,note,micro_ohms\n1,clean,3950\n2,\",3500\n3,\",5600\n",
    )
    options = "--string A --at 2026-10-05T09:00+00:00"
    expect_refused(file, options, failure(2, "line 3: {swallowed_rows}"))
  })
}

test "the old jar's last reading doesn't become the new jar's baseline" with scenarios {
  with_year(() => {
    file = """
      position,time,micro_ohms,event
      2,2026-11-02 09:03:50+00:00,,swap
      2,2026-11-02 09:03:10+00:00,5600,
      """
    reason = "the reading is earlier than its position's swap in the same minute, so it would go to the new jar"
    expect_refused(file, "--string A", failure(2, "line 3: {reason}"))
  })
}

test "a reading in its swap's second is the new jar's, and an ordinary note is still read"
    with scenarios {
  with_year(() => {
    file = """
      position, time ,micro_ohms,event,note
      2,2026-11-02 09:03:50+00:00,,swap,"bulging, cracked, wet,
      and sent back"
      2,2026-11-02 09:03:50+00:00,2900,,"one, two, three, four, five"
      3,2026-11-02 09:03:10+00:00,4200,,
      """
    write_file("fine.csv", file)
    expect_report(
      "import fine.csv --string A --dry-run",
      """
        not saved
        new readings: 2, new swaps: 1, repeats: 0, skipped: 0
        string  position  measured                baseline  latest  drift  flag
        A              1  2026-09-01T10:00+00:00     ~2500    3900   +560  failure
        A              3  2026-11-02T09:03+00:00     ~3500    4200   +200  warning
        3 jars: 1 failure, 1 warning, 1 ok, 0 not measured
        """,
    )
  })
}

// A row of a file, for one of two strings. It's a swap if it has no value.
data Line { is_second: Bool, place: Place, month: Month, value: Value? }

const drawn_names: List<Text> = ["A", `19" rack, left`]

fn Line.name(self) -> Text { drawn_names[Int(@is_second)] }

fn Line.row(self) -> Text {
  name = if @is_second { `"19"" rack, left"` } else { "A" }
  event = if @value is some(value) { ",{value}" } else { "swap," }
  "{name},{@place},{start_of(@month)},{event}\n"
}

fn Line.type_into(self, folder: Str) -> CommandResult {
  what = if @value is some(value) {
    "round '{@name()}' {@place}={value}000"
  } else {
    "swap '{@name()}' {@place}"
  }

  run_command("{folder} {what} --at {start_of(@month)}")
}

fn start_drawn_ledger(folder: Str) {
  for name in drawn_names {
    expect run_command("{folder} add-string '{name}' 2 --at {start_of(1)}").exit_code == 0
  }

  expect run_command("{folder} set-levels A --warning 400 --failure 900").exit_code == 0
}

fn every_report(folder: Str) -> List<CommandResult> {
  histories = drawn_names.flat_map(name => [1, 2].map(place => "history '{name}' {place}"))
  (histories + ["flags", "show", "export"]).map(report => run_command("{folder} {report}"))
}

// Returns a history of both strings that breaks no rule, in time order for each position.
fn lines_of(visits: [[Visit; 5]; 2]) -> List<Line> {
  var lines = List<Line>()
  for index, own in visits {
    for at, visit in own {
      swap = Line { is_second: index == 1, place: index + 1, month: at + 2, value: none }
      if visit.is_swapped { lines.push(swap) }
      if visit.value is some(value) { lines.push(Line { ..swap, value }) }
    }
  }

  lines
}

test "in any order, a file does what typing its rows in time order does, or else nothing" (
  earlier: [Line; 2],
  visits: [[Visit; 5]; 2],
  strays: [Line; 2],
  seed: u32,
) with scenarios {
  set_time_limit(120s)
  var lines = lines_of(visits) + strays, rng = random.new(seed)
  rng.shuffle(edit lines)
  with_machine(time_zone: berlin, () => {
    for folder in ["room", "twin"] {
      start_drawn_ledger(folder)
      for line in earlier { _ = line.type_into(folder) }
    }

    rows = lines.map(line => line.row())
    write_file("rows.csv", "string,position,time,event,milliohms\n{rows.join("")}")
    before = log_contents()
    answer = jars("import rows.csv")

    var readings = 0, swaps = 0
    in_order = List
      .filled_by(lines.size, i => i)
      .sorted_by(i => (lines[i].month, lines[i].value is not none))
    for index in in_order {
      typed = lines[index].type_into("twin")
      if typed.exit_code != 0 {
        expect answer == failure(1, "line {index + 2}: {typed.stderr.trim_prefix("jars: ").trim()}")
        expect log_contents() == before
        return
      }

      if typed.stdout != "recorded\n" { continue }
      if lines[index].value is none { swaps += 1 } else { readings += 1 }
    }

    outcome = if readings + swaps > 0 { "recorded" } else { "already recorded" }
    expect answer == imported(outcome, readings, swaps, lines.size - readings - swaps, 0)
    expect every_report("room") == every_report("twin")
    expect jars("import rows.csv") == imported("already recorded", 0, 0, lines.size, 0)
  })
}

test "an export gives the same reports in a ledger with only the same strings and levels" (
  first: Line,
  visits: [[Visit; 5]; 2],
) with scenarios {
  set_time_limit(120s)
  with_machine(time_zone: berlin, () => {
    start_drawn_ledger("room")
    for line in [first] + lines_of(visits) { _ = line.type_into("room") }

    // The other ledger may be on a computer in another zone.
    write_file("all.csv", jars("export").stdout)
    start_drawn_ledger("twin")
    expect run_command("TZ=JST-9 twin import all.csv").stdout.starts_with("recorded\n")
    expect every_report("room") == every_report("twin")
  })
}
