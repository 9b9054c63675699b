// The helpers that run the real main on a simulated machine, and the answers that it often gives.
// The tests that use them are in scenes/, with a file for each subject. There, histories.tests and
// padding.tests fill a ledger for the others.
import server/scenarios {
  CommandResult, check_all_or_nothing, check_concurrent, move_clock, read_file_bytes, run_command,
}

// The clocks go forward in March, among the months that tests draw.
pub const berlin = "CET-1CEST,M3.5.0,M10.5.0/3"

// Runs a scene on a machine with no ledger, whose clock is past the end of 2026.
pub fn with_machine(time_zone: Str = "UTC", scene: fn()) {
  scenarios.run(main, autostart: false, settings: ["TZ={time_zone}"], () => {
    move_clock(24h * 365 * 5)
    scene()
  })
}

// Runs a scene on a machine whose ledger, in the folder "room", has just the string A.
pub fn with_ledger(size: Int = 3, installed_at: Str = "2020-01-01T08:00", scene: fn()) {
  with_machine(() => {
    notice = "journal: ledger wasn't in room, so a new empty one was created there\n"
    expect jars("add-string A {size} --at {installed_at}")
      == CommandResult { ..recorded, stderr: notice }
    scene()
  })
}

// These helpers all take a command without its folder.
fn in_room(command: Str) -> Text { "room {command}" }

pub fn jars(command: Str) -> CommandResult { run_command(in_room(command)) }

pub fn enter(command: Str) { expect jars(command) == recorded }

pub fn expect_report(command: Str, lines: Str) {
  expect jars(command) == CommandResult { stdout: "{lines}\n" }
}

// Between them, these print all that the ledger holds of string A.
pub const full_reports: List<Text> = ["show", "history A 1", "history A 2", "history A 3"]

// Tries a kill, a power cut and a failing disk at each of the command's file operations. It
// compares the reports, and then the files once the command has been run again.
pub fn expect_all_or_nothing(
  command: Str,
  reports: [Text] = full_reports,
  ignored_files: [Text] = [],
) {
  reads = reports.map(report => in_room(report))
  check_all_or_nothing(in_room(command), reads: reads, ignored_files: ignored_files)
}

// Runs the two commands at the same time.
pub fn expect_one_after_the_other(first: Str, second: Str, reports: [Text] = full_reports) {
  check_concurrent(in_room(first), in_room(second), reads: reports.map(report => in_room(report)))
}

// A change of each kind, for the ledger of `with_ledger`.
pub table Write | command: Str {
  swap          | "swap A 3 --at 2020-06-01T10:00"
  later_swap    | "swap A 3 --at 2020-08-01T10:00"
  round         | "round A --at 2020-07-01T09:00 3700 5950 4100"
  strike        | "strike A 1 --at 2020-03-01T09:00"
  add_string    | "add-string B 2 --at 2020-06-01T10:00"
  set_levels    | "set-levels A --warning 250 --failure 700"
  strike_swap   | "strike-swap A 3 --at 2020-06-01T10:00"
  move_round    | "move-round A --from 2020-07-01T09:00 --to 2020-05-01T09:00"
  import_rows   | "import rows.csv"
}

// The others each need a history of their own, and so have their own tests of crashes and races.
pub const simple_writes =
  Write.all.filter(write => write is not :strike_swap | :move_round | :import_rows)

pub const recorded = CommandResult { stdout: "recorded\n" }
pub const already_recorded = CommandResult { stdout: "already recorded\n" }

pub fn moved(count: Int) -> CommandResult { CommandResult { stdout: "recorded\nmoved: {count}\n" } }

pub fn imported(
  outcome: Str,
  readings: Int,
  swaps: Int,
  repeats: Int,
  skipped: Int,
) -> CommandResult {
  counts = "new readings: {readings}, new swaps: {swaps}, repeats: {repeats}, skipped: {skipped}"
  CommandResult { stdout: "{outcome}\n{counts}\n" }
}

pub fn failure(exit_code: Int, message: Str) -> CommandResult {
  CommandResult { exit_code, stderr: "jars: {message}\n" }
}

pub fn no_string(name: Str) -> CommandResult { failure(1, "there's no string called {name}") }

pub fn bad_time(option: Str) -> CommandResult {
  failure(2, "{option} isn't a time such as 2027-01-05T09:30 or 2027-01-05T09:30+01:00")
}

pub fn lacks(number: Int) -> CommandResult {
  failure(3, "the ledger can't be opened: its file ledger.{number} is missing")
}

pub const no_round = failure(1, "the string has no reading at the time given by --from")
pub const same_minute = failure(2, "--to is the same minute as --from")
pub const no_ledger = failure(3, "there's no ledger in that folder (add-string starts one)")
pub const damaged = failure(3, "the ledger can't be opened: the journal is damaged")

pub const log_files: List<Text> = ["room/ledger.0", "room/ledger.1"]

pub fn log_contents() -> List<List<u8>?> { log_files.map(file => read_file_bytes(file)) }
