// The `jars` command, which turns its arguments into a change to a ledger or a report on it.
import cli
import io
import system
import unicode
import zone { Zone }
import ./battery_string { Move, PositionNumber, is_any_new }
import ./drift { Levels }
import ./entries
import ./ledger { Action, Change, Name }
import ./messages
import ./reports
import ./sheet { Given, Sheet }
import ./storage
import ./times

// A command that's added later can't go round the ledger's rules.
claim never uses files except [files.read, storage.load, storage.save]

// Keeps the resistance readings of battery jars, in the folder LEDGER.
data Options { folder: cli.File, command: Command }

type Command =
  // add a string, with a jar in each position
  | add_string(string: NewName, jars: PositionNumber, When)
  // enter micro-ohms for each position in order (- skips one), or as POSITION=MICRO_OHMS
  | round(string: Name, readings: List<Text>, When)
  | swap(string: Name, position: PositionNumber, When)  // replace the jar in a position
  | strike(string: Name, position: PositionNumber, When)  // take back the reading taken at a time
  | strike_swap(string: Name, position: PositionNumber, When)  // take back the swap made at a time
  | move_round(string: Name, MoveTimes)  // correct the time of a round's readings
  | import(file: cli.File, Import)  // enter the readings and swaps in a comma-separated file
  | set_levels(string: Name, NewLevels)  // set the drifts at which a string's jars are flagged
  | flags(string: Name?)  // list the jars past the warning or failure level, with drift in permille
  | show(string: Name?)  // list every jar in service
  | history(string: Name, position: PositionNumber)  // list a position's jars and their readings
  | export(string: Name?)  // print every reading and swap, as comma-separated values

// A report's rows wouldn't tell "A " from "A". This isn't a rule of `Name`, or of the ledger, since
// those also judge what's loaded, and an older ledger may hold such a name.
type NewName = Name where unicode.trim(it) == it, "can't begin or end with white space"

data When {
  at: Text,  // when it happened, such as 2027-01-05T09:30
}

data MoveTimes {
  from: Text,  // the time that the round was entered under
  to: Text,    // when it was really taken
}

data Import {
  string: Name?,  // the string of every row, if the file has no such column
  at: Text?,      // the time of every row, if the file has no such column
  dry_run: Bool,  // check the file and list what it would flag, but save nothing
}

data NewLevels {
  warning: Int,  // 200 until it's set
  failure: Int,  // 500 until it's set
} where 0 < warning < failure, "--warning has to be above 0 and below --failure"

Options is cli.Cli { folder as "LEDGER", command as "COMMAND" }
When is cli.Cli { at as "--at TIME" }
MoveTimes is cli.Cli { from as "--from TIME", to as "--to TIME" }
Import is cli.Cli { string as "--string NAME", at as "--at TIME" }

NewLevels is cli.Cli {
  warning as "--warning PERMILLE", failure as "--failure PERMILLE"
}

// An argument that can't be used, with the message for the user.
data BadArgument { message: Text }

fn read_time(option: Str, text: Str, local: Zone) -> Moment {
  times.parse(text, local) catch e { fail BadArgument { message: "{option} {e.message}" } }
}

// A swap or a reading with a mistyped year would hold up every swap until then.
fn read_past_time(option: Str, text: Str, local: Zone) -> Moment {
  moment = read_time(option, text, local)
  now = Clock.now()
  if moment > now {
    clock = times.format(now, local)
    fail BadArgument { message: "{option} is in the future: this computer's clock says {clock}" }
  }

  moment
}

// There's no default of "now", so that a command that's run again describes the same event.
fn When.moment(self, local: Zone) -> Moment { read_time("--at", @at, local) }
fn When.past_moment(self, local: Zone) -> Moment { read_past_time("--at", @at, local) }

// `--from` may be in the future, as when the round was entered while the clock was wrong.
fn MoveTimes.move(self, local: Zone) -> Move {
  from = read_time("--from", @from, local)
  to = read_past_time("--to", @to, local)
  if from == to {
    fail BadArgument { message: "--to is the same minute as --from" }
  }

  Move { from, to }
}

fn record(folder: Path, string: Name, action: Action) -> Text {
  messages.outcome(storage.save(folder, [Change { string, action }]))
}

fn record_move(folder: Path, string: Name, move: Move) -> Text {
  messages.moved(storage.save(folder, [Change { string, action: :move_round(move) }]))
}

fn read_sheet(file: Path, options: Import, local: Zone) -> Sheet {
  time: Moment? = if options.at is some(at) { read_past_time("--at", at, local) } else { none }
  contents = io.read(file) catch e { fail BadArgument { message: "{e}" } }
  sheet.parse(contents, Given { string: options.string, time }, local, Clock.now())
}

// The ledger's refusal of one of a file's rows.
data RefusedRow { line: Size, reason: ledger.Reason }

fn import_sheet(folder: Path, parsed: Sheet, is_dry_run: Bool, local: Zone) -> Text {
  {
    if is_dry_run {
      var trial = storage.load(folder)
      outcomes = trial.apply_all(parsed.changes())
      messages.dry_run(parsed, outcomes) + reports.flags(trial, none, local)
    } else {
      messages.imported(parsed, storage.save(folder, parsed.changes()))
    }
  } catch ledger.Refused(refused) {
    fail RefusedRow { line: parsed.rows[refused.index].line, reason: refused.reason }
  }
}

// Carries out the command, and returns what to print.
fn run(folder: Path, command: Command, local: Zone) -> Text {
  // A command saves once at most, so a crash can't leave half of it.
  claim storage.save.calls.size <= 1

  // A report or a dry run writes nothing, and any other command says truly what became of its
  // change.
  spec is_report = command is :flags(_) | :show(_) | :history(_, _) | :export(_)
    or command is :import(_, Import { dry_run: true, .. })
  claim if is_report { storage.save never called }
  claim if succeeds and not is_report {
    any storage.save(_, _) returned outcomes {
      said = if is_any_new(outcomes) { "recorded\n" } else { "already recorded\n" }
      match command {
        :import(_, _) => result.starts_with(said)
        :move_round(_, _) => outcomes is [:moved(count)] and result == "{said}moved: {count}\n"
        else => result == said
      }
    }
  }

  match command {
    :add_string(string, jars, when) =>
      record(folder, string, :add_string(jars, when.past_moment(local)))
    :round(string, words, when) => {
      typed = entries.parse(words)
      record(folder, string, :round(when.past_moment(local), typed.readings, typed.listed))
    }
    :swap(string, position, when) =>
      record(folder, string, :swap(position, when.past_moment(local)))
    :strike(string, position, when) => record(folder, string, :strike(position, when.moment(local)))
    :strike_swap(string, position, when) =>
      record(folder, string, :strike_swap(position, when.moment(local)))
    :move_round(string, given) => record_move(folder, string, given.move(local))
    :import(file, options) =>
      import_sheet(folder, read_sheet(file.path(), options, local), options.dry_run, local)
    :set_levels(string, NewLevels { warning, failure }) =>
      record(folder, string, :set_levels(Levels { warning, failure }))
    :flags(only) => reports.flags(storage.load(folder), only, local)
    :show(only) => reports.show(storage.load(folder), only, local)
    :history(string, position) =>
      reports.history(storage.load(folder).string(string), position, local)
    :export(only) => reports.export(storage.load(folder), only, local)
  }
}

const exit_refused: u8 = 1
const exit_bad_argument: u8 = 2
const exit_io_failed: u8 = 3

fn report_error(exit_code: u8, message: Str) -> u8 {
  io.report(exit_code, "jars: {system.unquoted_line(message)}")
}

fn main() -> u8 {
  options = cli.read<Options>("jars", reject_repeats: true) catch e { return cli.report(e) }
  local = zone.local(system.time_zone()) catch e { return report_error(exit_bad_argument, "{e}") }
  output = run(options.folder.path(), options.command, local) catch failure {
    return match failure {
      BadArgument(bad) => report_error(exit_bad_argument, bad.message)
      entries.Problem(e) => report_error(exit_bad_argument, messages.entry_problem(e))
      sheet.Problem(e) => report_error(exit_bad_argument, messages.sheet_problem(e, local))
      RefusedRow(e) =>
        report_error(exit_refused, "line {e.line}: {messages.reason(e.reason, local)}")
      ledger.NameError(e) => report_error(exit_refused, messages.name_error(e))
      ledger.Refused(e) => report_error(exit_refused, messages.reason(e.reason, local))
      battery_string.Refusal(e) => report_error(exit_refused, messages.refusal(e, local))
      storage.Problem(e) => report_error(exit_io_failed, messages.storage_problem(e))
    }
  }

  io.with_stdout(print => print(output)) catch e {
    return report_error(exit_io_failed, "the command was done, but its output was lost: {e}")
  }

  0
}
