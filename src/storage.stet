// Keeps a ledger in a folder, as a write-ahead log of its changes.
import io
import server/wal
import ./battery_string { Outcome, is_any_new }
import ./checkpoint
import ./ledger { Change, Ledger, decode, encode }

const log_name = "ledger"

// A ledger grows slowly, so at the log's usual 4 MiB it would go years without a checkpoint.
const min_checkpoint_bytes = 4096

// The log takes damage to its last record for an interrupted write, and drops that record. So the
// last one is a seal, which holds no changes, and is only written once those before it are on disk.
const seal: List<u8> = encode([])

pub type Problem =
  | no_ledger
  | unreadable(Text)
  | not_saved(Text)
  | maybe_saved(Text)  // The disk failed in a way that leaves the outcome unknown.

// Reads the ledger without writing to it.
pub fn load(folder: Path) -> Ledger {
  claim never uses files except [files.read, io.lock]
  claim before wal.read(_, _, _) { io.lock returned _ }

  require_ledger(folder)

  // Waiting for a writer keeps out a record that it may yet fail to sync.
  _lock = io.lock("{folder}/", shared: true) catch e { fail Problem.unreadable("{e}") }
  var ledger = Ledger()
  wal.read(folder, log_name, record => replay(edit ledger, record)) catch e {
    fail if e.cause is :missing {
      missing_file_problem(folder)
    } else {
      Problem.unreadable(e.operator_message())
    }
  }

  // An empty log is left by a first change that was interrupted.
  if ledger.strings.is_empty() { fail Problem.no_ledger }
  ledger
}

// Makes all of the changes or none, and returns the outcome of each once they're safely on disk.
// Only a new string can start a ledger.
pub fn save(folder: Path, changes: List<Change>) -> List<Outcome> {
  // The changes are a single record, which is only written once the ledger has accepted them all.
  claim before wal.BlockingLog.append(_, record) {
    record == seal
      or (last Ledger.apply_all(_, applied) returned outcomes
        and identical(applied, changes)
        and is_any_new(outcomes)
        and record == encode(changes)
        and wal.BlockingLog.append never failed
        and every wal.BlockingLog.append(_, earlier) returned _ { earlier == seal })
  }

  claim if succeeds and is_any_new(result) { has_appended(encode(changes)) }

  // A change is only reported once a seal follows it.
  claim if succeeds and is_any_new(result) {
    last wal.BlockingLog.append(_, record) returned _ and record == seal
  }

  // The answer is the ledger's own, and isn't given from a log that a power cut could still undo.
  claim if succeeds {
    last Ledger.apply_all(_, changes) returned outcomes and outcomes == result
  }

  claim if succeeds { wal.BlockingLog.repair returned true }

  // A checkpoint can't save a change that was refused, or that the log didn't take.
  claim before wal.BlockingLog.checkpoint_if_due(_, _) { has_appended(encode(changes)) }

  claim before wal.open_blocking(_, _, _) { io.lock returned _ }
  claim never uses files except [
    files.read,
    io.make_folders,
    io.lock,
    wal.open_blocking,
    wal.BlockingLog.repair,
    wal.BlockingLog.append,
    wal.BlockingLog.checkpoint_if_due,
  ]

  can_start = changes.any(change => change.action is :add_string(_, _))
  if can_start {
    io.make_folders(folder) catch e { fail Problem.not_saved("{e}") }
  } else {
    require_ledger(folder)
  }

  // The log has a lock of its own, but that refuses a second run where this one makes it wait.
  _lock = io.lock("{folder}/") catch e { fail Problem.not_saved("{e}") }

  // Opening the log makes any file that's missing, which is only right for a spare or a new ledger.
  is_lacking = lacks_records(folder) catch e { fail Problem.unreadable("{e}") }
  if is_lacking {
    problem = missing_file_problem(folder)
    if not (can_start and problem is :no_ledger) { fail problem }
  }

  var ledger = Ledger(), last_record = List<u8>()
  var log = wal.open_blocking(folder, log_name, record => {
    last_record = record
    replay(edit ledger, record)
  }) catch e {
    fail Problem.unreadable(e.operator_message())
  }

  // What was replayed may not be durable yet, and then it can't be reported as recorded.
  if not log.repair() {
    fail Problem.maybe_saved("the log couldn't be recovered after a crash")
  }

  record = encode(changes)
  outcomes = ledger.apply_all(changes) catch refused {
    // A strike or a move that was interrupted before its seal is refused when it's run again.
    if last_record == record { append_seal(edit log) }
    fail refused
  }

  if is_any_new(outcomes) {
    log.append(record) catch e {
      reason = e.operator_message()
      fail if e.had_no_effect() { Problem.not_saved(reason) } else { Problem.maybe_saved(reason) }
    }

    append_seal(edit log)
    log.set_checkpoint_size(min_checkpoint_bytes)
    log.checkpoint_if_due(put => {
      checkpoint.each_change(ledger, each => put(encode([each])))
      put(seal)
    })
  } else if last_record != seal {
    // The ledger is an earlier version's, or its last command was interrupted.
    append_seal(edit log)
  }

  outcomes
}

spec fn has_appended(record: [u8]) -> Bool {
  any wal.BlockingLog.append(_, taken) returned _ { taken == record }
}

fn append_seal(edit log: wal.BlockingLog) {
  log.append(seal) catch e { fail Problem.maybe_saved(e.operator_message()) }
}

// A mistyped folder mustn't look like an empty ledger, or become one.
fn require_ledger(folder: Path) {
  is_there = (io.exists("{folder}/{log_name}.0") or io.exists("{folder}/{log_name}.1")) catch e {
    fail Problem.unreadable("{e}")
  }

  if not is_there { fail Problem.no_ledger }
}

// True if one of the log's files is missing, and the other isn't the one with the records.
fn lacks_records(folder: Path) -> Bool {
  match (io.exists("{folder}/{log_name}.0"), io.exists("{folder}/{log_name}.1")) {
    (true, true) => false
    (true, false) => not holds_records("{folder}/{log_name}.0")
    (false, true) => not holds_records("{folder}/{log_name}.1")
    (false, false) => true
  }
}

// `wal` can't read one file alone, so this goes by how the file begins. The one in use starts with
// line breaks and a checksum's digits, and a spare with dashes, even while a checkpoint fills it.
fn holds_records(file: Path) -> Bool {
  start = io.open(file).read_exact(0, 8) else return false
  start.all(byte => byte == '\n' or byte.is_digit())
}

// The log is two files, and both are made before either is written. So an empty one on its own is
// left by a first change that was interrupted, and any other is part of a ledger.
fn missing_file_problem(folder: Path) -> Problem {
  for (number, other) in [(0, 1), (1, 0)] {
    found = io.stat("{folder}/{log_name}.{number}") catch e { return :unreadable("{e}") }
    if found is some(file) and file.size > 0 {
      return :unreadable("its file {log_name}.{other} is missing")
    }
  }

  :no_ledger
}

// Saved changes pass the same checks as new ones. Returns false if they don't.
fn replay(edit ledger: Ledger, record: [u8]) -> Bool {
  claim result == (Ledger.apply_all returned _)
  claim (Ledger.apply_all called) == (decode(record) is not none)
  claim before Ledger.apply_all(_, applied) { decode(record) is some(saved) and saved == applied }

  changes = decode(record) else return false
  _ = ledger.apply_all(changes) catch _ { return false }
  true
}
