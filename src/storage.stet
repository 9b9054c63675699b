// Keeps a ledger in a folder, as a write-ahead log of its changes.
import io
import server/wal
import ./battery_string { Outcome, is_any_new }
import ./checkpoint
import ./ledger { Change, Ledger, decode, encode }

const log_name = "ledger"

// A ledger grows slowly, so at the log's usual 4 MiB it would go years without a checkpoint.
const min_checkpoint_bytes = 4096

pub type Problem =
  | no_ledger
  | unreadable(Text)
  | not_saved(Text)
  | maybe_saved(Text)  // The disk failed in a way that leaves the outcome unknown.

// Reads the ledger without writing to it.
pub fn load(folder: Path) -> Ledger {
  claim never uses files except [files.read, io.lock]
  claim before wal.read(_, _, _) { io.lock returned _ }

  require_ledger(folder)

  // Waiting for a writer keeps out a record that it may yet fail to sync.
  _lock = io.lock("{folder}/", shared: true) catch e { fail Problem.unreadable("{e}") }
  var ledger = Ledger()
  wal.read(folder, log_name, record => replay(edit ledger, record)) catch e {
    fail if e.cause is :missing {
      missing_file_problem(folder)
    } else {
      Problem.unreadable(e.operator_message())
    }
  }

  // An empty log is left by a first change that was interrupted.
  if ledger.strings.is_empty() { fail Problem.no_ledger }
  ledger
}

// Makes all of the changes or none, and returns the outcome of each once they're safely on disk.
// Only a new string can start a ledger.
pub fn save(folder: Path, changes: List<Change>) -> List<Outcome> {
  // The changes are a single record, which is only written once the ledger has accepted them all.
  claim wal.BlockingLog.append.calls.size <= 1
  claim before wal.BlockingLog.append(_, record) {
    last Ledger.apply_all(_, applied) returned outcomes
      and identical(applied, changes)
      and is_any_new(outcomes)
      and record == encode(changes)
  }

  claim if succeeds and is_any_new(result) { wal.BlockingLog.append returned _ }

  // The answer is the ledger's own, and isn't given from a log that a power cut could still undo.
  claim if succeeds {
    last Ledger.apply_all(_, changes) returned outcomes and outcomes == result
  }

  claim if succeeds { wal.BlockingLog.repair returned true }

  // A checkpoint can't save a change that was refused, or that the log didn't take.
  claim before wal.BlockingLog.checkpoint_if_due(_, _) { wal.BlockingLog.append returned _ }

  claim before wal.open_blocking(_, _, _) { io.lock returned _ }
  claim never uses files except [
    files.read,
    io.make_folders,
    io.lock,
    wal.open_blocking,
    wal.BlockingLog.repair,
    wal.BlockingLog.append,
    wal.BlockingLog.checkpoint_if_due,
  ]

  if changes.any(change => change.action is :add_string(_, _)) {
    io.make_folders(folder) catch e { fail Problem.not_saved("{e}") }
  } else {
    require_ledger(folder)
  }

  // The log has a lock of its own, but that refuses a second run where this one makes it wait.
  _lock = io.lock("{folder}/") catch e { fail Problem.not_saved("{e}") }
  var ledger = Ledger()
  var log = wal.open_blocking(folder, log_name, record => replay(edit ledger, record)) catch e {
    fail Problem.unreadable(e.operator_message())
  }

  // What was replayed may not be durable yet, and then it can't be reported as recorded.
  if not log.repair() {
    fail Problem.maybe_saved("the log couldn't be recovered after a crash")
  }

  outcomes = ledger.apply_all(changes)
  if is_any_new(outcomes) {
    log.append(encode(changes)) catch e {
      reason = e.operator_message()
      fail if e.had_no_effect() { Problem.not_saved(reason) } else { Problem.maybe_saved(reason) }
    }

    log.set_checkpoint_size(min_checkpoint_bytes)
    log.checkpoint_if_due(put => checkpoint.each_change(ledger, each => put(encode([each]))))
  }

  outcomes
}

// A mistyped folder mustn't look like an empty ledger, or become one.
fn require_ledger(folder: Path) {
  is_there = (io.exists("{folder}/{log_name}.0") or io.exists("{folder}/{log_name}.1")) catch e {
    fail Problem.unreadable("{e}")
  }

  if not is_there { fail Problem.no_ledger }
}

// The log is two files, and both are made before either is written. So an empty one on its own is
// left by a first change that was interrupted, and any other is part of a ledger.
fn missing_file_problem(folder: Path) -> Problem {
  for (number, other) in [(0, 1), (1, 0)] {
    found = io.stat("{folder}/{log_name}.{number}") catch e { return :unreadable("{e}") }
    if found is some(file) and file.size > 0 {
      return :unreadable("its file {log_name}.{other} is missing")
    }
  }

  :no_ledger
}

// Saved changes pass the same checks as new ones. Returns false if they don't.
fn replay(edit ledger: Ledger, record: [u8]) -> Bool {
  claim result == (Ledger.apply_all returned _)
  claim (Ledger.apply_all called) == (decode(record) is not none)
  claim before Ledger.apply_all(_, applied) { decode(record) is some(saved) and saved == applied }

  changes = decode(record) else return false
  _ = ledger.apply_all(changes) catch _ { return false }
  true
}
