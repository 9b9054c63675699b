// Keeps a ledger in a folder, as a write-ahead log of its changes.
import io
import server/wal
import ./battery_string { Outcome, is_any_new }
import ./checkpoint
import ./ledger { Change, Ledger, decode, encode }
import ./log_files { log_name }

// A ledger grows slowly, so at the log's usual 4 MiB it would go years without a checkpoint.
const min_checkpoint_bytes = 4096

// The log takes damage to its last record for an interrupted write, and drops that record. So the
// last one is a seal, which holds no changes, and is only written once those before it are on disk.
const seal: List<u8> = encode([])

pub type Problem =
  | no_ledger
  | missing_file(name: Text)
  | unreadable(Text)
  | not_saved(Text)
  | maybe_saved(Text)  // The disk failed in a way that leaves the outcome unknown.

// Reads the ledger without writing to it.
pub fn load(folder: Path) -> Ledger {
  claim never uses files except [files.read, io.lock]
  claim before wal.read(_, _, _) { io.lock returned _ }

  require_ledger(folder)

  // Waiting for a writer keeps out a record that it may yet fail to sync.
  _lock = io.lock("{folder}/", shared: true) catch e { fail Problem.unreadable("{e}") }
  var ledger = Ledger()
  wal.read(folder, log_name, record => replay(edit ledger, record)) catch e {
    if e.cause is not :missing { fail Problem.unreadable(e.operator_message()) }
    lost = log_files.find(folder).lost_file() catch error { fail Problem.unreadable("{error}") }
    fail if lost is some(name) { Problem.missing_file(name) } else { Problem.no_ledger }
  }

  // An empty log is left by a first change that was interrupted.
  if ledger.strings.is_empty() { fail Problem.no_ledger }
  ledger
}

// Makes all of the changes or none, and returns the outcome of each once they're safely on disk.
// Only a new string can start a ledger.
pub fn save(folder: Path, changes: List<Change>) -> List<Outcome> {
  // The changes are a single record, which is only written once the ledger has accepted them all.
  claim before wal.BlockingLog.append(_, record) {
    record == seal
      or (last Ledger.apply_all(_, applied) returned outcomes
        and identical(applied, changes)
        and is_any_new(outcomes)
        and record == encode(changes)
        and wal.BlockingLog.append never failed
        and every wal.BlockingLog.append(_, earlier) returned _ { earlier == seal })
  }

  claim if succeeds and is_any_new(result) { has_appended(encode(changes)) }

  // A change is only reported once a seal follows it.
  claim if succeeds and is_any_new(result) {
    last wal.BlockingLog.append(_, record) returned _ and record == seal
  }

  // The answer is the ledger's own, and isn't given from a log that a power cut could still undo.
  claim if succeeds {
    last Ledger.apply_all(_, changes) returned outcomes and outcomes == result
  }

  claim if succeeds { wal.BlockingLog.repair returned true }

  // A checkpoint can't save a change that was refused, or that the log didn't take.
  claim before wal.BlockingLog.checkpoint_if_due(_, _) { has_appended(encode(changes)) }

  claim before wal.open_blocking(_, _, _) { io.lock returned _ }
  claim never uses files except [
    files.read,
    io.make_folders,
    io.lock,
    wal.open_blocking,
    wal.BlockingLog.repair,
    wal.BlockingLog.append,
    wal.BlockingLog.checkpoint_if_due,
  ]

  can_start = changes.any(change => change.action is :add_string(_, _))
  _lock = lock_for_writing(folder, can_start)
  require_records(folder, can_start)

  var ledger = Ledger()
  var log = open_log(folder, edit ledger)
  record = encode(changes)
  outcomes = ledger.apply_all(changes) catch refused {
    // A strike or a move that was interrupted before its seal is refused when it's run again.
    if log.last_record == record { log.ensure_sealed() }
    fail refused
  }

  is_new = is_any_new(outcomes)
  if is_new { log.append(record) }

  // A new record always needs a seal. A repeat needs one if the ledger is an earlier version's, or
  // its last command was interrupted.
  log.ensure_sealed()
  if is_new { log.checkpoint_if_due(ledger) }
  outcomes
}

spec fn has_appended(record: [u8]) -> Bool {
  any wal.BlockingLog.append(_, taken) returned _ { taken == record }
}

// The log has a lock of its own, but that refuses a second run where this one makes it wait.
fn lock_for_writing(folder: Path, can_start: Bool) -> io.Lock {
  if can_start {
    io.make_folders(folder) catch e { fail Problem.not_saved("{e}") }
  } else {
    require_ledger(folder)
  }

  io.lock("{folder}/") catch e { fail Problem.not_saved("{e}") }
}

// A mistyped folder mustn't look like an empty ledger, or become one.
fn require_ledger(folder: Path) {
  found = log_files.find(folder) catch e { fail Problem.unreadable("{e}") }
  if found.is_empty() { fail Problem.no_ledger }
}

// Opening the log makes any file that's missing, which is only right for a spare or a new ledger.
fn require_records(folder: Path, can_start: Bool) {
  {
    found = log_files.find(folder)
    if found.has_records() { return }
    if found.lost_file() is some(name) { fail Problem.missing_file(name) }
    if not can_start { fail Problem.no_ledger }
  } catch io.Error(e) {
    fail Problem.unreadable("{e}")
  }
}

// A log that's open for writing, and the record that it ends with.
type OpenLog { records: wal.BlockingLog, last_record: List<u8> }

// Replays the log into `ledger`.
fn open_log(folder: Path, edit ledger: Ledger) -> OpenLog {
  var last_record = List<u8>()
  var records = wal.open_blocking(folder, log_name, record => {
    last_record = record
    replay(edit ledger, record)
  }) catch e {
    fail Problem.unreadable(e.operator_message())
  }

  // What was replayed may not be durable yet, and then it can't be reported as recorded.
  if not records.repair() {
    fail Problem.maybe_saved("the log couldn't be recovered after a crash")
  }

  OpenLog { records, last_record }
}

fn OpenLog.append(edit self, take record: List<u8>) {
  @records.append(record) catch e {
    reason = e.operator_message()
    fail if e.had_no_effect() { Problem.not_saved(reason) } else { Problem.maybe_saved(reason) }
  }

  @last_record = record
}

// Appends a seal, unless the log already ends with one.
fn OpenLog.ensure_sealed(edit self) {
  if @last_record == seal { return }
  @records.append(seal) catch e { fail Problem.maybe_saved(e.operator_message()) }
  @last_record = seal
}

// A checkpoint replaces all of the records, so it needs a seal of its own.
fn OpenLog.checkpoint_if_due(edit self, ledger: Ledger) {
  @records.set_checkpoint_size(min_checkpoint_bytes)
  @records.checkpoint_if_due(put => {
    checkpoint.each_change(ledger, each => put(encode([each])))
    put(seal)
  })
}

// Saved changes pass the same checks as new ones. Returns false if they don't.
fn replay(edit ledger: Ledger, record: [u8]) -> Bool {
  claim result == (Ledger.apply_all returned _)
  claim (Ledger.apply_all called) == (decode(record) is not none)
  claim before Ledger.apply_all(_, applied) { decode(record) is some(saved) and saved == applied }

  changes = decode(record) else return false
  _ = ledger.apply_all(changes) catch _ { return false }
  true
}
