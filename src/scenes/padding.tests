// Some behavior depends on how long the log is, and real rounds would take too long to get there.
// So these helpers pad the log of the ledger in "room", by adding a string with a long name.
import bytes
import server/scenarios { read_file_bytes }
import ../drift
import ../ledger { Change, Name, encode }
import ../main { Write, enter, log_contents, log_files, with_ledger }
import ../storage { checkpoint_bytes }

fn padding_name(length: Size) -> Name { "Z".repeat(length) }

// Returns the command that adds a string whose name has this length.
pub fn padding_command(length: Size) -> Text {
  "add-string {padding_name(length)} 1 --at 2020-01-01T08:00"
}

// Only a checkpoint writes down the levels of a string that hasn't had them set.
pub fn has_checkpoint(string: Name = "A") -> Bool {
  record = bytes.encode(Change { string, action: :set_levels(drift.default_levels) })
  log_contents().any(file => file is some(log) and log.contains(record))
}

// A checkpoint also moves the records to the log's other file.
pub fn set_off_checkpoint() {
  enter(padding_command(checkpoint_bytes))
  expect has_checkpoint(padding_name(checkpoint_bytes))
}

// Leaves the log so full that the next change sets off a checkpoint. That's at a sector's edge too.
pub fn fill_log_to_the_brink() {
  pad_log_to(checkpoint_bytes)
  expect not has_checkpoint()
}

const sector_bytes = 512

// If the log ends at the edge of a sector, the next change moves it to the other file, as after a
// crash.
pub table LogEnd | offset: Size {
  mid_sector     | sector_bytes * 3 / 2
  sector_edge    | sector_bytes * 2
}

// About how many bytes the padding's record and its seal take, apart from the name.
const padding_overhead = 55

// The overhead varies a little with the number of digits in each record's header.
const tolerance = 12

// Pads the log until its records end just short of this offset.
pub fn pad_log_to(offset: Size) {
  // A log at an edge grows as it's moved, so a short name takes it past before it's measured.
  is_near_edge = end_of_records().round_up(sector_bytes) - end_of_records() < padding_overhead / 2
  if is_near_edge { enter(padding_command(1)) }

  enter(padding_command(offset - tolerance / 2 - padding_overhead - end_of_records()))

  // If this fails, the log's layout has changed, and `padding_overhead` has to follow.
  expect offset - tolerance <= end_of_records() <= offset
}

// A file is longer than its records, so this looks for the last seal.
fn end_of_records() -> Size {
  seal = concat([encode([]), "\n"])
  [start] = log_contents().filter_map(file => (try file).find_last_bytes(seal))
    else panic("just one of the files has records")
  start + seal.size
}

test "a change only moves the log to its other file if it ends at a sector's edge" with scenarios {
  with_ledger(() => {
    end = each(LogEnd.all)
    pad_log_to(end.offset)
    spare = read_file_bytes(log_files[1])
    enter(Write.swap.command)
    expect (read_file_bytes(log_files[1]) != spare) == (end is :sector_edge)
  })
}
