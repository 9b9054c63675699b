// Finds which of a log's two files a folder has. One holds the records, and the other is a spare,
// until a checkpoint or a recovery moves the records there.
import io

pub const log_name = "ledger"

type FileNumber = Int where 0 <= it <= 1

const both: List<FileNumber> = [0, 1]

fn file_name(number: FileNumber) -> Text { "{log_name}.{number}" }
fn path(folder: Path, number: FileNumber) -> Path { "{folder}/{file_name(number)}" }

pub type LogFiles { folder: Path, present: List<FileNumber> }

pub fn find(folder: Path) -> LogFiles {
  LogFiles { folder, present: both.filter(number => io.exists(path(folder, number))) }
}

pub fn LogFiles.is_empty(self) -> Bool { @present.is_empty() }

// True if both files are there, or only the spare is missing.
pub fn LogFiles.has_records(self) -> Bool {
  @present == both or (@present is [only] and holds_records(path(@folder, only)))
}

// Given that a file is missing, returns its name, or none if there's no sign of a ledger. Both
// files are made before either is written, so an empty one on its own is left by a first change
// that was interrupted.
pub fn LogFiles.lost_file(self) -> Text? {
  for number in @present {
    if io.stat(path(@folder, number)) is some(file) and file.size > 0 {
      return file_name(1 - number)
    }
  }

  none
}

// Two bytes would tell the files apart, but with one damaged, a spare could pass for the records.
// Eight rule that out, and still end within the ten digits of a new log's first checksum.
const prefix_bytes = 8

// `wal` can't read one file alone, so this goes by how the file begins. The one in use starts with
// line breaks and a checksum's digits, and a spare with dashes, even while a checkpoint fills it.
fn holds_records(file: Path) -> Bool {
  start = io.open(file).read_exact(0, prefix_bytes) else return false
  start.all(byte => byte == '\n' or byte.is_digit())
}
