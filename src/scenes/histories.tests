// The histories that tests of several subjects start from.
import server/scenarios { run_command, write_file }
import ../main { enter, imported, jars, recorded, with_ledger }
import ./padding { has_checkpoint }

// Enters four rounds of string A, after which position 1 is at a warning and position 3 has failed.
pub fn enter_rounds() {
  enter("round A --at 2020-02-01T09:00 3000 6000 4000")
  enter("round A --at 2020-03-01T09:00 3020 6010 4040")
  enter("round A --at 2020-04-01T09:00 2990 6020 3900")
  enter("round A --at 2020-05-01T09:00 3600 5900 6400")
}

// Gives position 3 two swaps, with a reading between them. `Write.strike_swap` takes back the
// first.
pub fn enter_two_swaps() {
  enter("swap A 3 --at 2020-06-01T10:00")
  enter("round A --at 2020-06-15T09:00 3=6500")
  enter("swap A 3 --at 2020-07-01T10:00")
}

// Gives `Write.move_round` a round with one reading that becomes one with its like, and one that
// passes a swap.
pub fn prepare_move() {
  enter("round A --at 2020-05-01T09:00 1=3700")
  enter("swap A 3 --at 2020-06-01T10:00")
  enter("round A --at 2020-07-01T09:00 3700 - 4100")
  expect not has_checkpoint()
}

// Gives `Write.import_rows` a file with a swap and readings, in two strings. If it's long, its
// record takes several blocks of the disk, and sets off a checkpoint.
pub fn prepare_import(is_long: Bool) {
  enter("round A --at 2020-02-01T09:00 3000 6000 4000")
  enter("add-string B 200 --at 2020-01-01T08:00")
  var file = """
    string,position,time,event,micro_ohms
    A,3,2020-07-01T09:00,,2000
    A,3,2020-06-15T10:00,swap,
    A,3,2020-03-01T09:00,,6400

    """
  for position in 1..=if is_long { 200 } else { 1 } {
    file.add("B,{position},2020-03-01T09:00,,3000\n")
  }

  write_file("rows.csv", file)
}

// Gives string A a history, and returns a round of string B that's long enough to make a checkpoint
// due.
pub fn prepare_checkpoint() -> Text {
  enter_rounds()
  enter("swap A 3 --at 2020-06-01T10:00")
  enter("add-string B 400 --at 2020-01-01T08:00")
  expect not has_checkpoint()
  "round B --at 2020-07-01T09:00{" {Int.max_value()}".repeat(400)}"
}

const history_file = """
  time,string,position,event,micro_ohms,note
  2026-07-06T09:00+00:00,A,2,reading,2900,new jar
  2026-07-06T09:00+00:00,A,2,swap,,
  2026-04-06T09:00+00:00,A,1,,3480,
  2026-04-06T09:00+00:00,A,2,,5400,"bulging, order a jar"
  2026-04-06T09:00+00:00,A,3,,,no access
  2026-01-05T09:00+00:00,A,1,,3500,
  2026-01-05T09:00+00:00,A,2,,3470,
  2026-01-05T09:00+00:00,A,3,,3600,

  2026-01-05T10:00+01:00,A,3,,3600,the same reading
  2026-01-05T09:30+00:00,"UPS 2, left",1,,410,

  """

pub const tester_file = "\u{feff}Position,Volts,Milliohms,Time\r\n"
  + "1,13.52,4.35,2026-10-05 09:03:27+00:00\r\n"
  + "2,13.49,3,2026-10-05 09:03:59+00:00\r\n"
  + "3,13.11,5.401,2026-10-05 09:04:31+00:00\r\n"

// Runs a scene on a machine that has imported `history_file`, and has `tester_file` ready.
pub fn with_history(scene: fn()) {
  with_ledger(installed_at: "2026-01-05T08:00+00:00", () => {
    enter("add-string 'UPS 2, left' 1 --at 2026-01-05T08:00+00:00")
    write_file("history.csv", history_file)
    write_file("tester.csv", tester_file)
    expect jars("import history.csv") == imported("recorded", 7, 1, 1, 1)
    scene()
  })
}

// The version before `strike-swap` wrote this, with every kind of change that it had. Its one
// string is called "A ", with a space.
const old_ledger = embed "old_ledger/"

pub fn restore_old_ledger() {
  for (name, contents) in old_ledger { write_file("room/{name}", contents) }
}

pub type Place = Int where 1 <= it <= 2
pub type Month = Int where 2 <= it <= 6
pub type Value = Int where 1 <= it <= 9

// What happened to one position at the start of a month. A swap comes before a reading.
pub data Visit { is_swapped: Bool, value: Value? }

pub fn start_of(month: Int) -> Text { "2020-0{month}-01T09:00" }

// Starts a ledger in the folder, and enters each position's visits from February on.
pub fn enter_visits(folder: Str, visits: [[Visit; 5]; 2]) {
  expect run_command("{folder} add-string A 2 --at {start_of(1)}").exit_code == 0
  for index, own in visits {
    for at, visit in own {
      when = "--at {start_of(at + 2)}"
      if visit.is_swapped {
        expect run_command("{folder} swap A {index + 1} {when}") == recorded
      }

      if visit.value is some(value) {
        expect run_command("{folder} round A {index + 1}={value}000 {when}") == recorded
      }
    }
  }
}
