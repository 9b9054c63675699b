// These tests run the real main on a simulated machine.
import server/scenarios { CommandResult, read_file, run_command, write_file }

// Runs a scene on a machine whose ledger, in the folder "room", has a string A of three jars.
fn with_ledger(scene: fn()) {
  scenarios.run(main, autostart: false, settings: ["TZ=UTC"], () => {
    notice = "journal: ledger wasn't in room, so a new empty one was created there\n"
    expect jars("add-string A 3 --at 2020-01-01T08:00")
      == CommandResult { stdout: "recorded\n", stderr: notice }
    scene()
  })
}

fn jars(arguments: Str) -> CommandResult { run_command("room {arguments}") }

fn enter(arguments: Str) {
  expect jars(arguments) == CommandResult { stdout: "recorded\n" }
}

fn failure(exit_code: Int, message: Str) -> CommandResult {
  CommandResult { exit_code, stderr: "jars: {message}\n" }
}

test "a later run knows what an earlier one recorded" with scenarios {
  with_ledger(() => {
    enter("swap A 2 --at 2020-03-01T10:00")
    repeated = CommandResult { stdout: "already recorded\n" }
    expect jars("swap A 2 --at 2020-03-01T11:00+01:00") == repeated
    expect jars("add-string A 3 --at 2020-01-01T08:00") == repeated
    expect jars("swap A 2 --at 2020-02-01T10:00") == failure(
      1,
      "the jar in position 2 was installed at 2020-03-01T10:00+00:00, so a swap has to be later",
    )
  })
}

test "a change has to name a string and a position that exist" with scenarios {
  with_ledger(() => {
    expect jars("swap B 1 --at 2020-03-01T10:00") == failure(1, "there's no string called B")
    expect jars("swap A 4 --at 2020-03-01T10:00")
      == failure(1, "there's no position 4: the string ends at 3")
    expect jars("add-string A 4 --at 2020-01-01T08:00")
      == failure(1, "there's already a different string called A")
  })
}

test "a bad argument exits with 2" with scenarios {
  with_ledger(() => {
    expect jars("swap A 1").exit_code == 2
    expect jars("swap A 0 --at 2020-03-01T10:00").exit_code == 2
    expect jars("add-string B 65536 --at 2020-03-01T10:00").exit_code == 2
    expect jars("swap A 1 --at 2020-03-01")
      == failure(2, "--at isn't a time such as 2027-01-05T09:30 or 2027-01-05T09:30+01:00")

    future = jars("swap A 1 --at 2920-03-01T10:00")
    expect future.exit_code == 2 and future.stderr.starts_with("jars: --at is in the future")
  })
}

test "a mistyped folder doesn't become a ledger" with scenarios {
  with_ledger(() => {
    write_file("other/notes", "")
    folder = each("missing", "other")
    expect run_command("{folder} swap A 1 --at 2020-03-01T10:00")
      == failure(3, "there's no ledger in that folder (add-string starts one)")
    expect read_file("{folder}/ledger.0") is none
  })
}

test "a round has to fit its string and what's already recorded" with scenarios {
  with_ledger(() => {
    enter("round A --at 2020-02-01T09:00 3100 - 3300")
    enter("round A --at 2020-02-01T09:00 2=3200")
    expect jars("round A --at 2020-02-01T09:00 3100 3200 3300").stdout == "already recorded\n"
    expect jars("round A --at 2020-02-01T09:00 2=3201")
      == failure(1, "position 2 already has a reading of 3200 at that time")
    expect jars("round A --at 2020-03-01T09:00 3100 3300")
      == failure(1, "expected one entry for each of 3 positions, but got 2 (- skips one)")
    expect jars("round A --at 2019-12-31T09:00 3=3300")
      == failure(1, "position 3 had no jar yet at that time")
    expect jars("round A --at 2020-03-01T09:00 3100 3.2 3300")
      == failure(2, "3.2 isn't a reading in whole micro-ohms, such as 3510 or 7=3510")
  })
}
