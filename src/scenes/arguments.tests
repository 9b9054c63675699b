// Which typed commands are taken as repeats, refused, or turned away for a bad argument.
import server/scenarios { move_clock, read_file_bytes }
import ../helpers { spaces }
import ../main {
  already_recorded, bad_time, enter, failure, jars, log_files, no_string, with_ledger, with_machine,
}
import ./histories { enter_rounds }

test "a later run knows what an earlier one recorded" with scenarios {
  with_ledger(() => {
    enter("swap A 2 --at 2020-03-01T10:00")
    expect jars("swap A 2 --at 2020-03-01T11:00+01:00") == already_recorded
    expect jars("add-string A 3 --at 2020-01-01T08:00") == already_recorded
    expect jars("swap A 2 --at 2020-02-01T10:00") == failure(
      1,
      "the jar in position 2 was installed at 2020-03-01T10:00+00:00, so a swap has to be later",
    )
  })
}

test "a change has to name a string and a position that exist" with scenarios {
  with_ledger(() => {
    expect jars("swap B 1 --at 2020-03-01T10:00") == no_string("B")
    expect jars("swap A 4 --at 2020-03-01T10:00")
      == failure(1, "there's no position 4: the string ends at 3")
    expect jars("add-string A 4 --at 2020-01-01T08:00")
      == failure(1, "there's already a different string called A")
  })
}

test "a round has to fit its string and what's already recorded" with scenarios {
  with_ledger(() => {
    enter("round A --at 2020-02-01T09:00 3100 - 3300")
    enter("round A --at 2020-02-01T09:00 2=3200")
    expect jars("round A --at 2020-02-01T09:00 3100 3200 3300") == already_recorded
    expect jars("round A --at 2020-02-01T09:00 2=3201")
      == failure(1, "position 2 already has a reading of 3200 at that time")
    expect jars("round A --at 2020-03-01T09:00 3100 3300")
      == failure(1, "expected one entry for each of 3 positions, but got 2 (- skips one)")
    expect jars("round A --at 2019-12-31T09:00 3=3300")
      == failure(1, "position 3 had no jar yet at that time")
    expect jars("round A --at 2020-03-01T09:00 3100 3.2 3300")
      == failure(2, "3.2 isn't a reading in whole micro-ohms, such as 3510 or 7=3510")
  })
}

test "a bad argument exits with 2" with scenarios {
  with_ledger(() => {
    expect jars("swap A 1").exit_code == 2
    expect jars("swap A 0 --at 2020-03-01T10:00").exit_code == 2
    expect jars("add-string B 65536 --at 2020-03-01T10:00").exit_code == 2
    expect jars("swap A 1 --at 2020-03-01") == bad_time("--at")

    future = jars("{each("swap A 1", "add-string B 2", "round A 1=3000")} --at 2920-03-01T10:00")
    expect future.exit_code == 2 and future.stderr.starts_with("jars: --at is in the future")
  })
}

test "no command takes a time with a digit missing" with scenarios {
  with_ledger(() => {
    command = each("swap A 1", "add-string B 2", "round A 1=3000", "strike A 1", "strike-swap A 1")
    time = each("2026-04-07T09:3", "2026-1-07T09:30", "'2026-04- 7T09:30'")
    before = jars("show")
    expect jars("{command} --at {time}") == bad_time("--at")
    expect jars("show") == before
  })
}

test "a clock that was reset stops new entries, but not reports or corrections" with scenarios {
  with_ledger(() => {
    enter_rounds()
    enter("swap A 2 --at 2020-05-02T10:00")
    before = jars("flags")
    move_clock(24h * 365 * -30)
    expect jars("flags") == before
    expect jars("round A --at 2020-06-01T09:00 1=3000").exit_code == 2
    enter("strike A 1 --at 2020-05-01T09:00")
    enter("strike-swap A 2 --at 2020-05-02T10:00")
  })
}

const padded_name = failure(2, "STRING: can't begin or end with white space (see --help)")

test "a stray space doesn't make a second string that looks like the first" with scenarios {
  with_ledger(() => {
    before = jars("show")
    expect jars("add-string 'A ' 2 --at 2020-01-05T08:00+00:00") == padded_name
    expect jars("show") == before
  })
}

test "a new name may have any white space inside it, but none at either end" with scenarios {
  with_machine(() => {
    space = each(spaces.char_list())
    for name in ["{space}A", "Süd{space}", "{space}UPS 1{space}"] {
      expect jars("add-string '{name}' 2 --at 2020-01-01T08:00") == padded_name
      expect log_files.all(file => read_file_bytes(file) is none)
    }

    expect jars("add-string 'UPS{space}à' 2 --at 2020-01-01T08:00").stdout == "recorded\n"
  })
}
