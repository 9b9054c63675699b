// The `move-round` command.
import server/scenarios { CommandResult, move_clock, run_command, write_file }
import ../main {
  already_recorded, bad_time, berlin, enter, expect_report, failure, imported, jars, log_contents,
  moved, no_round, no_string, same_minute, with_ledger, with_machine,
}
import ./histories { Month, Visit, enter_rounds, enter_visits, start_of, with_history }

fn move(from: Str, to: Str) -> CommandResult { jars("move-round A --from {from} --to {to}") }

// The round of 12 February went in under 2 December, and April's is in two parts.
const misdated_file = """
  position,time,micro_ohms
  1,2026-01-05T09:00+00:00,3500
  2,2026-01-05T09:00+00:00,3600
  3,2026-01-05T09:00+00:00,3550
  1,2026-03-02T09:00+00:00,3510
  2,2026-03-02T09:00+00:00,3610
  3,2026-03-02T09:00+00:00,3560
  1,2026-04-06T09:00+00:00,3510
  2,2026-04-06T09:00+00:00,5600
  1,2026-04-06T21:00+00:00,3510
  3,2026-04-06T21:00+00:00,3570
  1,2026-12-02T09:00+00:00,3400
  2,2026-12-02T09:00+00:00,3590
  """

test "a failure that a misdated round hid is flagged once the round is moved" with scenarios {
  with_ledger(installed_at: "2026-01-05T08:00+00:00", () => {
    write_file("rounds.csv", misdated_file)
    expect jars("import rounds.csv --string A") == imported("recorded", 12, 0, 0, 0)
    expect_report("flags", "3 jars: 0 failure, 0 warning, 3 ok, 0 not measured")

    expect move("2026-04-06T21:00+00:00", "2026-03-02T09:00+00:00")
      == failure(1, "position 3 already has a reading of 3560 at that time")
    expect move("2026-12-02T09:00+00:00", "2026-12-02T10:00+01:00") == same_minute
    expect move("2026-12-02T09:00+00:00", "2026-02-12T09:00+00:00") == moved(2)
    expect move("2026-12-02T09:00+00:00", "2026-02-12T09:00+00:00") == no_round
    expect move("2026-04-06T21:00+00:00", "2026-04-06T09:00+00:00") == moved(2)
    expect_report(
      "export",
      """
        string,position,time,event,micro_ohms,baseline,drift,flag
        A,1,2026-01-05T09:00+00:00,reading,3500,3400,29,ok
        A,1,2026-02-12T09:00+00:00,reading,3400,3400,0,ok
        A,1,2026-03-02T09:00+00:00,reading,3510,3400,32,ok
        A,1,2026-04-06T09:00+00:00,reading,3510,3400,32,ok
        A,2,2026-01-05T09:00+00:00,reading,3600,3590,2,ok
        A,2,2026-02-12T09:00+00:00,reading,3590,3590,0,ok
        A,2,2026-03-02T09:00+00:00,reading,3610,3590,5,ok
        A,2,2026-04-06T09:00+00:00,reading,5600,3590,559,failure
        A,3,2026-01-05T09:00+00:00,reading,3550,3550,0,ok
        A,3,2026-03-02T09:00+00:00,reading,3560,3550,2,ok
        A,3,2026-04-06T09:00+00:00,reading,3570,3550,5,ok
        """,
    )
    expect jars("flags").stdout.ends_with("3 jars: 1 failure, 0 warning, 2 ok, 0 not measured\n")
  })
}

test "a move that's refused, or has a bad argument, writes nothing" with scenarios {
  with_ledger(() => {
    enter_rounds()
    before = log_contents()
    (from, to) = ("2020-05-01T09:00", "2020-01-05T09:00")
    expect jars("move-round B --from {from} --to {to}") == no_string("B")
    expect move("2020-05-01T09:01", to) == no_round
    expect move(from, "2020-01-01T07:59") == failure(1, "position 1 had no jar yet at that time")
    expect run_command("missing move-round A --from {from} --to {to}")
      == run_command("missing flags")

    for bad in ["2020-05-01", "2020-05-01T09:0", "2020-05-01T09:00:00"] {
      expect move(bad, to) == bad_time("--from")
      expect move(from, bad) == bad_time("--to")
    }

    future = move(from, "2920-01-01T09:00")
    expect future.exit_code == 2 and future.stderr.starts_with("jars: --to is in the future")
    expect move(to, to) == same_minute
    expect jars("move-round A --from {from}").exit_code == 2
    expect jars("move-round A --to {to}").exit_code == 2
    expect log_contents() == before
  })
}

test "a round that was entered while the clock was ahead can be moved back" with scenarios {
  with_ledger(() => {
    move_clock(24h * 365 * 30)
    enter("round A --at 2040-02-01T09:00 3000 6000 4000")
    move_clock(24h * 365 * -30)
    expect move("2040-02-01T09:00", "2020-02-01T09:00") == moved(3)
  })
}

test "importing a file again brings a moved round back at the file's time" with scenarios {
  with_history(() => {
    expect move("2026-04-06T09:00", "2026-06-04T09:00") == moved(2)
    expect jars("import history.csv") == imported("recorded", 2, 0, 7, 1)
  })
}

test "once rounds are moved, every report is that of a ledger that had them at the right times" (
  visits: [[Visit; 5]; 2],
  moves: [(Month, Month); 4],
) with scenarios {
  set_time_limit(120s)
  with_machine(time_zone: berlin, () => {
    // With only two values, a reading meets its like as often as another.
    var right = visits
    for edit own in right {
      for edit visit in own { visit.value = visit.value.map(value => 1 + value % 2) }
    }

    enter_visits("room", right)
    for (from, to) in moves {
      answer = move(start_of(from), start_of(to))
      pairs = right.map(own => (own[from - 2].value, own[to - 2].value))
      count = pairs.count(pair => pair.0 is not none)
      clash = pairs.find_where(pair => pair is (some(a), some(b)) and a != b)
      if from == to {
        expect answer == same_minute
      } else if count == 0 {
        expect answer == no_round
      } else if clash is some(index) {
        expect answer.exit_code == 1 and answer.stdout == ""
        expect answer.stderr.starts_with("jars: position {index + 1} already has a reading")
      } else {
        expect answer == moved(count)
        for edit own in right {
          if own[from - 2].value.take() is some(value) { own[to - 2].value = value }
        }
      }
    }

    enter_visits("twin", right)
    for report in ["flags", "show", "history A 1", "history A 2", "export"] {
      expect jars(report) == CommandResult { stdout: run_command("twin {report}").stdout }
    }
  })
}

test "an imported history can be mended by a strike, new levels and a move past a swap"
    with scenarios {
  with_ledger(installed_at: "2026-01-05T08:00+00:00", () => {
    file = """
      position,time,event,micro_ohms
      1,2026-01-05T09:00+00:00,,3500
      1,2026-02-02T09:00+00:00,,350
      1,2026-04-06T09:00+00:00,,3520
      2,2026-01-05T09:00+00:00,,3500
      2,2026-04-06T09:00+00:00,,5600
      2,2026-05-01T10:00+00:00,swap,
      2,2026-06-01T09:00+00:00,,3000
      3,2026-01-05T09:00+00:00,,3600
      3,2026-02-02T09:00+00:00,,3610
      3,2026-03-02T09:00+00:00,,3620
      3,2026-04-06T09:00+00:00,,3400

      """
    write_file("year.csv", file)
    expect jars("import year.csv --string A") == imported("recorded", 10, 1, 0, 0)
    enter("strike A 1 --at 2026-02-02T09:00+00:00")
    enter("set-levels A --warning 5 --failure 700")
    expect jars("swap A 2 --at 2026-05-01T11:00+01:00") == already_recorded
    expect move("2026-06-01T09:00+00:00", "2026-04-20T09:00+00:00") == moved(1)
    expect_report(
      "history A 2",
      """
        jar 1: installed 2026-01-05T08:00+00:00, retired 2026-05-01T10:00+00:00, baseline 3000
        measured                reading  drift  flag
        2026-01-05T09:00+00:00     3500   +166  warning
        2026-04-06T09:00+00:00     5600   +866  failure
        2026-04-20T09:00+00:00     3000      0  ok

        jar 2: installed 2026-05-01T10:00+00:00, in service, baseline none
        """,
    )
    expect_report(
      "show A",
      """
        A: warning at +5, failure at +700 permille
        string  position  measured                baseline  latest  drift  flag
        A              1  2026-04-06T09:00+00:00     ~3500    3520     +5  warning
        A              2  never
        A              3  2026-04-06T09:00+00:00      3600    3400    -55  ok
        3 jars: 0 failure, 1 warning, 1 ok, 1 not measured
        """,
    )
  })
}
