// Mending a swap that was mistaken or forgotten.
import server/scenarios { CommandResult, run_command }
import ../main { enter, expect_report, failure, jars, with_ledger, with_machine }
import ./histories { Month, Place, Visit, enter_rounds, enter_visits, start_of }

test "a swap that was forgotten until after the round can be put right" with scenarios {
  with_ledger(() => {
    enter_rounds()
    swap = "swap A 3 --at 2020-04-20T10:00"
    reason = "the jar in position 3 has a reading at 2020-05-01T09:00+00:00"
    expect jars(swap) == failure(1, "{reason}. If that's of the new jar, strike it first")

    enter("strike A 3 --at 2020-05-01T09:00")
    expect jars("strike A 3 --at 2020-05-01T09:00")
      == failure(1, "position 3 has no reading at that time")
    enter(swap)
    enter("round A --at 2020-05-01T09:00 3=6400")
    expect jars("history A 3").stdout.contains("in service, baseline ~6400")
  })
}

test "a failed jar that a mistaken swap hid is flagged once the swap is struck" with scenarios {
  with_ledger(size: 2, installed_at: "2026-01-05T08:00+00:00", () => {
    enter("round A --at 2026-01-05T09:00+00:00 3500 3500")
    enter("swap A 1 --at 2026-04-07T09:30+00:00")
    enter("round A --at 2026-07-06T09:00+00:00 5800 3520")
    expect_report("flags", "2 jars: 0 failure, 0 warning, 2 ok, 0 not measured")

    enter("strike-swap A 1 --at 2026-04-07T09:30+00:00")
    expect_report(
      "flags",
      """
        string  position  measured                baseline  latest  drift  flag
        A              1  2026-07-06T09:00+00:00     ~3500    5800   +657  failure
        2 jars: 1 failure, 0 warning, 1 ok, 0 not measured
        """,
    )
  })
}

// The next two tests follow README.md's steps.

test "a swap at the wrong position can be moved to the right one" with scenarios {
  with_ledger(() => {
    enter("round A --at 2020-02-01T09:00 3500 5000 -")
    enter("swap A 1 --at 2020-04-07T09:30")
    enter("round A --at 2020-07-06T09:00 5800 3400 -")

    enter("strike-swap A 1 --at 2020-04-07T09:30")
    enter("strike A 2 --at 2020-07-06T09:00")
    enter("swap A 2 --at 2020-04-07T09:30")
    enter("round A --at 2020-07-06T09:00 2=3400")
    expect_report(
      "show",
      """
        A: warning at +200, failure at +500 permille
        string  position  measured                baseline  latest  drift  flag
        A              1  2020-07-06T09:00+00:00     ~3500    5800   +657  failure
        A              2  2020-07-06T09:00+00:00     ~3400    3400      0  ok
        A              3  never
        3 jars: 1 failure, 0 warning, 1 ok, 1 not measured
        """,
    )
  })
}

test "a forgotten swap can be entered behind a later one" with scenarios {
  with_ledger(() => {
    enter("round A --at 2020-02-01T09:00 1=5000")
    enter("round A --at 2020-04-01T09:00 1=3000")
    enter("swap A 1 --at 2020-05-01T10:00")
    enter("round A --at 2020-06-01T09:00 1=3400")
    forgotten = "swap A 1 --at 2020-03-01T10:00"
    expect jars(forgotten).exit_code == 1

    enter("strike-swap A 1 --at 2020-05-01T10:00")
    enter("strike A 1 --at 2020-04-01T09:00")
    enter("strike A 1 --at 2020-06-01T09:00")
    enter(forgotten)
    enter("swap A 1 --at 2020-05-01T10:00")
    enter("round A --at 2020-04-01T09:00 1=3000")
    enter("round A --at 2020-06-01T09:00 1=3400")
    expect_report(
      "history A 1",
      """
        jar 1: installed 2020-01-01T08:00+00:00, retired 2020-03-01T10:00+00:00, baseline ~5000
        measured                reading  drift  flag
        2020-02-01T09:00+00:00     5000      0  ok

        jar 2: installed 2020-03-01T10:00+00:00, retired 2020-05-01T10:00+00:00, baseline ~3000
        measured                reading  drift  flag
        2020-04-01T09:00+00:00     3000      0  ok

        jar 3: installed 2020-05-01T10:00+00:00, in service, baseline ~3400
        measured                reading  drift  flag
        2020-06-01T09:00+00:00     3400      0  ok
        """,
    )
  })
}

test "once swaps are struck, every report is that of a ledger that never had them" (
  visits: [[Visit; 5]; 2],
  strikes: [(Place, Month); 4],
) with scenarios {
  with_machine(() => {
    enter_visits("room", visits)
    var left = visits
    for (place, month) in strikes {
      edit visit = left[place - 1][month - 2]
      struck = jars("strike-swap A {place} --at {start_of(month)}")
      expect (struck.exit_code, struck.stdout)
        == if visit.is_swapped { (0, "recorded\n") } else { (1, "") }
      visit.is_swapped = false
    }

    enter_visits("twin", left)
    for report in ["flags", "show", "history A 1", "history A 2"] {
      expect jars(report) == CommandResult { stdout: run_command("twin {report}").stdout }
    }
  })
}
