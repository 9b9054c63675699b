// What `flags`, `show`, `history` and `export` print.
import server/scenarios { run_command }
import ../main { enter, expect_report, failure, jars, no_string, with_ledger }
import ./histories { enter_rounds }

test "jars are flagged against their own baselines, worst first" with scenarios {
  with_ledger(() => {
    enter_rounds()
    expect_report(
      "flags",
      """
        string  position  measured                baseline  latest  drift  flag
        A              3  2020-05-01T09:00+00:00      3900    6400   +641  failure
        A              1  2020-05-01T09:00+00:00      2990    3600   +204  warning
        3 jars: 1 failure, 1 warning, 1 ok, 0 not measured
        """,
    )
  })
}

test "a jar that goes bad within its first three readings stays flagged as it gets worse"
    with scenarios {
  with_ledger(size: 4, installed_at: "2026-01-05T08:00+00:00", () => {
    enter("round A --at 2026-01-05T09:00+00:00 3500 3500 5200 3600")
    enter("round A --at 2026-04-06T09:00+00:00 5600 4300 3510 3580")
    expect_report(
      "flags",
      """
        string  position  measured                baseline  latest  drift  flag
        A              1  2026-04-06T09:00+00:00     ~3500    5600   +600  failure
        A              2  2026-04-06T09:00+00:00     ~3500    4300   +228  warning
        4 jars: 1 failure, 1 warning, 2 ok, 0 not measured
        """,
    )

    enter("round A --at 2026-07-06T09:00+00:00 6000 4400 3530 3620")
    enter("round A --at 2026-10-05T09:00+00:00 4=3400")
    expect_report(
      "flags",
      """
        string  position  measured                baseline  latest  drift  flag
        A              1  2026-07-06T09:00+00:00      3500    6000   +714  failure
        A              2  2026-07-06T09:00+00:00      3500    4400   +257  warning
        4 jars: 1 failure, 1 warning, 2 ok, 0 not measured
        """,
    )
    expect_report(
      "show",
      """
        A: warning at +200, failure at +500 permille
        string  position  measured                baseline  latest  drift  flag
        A              1  2026-07-06T09:00+00:00      3500    6000   +714  failure
        A              2  2026-07-06T09:00+00:00      3500    4400   +257  warning
        A              3  2026-07-06T09:00+00:00      3510    3530     +5  ok
        A              4  2026-10-05T09:00+00:00      3580    3400    -50  ok
        4 jars: 1 failure, 1 warning, 2 ok, 0 not measured
        """,
    )
    expect_report(
      "history A 1",
      """
        jar 1: installed 2026-01-05T08:00+00:00, in service, baseline 3500
        measured                reading  drift  flag
        2026-01-05T09:00+00:00     3500      0  ok
        2026-04-06T09:00+00:00     5600   +600  failure
        2026-07-06T09:00+00:00     6000   +714  failure
        """,
    )
  })
}

test "a first reading that's mistyped too low flags a healthy jar until it's struck"
    with scenarios {
  with_ledger(() => {
    enter("round A --at 2020-02-01T09:00 1=3500")
    enter("round A --at 2020-03-01T09:00 1=350")
    enter("round A --at 2020-04-01T09:00 1=3520")
    expect_report(
      "flags",
      """
        string  position  measured                baseline  latest  drift  flag
        A              1  2020-04-01T09:00+00:00       350    3520  +9057  failure
        3 jars: 1 failure, 0 warning, 0 ok, 2 not measured
        """,
    )

    enter("strike A 1 --at 2020-03-01T09:00")
    expect_report("flags", "3 jars: 0 failure, 0 warning, 1 ok, 2 not measured")
  })
}

test "a new jar starts with no flag, and sets a baseline of its own" with scenarios {
  with_ledger(() => {
    enter_rounds()
    enter("swap A 1 --at 2020-05-02T10:00")
    enter("swap A 3 --at 2020-05-02T10:00")
    enter("round A --at 2020-05-02T10:00 3=7000")
    expect_report("flags A", "3 jars: 0 failure, 0 warning, 2 ok, 1 not measured")
    expect_report(
      "show",
      """
        A: warning at +200, failure at +500 permille
        string  position  measured                baseline  latest  drift  flag
        A              1  never
        A              2  2020-05-01T09:00+00:00      6000    5900    -16  ok
        A              3  2020-05-02T10:00+00:00     ~7000    7000      0  ok
        3 jars: 0 failure, 0 warning, 2 ok, 1 not measured
        """,
    )
  })
}

test "each string has its own levels, and failures are listed before greater warnings"
    with scenarios {
  with_ledger(() => {
    enter_rounds()
    enter("add-string B 1 --at 2020-01-01T08:00")
    enter("round B --at 2020-02-01T09:00 1000")
    enter("round B --at 2020-03-01T09:00 1100")
    enter("set-levels A --warning 250 --failure 700")
    enter("set-levels B --warning 50 --failure 100")
    expect jars("set-levels B --warning 100 --failure 100").exit_code == 2
    expect_report(
      "flags",
      """
        string  position  measured                baseline  latest  drift  flag
        B              1  2020-03-01T09:00+00:00     ~1000    1100   +100  failure
        A              3  2020-05-01T09:00+00:00      3900    6400   +641  warning
        4 jars: 1 failure, 1 warning, 2 ok, 0 not measured
        """,
    )
    expect jars("show A").stdout.starts_with("A: warning at +250, failure at +700 permille\n")
  })
}

test "jars with equal drifts are listed by string name, and then by position" with scenarios {
  with_ledger(() => {
    enter("add-string 0 10 --at 2020-01-01T08:00")
    enter("round A --at 2020-02-01T09:00 4000 2000 3000")
    enter("round A --at 2020-03-01T09:00 5000 2501 3750")
    enter("round 0 --at 2020-02-01T09:00 10=1000 9=8000 1=1000")
    enter("round 0 --at 2020-04-01T09:00 10=1250 9=10000 1=1249")
    expect_report(
      "flags",
      """
        string  position  measured                baseline  latest  drift  flag
        0              9  2020-04-01T09:00+00:00     ~8000   10000   +250  warning
        0             10  2020-04-01T09:00+00:00     ~1000    1250   +250  warning
        A              1  2020-03-01T09:00+00:00     ~4000    5000   +250  warning
        A              2  2020-03-01T09:00+00:00     ~2000    2501   +250  warning
        A              3  2020-03-01T09:00+00:00     ~3000    3750   +250  warning
        0              1  2020-04-01T09:00+00:00     ~1000    1249   +249  warning
        13 jars: 0 failure, 6 warning, 0 ok, 7 not measured
        """,
    )
  })
}

test "a report covers the string that's named, or else all of them" with scenarios {
  with_ledger(() => {
    enter("add-string 0 1 --at 2020-01-01T08:00")
    expect_report("flags 0", "1 jar: 0 failure, 0 warning, 0 ok, 1 not measured")
    expect jars("show").stdout.lines()[3..7].map(line => line[0]) == "0AAA".bytes
    expect jars("flags B") == no_string("B")
    expect run_command("missing flags").exit_code == 3
  })
}

test "a late reading is measured against the jar that was installed when it was taken"
    with scenarios {
  with_ledger(() => {
    enter_rounds()
    enter("swap A 3 --at 2020-06-01T10:00")
    enter("round A --at 2020-06-01T10:00 3=2000")
    enter("round A --at 2020-06-01T09:59 3=5000")
    enter("swap A 3 --at 2020-07-01T10:00")
    expect_report(
      "history A 3",
      """
        jar 1: installed 2020-01-01T08:00+00:00, retired 2020-06-01T10:00+00:00, baseline 3900
        measured                reading  drift  flag
        2020-02-01T09:00+00:00     4000    +25  ok
        2020-03-01T09:00+00:00     4040    +35  ok
        2020-04-01T09:00+00:00     3900      0  ok
        2020-05-01T09:00+00:00     6400   +641  failure
        2020-06-01T09:59+00:00     5000   +282  warning

        jar 2: installed 2020-06-01T10:00+00:00, retired 2020-07-01T10:00+00:00, baseline ~2000
        measured                reading  drift  flag
        2020-06-01T10:00+00:00     2000      0  ok

        jar 3: installed 2020-07-01T10:00+00:00, in service, baseline none
        """,
    )
    expect jars("history A 4") == failure(1, "there's no position 4: the string ends at 3")
  })
}

test "an export has every jar's readings, with each swap before its minute's reading"
    with scenarios {
  with_ledger(() => {
    enter_rounds()
    enter("swap A 3 --at 2020-06-01T10:00")
    enter("round A --at 2020-06-01T10:00 3=2000")
    enter("swap A 3 --at 2020-07-01T10:00")
    expect_report(
      "export",
      """
        string,position,time,event,micro_ohms,baseline,drift,flag
        A,1,2020-02-01T09:00+00:00,reading,3000,2990,3,ok
        A,1,2020-03-01T09:00+00:00,reading,3020,2990,10,ok
        A,1,2020-04-01T09:00+00:00,reading,2990,2990,0,ok
        A,1,2020-05-01T09:00+00:00,reading,3600,2990,204,warning
        A,2,2020-02-01T09:00+00:00,reading,6000,6000,0,ok
        A,2,2020-03-01T09:00+00:00,reading,6010,6000,1,ok
        A,2,2020-04-01T09:00+00:00,reading,6020,6000,3,ok
        A,2,2020-05-01T09:00+00:00,reading,5900,6000,-16,ok
        A,3,2020-02-01T09:00+00:00,reading,4000,3900,25,ok
        A,3,2020-03-01T09:00+00:00,reading,4040,3900,35,ok
        A,3,2020-04-01T09:00+00:00,reading,3900,3900,0,ok
        A,3,2020-05-01T09:00+00:00,reading,6400,3900,641,failure
        A,3,2020-06-01T10:00+00:00,swap,,,,
        A,3,2020-06-01T10:00+00:00,reading,2000,2000,0,ok
        A,3,2020-07-01T10:00+00:00,swap,,,,
        """,
    )
  })
}

const export_header = "string,position,time,event,micro_ohms,baseline,drift,flag"

test "an export covers the strings that show does, and only quotes a comma or a quote"
    with scenarios {
  with_ledger(() => {
    for name in ["\u{feff}x", "UPS 2, left", `19" rack`, "=B 1"] {
      enter("add-string '{name}' 1 --at 2020-01-01T08:00")
      enter("swap '{name}' 1 --at 2020-02-01T09:00")
    }

    rows = [`"19"" rack"`, "=B 1", `"UPS 2, left"`, "\u{feff}x"].map(
      cell => "{cell},1,2020-02-01T09:00+00:00,swap,,,,"
    )
    expect_report("export", "{export_header}\n{rows.join("\n")}")
    expect_report("export '=B 1'", "{export_header}\n{rows[1]}")
    expect_report("export A", export_header)
    expect jars("export B") == no_string("B")
    expect run_command("missing export") == run_command("missing show")
  })
}
