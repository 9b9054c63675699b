// Ledgers that earlier versions of the program wrote.
import server/scenarios { write_file }
import ../main { enter, expect_report, imported, jars, no_string, with_machine }
import ./histories { restore_old_ledger }
import ./padding { set_off_checkpoint }

test "an earlier version's ledger gives the same reports, and takes changes to its string"
    with scenarios {
  with_machine(() => {
    restore_old_ledger()

    // A checkpoint saves the old string again.
    if each(false, true) { set_off_checkpoint() }

    expect_report(
      "show 'A '",
      """
        A : warning at +250, failure at +400 permille
        string  position  measured                baseline  latest  drift  flag
        A              1  2020-04-01T09:00+00:00     ~5800    5800      0  ok
        1 jar: 0 failure, 0 warning, 1 ok, 0 not measured
        """,
    )
    expect_report(
      "history 'A ' 1",
      """
        jar 1: installed 2020-01-01T08:00+00:00, retired 2020-03-01T10:00+00:00, baseline ~3500
        measured                reading  drift  flag
        2020-02-01T09:03+00:00     3500      0  ok

        jar 2: installed 2020-03-01T10:00+00:00, in service, baseline ~5800
        measured                reading  drift  flag
        2020-04-01T09:00+00:00     5800      0  ok
        """,
    )

    enter("strike-swap 'A ' 1 --at 2020-03-01T10:00")
    enter("strike 'A ' 1 --at 2020-04-01T09:00")
    enter("round 'A ' --at 2020-04-01T09:00 5250")
    enter("set-levels 'A ' --warning 200 --failure 600")
    expect jars("flags 'A '").stdout.contains("~3500    5250   +500  warning")
    enter("swap 'A ' 1 --at 2020-05-01T10:00")
    expect jars("flags A") == no_string("A")

    write_file("own.csv", jars("export").stdout + "A ,1,2020-06-01T09:00,,3000,,,\n")
    expect jars("import own.csv") == imported("recorded", 1, 0, 3, 0)
    write_file("tester.csv", "position,milliohms\n1,3.1\n")
    expect jars("import tester.csv --string 'A ' --at 2020-07-01T09:00")
      == imported("recorded", 1, 0, 0, 0)
  })
}
