// A checkpoint keeps the whole ledger, with the change that set it off.
import server/scenarios
import ../main {
  Write, already_recorded, enter, expect_report, failure, imported, jars, moved, no_round, recorded,
  with_ledger,
}
import ./histories {
  enter_rounds, enter_two_swaps, prepare_checkpoint, prepare_import, prepare_move,
}
import ./padding { fill_log_to_the_brink, has_checkpoint }

test "a ledger reads the same after a checkpoint" with scenarios {
  with_ledger(() => {
    round = prepare_checkpoint()
    before = [1, 2, 3].map(position => jars("history A {position}"))
    enter(round)
    expect has_checkpoint()
    expect [1, 2, 3].map(position => jars("history A {position}")) == before
  })
}

test "a swap that sets off a checkpoint is in it" with scenarios {
  with_ledger(() => {
    enter_rounds()
    fill_log_to_the_brink()
    expect jars(Write.swap.command) == recorded
    expect has_checkpoint()
    expect_report(
      "history A 3",
      """
        jar 1: installed 2020-01-01T08:00+00:00, retired 2020-06-01T10:00+00:00, baseline 3900
        measured                reading  drift  flag
        2020-02-01T09:00+00:00     4000    +25  ok
        2020-03-01T09:00+00:00     4040    +35  ok
        2020-04-01T09:00+00:00     3900      0  ok
        2020-05-01T09:00+00:00     6400   +641  failure

        jar 2: installed 2020-06-01T10:00+00:00, in service, baseline none
        """,
    )
    expect jars(Write.swap.command) == already_recorded
  })
}

test "a struck swap stays struck in the checkpoint that it sets off" with scenarios {
  with_ledger(() => {
    enter_two_swaps()
    fill_log_to_the_brink()
    expect jars(Write.strike_swap.command) == recorded
    expect has_checkpoint()
    expect jars(Write.strike_swap.command) == failure(1, "position 3 has no swap at that time")
    expect_report(
      "history A 3",
      """
        jar 1: installed 2020-01-01T08:00+00:00, retired 2020-07-01T10:00+00:00, baseline ~6500
        measured                reading  drift  flag
        2020-06-15T09:00+00:00     6500      0  ok

        jar 2: installed 2020-07-01T10:00+00:00, in service, baseline none
        """,
    )
  })
}

test "a moved round stays moved, in the log or in the checkpoint that it sets off" with scenarios {
  with_ledger(() => {
    is_log_full = each(false, true)
    prepare_move()
    if is_log_full { fill_log_to_the_brink() }
    expect jars(Write.move_round.command) == moved(2)
    expect has_checkpoint() == is_log_full
    expect jars(Write.move_round.command) == no_round
    expect_report(
      "export",
      """
        string,position,time,event,micro_ohms,baseline,drift,flag
        A,1,2020-05-01T09:00+00:00,reading,3700,3700,0,ok
        A,3,2020-05-01T09:00+00:00,reading,4100,4100,0,ok
        A,3,2020-06-01T10:00+00:00,swap,,,,
        """,
    )
  })
}

test "a long import is in the checkpoint that it sets off, and a short one is in the log"
    with scenarios {
  with_ledger(() => {
    is_long = each(false, true)
    prepare_import(is_long)
    readings = if is_long { 202 } else { 3 }
    expect jars(Write.import_rows.command) == imported("recorded", readings, 1, 0, 0)
    expect has_checkpoint() == is_long
    expect jars(Write.import_rows.command) == imported("already recorded", 0, 0, readings + 1, 0)
  })
}
