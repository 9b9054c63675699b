// Each kind of change is recorded whole or not at all, through a kill, a power cut or a failing
// disk.
import server/scenarios
import ../main { Write, expect_all_or_nothing, log_files, simple_writes, with_ledger, with_machine }
import ./histories {
  enter_rounds, enter_two_swaps, prepare_checkpoint, prepare_import, prepare_move,
}
import ./padding { LogEnd, fill_log_to_the_brink, pad_log_to }

test "whatever fails, the first string is recorded whole or not at all" with scenarios {
  with_machine(() => {
    expect_all_or_nothing(Write.add_string.command, reports: ["show B"])
  })
}

test "whatever fails, a change is recorded whole or not at all" with scenarios {
  set_time_limit(120s)
  with_ledger(() => {
    enter_rounds()
    expect_all_or_nothing(each(simple_writes).command)
  })
}

test "whatever fails, a swap is struck whole or not at all, and no other with it" with scenarios {
  set_time_limit(120s)
  with_ledger(() => {
    enter_rounds()
    enter_two_swaps()
    end = each(LogEnd.all)
    pad_log_to(end.offset)

    // At the edge the log is moved to the other file, and no rule says which ends up as the spare.
    ignored_files: List<Text> = if end is :sector_edge { log_files } else { [] }
    expect_all_or_nothing(Write.strike_swap.command, ignored_files: ignored_files)
  })
}

test "whatever fails, the whole round is at its old time or at its new one" with scenarios {
  set_time_limit(120s)
  with_ledger(() => {
    prepare_move()
    expect_all_or_nothing(Write.move_round.command, reports: ["export"])
  })
}

test "whatever fails, an import is recorded whole or not at all" with scenarios {
  set_time_limit(120s)
  with_ledger(() => {
    prepare_import(false)
    expect_all_or_nothing(Write.import_rows.command, reports: ["export"])
  })
}

// A failed checkpoint can leave the superseded file unemptied, which no reader looks at. So the
// rest of these tests compare just the reports.

test "whatever fails during a checkpoint, no history is lost" with scenarios {
  set_time_limit(120s)
  with_ledger(() => {
    expect_all_or_nothing(prepare_checkpoint(), ignored_files: log_files)
  })
}

test "whatever fails, a swap that sets off a checkpoint is recorded whole or not at all"
    with scenarios {
  set_time_limit(120s)
  with_ledger(() => {
    enter_rounds()
    fill_log_to_the_brink()
    expect_all_or_nothing(Write.swap.command, ignored_files: log_files)
  })
}

test "whatever fails, a strike-swap that sets off a checkpoint is recorded whole or not at all"
    with scenarios {
  set_time_limit(120s)
  with_ledger(() => {
    enter_two_swaps()
    fill_log_to_the_brink()
    expect_all_or_nothing(Write.strike_swap.command, ignored_files: log_files)
  })
}

test "whatever fails, an import that sets off a checkpoint is recorded whole or not at all"
    with scenarios {
  set_time_limit(120s)
  with_ledger(() => {
    prepare_import(true)
    expect_all_or_nothing(Write.import_rows.command, reports: ["export"], ignored_files: log_files)
  })
}

test "whatever fails, a move that sets off a checkpoint is recorded whole or not at all"
    with scenarios {
  set_time_limit(120s)
  with_ledger(() => {
    prepare_move()
    fill_log_to_the_brink()
    expect_all_or_nothing(Write.move_round.command, reports: ["export"], ignored_files: log_files)
  })
}
