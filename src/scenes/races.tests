// Commands that run at the same time on one ledger.
import server/scenarios
import ../main { Write, enter, expect_one_after_the_other, simple_writes, with_ledger }
import ./histories { enter_rounds, enter_two_swaps, prepare_import, prepare_move }
import ./padding { fill_log_to_the_brink }

test "two commands at once act as if one ran after the other" with scenarios {
  set_time_limit(120s)
  with_ledger(() => {
    enter("round A --at 2020-03-01T09:00 3020 6010 4040")
    second = each(simple_writes.map(write => write.command) + ["show"])
    expect_one_after_the_other(Write.swap.command, second)
  })
}

test "a swap that's struck during another command acts as if one ran after the other"
    with scenarios {
  set_time_limit(120s)
  with_ledger(() => {
    enter_two_swaps()
    second = each(Write.strike_swap.command, Write.swap.command, Write.round.command, "history A 3")
    expect_one_after_the_other(Write.strike_swap.command, second)
  })
}

test "a move and another command at once act as if one ran after the other" with scenarios {
  set_time_limit(120s)
  with_ledger(() => {
    prepare_move()

    // If it comes first, one round adds to the move's count, and the other stands in its way.
    second = each(
      Write.move_round.command,
      Write.round.command,
      "round A --at 2020-05-01T09:00 3=4101",
      "strike A 3 --at 2020-07-01T09:00",
      Write.strike_swap.command,
      "export",
    )
    expect_one_after_the_other(Write.move_round.command, second, reports: ["export"])
  })
}

test "an import and another command at once act as if one ran after the other" with scenarios {
  set_time_limit(120s)
  with_ledger(() => {
    prepare_import(false)

    // The swap and the round each clash with the file, so whichever comes second is refused.
    second = each(
      Write.import_rows.command,
      "{Write.import_rows.command} --dry-run",
      Write.swap.command,
      Write.round.command,
      "export",
    )
    expect_one_after_the_other(Write.import_rows.command, second, reports: ["export"])
  })
}

test "a command that runs during a checkpoint neither misses a change nor is lost" with scenarios {
  set_time_limit(120s)
  with_ledger(() => {
    enter_rounds()
    fill_log_to_the_brink()
    expect_one_after_the_other(Write.swap.command, each(Write.round.command, "show"))
  })
}
