// A changed byte in a ledger's files, and the seals that keep it from going unnoticed.
import server/scenarios { power_loss, read_file_bytes, write_file }
import ../main {
  Write, already_recorded, damaged, enter, jars, log_contents, log_files, with_ledger, with_machine,
}
import ../storage { checkpoint_bytes }
import ./histories { enter_rounds, restore_old_ledger }
import ./padding { padding_command, set_off_checkpoint }

test "a damaged ledger is refused, and left as it is" with scenarios {
  with_ledger(() => {
    enter_rounds()
    var log = read_file_bytes("room/ledger.0") else panic("the log starts in this file")
    log[each(5, 35, 80, 150)] ^= 4
    write_file("room/ledger.0", log)

    expect jars("flags") == damaged
    expect jars("swap A 1 --at 2020-06-01T10:00").exit_code == 3
    expect read_file_bytes("room/ledger.0") == log
  })
}

test "damage to the last round doesn't pass for a ledger that never had it" with scenarios {
  size = each(41, 42, 43)
  with_ledger(size, installed_at: "2026-01-05T08:00", () => {
    enter("round A --at 2026-01-05T09:00{" 3500".repeat(size)}")
    enter("round A --at 2026-04-06T09:00 5600{" 3500".repeat(size - 1)}")
    expect jars("flags").stdout.contains("1 failure")

    var log = read_file_bytes("room/ledger.0") else panic("the log starts in this file")
    log[400] = 'X'
    write_file("room/ledger.0", log)
    expect jars("flags") == damaged
    expect jars("swap A 1 --at 2026-06-01T10:00").exit_code == 3
    expect read_file_bytes("room/ledger.0") == log
  })
}

// Changes each byte of the ledger's files in turn, apart from those inside a run of equal ones.
fn expect_no_silent_damage(change: fn(u8) -> u8) {
  intact = (jars("show"), jars("export"))
  expect intact.0.exit_code == 0
  for file in log_files {
    whole = read_file_bytes(file) else panic("a ledger has both files")
    for at, byte in whole {
      if whole.get(at - 1) == byte and whole.get(at + 1) == byte { continue }
      var changed = copy whole
      changed[at] = change(byte)
      write_file(file, changed)
      shown = jars("show")
      if shown != damaged { expect (shown, jars("export")) == intact }
    }

    write_file(file, whole)
  }
}

// What last made the ledger say "recorded" or "already recorded".
type LastChange = first_string | swap | repeat | checkpoint | recovery | old_swap | old_repeat

fn LastChange.make(self) {
  if self is :old_swap | :old_repeat {
    restore_old_ledger()
  } else {
    expect jars("add-string A 1 --at 2020-01-01T08:00").stdout == "recorded\n"
  }

  match self {
    :first_string => {}
    :swap | :repeat | :recovery => {
      swap = "swap A 1 --at 2020-06-01T10:00"
      enter(swap)
      if self is :recovery { power_loss() }
      if self is not :swap { expect jars(swap) == already_recorded }
    }
    :checkpoint => set_off_checkpoint()
    :old_swap => enter("swap 'A ' 1 --at 2020-06-01T10:00")
    :old_repeat => expect jars("set-levels 'A ' --warning 250 --failure 400") == already_recorded
  }
}

test "one changed byte leaves the reports as they were, or has the ledger refused as damaged"
    with scenarios {
  set_time_limit(120s)
  with_machine(() => {
    each(LastChange.all).make()
    if each(false, true) { power_loss() }
    expect_no_silent_damage(byte => byte ^ 1)

    // A zero looks like a write that was lost, and a line break like the end of a record.
    for other in "\u{0}\n".bytes { expect_no_silent_damage(_ => other) }
  })
}

test "a change that's run again after any failure is as safe from damage as any other"
    with scenarios {
  set_time_limit(120s)
  with_ledger(() => {
    enter("round A --at 2020-03-01T09:00 1=3000")
    write = each(Write.swap, Write.strike)
    simulate(() => { _ = jars(write.command) })
    again = jars(write.command)
    if again.exit_code != 0 {
      // The log may say first that it dropped a torn write.
      expect write is :strike and again.exit_code == 1
      expect again.stderr.ends_with("jars: position 1 has no reading at that time\n")
    }

    power_loss()
    expect_no_silent_damage(byte => byte ^ 1)
  })
}

test "a repeat or a refusal adds nothing to a ledger, even just after a checkpoint" with scenarios {
  with_ledger(() => {
    added = padding_command(each(1, checkpoint_bytes))
    enter(added)
    before = log_contents()
    expect jars(added) == already_recorded
    expect jars("swap B 1 --at 2020-03-01T10:00").exit_code == 1
    expect log_contents() == before
  })
}
