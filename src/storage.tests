import bytes
import ./helpers { day }
import ./ledger { Action }

// For the tests that pad a log until a checkpoint is due.
pub const checkpoint_bytes = min_checkpoint_bytes

fn record_of(action: Action) -> List<u8> { bytes.encode(Change { string: "A", action }) }

test "a saved record that's unreadable or breaks a rule isn't passed over" {
  var ledger = Ledger()
  expect not replay(edit ledger, record_of(:swap(1, day(3))))
  expect replay(edit ledger, record_of(:add_string(1, day(1))))
  expect replay(edit ledger, record_of(:round(day(4), Map.of_pairs([(1, 3000)]), 1)))
  expect not replay(edit ledger, record_of(:swap(1, day(3))))
  expect not replay(edit ledger, "not a change")
  expect ledger.string("A").jars.size() == 1
}

test "a record of several changes is refused if any of them breaks a rule" {
  start = Change { string: "A", action: :add_string(1, day(1)) }
  swap = Change { string: "A", action: :swap(1, day(3)) }
  early_swap = Change { string: "A", action: :swap(1, day(2)) }
  var whole = Ledger(), broken = Ledger()
  expect replay(edit whole, encode([start, early_swap, swap]))
  expect whole.string("A").jars.size() == 3
  expect not replay(edit broken, encode([start, swap, early_swap]))
}
