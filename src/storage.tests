import ./helpers { day }
import ./ledger { Action }

fn record_of(action: Action) -> List<u8> { bytes.encode(Change { string: "A", action }) }

test "a saved record that's unreadable or breaks a rule isn't passed over" {
  var ledger = Ledger()
  expect not replay(edit ledger, record_of(:swap(1, day(3))))
  expect replay(edit ledger, record_of(:add_string(1, day(1))))
  expect replay(edit ledger, record_of(:round(day(4), Map.of_pairs([(1, 3000)]), 1)))
  expect not replay(edit ledger, record_of(:swap(1, day(3))))
  expect not replay(edit ledger, "not a change")
  expect ledger.string("A").jars.size() == 1
}
