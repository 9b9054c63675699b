import ./helpers { day }

fn Ledger.make(edit self, string: Name, action: Action) -> Outcome {
  @apply(Change { string, action })
}

test "a string is added once" {
  var ledger = Ledger()
  expect ledger.make("A", :add_string(24, day(1))) == :recorded
  expect ledger.make("A", :add_string(24, day(1))) == :already_recorded
  expect ledger.make("A", :add_string(12, day(1))) fails :name_taken("A")
  expect ledger.make("A", :add_string(24, day(2))) fails :name_taken("A")
  expect ledger.string("A").size() == 24
}

test "a change reaches only the string that it names" {
  var ledger = Ledger()
  _ = ledger.make("A", :add_string(2, day(1)))
  _ = ledger.make("B", :add_string(2, day(1)))
  expect ledger.make("B", :swap(1, day(2))) == :recorded
  expect ledger.make("C", :swap(1, day(2))) fails :no_such_string("C")
  expect ledger.string("A").jars.size() == 2 and ledger.string("B").jars.size() == 3
}

test "a move says how many readings it moved, and leaves another string's round alone" {
  var ledger = Ledger()
  round: Action = :round(day(3), Map.of_pairs([(1, 3100), (2, 3200)]), none)
  for name in ["A", "B"] {
    _ = ledger.make(name, :add_string(2, day(1)))
    _ = ledger.make(name, round)
  }

  move: Action = :move_round(Move { from: day(3), to: day(2) })
  expect ledger.make("B", move) == :moved(2)
  expect ledger.make("B", move) fails :no_such_round
  expect ledger.make("C", move) fails :no_such_string("C")
  expect ledger.make("A", round) == :already_recorded
}

test "a name has to be visible, and safe to print" {
  expect is_name("UPS 1 Süd")
  expect not is_name(each("", "  ", "A\nB", "A\u{1b}[2J"))
}

test "a change reads back as it was written" (change: Change) {
  expect bytes.try_decode<Change>(bytes.encode(change)) == change
}

test "any number of changes read back as they were written" (changes: List<Change>) {
  expect decode(encode(changes)) == changes
}

test "a change on its own is written as earlier versions wrote it" (change: Change) {
  expect encode([change]) == bytes.encode(change)
}

test "a list of changes has an outcome for each, or else names the one that's refused" {
  var ledger = Ledger()
  _ = ledger.make("A", :add_string(2, day(1)))
  swap = Change { string: "A", action: :swap(1, day(2)) }
  expect ledger.apply_all([swap, swap]) == [:recorded, :already_recorded]
  expect ledger.apply_all([swap, Change { ..swap, string: "B" }]) fails Refused {
    index: 1,
    reason: :name(:no_such_string("B")),
  }

  expect ledger.apply_all([Change { ..swap, action: :swap(3, day(2)) }, swap]) fails Refused {
    index: 0,
    reason: :rule(:no_such_position(3, 2)),
  }
}
