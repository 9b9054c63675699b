import ./helpers { day }

// Returns the micro-ohms of each jar that the position has held, oldest first.
fn BatteryString.values(self, number: PositionNumber) -> List<List<MicroOhms>> {
  @jars_of(@position(number)).map(id => @jars.at(id).readings.map(reading => reading.micro_ohms))
}

fn BatteryString.enter(edit self, on: Int, readings: [(PositionNumber, MicroOhms)]) -> Outcome {
  @record_round(day(on), Map.of_pairs(readings))
}

test "a round's readings go to their own positions" {
  var string = BatteryString(3, day(1))
  expect string.enter(1, [(3, 3300), (1, 3100)]) == :recorded
  expect string.values(1) == [[3100]]
  expect string.values(2) == [[]]
  expect string.values(3) == [[3300]]
}

test "entering a round again adds only what's missing" {
  var string = BatteryString(2, day(1))
  _ = string.enter(2, [(1, 3100)])
  expect string.enter(2, [(1, 3100)]) == :already_recorded
  expect string.enter(2, [(1, 3100), (2, 3200)]) == :recorded
  expect string.values(1) == [[3100]] and string.values(2) == [[3200]]
}

test "a round with one bad reading is refused whole" {
  var string = BatteryString(2, day(1))
  _ = string.enter(2, [(2, 3200)])
  expect string.enter(2, [(1, 3100), (2, 3201)]) fails :different_reading(2, 3200)
  expect string.enter(3, [(1, 3100), (3, 3300)]) fails :no_such_position(3, 2)
  expect string.enter(0, [(1, 3100)]) fails :before_first_jar(1)
  expect string.values(1) == [[]] and string.values(2) == [[3200]]
}

test "a swap leaves the old jar its history, and gives the new one none" {
  var string = BatteryString(2, day(1))
  _ = string.enter(2, [(1, 3100), (2, 3200)])
  expect string.swap(1, day(3)) == :recorded
  expect string.values(1) == [[3100], []]
  expect string.values(2) == [[3200]]
}

test "a round that's entered late goes to the jar that was there at the time" {
  var string = BatteryString(1, day(1))
  _ = string.swap(1, day(3))
  _ = string.swap(1, day(5))
  for on in [6, 2, 4, 3, 5] { _ = string.enter(on, [(1, 1000 * on)]) }
  expect string.values(1) == [[2000], [3000, 4000], [5000, 6000]]
}

test "a swap that's entered again isn't made twice, even after another" {
  var string = BatteryString(1, day(1))
  _ = string.swap(1, day(3))
  expect string.swap(1, day(3)) == :already_recorded
  _ = string.swap(1, day(5))
  expect string.swap(1, day(3)) == :already_recorded
  expect string.values(1).size == 3
}

test "a swap has to come after the jar's installation and its readings" {
  var string = BatteryString(1, day(1))
  _ = string.enter(4, [(1, 3100)])
  expect string.swap(1, day(each(0, 1))) fails :swap_too_early(1, _)
  expect string.swap(1, day(each(2, 4))) fails :swap_before_reading(1, _)
  expect string.swap(2, day(5)) fails :no_such_position(2, 1)
  expect string.values(1) == [[3100]]
}

test "any of a position's swaps can be struck, and the other jars keep their order" {
  var string = BatteryString(2, day(1))
  for on in [2, 3, 4] { _ = string.swap(1, day(on)) }
  _ = string.swap(2, day(2))
  for on in 1..=4 { _ = string.enter(on, [(1, on), (2, on)]) }

  (struck, expected): (Int, List<List<MicroOhms>>) =
    each((2, [[1, 2], [3], [4]]), (3, [[1], [2, 3], [4]]), (4, [[1], [2], [3, 4]]))
  string.strike_swap(1, day(struck))
  expect string.values(1) == expected
  expect string.values(2) == [[1], [2, 3, 4]]
}

test "only a swap that the position has can be struck, and only once" {
  var string = BatteryString(2, day(1))
  for on in [3, 5] { _ = string.swap(1, day(on)) }
  string.strike_swap(1, day(5))
  expect string.strike_swap(1, day(each(0, 1, 2, 4, 5))) fails :no_such_swap(1)
  expect string.strike_swap(1, day(3) + each(-1m, 1m)) fails :no_such_swap(1)
  expect string.strike_swap(2, day(3)) fails :no_such_swap(2)
  expect string.strike_swap(3, day(3)) fails :no_such_position(3, 2)
  expect string.values(1).size == 2
}

test "a struck swap can be entered again, under the usual rules" {
  var string = BatteryString(1, day(1))
  _ = string.swap(1, day(3))
  string.strike_swap(1, day(3))
  expect string.swap(1, day(3)) == :recorded

  _ = string.enter(4, [(1, 3100)])
  string.strike_swap(1, day(3))
  expect string.swap(1, day(3)) fails :swap_before_reading(1, _)
}

// Returns the day and the micro-ohms of each reading that the position has.
fn BatteryString.dated(self, number: PositionNumber) -> List<(Int, Int)> {
  @jars_of(@position(number)).flat_map(id => @jars.at(id).readings.map(reading => {
    ((reading.taken_at - day(0)).seconds() / 86_400, Int(reading.micro_ohms))
  }))
}

fn BatteryString.move(edit self, from: Int, to: Int) -> Size {
  @move_round(Move { from: day(from), to: day(to) })
}

test "a round can be moved either way past others, however it was entered" {
  var string = BatteryString(3, day(1))
  for on in [2, 6] { _ = string.enter(on, [(1, on), (2, on)]) }
  _ = string.enter(4, [(3, 3300)])
  _ = string.enter(4, [(1, 3100)])

  to = each(1, 3, 5, 7)
  expect string.move(4, to) == 2
  expect string.dated(1) == [(2, 2), (6, 6), (to, 3100)].sorted()
  expect string.dated(2) == [(2, 2), (6, 6)]
  expect string.dated(3) == [(to, 3300)]
}

test "a move needs a reading in that very minute" {
  var string = BatteryString(1, day(1))
  _ = string.enter(2, [(1, 3100)])
  from = each(day(0), day(1), day(2) - 1m, day(2) + 1m)
  expect string.move_round(Move { from, to: day(3) }) fails :no_such_round
  expect string.dated(1) == [(2, 3100)]
}

test "a moved reading becomes one with its like, and still counts" {
  var string = BatteryString(3, day(1))
  _ = string.enter(2, [(1, 3100), (3, 3300)])
  _ = string.enter(3, [(1, 3100), (2, 3200)])
  _ = string.enter(4, [(1, 3100)])
  expect string.move(3, 2) == 2
  expect string.move(4, 2) == 1
  expect [1, 2, 3].map(number => string.dated(number)) == [[(2, 3100)], [(2, 3200)], [(2, 3300)]]
}

test "a move that one position can't take is refused whole, and names the lowest" {
  var string = BatteryString(3, day(1))
  _ = string.enter(2, [(3, 3301), (2, 3201)])
  _ = string.enter(3, [(3, 3300), (2, 3200), (1, 3100)])
  expect string.move(3, 2) fails :different_reading(2, 3201)
  expect string.move(3, 0) fails :before_first_jar(1)
  expect [1, 2, 3].map(number => string.dated(number))
    == [[(3, 3100)], [(2, 3201), (3, 3200)], [(2, 3301), (3, 3300)]]
}

test "a reading that's moved past a swap goes to the jar that was there at its new time" {
  var string = BatteryString(2, day(1))
  for on in [3, 5] { _ = string.swap(1, day(on)) }
  _ = string.enter(4, [(1, 3100), (2, 3200)])

  (to, expected): (Int, List<List<MicroOhms>>) =
    each((2, [[3100], [], []]), (3, [[], [3100], []]), (5, [[], [], [3100]]))
  expect string.move(4, to) == 2
  expect string.values(1) == expected
  expect string.values(2) == [[3200]]
}
