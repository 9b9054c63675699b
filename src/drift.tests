test "the baseline is the lowest of three readings, in any order" {
  expect baseline([3000, 3010, 9000]) == 3000
  expect baseline([9000, 3000, 3010]) == 3000
  expect baseline([3010, 9000, 3000]) == 3000
  expect baseline([3000, 3000, 30]) == 30
}

test "with fewer readings, the baseline is the lowest" {
  expect baseline([3000]) == 3000
  expect baseline([3000, 4800]) == 3000
  expect baseline([4800, 3000]) == 3000
}

test "drift is in whole permille, rounded toward zero" {
  expect permille(3000, 3000) == 0
  expect permille(3599, 3000) == 199
  expect permille(3600, 3000) == 200
  expect permille(2999, 3000) == 0
  expect permille(2995, 3000) == -1
}

test "the most extreme readings have a drift" {
  expect permille(Int.max_value(), 1) == i128(Int.max_value() - 1) * 1000
  expect permille(1, Int.max_value()) == -999
}

test "a jar is flagged from each level up" {
  expect default_levels.flag(each(-999, 0, 199)) == :ok
  expect default_levels.flag(each(200, 499)) == :warning
  expect default_levels.flag(each(500, 1_000_000)) == :failure
}
