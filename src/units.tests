test "milliohms convert exactly" (micro_ohms: MicroOhms) {
  cell = "{micro_ohms / 1000}.{(micro_ohms % 1000).zero_pad(3)}"
  expect Unit.milliohms.read(cell) == micro_ohms
  expect Unit.milliohms.read(cell.without_trailing_zeros()) == micro_ohms
  expect Unit.micro_ohms.read("{micro_ohms}") == micro_ohms
}

expect Unit.milliohms.read("3.51") == 3510
expect Unit.milliohms.read("3") == 3000
expect Unit.milliohms.read("1.005") == 1005
expect Unit.milliohms.read("9223372036854775.807") == Int.max_value()

test "what isn't plainly a reading isn't guessed at" {
  for cell in ["", "-", "0", "-5", " 3", "3 ", "3,5", "1e3", "9223372036854775808"] {
    expect Unit.all.all(unit => unit.read(cell) is none)
  }

  for cell in ["2.9105", "3.5100", "0.000", "-0.5", "3.-5", ".5", "3.", "3.5.1", "3.5e1"] {
    expect Unit.milliohms.read(cell) is none
  }

  expect Unit.milliohms.read("9223372036854775.808") is none
  expect Unit.micro_ohms.read("3510.0") is none
}
