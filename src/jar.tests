import ./helpers { day }

fn jar_with(readings: [(Int, MicroOhms)]) -> Jar {
  var jar = Jar(day(0))
  for (number, micro_ohms) in readings {
    jar.add_reading(Reading { taken_at: day(number), micro_ohms })
  }

  jar
}

test "a new jar has no baseline and no drift" {
  expect Jar(day(0)).baseline() is none
  expect Jar(day(0)).latest_drift() is none
}

test "readings after the third don't move the baseline" {
  jar = jar_with([(1, 3000), (2, 3020), (3, 2980), (4, 4500), (5, 4800)])
  expect jar.baseline() == 2980
  expect jar.drift_of(3) == 510
  expect jar.latest_drift() == 610
}

test "a fourth reading doesn't move the baseline, even if it's the lowest" {
  jar = jar_with([(1, 3000), (2, 3020), (3, 3010), (4, 2400), (5, 3000)])
  expect jar.baseline() == 3000
  expect jar.drift_of(3) == -200
  expect jar.latest_drift() == 0
}

test "a reading that's entered late can push the lowest out of the first three" {
  var jar = jar_with([(1, 4500), (3, 4600), (4, 3000)])
  expect jar.baseline() == 3000
  jar.add_reading(Reading { taken_at: day(2), micro_ohms: 4550 })
  expect jar.baseline() == 4500
}

test "first and latest go by when a reading was taken, not when it was entered" {
  jar = jar_with([(5, 4800), (4, 4500), (1, 3000), (3, 2980), (2, 3020)])
  expect jar.baseline() == 2980
  expect jar.latest_drift() == 610
}

test "a reading is found only at its own time" {
  jar = jar_with([(1, 3000), (3, 3020)])
  expect jar.reading_at(day(3)) == Reading { taken_at: day(3), micro_ohms: 3020 }
  expect jar.reading_at(day(each(0, 2, 4))) is none
}

test "service includes the moment of installation, but not that of retirement" {
  var jar = Jar(day(1))
  jar.retire(day(3))
  expect [0, 1, 2, 3].map(n => jar.was_in_service_at(day(n))) == [false, true, true, false]
}

test "once a first reading is removed, the next one helps to set the baseline" {
  var jar = jar_with([(1, 30), (2, 3010), (3, 3020), (4, 3000)])
  expect jar.baseline() == 30
  expect jar.remove_reading(day(1))
  expect not jar.remove_reading(day(1))
  expect jar.baseline() == 3000
}
