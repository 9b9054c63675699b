// Recording a round's readings, and striking one of them.
part of battery_string

// Returns the round's readings that aren't recorded yet, each with the jar that it belongs to.
fn BatteryString.unrecorded(self, taken_at: Moment, round: Round) -> Map<Id<Jar>, MicroOhms> {
  claim succeeds == @accepts_round(taken_at, round)
  claim if succeeds {
    every number, micro_ohms in round {
      @is_placed(number, Reading { taken_at, micro_ohms }, result)
    }
  }

  claim if succeeds {
    every id, micro_ohms in result {
      @measures(round, taken_at, id, micro_ohms) and @jars.at(id).reading_at(taken_at) is none
    }
  }

  var fresh = Map<Id<Jar>, MicroOhms>()
  for number, micro_ohms in round {
    invariant every done, value in round {
      _rest.has(done) or @is_placed(done, Reading { taken_at, micro_ohms: value }, fresh)
    }

    id = @jar_at(number, taken_at)
    match @jars.at(id).reading_at(taken_at) {
      none => fresh[id] = micro_ohms
      some(earlier) => if earlier.micro_ohms != micro_ohms {
        fail Refusal.different_reading(number, earlier.micro_ohms)
      }
    }
  }

  fresh
}

// Gives each reading to the jar that was in its position when the round was taken.
pub fn BatteryString.record_round(edit self, taken_at: Moment, round: Round) -> Outcome {
  claim succeeds == (old self).accepts_round(taken_at, round)
  claim if succeeds { @is_round_of(old self, taken_at, round) }
  claim if succeeds { @has_round(taken_at, round) }
  claim if succeeds { result is not :moved(_) }
  claim if succeeds {
    (result == :already_recorded) == (old self).has_round(taken_at, round)
  }

  claim if fails or result == :already_recorded { identical(self, old self) }

  fresh = @unrecorded(taken_at, round)
  for id, micro_ohms in fresh {
    invariant @has_same_jars(old self)
    invariant every other: Id<Jar> {
      if (old @jars).get(other) is some(before) {
        @jars.has(other) and every reading: Reading {
          @jars.at(other).readings.has(reading)
            == (before.readings.has(reading)
              or (not _rest.has(other)
                and reading.taken_at == taken_at
                and fresh.get(other) == reading.micro_ohms))
        }
      }
    }

    invariant every other: Id<Jar> {
      if _rest.has(other) { identical(@jars.get(other), (old @jars).get(other)) }
    }

    @jars.at(id).add_reading(Reading { taken_at, micro_ohms })
  }

  if fresh.is_empty() { :already_recorded } else { :recorded }
}

// Takes back a reading that was mistyped, or was entered before the swap that preceded it.
pub fn BatteryString.strike(edit self, number: PositionNumber, taken_at: Moment) {
  claim succeeds == (old self).was_measured(number, taken_at)
  claim if succeeds { @is_strike_of(old self, number, taken_at) }
  claim not @was_measured(number, taken_at)
  claim if fails { identical(self, old self) }

  id = @jar_at(number, taken_at)
  if not @jars.at(id).remove_reading(taken_at) { fail Refusal.no_such_reading(number) }
}
