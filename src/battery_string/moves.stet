// Moving a round to the time that it was really taken.
part of battery_string

// Corrects the time of a round, and returns how many readings it has. Each goes to the jar that was
// in its position at the new time, which is another if there's a swap between the two.
pub fn BatteryString.move_round(edit self, move: Move) -> Size {
  claim succeeds == (old self).accepts_move(move)
  claim if succeeds { @is_move_of(old self, move) }
  claim if succeeds {
    result == (old self).count_measured(move.from, (old @positions).size())
  }

  claim if fails { identical(self, old self) }

  // Whatever the two times are, no position loses a value, or gains one that it never read.
  claim every number: PositionNumber {
    every value: MicroOhms {
      @ever_read(number, value) == (old self).ever_read(number, value)
    }
  }

  round = @round_at(move.from)
  if round.is_empty() { fail Refusal.no_such_round }

  // Only this can be refused, so it comes before anything is struck.
  _ = @record_round(move.to, round)
  @strike_round(move.from, round)
  round.size
}

// Returns every reading that the string has at this time, in the order of their positions.
fn BatteryString.round_at(self, time: Moment) -> Round {
  claim succeeds
  claim if succeeds { @is_round_at(result, time, @positions.size()) }
  claim if succeeds { result.size == @count_measured(time, @positions.size()) }

  var round = Round()
  if time < @installed_at { return round }

  for index in 0..@size() {
    invariant @is_round_at(round, time, index) and round.size == @count_measured(time, index)

    number = index + 1
    if @jars.at(@jar_at(number, time)).reading_at(time) is some(reading) {
      round[number] = reading.micro_ohms
    }
  }

  round
}

fn BatteryString.strike_round(edit self, taken_at: Moment, round: Round) {
  proved require @has_round(taken_at, round)
  claim succeeds
  claim @has_same_jars(old self)
  claim every number: PositionNumber {
    every reading: Reading {
      @has_reading(number, reading)
        == ((old self).has_reading(number, reading)
          and not (reading.taken_at == taken_at and round.has(number)))
    }
  }

  for number, _ in round {
    invariant every each: PositionNumber {
      every reading: Reading {
        @has_reading(each, reading)
          == ((old self).has_reading(each, reading)
            and not (reading.taken_at == taken_at and round.has(each) and not _rest.has(each)))
      }
    }

    @strike(number, taken_at)
  }
}
