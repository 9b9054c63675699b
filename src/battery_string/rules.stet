// The terms in which a string's claims are stated. None of this runs.
part of battery_string

// Jars and positions.

spec fn left_before(earlier: Jar, later: Jar) -> Bool {
  earlier.retired_at is some(end) and end <= later.installed_at
}

// True if the string has this many positions, the default levels, and no readings or retired jars.
pub spec fn BatteryString.is_new(self, size: Int, installed_at: Moment) -> Bool {
  @positions.size() == size
    and @installed_at == installed_at
    and @levels == drift.default_levels
    and every id: Id<Jar> {
      if @jars.get(id) is some(jar) { jar.retired_at is none and jar.readings.is_empty() }
    }
}

// The jar that's in the position now.
pub spec fn BatteryString.present_jar(self, number: Int) -> Jar {
  require 1 <= number <= @positions.size()

  @jars.at(@positions.at(@positions.id_at(number - 1)).jar_in_service)
}

// True if the jar is in the position with this number, or once was.
pub spec fn BatteryString.is_jar_of(self, id: Id<Jar>, number: Int) -> Bool {
  @held.owner_of(id) is some(position) and @positions.position_of(position) + 1 == number
}

// True if one of the jars that the position has held has this reading.
pub spec fn BatteryString.has_reading(self, number: Int, reading: Reading) -> Bool {
  any id: Id<Jar> {
    @is_jar_of(id, number) and @jars.at(id).readings.has(reading)
  }
}

// True if nothing but readings can differ: the levels are the same, each position has the same
// jars, and each jar has the same time in service.
pub spec fn BatteryString.has_same_jars(self, before: BatteryString) -> Bool {
  @levels == before.levels
    and @installed_at == before.installed_at
    and identical(@positions, before.positions)
    and identical(@held, before.held)
    and every id: Id<Jar> {
      @jars.has(id) == before.jars.has(id)
        and if @jars.has(id) {
          @jars.at(id).installed_at == before.jars.at(id).installed_at
            and @jars.at(id).retired_at == before.jars.at(id).retired_at
        }
    }
}

// True if the string was installed at the same time, and every position has the number that it had.
pub spec fn BatteryString.has_same_positions(self, before: BatteryString) -> Bool {
  @installed_at == before.installed_at
    and @positions.size() == before.positions.size()
    and every id: Id<Position> {
      @positions.has(id) == before.positions.has(id)
        and if @positions.has(id) {
          @positions.position_of(id) == before.positions.position_of(id)
        }
    }
}

// Rounds and strikes.

// True if each of the round's positions had a jar at that time, and has no other value for it.
pub spec fn BatteryString.accepts_round(self, taken_at: Moment, round: Round) -> Bool {
  every number, micro_ohms in round {
    number <= @positions.size() and taken_at >= @installed_at and every other: Reading {
      if other.taken_at == taken_at and @has_reading(number, other) {
        other.micro_ohms == micro_ohms
      }
    }
  }
}

// True if every reading of the round is stored, each in its own position.
pub spec fn BatteryString.has_round(self, taken_at: Moment, round: Round) -> Bool {
  every number, micro_ohms in round { @has_reading(number, Reading { taken_at, micro_ohms }) }
}

// True if each jar has the readings that it had before, and the one that the round took of it, and
// no others, and nothing else has changed.
pub spec fn BatteryString.is_round_of(
  self,
  before: BatteryString,
  taken_at: Moment,
  round: Round,
) -> Bool {
  @has_same_jars(before) and every id: Id<Jar> {
    every reading: Reading {
      if before.jars.has(id) {
        @jars.at(id).readings.has(reading)
          == (before.jars.at(id).readings.has(reading)
            or (reading.taken_at == taken_at
              and before.measures(round, taken_at, id, reading.micro_ohms)))
      }
    }
  }
}

// True if the round has this value for the position that the jar was in at that time.
spec fn BatteryString.measures(self, round: Round, time: Moment, id: Id<Jar>, value: Int) -> Bool {
  @held.owner_of(id) is some(position)
    and @jars.at(id).serves(time)
    and round.get(@positions.position_of(position) + 1) == value
}

// True if the jar that was in the position at the time has the reading, or is down for it in
// `fresh`.
spec fn BatteryString.is_placed(
  self,
  number: Int,
  reading: Reading,
  fresh: Map<Id<Jar>, MicroOhms>,
) -> Bool {
  any id: Id<Jar> {
    @is_jar_of(id, number)
      and @jars.at(id).serves(reading.taken_at)
      and (fresh.get(id) == reading.micro_ohms or @jars.at(id).readings.has(reading))
  }
}

// True if one of the jars that the position has held has a reading at this time.
pub spec fn BatteryString.was_measured(self, number: Int, time: Moment) -> Bool {
  any reading: Reading { reading.taken_at == time and @has_reading(number, reading) }
}

// True if the position's reading at that time is gone, and nothing else has changed.
pub spec fn BatteryString.is_strike_of(
  self,
  before: BatteryString,
  number: Int,
  taken_at: Moment,
) -> Bool {
  @has_same_jars(before) and every id: Id<Jar> {
    every reading: Reading {
      if before.jars.has(id) {
        @jars.at(id).readings.has(reading)
          == (before.jars.at(id).readings.has(reading)
            and not (before.is_jar_of(id, number) and reading.taken_at == taken_at))
      }
    }
  }
}

// Moves.

// True if the round has just the readings that the first `count` positions have at this time.
spec fn BatteryString.is_round_at(self, round: Round, taken_at: Moment, count: Int) -> Bool {
  every number: PositionNumber {
    every micro_ohms: MicroOhms {
      (round.get(number) == micro_ohms)
        == (number <= count and @has_reading(number, Reading { taken_at, micro_ohms }))
    }
  }
}

// How many of the first `count` positions have a reading at this time.
pub spec fn BatteryString.count_measured(self, time: Moment, count: Int) -> Int {
  if count <= 0 { return 0 }
  @count_measured(time, count - 1) + if @was_measured(count, time) { 1 } else { 0 }
}

spec fn BatteryString.ever_read(self, number: Int, micro_ohms: MicroOhms) -> Bool {
  any taken_at: Moment { @has_reading(number, Reading { taken_at, micro_ohms }) }
}

// True if there's a reading to move, the string was installed by the new time, and no position has
// different values at the two times.
pub spec fn BatteryString.accepts_move(self, move: Move) -> Bool {
  (any number: PositionNumber { @was_measured(number, move.from) })
    and move.to >= @installed_at
    and every number: PositionNumber {
      every moved: Reading {
        every other: Reading {
          if moved.taken_at == move.from and other.taken_at == move.to {
            not (@has_reading(number, moved) and @has_reading(number, other))
              or moved.micro_ohms == other.micro_ohms
          }
        }
      }
    }
}

// True if each position has nothing at the old time, has at the new time the value that it had at
// either, and is otherwise as it was.
pub spec fn BatteryString.is_move_of(self, before: BatteryString, move: Move) -> Bool {
  @has_same_jars(before) and every number: PositionNumber {
    every reading: Reading {
      @has_reading(number, reading)
        == ((reading.taken_at != move.from and before.has_reading(number, reading))
          or (reading.taken_at == move.to
            and before.has_reading(number, Reading { ..reading, taken_at: move.from })))
    }
  }
}

// Swaps.

// True if one of the position's jars was retired at this time.
pub spec fn BatteryString.was_swapped(self, number: Int, time: Moment) -> Bool {
  any id: Id<Jar> { @is_jar_of(id, number) and @jars.at(id).retired_at == time }
}

// True if the time comes after the installation and all the readings of the position's present jar.
pub spec fn BatteryString.accepts_swap(self, number: Int, time: Moment) -> Bool {
  if not (1 <= number <= @positions.size()) { return false }
  jar = @present_jar(number)
  jar.installed_at < time and every reading in jar.readings { reading.taken_at < time }
}

// True if the position has a new jar with no readings, the jar that it had before is retired with
// its whole history, and every other jar is as it was and where it was.
pub spec fn BatteryString.is_swap_of(
  self,
  before: BatteryString,
  number: Int,
  time: Moment,
) -> Bool {
  if not (1 <= number <= before.positions.size()) { return false }
  position = before.positions.id_at(number - 1)
  if not @has_same_positions(before) { return false }

  new_id = @positions.at(position).jar_in_service
  old_id = before.positions.at(position).jar_in_service
  @levels == before.levels
    and not before.jars.has(new_id)
    and @jars.at(new_id).installed_at == time
    and @jars.at(new_id).readings.is_empty()
    and @jars.has(old_id)
    and @jars.at(old_id).retired_at == time
    and @jars.at(old_id).installed_at == before.jars.at(old_id).installed_at
    and @jars.at(old_id).readings == before.jars.at(old_id).readings
    and every id: Id<Jar> {
      id == new_id
        or (@held.owner_of(id) == before.held.owner_of(id)
          and (id == old_id or identical(@jars.get(id), before.jars.get(id))))
    }
}

// True if that one swap is gone, and every position has the other swaps and the readings that it
// had.
pub spec fn BatteryString.is_swap_strike_of(
  self,
  before: BatteryString,
  number: Int,
  time: Moment,
) -> Bool {
  @levels == before.levels
    and @has_same_positions(before)
    and every each: PositionNumber {
      every at: Moment {
        @was_swapped(each, at)
          == (before.was_swapped(each, at) and not (each == number and at == time))
      }
    }
    and every each: PositionNumber {
      every reading: Reading {
        @has_reading(each, reading) == before.has_reading(each, reading)
      }
    }
}
