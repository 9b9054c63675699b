// One string of jars: its positions, and every jar that each of them has held.
part battery_string/rules

import idmap { Groups, Id, IdMap }
import ./drift { Levels, MicroOhms }
import ./jar { Jar, Reading }

// Positions are numbered from 1. The limit keeps a mistyped count from filling memory.
pub type PositionNumber = Int where 1 <= it <= 65_535, "has to be from 1 to 65535"

pub data Position { jar_in_service: Id<Jar> }

// A round's readings. It may leave positions out.
pub type Round = Map<PositionNumber, MicroOhms>

// The time that a round was entered under, and the time that it was really taken.
pub data Move { from: Moment, to: Moment } where from != to

// Whether a change was made, or had been made before. Repeating a change is harmless. A move that's
// recorded also says how many readings it moved.
pub type Outcome = recorded | moved(count: Size) | already_recorded

pub fn is_any_new(outcomes: [Outcome]) -> Bool {
  claim result == any outcome in outcomes { outcome is :recorded | :moved(_) }

  outcomes.any(outcome => outcome is not :already_recorded)
}

pub type Refusal =
  | no_such_position(number: PositionNumber, size: Int)
  | wrong_count(listed: Int, size: Int)
  | before_first_jar(number: PositionNumber)
  | different_reading(number: PositionNumber, recorded: MicroOhms)
  | no_such_reading(number: PositionNumber)
  | swap_too_early(number: PositionNumber, installed_at: Moment)
  | swap_before_reading(number: PositionNumber, taken_at: Moment)
  | no_such_swap(number: PositionNumber)
  | no_such_round

// Positions are never removed, and a jar only is when the swap that retired it is struck.
pub type BatteryString {
  pub levels: Levels,
  pub readonly installed_at: Moment,  // when its first jars went in
  pub readonly positions: IdMap<Position>,
  pub readonly jars: IdMap<Jar>,
  pub readonly held: Groups<Position, Jar>,
}
  claim @held.joins(@positions, @jars)
  // Every position has a jar of its own in service.
  claim every id: Id<Position> {
    if @positions.get(id) is some(position) {
      @held.owner_of(position.jar_in_service) == id
        and @jars.get(position.jar_in_service) is some(jar)
        and jar.retired_at is none
    }
  }
  // No position ever held two jars at once.
  claim every a: Id<Jar> {
    every b: Id<Jar> {
      if a != b and @held.owner_of(a) is some(position) and @held.owner_of(b) == position {
        left_before(@jars.at(a), @jars.at(b)) or left_before(@jars.at(b), @jars.at(a))
      }
    }
  }
  // No position was ever empty, from when the string was installed.
  claim every position: Id<Position> {
    every time: Moment {
      if @positions.has(position) and time >= @installed_at {
        any id: Id<Jar> { @held.owner_of(id) == position and @jars.at(id).serves(time) }
      }
    }
  }
  // A jar went in with the string, or else just as another left its position.
  claim every id: Id<Jar> {
    if @held.owner_of(id) is some(position) {
      start = @jars.at(id).installed_at
      start == @installed_at
        or (start > @installed_at and any other: Id<Jar> {
          @held.owner_of(other) == position and @jars.at(other).retired_at == start
        })
    }
  }
  // A position's jars are listed oldest first.
  claim every position: Id<Position> {
    ids = @held.members_of(position)
    every later in 0..ids.size {
      every earlier in 0..later { left_before(@jars.at(ids[earlier]), @jars.at(ids[later])) }
    }
  }

pub fn BatteryString.new(size: PositionNumber, installed_at: Moment) -> BatteryString {
  claim result.is_new(size, installed_at)

  var string = BatteryString {
    levels: drift.default_levels,
    installed_at,
    positions: IdMap.new(),
    jars: IdMap.new(),
    held: Groups.new(),
  }

  for count in 0..size {
    invariant string.is_new(count, installed_at)

    string.add_position()
  }

  string
}

fn BatteryString.add_position(edit self) {
  jar = @jars.add(Jar(@installed_at))
  position = @positions.add(Position { jar_in_service: jar })
  put_last(edit @held, position, jar, proof_only(@positions), proof_only(@jars))
}

// Adds a new jar to the end of a position's list. It's `Groups.put`, which doesn't claim an order.
fn put_last(
  edit held: Groups<Position, Jar>,
  position: Id<Position>,
  jar: Id<Jar>,
  positions: ProofOnly<IdMap<Position>>,
  jars: ProofOnly<IdMap<Jar>>,
) {
  proved require held.joins(positions, jars) and positions.has(position) and jars.has(jar)
  proved require held.owner_of(jar) is none
  claim held.members_of(position) == (old held).members_of(position) + [jar]
  claim every other: Id<Position> {
    other == position or held.members_of(other) == (old held).members_of(other)
  }

  held.put(position, jar)
}

// Takes a jar out of a position's list. `Groups.remove_member` wouldn't keep the others' order.
fn remove_in_order(
  edit held: Groups<Position, Jar>,
  position: Id<Position>,
  jar: Id<Jar>,
  positions: ProofOnly<IdMap<Position>>,
  jars: ProofOnly<IdMap<Jar>>,
) {
  proved require held.joins(positions, jars) and held.owner_of(jar) == position
  claim held.members_of(position) == (old held).members_of(position).filter(id => id != jar)
  claim every other: Id<Position> {
    other == position or held.members_of(other) == (old held).members_of(other)
  }

  claim every id: Id<Jar> {
    held.owner_of(id) == if id == jar { none } else { (old held).owner_of(id) }
  }

  kept = held.remove_owner(position).filter(id => id != jar)
  for at, id in kept {
    invariant held.members_of(position) == kept[..at]
    invariant every other: Id<Position> {
      other == position or held.members_of(other) == (old held).members_of(other)
    }

    invariant every other: Id<Jar> {
      was = (old held).owner_of(other)
      held.owner_of(other) == if was != position or kept[..at].has(other) { was } else { none }
    }

    put_last(edit held, position, id, positions, jars)
  }
}

pub fn BatteryString.size(self) -> Size { @positions.size() }

pub fn BatteryString.position(self, number: PositionNumber) -> Id<Position> {
  claim fails == (number > @positions.size())
  claim if succeeds {
    @positions.has(result) and @positions.position_of(result) == number - 1
  }

  if number > @size() { fail Refusal.no_such_position(number, @size()) }
  @positions.id_at(number - 1)
}

// Returns every jar that the position has held, oldest first.
pub fn BatteryString.jars_of(self, position: Id<Position>) -> [Id<Jar>] {
  @held.members_of(position)
}

pub fn BatteryString.jar_in_service(self, number: PositionNumber) -> read Jar {
  claim if succeeds { result.retired_at is none }

  @jars.at(@positions.at(@position(number)).jar_in_service)
}

// Returns the jar that was in the position at this time, which may since have been retired.
fn BatteryString.jar_at(self, number: PositionNumber, time: Moment) -> Id<Jar> {
  claim fails == (number > @positions.size() or time < @installed_at)
  claim if succeeds { @held.owner_of(result) == @position(number) }
  claim if succeeds { @jars.at(result).serves(time) }

  @jars_of(@position(number)).last_where(id => @jars.at(id).was_in_service_at(time))
    else fail Refusal.before_first_jar(number)
}

// Returns the round's readings that aren't recorded yet, each with the jar that it belongs to.
fn BatteryString.unrecorded(self, taken_at: Moment, round: Round) -> Map<Id<Jar>, MicroOhms> {
  claim succeeds == @accepts_round(taken_at, round)
  claim if succeeds {
    every number, micro_ohms in round {
      @is_placed(number, Reading { taken_at, micro_ohms }, result)
    }
  }

  claim if succeeds {
    every id, micro_ohms in result {
      @measures(round, taken_at, id, micro_ohms) and @jars.at(id).reading_at(taken_at) is none
    }
  }

  var fresh = Map<Id<Jar>, MicroOhms>()
  for number, micro_ohms in round {
    invariant every done, value in round {
      _rest.has(done) or @is_placed(done, Reading { taken_at, micro_ohms: value }, fresh)
    }

    id = @jar_at(number, taken_at)
    match @jars.at(id).reading_at(taken_at) {
      none => fresh[id] = micro_ohms
      some(earlier) => if earlier.micro_ohms != micro_ohms {
        fail Refusal.different_reading(number, earlier.micro_ohms)
      }
    }
  }

  fresh
}

// Gives each reading to the jar that was in its position when the round was taken.
pub fn BatteryString.record_round(edit self, taken_at: Moment, round: Round) -> Outcome {
  claim succeeds == (old self).accepts_round(taken_at, round)
  claim if succeeds { @is_round_of(old self, taken_at, round) }
  claim if succeeds { @has_round(taken_at, round) }
  claim if succeeds { result is not :moved(_) }
  claim if succeeds {
    (result == :already_recorded) == (old self).has_round(taken_at, round)
  }

  claim if fails or result == :already_recorded { identical(self, old self) }

  fresh = @unrecorded(taken_at, round)
  for id, micro_ohms in fresh {
    invariant @has_same_jars(old self)
    invariant every other: Id<Jar> {
      if (old @jars).get(other) is some(before) {
        @jars.has(other) and every reading: Reading {
          @jars.at(other).readings.has(reading)
            == (before.readings.has(reading)
              or (not _rest.has(other)
                and reading.taken_at == taken_at
                and fresh.get(other) == reading.micro_ohms))
        }
      }
    }

    invariant every other: Id<Jar> {
      if _rest.has(other) { identical(@jars.get(other), (old @jars).get(other)) }
    }

    @jars.at(id).add_reading(Reading { taken_at, micro_ohms })
  }

  if fresh.is_empty() { :already_recorded } else { :recorded }
}

// Takes back a reading that was mistyped, or was entered before the swap that preceded it.
pub fn BatteryString.strike(edit self, number: PositionNumber, taken_at: Moment) {
  claim succeeds == (old self).was_measured(number, taken_at)
  claim if succeeds { @is_strike_of(old self, number, taken_at) }
  claim not @was_measured(number, taken_at)
  claim if fails { identical(self, old self) }

  id = @jar_at(number, taken_at)
  if not @jars.at(id).remove_reading(taken_at) { fail Refusal.no_such_reading(number) }
}

// Returns every reading that the string has at this time, in the order of their positions.
fn BatteryString.round_at(self, time: Moment) -> Round {
  claim succeeds
  claim if succeeds { @is_round_at(result, time, @positions.size()) }
  claim if succeeds { result.size == @count_measured(time, @positions.size()) }

  var round = Round()
  if time < @installed_at { return round }

  for index in 0..@size() {
    invariant @is_round_at(round, time, index) and round.size == @count_measured(time, index)

    number = index + 1
    if @jars.at(@jar_at(number, time)).reading_at(time) is some(reading) {
      round[number] = reading.micro_ohms
    }
  }

  round
}

fn BatteryString.strike_round(edit self, taken_at: Moment, round: Round) {
  proved require @has_round(taken_at, round)
  claim succeeds
  claim @has_same_jars(old self)
  claim every number: PositionNumber {
    every reading: Reading {
      @has_reading(number, reading)
        == ((old self).has_reading(number, reading)
          and not (reading.taken_at == taken_at and round.has(number)))
    }
  }

  for number, _ in round {
    invariant every each: PositionNumber {
      every reading: Reading {
        @has_reading(each, reading)
          == ((old self).has_reading(each, reading)
            and not (reading.taken_at == taken_at and round.has(each) and not _rest.has(each)))
      }
    }

    @strike(number, taken_at)
  }
}

// Corrects the time of a round, and returns how many readings it has. Each goes to the jar that was
// in its position at the new time, which is another if there's a swap between the two.
pub fn BatteryString.move_round(edit self, move: Move) -> Size {
  claim succeeds == (old self).accepts_move(move)
  claim if succeeds { @is_move_of(old self, move) }
  claim if succeeds {
    result == (old self).count_measured(move.from, (old @positions).size())
  }

  claim if fails { identical(self, old self) }

  // Whatever the two times are, no position loses a value, or gains one that it never read.
  claim every number: PositionNumber {
    every value: MicroOhms {
      @ever_read(number, value) == (old self).ever_read(number, value)
    }
  }

  round = @round_at(move.from)
  if round.is_empty() { fail Refusal.no_such_round }

  // Only this can be refused, so it comes before anything is struck.
  _ = @record_round(move.to, round)
  @strike_round(move.from, round)
  round.size
}

// Retires the position's jar, and installs a new one at the same moment.
pub fn BatteryString.swap(edit self, number: PositionNumber, time: Moment) -> Outcome {
  spec is_swapped = succeeds and result == :recorded
  claim is_swapped or identical(self, old self)
  claim if is_swapped { @is_swap_of(old self, number, time) }
  claim (succeeds and result == :already_recorded) == (old self).was_swapped(number, time)
  claim if succeeds { @was_swapped(number, time) }
  claim if succeeds { result is not :moved(_) }

  // A swap that comes after the jar's installation and all of its readings is never refused.
  claim is_swapped == (old self).accepts_swap(number, time)

  position = @position(number)
  if @held.members_of(position).any(id => @jars.at(id).retired_at == time) {
    return :already_recorded
  }

  edit old_jar = @jars.at(@positions.at(position).jar_in_service)
  if time <= old_jar.installed_at { fail Refusal.swap_too_early(number, old_jar.installed_at) }
  if old_jar.readings.last() is some(latest) and time <= latest.taken_at {
    fail Refusal.swap_before_reading(number, latest.taken_at)
  }

  old_jar.retire(time)
  new_jar = @jars.add(Jar(time))
  put_last(edit @held, position, new_jar, proof_only(@positions), proof_only(@jars))
  @positions.at(position).jar_in_service = new_jar
  :recorded
}

// Takes back a swap, so that the jar that it retired and the jar that it installed are one jar.
pub fn BatteryString.strike_swap(edit self, number: PositionNumber, time: Moment) {
  claim succeeds == (old self).was_swapped(number, time)
  claim if succeeds { @is_swap_strike_of(old self, number, time) }
  claim if fails { identical(self, old self) }

  position = @position(number)
  retired = @jars_of(position).first_where(id => @jars.at(id).retired_at == time)
    else fail Refusal.no_such_swap(number)
  installed = @jar_at(number, time)
  prove @jars.at(installed).installed_at == time

  // No other jar of the position was retired at that time.
  prove every id: Id<Jar> {
    if @is_jar_of(id, number) and @jars.at(id).retired_at == time { id == retired }
  }

  remove_in_order(edit @held, position, retired, proof_only(@positions), proof_only(@jars))
  earlier = @jars.remove(retired) else panic("a position's jars are all in the string")
  @jars.at(installed).absorb(earlier)

  // The jars that are left are still in order.
  spec before = old self
  spec ids = @held.members_of(position)
  prove every later in 0..ids.size {
    every sooner in 0..later {
      left_before(before.jars.at(ids[sooner]), before.jars.at(ids[later]))
    }
  }

  prove every id in ids {
    if left_before(before.jars.at(id), before.jars.at(installed)) {
      left_before(before.jars.at(id), before.jars.at(retired))
    }
  }

  // The joined jar has the time in service and the readings of both, and no other has changed.
  prove every id: Id<Jar> {
    id == retired or id == installed or identical(@jars.get(id), before.jars.get(id))
  }

  prove every at: Moment {
    @jars.at(installed).serves(at)
      == (before.jars.at(retired).serves(at) or before.jars.at(installed).serves(at))
  }

  prove every reading: Reading {
    @jars.at(installed).readings.has(reading)
      == (before.jars.at(retired).readings.has(reading)
        or before.jars.at(installed).readings.has(reading))
  }

  // So the position is left with no gap.
  prove every id: Id<Jar> {
    every at: Moment {
      if before.jars.has(id) and before.jars.at(id).serves(at) {
        heir = if id == retired { installed } else { id }
        @held.owner_of(heir) == before.held.owner_of(id) and @jars.at(heir).serves(at)
      }
    }
  }
}
