// One string of jars: its positions, and every jar that each of them has held.
part battery_string/rules
part battery_string/rounds
part battery_string/moves

import idmap { Groups, Id, IdMap }
import ./drift { Levels, MicroOhms }
import ./jar { Jar, Reading }

// Positions are numbered from 1. The limit keeps a mistyped count from filling memory.
pub type PositionNumber = Int where 1 <= it <= 65_535, "has to be from 1 to 65535"

pub data Position { jar_in_service: Id<Jar> }

// A round's readings. It may leave positions out.
pub type Round = Map<PositionNumber, MicroOhms>

// The time that a round was entered under, and the time that it was really taken.
pub data Move { from: Moment, to: Moment } where from != to

// Whether a change was made, or had been made before. Repeating a change is harmless. A move that's
// recorded also says how many readings it moved.
pub type Outcome = recorded | moved(count: Size) | already_recorded

pub fn is_any_new(outcomes: [Outcome]) -> Bool {
  claim result == any outcome in outcomes { outcome is :recorded | :moved(_) }

  outcomes.any(outcome => outcome is not :already_recorded)
}

pub type Refusal =
  | no_such_position(number: PositionNumber, size: Int)
  | wrong_count(listed: Int, size: Int)
  | before_first_jar(number: PositionNumber)
  | different_reading(number: PositionNumber, recorded: MicroOhms)
  | no_such_reading(number: PositionNumber)
  | swap_too_early(number: PositionNumber, installed_at: Moment)
  | swap_before_reading(number: PositionNumber, taken_at: Moment)
  | no_such_swap(number: PositionNumber)
  | no_such_round

// Positions are never removed, and a jar only is when the swap that retired it is struck.
pub type BatteryString {
  pub levels: Levels,
  pub readonly installed_at: Moment,  // when its first jars went in
  pub readonly positions: IdMap<Position>,
  pub readonly jars: IdMap<Jar>,
  pub readonly held: Groups<Position, Jar>,
}
  claim @held.joins(@positions, @jars)
  // Every position has a jar of its own in service.
  claim every id: Id<Position> {
    if @positions.get(id) is some(position) {
      @held.owner_of(position.jar_in_service) == id
        and @jars.get(position.jar_in_service) is some(jar)
        and jar.retired_at is none
    }
  }
  // No position ever held two jars at once.
  claim every a: Id<Jar> {
    every b: Id<Jar> {
      if a != b and @held.owner_of(a) is some(position) and @held.owner_of(b) == position {
        left_before(@jars.at(a), @jars.at(b)) or left_before(@jars.at(b), @jars.at(a))
      }
    }
  }
  // No position was ever empty, from when the string was installed.
  claim every position: Id<Position> {
    every time: Moment {
      if @positions.has(position) and time >= @installed_at {
        any id: Id<Jar> { @held.owner_of(id) == position and @jars.at(id).serves(time) }
      }
    }
  }
  // A jar went in with the string, or else just as another left its position.
  claim every id: Id<Jar> {
    if @held.owner_of(id) is some(position) {
      start = @jars.at(id).installed_at
      start == @installed_at
        or (start > @installed_at and any other: Id<Jar> {
          @held.owner_of(other) == position and @jars.at(other).retired_at == start
        })
    }
  }
  // A position's jars are listed oldest first.
  claim every position: Id<Position> {
    ids = @held.members_of(position)
    every later in 0..ids.size {
      every earlier in 0..later { left_before(@jars.at(ids[earlier]), @jars.at(ids[later])) }
    }
  }

pub fn BatteryString.new(size: PositionNumber, installed_at: Moment) -> BatteryString {
  claim result.is_new(size, installed_at)

  var string = BatteryString {
    levels: drift.default_levels,
    installed_at,
    positions: IdMap.new(),
    jars: IdMap.new(),
    held: Groups.new(),
  }

  for count in 0..size {
    invariant string.is_new(count, installed_at)

    string.add_position()
  }

  string
}

fn BatteryString.add_position(edit self) {
  jar = @jars.add(Jar(@installed_at))
  position = @positions.add(Position { jar_in_service: jar })
  put_last(edit @held, position, jar, proof_only(@positions), proof_only(@jars))
}

// Adds a new jar to the end of a position's list. It's `Groups.put`, which doesn't claim an order.
fn put_last(
  edit held: Groups<Position, Jar>,
  position: Id<Position>,
  jar: Id<Jar>,
  positions: ProofOnly<IdMap<Position>>,
  jars: ProofOnly<IdMap<Jar>>,
) {
  proved require held.joins(positions, jars) and positions.has(position) and jars.has(jar)
  proved require held.owner_of(jar) is none
  claim held.members_of(position) == (old held).members_of(position) + [jar]
  claim every other: Id<Position> {
    other == position or held.members_of(other) == (old held).members_of(other)
  }

  held.put(position, jar)
}

// Takes a jar out of a position's list. `Groups.remove_member` wouldn't keep the others' order.
fn remove_in_order(
  edit held: Groups<Position, Jar>,
  position: Id<Position>,
  jar: Id<Jar>,
  positions: ProofOnly<IdMap<Position>>,
  jars: ProofOnly<IdMap<Jar>>,
) {
  proved require held.joins(positions, jars) and held.owner_of(jar) == position
  claim held.members_of(position) == (old held).members_of(position).filter(id => id != jar)
  claim every other: Id<Position> {
    other == position or held.members_of(other) == (old held).members_of(other)
  }

  claim every id: Id<Jar> {
    held.owner_of(id) == if id == jar { none } else { (old held).owner_of(id) }
  }

  kept = held.remove_owner(position).filter(id => id != jar)
  for at, id in kept {
    invariant held.members_of(position) == kept[..at]
    invariant every other: Id<Position> {
      other == position or held.members_of(other) == (old held).members_of(other)
    }

    invariant every other: Id<Jar> {
      was = (old held).owner_of(other)
      held.owner_of(other) == if was != position or kept[..at].has(other) { was } else { none }
    }

    put_last(edit held, position, id, positions, jars)
  }
}

pub fn BatteryString.size(self) -> Size { @positions.size() }

pub fn BatteryString.position(self, number: PositionNumber) -> Id<Position> {
  claim fails == (number > @positions.size())
  claim if succeeds {
    @positions.has(result) and @positions.position_of(result) == number - 1
  }

  if number > @size() { fail Refusal.no_such_position(number, @size()) }
  @positions.id_at(number - 1)
}

// Returns every jar that the position has held, oldest first.
pub fn BatteryString.jars_of(self, position: Id<Position>) -> [Id<Jar>] {
  @held.members_of(position)
}

pub fn BatteryString.jar_in_service(self, number: PositionNumber) -> read Jar {
  claim if succeeds { result.retired_at is none }

  @jars.at(@positions.at(@position(number)).jar_in_service)
}

// Returns the jar that was in the position at this time, which may since have been retired.
fn BatteryString.jar_at(self, number: PositionNumber, time: Moment) -> Id<Jar> {
  claim fails == (number > @positions.size() or time < @installed_at)
  claim if succeeds { @held.owner_of(result) == @position(number) }
  claim if succeeds { @jars.at(result).serves(time) }

  @jars_of(@position(number)).last_where(id => @jars.at(id).was_in_service_at(time))
    else fail Refusal.before_first_jar(number)
}

// Retires the position's jar, and installs a new one at the same moment.
pub fn BatteryString.swap(edit self, number: PositionNumber, time: Moment) -> Outcome {
  spec is_swapped = succeeds and result == :recorded
  claim is_swapped or identical(self, old self)
  claim if is_swapped { @is_swap_of(old self, number, time) }
  claim (succeeds and result == :already_recorded) == (old self).was_swapped(number, time)
  claim if succeeds { @was_swapped(number, time) }
  claim if succeeds { result is not :moved(_) }

  // A swap that comes after the jar's installation and all of its readings is never refused.
  claim is_swapped == (old self).accepts_swap(number, time)

  position = @position(number)
  if @held.members_of(position).any(id => @jars.at(id).retired_at == time) {
    return :already_recorded
  }

  edit old_jar = @jars.at(@positions.at(position).jar_in_service)
  if time <= old_jar.installed_at { fail Refusal.swap_too_early(number, old_jar.installed_at) }
  if old_jar.readings.last() is some(latest) and time <= latest.taken_at {
    fail Refusal.swap_before_reading(number, latest.taken_at)
  }

  old_jar.retire(time)
  new_jar = @jars.add(Jar(time))
  put_last(edit @held, position, new_jar, proof_only(@positions), proof_only(@jars))
  @positions.at(position).jar_in_service = new_jar
  :recorded
}

// Takes back a swap, so that the jar that it retired and the jar that it installed are one jar.
pub fn BatteryString.strike_swap(edit self, number: PositionNumber, time: Moment) {
  claim succeeds == (old self).was_swapped(number, time)
  claim if succeeds { @is_swap_strike_of(old self, number, time) }
  claim if fails { identical(self, old self) }

  position = @position(number)
  retired = @jars_of(position).first_where(id => @jars.at(id).retired_at == time)
    else fail Refusal.no_such_swap(number)
  installed = @jar_at(number, time)
  prove @jars.at(installed).installed_at == time

  // No other jar of the position was retired at that time.
  prove every id: Id<Jar> {
    if @is_jar_of(id, number) and @jars.at(id).retired_at == time { id == retired }
  }

  remove_in_order(edit @held, position, retired, proof_only(@positions), proof_only(@jars))
  earlier = @jars.remove(retired) else panic("a position's jars are all in the string")
  @jars.at(installed).absorb(earlier)

  // The jars that are left are still in order.
  spec before = old self
  spec ids = @held.members_of(position)
  prove every later in 0..ids.size {
    every sooner in 0..later {
      left_before(before.jars.at(ids[sooner]), before.jars.at(ids[later]))
    }
  }

  prove every id in ids {
    if left_before(before.jars.at(id), before.jars.at(installed)) {
      left_before(before.jars.at(id), before.jars.at(retired))
    }
  }

  // The joined jar has the time in service and the readings of both, and no other has changed.
  prove every id: Id<Jar> {
    id == retired or id == installed or identical(@jars.get(id), before.jars.get(id))
  }

  prove every at: Moment {
    @jars.at(installed).serves(at)
      == (before.jars.at(retired).serves(at) or before.jars.at(installed).serves(at))
  }

  prove every reading: Reading {
    @jars.at(installed).readings.has(reading)
      == (before.jars.at(retired).readings.has(reading)
        or before.jars.at(installed).readings.has(reading))
  }

  // So the position is left with no gap.
  prove every id: Id<Jar> {
    every at: Moment {
      if before.jars.has(id) and before.jars.at(id).serves(at) {
        heir = if id == retired { installed } else { id }
        @held.owner_of(heir) == before.held.owner_of(id) and @jars.at(heir).serves(at)
      }
    }
  }
}
