// One string of jars: its positions, and every jar that each of them has held.
part battery_string/rules
part battery_string/rounds
part battery_string/moves
part battery_string/swaps
part battery_string/groups

import idmap { Groups, Id, IdMap }
import ./drift { Levels, MicroOhms }
import ./jar { Jar, Reading }

// Positions are numbered from 1. The limit keeps a mistyped count from filling memory.
pub type PositionNumber = Int where 1 <= it <= 65_535, "has to be from 1 to 65535"

pub data Position { jar_in_service: Id<Jar> }

// A round's readings. It may leave positions out.
pub type Round = Map<PositionNumber, MicroOhms>

// The time that a round was entered under, and the time that it was really taken.
pub data Move { from: Moment, to: Moment } where from != to

// Whether a change was made, or had been made before. Repeating a change is harmless. A move that's
// recorded also says how many readings it moved.
pub type Outcome = recorded | moved(count: Size) | already_recorded

pub fn is_any_new(outcomes: [Outcome]) -> Bool {
  claim result == any outcome in outcomes { outcome is :recorded | :moved(_) }

  outcomes.any(outcome => outcome is not :already_recorded)
}

pub type Refusal =
  | no_such_position(number: PositionNumber, size: Int)
  | wrong_count(listed: Int, size: Int)
  | before_first_jar(number: PositionNumber)
  | different_reading(number: PositionNumber, recorded: MicroOhms)
  | no_such_reading(number: PositionNumber)
  | swap_too_early(number: PositionNumber, installed_at: Moment)
  | swap_before_reading(number: PositionNumber, taken_at: Moment)
  | no_such_swap(number: PositionNumber)
  | no_such_round

// Positions are never removed, and a jar only is when the swap that retired it is struck.
pub type BatteryString {
  pub levels: Levels,
  pub readonly installed_at: Moment,  // when its first jars went in
  pub readonly positions: IdMap<Position>,
  pub readonly jars: IdMap<Jar>,
  pub readonly held: Groups<Position, Jar>,
}
  claim @held.joins(@positions, @jars)
  // Every position has a jar of its own in service.
  claim every id: Id<Position> {
    if @positions.get(id) is some(position) {
      @held.owner_of(position.jar_in_service) == id
        and @jars.get(position.jar_in_service) is some(jar)
        and jar.retired_at is none
    }
  }
  // No position ever held two jars at once.
  claim every a: Id<Jar> {
    every b: Id<Jar> {
      if a != b and @held.owner_of(a) is some(position) and @held.owner_of(b) == position {
        left_before(@jars.at(a), @jars.at(b)) or left_before(@jars.at(b), @jars.at(a))
      }
    }
  }
  // No position was ever empty, from when the string was installed.
  claim every position: Id<Position> {
    every time: Moment {
      if @positions.has(position) and time >= @installed_at {
        any id: Id<Jar> { @held.owner_of(id) == position and @jars.at(id).serves(time) }
      }
    }
  }
  // A jar went in with the string, or else just as another left its position.
  claim every id: Id<Jar> {
    if @held.owner_of(id) is some(position) {
      start = @jars.at(id).installed_at
      start == @installed_at
        or (start > @installed_at and any other: Id<Jar> {
          @held.owner_of(other) == position and @jars.at(other).retired_at == start
        })
    }
  }
  // A position's jars are listed oldest first.
  claim every position: Id<Position> {
    ids = @held.members_of(position)
    every later in 0..ids.size {
      every earlier in 0..later { left_before(@jars.at(ids[earlier]), @jars.at(ids[later])) }
    }
  }

pub fn BatteryString.new(size: PositionNumber, installed_at: Moment) -> BatteryString {
  claim result.is_new(size, installed_at)

  var string = BatteryString {
    levels: drift.default_levels,
    installed_at,
    positions: IdMap.new(),
    jars: IdMap.new(),
    held: Groups.new(),
  }

  for count in 0..size {
    invariant string.is_new(count, installed_at)

    string.add_position()
  }

  string
}

fn BatteryString.add_position(edit self) {
  jar = @jars.add(Jar(@installed_at))
  position = @positions.add(Position { jar_in_service: jar })
  put_last(edit @held, position, jar, proof_only(@positions), proof_only(@jars))
}

pub fn BatteryString.size(self) -> Size { @positions.size() }

pub fn BatteryString.position(self, number: PositionNumber) -> Id<Position> {
  claim fails == (number > @positions.size())
  claim if succeeds {
    @positions.has(result) and @positions.position_of(result) == number - 1
  }

  if number > @size() { fail Refusal.no_such_position(number, @size()) }
  @positions.id_at(number - 1)
}

// Returns every jar that the position has held, oldest first.
pub fn BatteryString.jars_of(self, position: Id<Position>) -> [Id<Jar>] {
  @held.members_of(position)
}

pub fn BatteryString.jar_in_service(self, number: PositionNumber) -> read Jar {
  claim if succeeds { result.retired_at is none }

  @jars.at(@positions.at(@position(number)).jar_in_service)
}

// Returns the jar that was in the position at this time, which may since have been retired.
fn BatteryString.jar_at(self, number: PositionNumber, time: Moment) -> Id<Jar> {
  claim fails == (number > @positions.size() or time < @installed_at)
  claim if succeeds { @held.owner_of(result) == @position(number) }
  claim if succeeds { @jars.at(result).serves(time) }

  @jars_of(@position(number)).last_where(id => @jars.at(id).was_in_service_at(time))
    else fail Refusal.before_first_jar(number)
}
