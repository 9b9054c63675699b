// Swapping a position's jar, and striking a swap.
part of battery_string

// Retires the position's jar, and installs a new one at the same moment.
pub fn BatteryString.swap(edit self, number: PositionNumber, time: Moment) -> Outcome {
  spec is_swapped = succeeds and result == :recorded
  claim is_swapped or identical(self, old self)
  claim if is_swapped { @is_swap_of(old self, number, time) }
  claim (succeeds and result == :already_recorded) == (old self).was_swapped(number, time)
  claim if succeeds { @was_swapped(number, time) }
  claim if succeeds { result is not :moved(_) }

  // A swap that comes after the jar's installation and all of its readings is never refused.
  claim is_swapped == (old self).accepts_swap(number, time)

  position = @position(number)
  if @held.members_of(position).any(id => @jars.at(id).retired_at == time) {
    return :already_recorded
  }

  edit old_jar = @jars.at(@positions.at(position).jar_in_service)
  if time <= old_jar.installed_at { fail Refusal.swap_too_early(number, old_jar.installed_at) }
  if old_jar.readings.last() is some(latest) and time <= latest.taken_at {
    fail Refusal.swap_before_reading(number, latest.taken_at)
  }

  old_jar.retire(time)
  new_jar = @jars.add(Jar(time))
  put_last(edit @held, position, new_jar, proof_only(@positions), proof_only(@jars))
  @positions.at(position).jar_in_service = new_jar
  :recorded
}

// Takes back a swap, so that the jar that it retired and the jar that it installed are one jar.
pub fn BatteryString.strike_swap(edit self, number: PositionNumber, time: Moment) {
  claim succeeds == (old self).was_swapped(number, time)
  claim if succeeds { @is_swap_strike_of(old self, number, time) }
  claim if fails { identical(self, old self) }

  position = @position(number)
  retired = @jars_of(position).first_where(id => @jars.at(id).retired_at == time)
    else fail Refusal.no_such_swap(number)
  installed = @jar_at(number, time)
  prove @jars.at(installed).installed_at == time

  // No other jar of the position was retired at that time.
  prove every id: Id<Jar> {
    if @is_jar_of(id, number) and @jars.at(id).retired_at == time { id == retired }
  }

  remove_in_order(edit @held, position, retired, proof_only(@positions), proof_only(@jars))
  earlier = @jars.remove(retired) else panic("a position's jars are all in the string")
  @jars.at(installed).absorb(earlier)

  // The jars that are left are still in order.
  spec before = old self
  spec ids = @held.members_of(position)
  prove every later in 0..ids.size {
    every sooner in 0..later {
      left_before(before.jars.at(ids[sooner]), before.jars.at(ids[later]))
    }
  }

  prove every id in ids {
    if left_before(before.jars.at(id), before.jars.at(installed)) {
      left_before(before.jars.at(id), before.jars.at(retired))
    }
  }

  // The joined jar has the time in service and the readings of both, and no other has changed.
  prove every id: Id<Jar> {
    id == retired or id == installed or identical(@jars.get(id), before.jars.get(id))
  }

  prove every at: Moment {
    @jars.at(installed).serves(at)
      == (before.jars.at(retired).serves(at) or before.jars.at(installed).serves(at))
  }

  prove every reading: Reading {
    @jars.at(installed).readings.has(reading)
      == (before.jars.at(retired).readings.has(reading)
        or before.jars.at(installed).readings.has(reading))
  }

  // So the position is left with no gap.
  prove every id: Id<Jar> {
    every at: Moment {
      if before.jars.has(id) and before.jars.at(id).serves(at) {
        heir = if id == retired { installed } else { id }
        @held.owner_of(heir) == before.held.owner_of(id) and @jars.at(heir).serves(at)
      }
    }
  }
}
