// Changes to `Groups` that keep each position's jars in order.
part of battery_string

// Adds a new jar to the end of a position's list. It's `Groups.put`, which doesn't claim an order.
fn put_last(
  edit held: Groups<Position, Jar>,
  position: Id<Position>,
  jar: Id<Jar>,
  positions: ProofOnly<IdMap<Position>>,
  jars: ProofOnly<IdMap<Jar>>,
) {
  proved require held.joins(positions, jars) and positions.has(position) and jars.has(jar)
  proved require held.owner_of(jar) is none
  claim held.members_of(position) == (old held).members_of(position) + [jar]
  claim every other: Id<Position> {
    other == position or held.members_of(other) == (old held).members_of(other)
  }

  held.put(position, jar)
}

// Takes a jar out of a position's list. `Groups.remove_member` wouldn't keep the others' order.
fn remove_in_order(
  edit held: Groups<Position, Jar>,
  position: Id<Position>,
  jar: Id<Jar>,
  positions: ProofOnly<IdMap<Position>>,
  jars: ProofOnly<IdMap<Jar>>,
) {
  proved require held.joins(positions, jars) and held.owner_of(jar) == position
  claim held.members_of(position) == (old held).members_of(position).filter(id => id != jar)
  claim every other: Id<Position> {
    other == position or held.members_of(other) == (old held).members_of(other)
  }

  claim every id: Id<Jar> {
    held.owner_of(id) == if id == jar { none } else { (old held).owner_of(id) }
  }

  kept = held.remove_owner(position).filter(id => id != jar)
  for at, id in kept {
    invariant held.members_of(position) == kept[..at]
    invariant every other: Id<Position> {
      other == position or held.members_of(other) == (old held).members_of(other)
    }

    invariant every other: Id<Jar> {
      was = (old held).owner_of(other)
      held.owner_of(other) == if was != position or kept[..at].has(other) { was } else { none }
    }

    put_last(edit held, position, id, positions, jars)
  }
}
