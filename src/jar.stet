// One jar: when it was in service, and the readings that were taken of it in that time.
import ./drift { Levels, MicroOhms, Permille }

pub data Reading { taken_at: Moment, micro_ohms: MicroOhms }

// A jar is in service from `installed_at` up to, but not including, `retired_at`.
pub type Jar {
  pub readonly installed_at: Moment,
  pub readonly retired_at: Moment?,
  pub readonly readings: List<Reading>,
}
  claim if @retired_at is some(end) { @installed_at < end }
  // Every reading was taken while the jar was in service.
  claim every reading in @readings { @installed_at <= reading.taken_at }
  claim if @retired_at is some(end) {
    every reading in @readings { reading.taken_at < end }
  }
  // Readings are in the order that they were taken, whatever order they were entered in.
  claim every later in 0..@readings.size {
    every earlier in 0..later { @readings[earlier].taken_at < @readings[later].taken_at }
  }

pub fn Jar.new(installed_at: Moment) -> Jar { Jar { installed_at, retired_at: none, readings: [] } }

// The time in service as claims state it. It's kept apart from `was_in_service_at`, so that one
// slip can't change both.
pub spec fn Jar.serves(self, time: Moment) -> Bool {
  match @retired_at {
    none => time >= @installed_at
    some(end) => not (time < @installed_at or time >= end)
  }
}

pub fn Jar.was_in_service_at(self, time: Moment) -> Bool {
  claim result == @serves(time)

  // The very minute of a swap is the new jar's.
  claim if time == @installed_at { result }
  claim if @retired_at == time { not result }

  @installed_at <= time and (@retired_at is not some(end) or time < end)
}

// Returns how many of the readings were taken before this time.
fn Jar.count_before(self, time: Moment) -> Size {
  claim result <= @readings.size
  claim every i in 0..@readings.size { (i < result) == (@readings[i].taken_at < time) }

  @readings.partition_point(reading => reading.taken_at < time)
}

pub fn Jar.reading_at(self, time: Moment) -> Reading? {
  claim (result is none) == every reading in @readings { reading.taken_at != time }
  claim if result is some(found) { found.taken_at == time and @readings.has(found) }

  next = try @readings.get(@count_before(time))
  if next.taken_at == time { next } else { none }
}

pub fn Jar.add_reading(edit self, reading: Reading) {
  proved require @serves(reading.taken_at)
  proved require every other in @readings { other.taken_at != reading.taken_at }
  claim @installed_at == old @installed_at and @retired_at == old @retired_at
  claim every other: Reading {
    @readings.has(other) == (other == reading or (old @readings).has(other))
  }

  // A reading that was taken after all the others is the jar's next.
  claim if every other in old @readings { other.taken_at < reading.taken_at } {
    @readings == old @readings + [reading]
  }

  @readings.insert(@count_before(reading.taken_at), reading)
}

// Returns false if there's no reading at this time.
pub fn Jar.remove_reading(edit self, time: Moment) -> Bool {
  claim @installed_at == old @installed_at and @retired_at == old @retired_at
  claim result == any reading in old @readings { reading.taken_at == time }
  claim result or identical(self, old self)
  claim every reading: Reading {
    @readings.has(reading) == (reading.taken_at != time and (old @readings).has(reading))
  }

  if @reading_at(time) is none { return false }
  _ = @readings.remove(@count_before(time))
  true
}

pub fn Jar.retire(edit self, time: Moment) {
  proved require @retired_at is none and @installed_at < time
  proved require every reading in @readings { reading.taken_at < time }

  @retired_at = time
}

// Takes over the time in service and the readings of the jar that this one was thought to replace.
pub fn Jar.absorb(edit self, take earlier: Jar) {
  proved require earlier.retired_at == @installed_at
  claim @installed_at == earlier.installed_at and @retired_at == old @retired_at
  claim @readings == earlier.readings + old @readings

  @installed_at = earlier.installed_at
  @readings = earlier.readings + @readings
}

// Returns none until the jar has a reading.
pub fn Jar.baseline(self) -> MicroOhms? {
  claim (result is none) == @readings.is_empty()
  claim if result is some(base) {
    any i in 0..min(3, @readings.size) { @readings[i].micro_ohms == base }
  }

  claim if result is some(base) {
    every i in 0..min(3, @readings.size) { base <= @readings[i].micro_ohms }
  }

  if @readings.is_empty() { return none }
  first = @readings.first_items(drift.baseline_readings)
  drift.baseline(first.map(reading => reading.micro_ohms))
}

// Returns the drift of the reading at this index from the jar's own baseline.
pub fn Jar.drift_of(self, index: Size) -> Permille {
  require index < @readings.size
  claim @baseline() is some(base) and result == drift.permille(@readings[index].micro_ohms, base)

  base = @baseline() else panic("a jar with a reading has a baseline")
  drift.permille(@readings[index].micro_ohms, base)
}

// Returns the drift of the reading that was taken last, or none if there are no readings.
pub fn Jar.latest_drift(self) -> Permille? {
  claim result == if @readings.is_empty() { none } else { some(@drift_of(@readings.size - 1)) }

  if @readings.is_empty() { none } else { @drift_of(@readings.size - 1) }
}

// A jar that gets worse never looks better.
pub proof fn worse_reading_never_lowers_drift_or_flag(
  before: Jar,
  next: Reading,
  after: Jar,
  levels: Levels,
) {
  require after.readings == before.readings + [next]
  require before.readings.last() is some(last) and last.micro_ohms <= next.micro_ohms

  claim before.latest_drift() is some(was)
    and after.latest_drift() is some(now)
    and was <= now
    and levels.flag(was).severity <= levels.flag(now).severity
}

// Whatever a jar reads next, a warning or a failure in its history isn't played down.
pub proof fn next_reading_never_lowers_an_earlier_flag(
  before: Jar,
  next: Reading,
  after: Jar,
  levels: Levels,
  index: Size,
) {
  require after.readings == before.readings + [next]
  require index < before.readings.size

  claim levels.flag(before.drift_of(index)).severity <= levels.flag(after.drift_of(index)).severity
}
