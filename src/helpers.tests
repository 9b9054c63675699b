// Helpers that several modules' tests share.

// Returns the start of a day, counted from 1 January 1970.
pub fn day(number: Int) -> Moment { Moment.epoch() + 24h * number }
