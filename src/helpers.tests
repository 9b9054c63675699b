// Helpers that several modules' tests share.

// Returns the start of a day, counted from 1 January 1970.
pub fn day(number: Int) -> Moment { Moment.epoch() + 24h * number }

// Unicode's white space, apart from the tabs and line breaks that no name may hold.
pub const spaces = " \u{a0}\u{1680}\u{2000}\u{2001}\u{2002}\u{2003}\u{2004}\u{2005}\u{2006}\u{2007}"
  + "\u{2008}\u{2009}\u{200a}\u{202f}\u{205f}\u{3000}"
