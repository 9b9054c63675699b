// The units that a file's readings may be in.
import ./drift { MicroOhms }

pub table Unit | example: Str {
  micro_ohms   | "whole micro-ohms, such as 3510"
  milliohms    | "milliohms with up to three decimals, such as 3.51"
}

// Returns none if the cell isn't a reading in this unit. Nothing is ever rounded.
pub fn Unit.read(self, cell: Str) -> MicroOhms? {
  match self {
    :micro_ohms => MicroOhms.of(try cell.to_int())
    :milliohms => from_milliohms(cell)
  }
}

type Milliohms = Decimal(3)

fn from_milliohms(cell: Str) -> MicroOhms? {
  // `Milliohms.read` would also take a sign, an exponent, a bare point and a fourth decimal of 0.
  (whole, fraction) = cell.cut('.')
  if not is_digits(whole) { return none }
  if fraction is some(decimals) and not (is_digits(decimals) and decimals.size <= 3) { return none }

  milliohms = try Milliohms.read(cell)
  MicroOhms.of(milliohms.units)
}

fn is_digits(text: Str) -> Bool {
  not text.is_empty() and text.bytes.all(byte => byte.is_digit())
}
