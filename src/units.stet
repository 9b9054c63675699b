// The units that a file's readings may be in.
import ./drift { MicroOhms }

pub table Unit | example: Str {
  micro_ohms   | "whole micro-ohms, such as 3510"
  milliohms    | "milliohms with up to three decimals, such as 3.51"
}

// Returns none if the cell isn't a reading in this unit. Nothing is ever rounded.
pub fn Unit.read(self, cell: Str) -> MicroOhms? {
  match self {
    :micro_ohms => MicroOhms.of(try cell.to_int())
    :milliohms => from_milliohms(cell)
  }
}

// `Decimal.read` would also take a sign, an exponent, a bare point and a fourth decimal of 0.
fn from_milliohms(cell: Str) -> MicroOhms? {
  claim if result is some(micro_ohms) { is_in_thousandths(cell, micro_ohms) }

  (whole, fraction) = cell.cut('.')
  from_whole = try (try whole.parse_digits(10)).checked_mul(1000)
  decimals = fraction else return MicroOhms.of(from_whole)
  if decimals.size > 3 { return none }

  from_decimals = (try decimals.parse_digits(10)) * 10.pow(3 - decimals.size)
  MicroOhms.of(try from_whole.checked_add(from_decimals))
}

spec fn is_in_thousandths(cell: Str, count: Int) -> Bool {
  point = cell.find('.') else return count == 1000 * value_of_digits(cell, 10)
  decimals = cell[point + 1..]
  scale = match decimals.size {
    1 => 100
    2 => 10
    else => 1
  }

  1 <= decimals.size <= 3
    and count == 1000 * value_of_digits(cell[..point], 10) + scale * value_of_digits(decimals, 10)
}
