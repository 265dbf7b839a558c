// The hexadecimal digits of an id, by which the trees in memory and on disk are both indexed.

must not panic

pub const radix = 16
pub const digit_count = 8

pub type Digit = Int where 0 <= it < radix

// Position 0 is the lowest digit.
pub type Position = u8 where it < digit_count

pub fn digit_at(id: u32, position: Position) -> Digit { (Int(id) >> (4 * position)) & (radix - 1) }

// Whether two ids have the same digits in every position above this one.
pub fn agree_above(a: u32, b: u32, position: Position) -> Bool { (a ^ b) >> (4 * position) < radix }

// Returns the highest position at which two ids have different digits.
pub fn first_difference(a: u32, b: u32) -> Position {
  require a != b
  claim digit_at(a, result) != digit_at(b, result) and agree_above(a, b, result)

  u8(((a ^ b).bit_width() - 1) / 4)
}
