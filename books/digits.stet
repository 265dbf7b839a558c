// The hexadecimal digits of an id, by which the trees in memory and on disk are both indexed.

must not panic

pub const radix = 16
pub const digit_count = 8

pub type Digit = Int where 0 <= it < radix

// Position 0 is the lowest digit.
pub type Position = u8 where it < digit_count

pub fn digit_at(id: u32, position: Position) -> Digit { (Int(id) >> (4 * position)) & (radix - 1) }

// Whether two ids have the same digits in every position above this one.
pub fn agree_above(a: u32, b: u32, position: Position) -> Bool {
  claim result == (distance(a, b) <= position + 1)

  (a ^ b) >> (4 * position) < radix
}

// Returns the highest position at which two ids have different digits.
pub fn first_difference(a: u32, b: u32) -> Position {
  require a != b
  claim digit_at(a, result) != digit_at(b, result) and agree_above(a, b, result)
  claim distance(a, b) == result + 1

  u8(((a ^ b).bit_width() - 1) / 4)
}

// How many of their lowest digits have to be ignored for two ids to be the same.
pub spec fn distance(a: u32, b: u32) -> Int {
  opaque

  claim 0 <= result <= digit_count and (result == 0) == (a == b)

  ((a ^ b).bit_width() + 3) / 4
}

proof fn distance_is_symmetric(a: u32, b: u32) {
  about distance(a, b)
  claim distance(a, b) == distance(b, a)
}

proof fn distance_has_no_detours(a: u32, b: u32, c: u32) {
  about distance(a, b), distance(b, c)
  claim distance(a, c) <= max(distance(a, b), distance(b, c)) by bits
}

proof fn distance_decides_a_digit(a: u32, b: u32, position: Position) {
  about distance(a, b), digit_at(a, position)
  claim if distance(a, b) <= position { digit_at(a, position) == digit_at(b, position) } by bits
  claim if distance(a, b) == position + 1 { digit_at(a, position) != digit_at(b, position) } by bits
}
