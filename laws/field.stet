// The laws of the field that other proofs rely on.

part of field

pub proof fn scale_distributes(a: u64, b: u64, factor: u8) {
  claim scale(a ^ b, factor) == scale(a, factor) ^ scale(b, factor)
}

pub proof fn factors_add(word: u64, a: u8, b: u8) {
  claim scale(word, a ^ b) == scale(word, a) ^ scale(word, b)
}

proof fn scale_splits(word: u64, factor: u8) {
  claim scale(word, factor)
    == (if factor % 2 == 1 { word } else { 0 }) ^ scale(double(word), factor / 2)
}

proof fn multiply_splits(a: u8, b: u8) {
  claim multiply(a, b) == (if b % 2 == 1 { a } else { 0 }) ^ multiply(multiply(a, 2), b / 2)
}

proof fn doubling_the_factor(word: u64, factor: u8) {
  claim scale(word, multiply(factor, 2)) == double(scale(word, factor))
}

pub proof fn zero_absorbs(word: u64, factor: u8) {
  claim scale(word, 0) == 0 and scale(0, factor) == 0 and multiply(factor, 0) == 0
}

pub proof fn scale_associates(word: u64, a: u8, b: u8) {
  decreases b
  claim scale(scale(word, a), b) == scale(word, multiply(a, b))

  zero_absorbs(word, a)
  if b > 0 {
    scale_splits(scale(word, a), b)
    multiply_splits(a, b)
    doubling_the_factor(word, a)
    scale_associates(word, multiply(a, 2), b / 2)
    factors_add(word, if b % 2 == 1 { a } else { 0 }, multiply(multiply(a, 2), b / 2))
  }
}

proof fn inverses_are_right(factor: u8) {
  require factor != 0
  claim multiply(factor, inverses[factor - 1]) == 1
}

pub proof fn unscale_undoes_scale(word: u64, factor: u8) {
  require factor != 0
  claim unscale(scale(word, factor), factor) == word

  inverses_are_right(factor)
  scale_associates(word, factor, inverses[factor - 1])
  prove scale(word, 1) == word
}

pub proof fn scale_is_bytewise(word: u64, byte: u8, factor: u8) {
  claim u8(scale(word, factor) >> 56) == multiply(u8(word >> 56), factor)
  claim scale((word <<% 8) | byte, factor) == (scale(word, factor) <<% 8) | multiply(byte, factor)
}

pub proof fn sums_associate(a: u64, b: u64, c: u64) { claim (a ^ b) ^ c == a ^ (b ^ c) }

pub proof fn scales_commute(word: u64, a: u8, b: u8) {
  claim scale(scale(word, a), b) == scale(scale(word, b), a)

  scale_associates(word, a, b)
  scale_associates(word, b, a)
  prove multiply(a, b) == multiply(b, a) by bits
}

pub proof fn tables_multiply(multiplier: Multiplier, factor: u8, byte: u8) {
  require multiplier.is_for(factor)
  claim multiplier.times(byte) == multiply(byte, factor)

  prove multiply(byte, factor)
    == multiply(byte & 15, factor) ^ multiply((byte >> 4) << 4, factor) by bits
}

pub proof fn sums_interchange(a: u64, b: u64, c: u64, d: u64) {
  claim (a ^ b) ^ (c ^ d) == (a ^ c) ^ (b ^ d)
}

pub proof fn sums_cancel(a: u64, b: u64, c: u64) { claim (a ^ b) ^ (b ^ c) == a ^ c }

pub proof fn bytes_regroup(a: u8, b: u8, c: u8) {
  claim (a ^ c) ^ b == (a ^ b) ^ c and a ^ (b ^ c) == (a ^ b) ^ c
}

pub proof fn byte_factors_add(byte: u8, a: u8, b: u8) {
  claim multiply(byte, a ^ b) == multiply(byte, a) ^ multiply(byte, b)
}

pub proof fn bytes_scale_to_bytes(byte: u8, factor: u8) {
  claim scale(byte, factor) == multiply(byte, factor)
}

proof fn multiply_associates(a: u8, b: u8, c: u8) {
  claim multiply(multiply(a, b), c) == multiply(a, multiply(b, c))

  scale_associates(a, b, c)
  bytes_scale_to_bytes(a, b)
}

pub proof fn no_zero_divisors(a: u8, b: u8) {
  claim if multiply(a, b) == 0 { a == 0 or b == 0 }
}

pub proof fn the_inverse_cancels(a: u8, b: u8) {
  require a != 0
  claim multiply(a, multiply(b, inverse(a))) == b

  prove multiply(a, inverse(a)) == 1 by bits
  prove multiply(b, inverse(a)) == multiply(inverse(a), b) by { multiply_commutes(b, inverse(a)) }

  multiply_associates(a, inverse(a), b)
  prove multiply(1, b) == b
}

proof fn multiply_commutes(a: u8, b: u8) { claim multiply(a, b) == multiply(b, a) by bits }

pub proof fn multiples_collect(
  sum: u8,
  total: u8,
  weight: u8,
  pivot: u8,
  multiple: u8,
  factor: u8,
) {
  claim (sum ^ multiply(pivot, total)) ^ multiply(weight ^ multiply(pivot, multiple), factor)
    == (sum ^ multiply(weight, factor)) ^ multiply(pivot, total ^ multiply(multiple, factor))

  multiply_distributes(weight, multiply(pivot, multiple), factor)
  multiply_associates(pivot, multiple, factor)
  byte_factors_add(pivot, total, multiply(multiple, factor))
}

proof fn multiply_distributes(a: u8, b: u8, factor: u8) {
  claim multiply(a ^ b, factor) == multiply(a, factor) ^ multiply(b, factor)
}
