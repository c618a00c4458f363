// Arithmetic in GF(2^8), modulo x^8 + x^4 + x^3 + x^2 + 1, which is the field that RAID 6 and most
// Reed-Solomon codes use. Addition is `^`.

part laws/field

const low_bit_of_each_byte: u64 = 0x0101_0101_0101_0101

// Multiplies each of a word's eight bytes by x.
fn double(word: u64) -> u64 {
  carries = (word >> 7) & low_bit_of_each_byte
  shifted = (word <<% 1) & ~low_bit_of_each_byte
  shifted ^ (carries *% 0x1d)
}

// Multiplies each of a word's eight bytes by factor.
pub fn scale(word: u64, factor: u8) -> u64 {
  var product: u64 = 0, power = word
  for bit in 0..8 {
    product ^= if ((factor >> bit) & 1) == 1 { power } else { 0 }
    power = double(power)
  }

  product
}

pub fn multiply(a: u8, b: u8) -> u8 { u8.wrap(scale(a, b)) }

// Returns a to the power 2^times.
pub fn square_repeatedly(a: u8, times: Size) -> u8 {
  var power = a
  for _ in 0..times { power = multiply(power, power) }
  power
}

// Since a^255 is 1, the inverse is a^254, which is a^2 * a^4 * ... * a^128.
pub fn inverse(a: u8) -> u8 {
  require a != 0

  var product: u8 = 1
  for times in 1..8 { product = multiply(product, square_repeatedly(a, times)) }
  product
}

const inverses: List<u8> = List.filled_by(255, below => inverse(u8(below + 1)))

// Divides each of a word's eight bytes by factor.
pub fn unscale(word: u64, factor: u8) -> u64 {
  require factor != 0

  scale(word, inverses[factor - 1])
}

// A factor's products with every value of a byte's low and high halves. Each table fits in a vector
// register, where one shuffle looks up 16 or 32 bytes.
pub data Multiplier { low: [u8; 16], high: [u8; 16] }

pub fn Multiplier.new(factor: u8) -> Multiplier {
  claim result.is_for(factor)

  var low = [u8(0); 16], high = [u8(0); 16]
  for half in 0..16 {
    low[half] = multiply(u8(half), factor)
    high[half] = multiply(u8(half << 4), factor)
  }

  Multiplier { low, high }
}

pub inline fn Multiplier.times(self, byte: u8) -> u8 { @low[byte & 15] ^ @high[byte >> 4] }

pub spec fn Multiplier.is_for(self, factor: u8) -> Bool {
  every half in 0..16 {
    @low[half] == multiply(u8(half), factor) and @high[half] == multiply(u8(half << 4), factor)
  }
}

// Adds factor times each byte of source to the same byte of sum.
pub simd fn add_scaled(edit sum: [u8], source: [u8], factor: u8) {
  require sum.size == source.size

  claim every at, byte in source { sum[at] == (old sum)[at] ^ multiply(byte, factor) }

  multiplier = Multiplier(factor)
  prove every byte: u8 { multiplier.times(byte) == multiply(byte, factor) } by {
    tables_multiply(multiplier, factor, byte)
  }

  for at in 0..sum.size { sum[at] ^= multiplier.times(source[at]) }
}
