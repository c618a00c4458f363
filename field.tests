// Multiplies two polynomials over GF(2), and then divides by the field's polynomial.
fn schoolbook_product(a: u8, b: u8) -> u8 {
  var product = 0
  for bit in 0..8 {
    if ((b >> bit) & 1) == 1 { product ^= Int(a) << bit }
  }

  for bit in reverse 8..15 {
    if ((product >> bit) & 1) == 1 { product ^= 0x11d << (bit - 8) }
  }

  u8(product)
}

test "every product is the schoolbook one" {
  for b in 0..256 {
    multiplier = Multiplier(u8(b))
    for a in 0..256 {
      expected = schoolbook_product(u8(a), u8(b))
      expect multiply(u8(a), u8(b)) == expected and multiplier.times(u8(a)) == expected
    }
  }
}

test "every byte but zero has an inverse" {
  for a in 1..256 { expect multiply(u8(a), inverse(u8(a))) == 1 }
}

test "a word's bytes are scaled separately" (word: u64, factor: u8) {
  scaled = scale(word, factor).le_bytes()
  for at, byte in word.le_bytes() { expect scaled[at] == schoolbook_product(byte, factor) }
}

test "unscaling undoes scaling" (word: u64) {
  for factor in 1..256 { expect unscale(scale(word, u8(factor)), u8(factor)) == word }
}

test "a scaled slice is added byte by byte" (pairs: List<(u8, u8)>, factor: u8) {
  var sum = pairs.map(pair => pair.0)
  add_scaled(edit sum, pairs.map(pair => pair.1), factor)
  expect sum == pairs.map(((a, b)) => a ^ schoolbook_product(b, factor))
}
