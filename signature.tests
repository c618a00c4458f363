test "up to eight bytes are their own signature" (challenge: Challenge, word: u64) {
  expect challenge.sign_slowly(word.be_bytes()) == word
}

test "a challenge divides itself" (challenge: Challenge) {
  expect challenge.sign_slowly(concat([[u8(1)], challenge.low_terms.be_bytes()])) == 0
}

test "signatures obey the equation that their bytes do" (
  challenge: Challenge,
  pairs: List<(u8, u8)>,
  factor: u8,
) {
  first = pairs.map(pair => pair.0)
  second = pairs.map(pair => pair.1)
  parity = pairs.map(((a, b)) => a ^ field.multiply(b, factor))
  expect challenge.sign_slowly(parity)
    == challenge.sign_slowly(first) ^ field.scale(challenge.sign_slowly(second), factor)
}

test "a drawn challenge sees any change within eight bytes" (seed: u64, change: u64, after: u8) {
  difference = concat([change.be_bytes(), List.filled(after, u8(0))])
  expect (Challenge.from_seed(seed).sign_slowly(difference) == 0) == (change == 0)
}

// A signature that's evaluated within GF(256) itself would miss these.
test "equal changes 255 bytes apart don't cancel" (seed: u64) {
  var difference = List.filled(256, u8(0))
  difference[0] = 1
  difference[255] = 1
  expect Challenge.from_seed(seed).sign_slowly(difference) != 0
}

// The factors' and the product's coefficients are listed from the highest down.
fn polynomial_product(a: [u8], b: [u8]) -> List<u8> {
  var product = List.filled(a.size + b.size - 1, u8(0))
  for i, x in a {
    for j, y in b { product[i + j] ^= field.multiply(x, y) }
  }

  product
}

test "a product of two polynomials is never taken for irreducible" (seed: u64) {
  var rng = random.new(seed)
  for _ in 0..16 {
    for degree in 1..=4 {
      a = concat([[u8(1)], rng.bytes(degree)])
      b = concat([[u8(1)], rng.bytes(8 - degree)])
      expect not Challenge { low_terms: polynomial_product(a, b).load_be64(1) }.is_irreducible()
    }
  }
}

test "about one polynomial in eight is irreducible" {
  var rng = random.new(1), irreducible = 0
  for _ in 0..800 {
    irreducible += Int(Challenge { low_terms: rng.next() }.is_irreducible())
  }

  expect 70 <= irreducible <= 130
}

fn Challenge.has_root(self) -> Bool {
  for root in 0..256 {
    var value: u8 = 1
    for term in @low_terms.be_bytes() { value = field.multiply(value, u8(root)) ^ term }
    if value == 0 { return true }
  }

  false
}

// Most polynomials have a root, and looking for one shares no code with is_irreducible.
test "a drawn challenge is irreducible" (seed: u64) {
  for step in 0..4 {
    challenge = Challenge.from_seed(seed +% u64(step))
    expect challenge.is_irreducible() and not challenge.has_root()
  }
}

test "the seed decides the challenge" {
  expect Challenge.from_seed(1) == Challenge.from_seed(1)
  expect Challenge.from_seed(1) != Challenge.from_seed(2)
}

test "every bit of the seed counts" {
  expect Challenge.from_seed(u64(1) << each(0..64)) != Challenge.from_seed(0)
}
