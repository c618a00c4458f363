// Algebraic signatures.
//
// Read some bytes as a polynomial over GF(256), with the first byte as its highest coefficient.
// Their signature is its remainder on division by a challenge, which is a polynomial of degree 8.
// Taking a remainder is linear, so if some shards obey a parity equation, their signatures do too.

part laws/signature

import random
import ./field

// The remainder's eight coefficients, with the constant term in the low byte.
pub type Signature = u64

// The divisor: x^8 plus these lower terms, which are packed as a Signature's are.
pub data Challenge { low_terms: u64 }

// Draws an irreducible challenge, which about one candidate in eight is. There are about 2^61 of
// them, and a difference that spans n bytes is a multiple of at most n / 8. So whatever the damage
// is, the chance that a random challenge misses it is at most about n / 2^64.
pub fn Challenge.from_seed(seed: u64) -> Challenge {
  claim result.is_irreducible()

  var rng = random.new(seed)
  loop {
    candidate = Challenge { low_terms: rng.next() }
    if candidate.is_irreducible() { return candidate }
  }
}

// x^(256^d) - x is the product of the irreducible polynomials whose degree divides d. A polynomial
// of degree 8 that divides it for d = 8 is either irreducible or divides it for d = 4 too.
fn Challenge.is_irreducible(self) -> Bool {
  x: Signature = 0x100
  halfway = @raise_to_256_to_the_4(x)
  halfway != x and @raise_to_256_to_the_4(halfway) == x
}

fn Challenge.raise_to_256_to_the_4(self, base: Signature) -> Signature {
  var power = base
  for _ in 0..32 { power = @square(power) }
  power
}

// The cross terms of a square cancel in this field, which leaves each coefficient's own square.
fn Challenge.square(self, remainder: Signature) -> Signature {
  var squared: Signature = 0
  for coefficient in remainder.be_bytes() {
    squared = @append(@append(squared, 0), field.multiply(coefficient, coefficient))
  }

  squared
}

// One step of long division: returns the signature of some bytes with one more after them.
pub fn Challenge.append(self, signature: Signature, byte: u8) -> Signature {
  ((signature <<% 8) | byte) ^ field.scale(@low_terms, u8(signature >> 56))
}

// Signs a byte at a time. The vector code in signer.stet is proved to give the same.
pub fn Challenge.sign_slowly(self, bytes: [u8]) -> Signature {
  claim result == @signature_of_first(bytes.size, bytes)

  var signature: Signature = 0
  for byte in bytes { signature = @append(signature, byte) }

  signature
}

pub spec fn Challenge.signature_of(self, bytes: [u8]) -> Signature {
  @signature_of_first(bytes.size, bytes)
}

// The signature of some bytes with this many zeros after them.
pub spec fn Challenge.shift(self, signature: Signature, zeros: Int) -> Signature {
  if zeros <= 0 { signature } else { @append(@shift(signature, zeros - 1), 0) }
}

// The signature of whatever had the signature `start`, followed by bytes.
pub spec fn Challenge.extend(self, start: Signature, bytes: [u8]) -> Signature {
  @shift(start, bytes.size) ^ @signature_of(bytes)
}

pub spec fn Challenge.signature_of_first(self, count: Int, bytes: [u8]) -> Signature {
  require 0 <= count <= bytes.size

  if count == 0 {
    0
  } else {
    @append(@signature_of_first(count - 1, bytes), bytes[count - 1])
  }
}
