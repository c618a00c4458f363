// Computes signatures with vector instructions.
//
// Squaring is linear in this field, so a challenge's 64th power has only nine terms: each of the
// challenge's coefficients to the 64th power, 64 places apart. Dividing by that is 64 separate long
// divisions, one in each lane. It's a multiple of the challenge, so its remainder of 512 bytes has
// the same signature as the whole input.

import ./field { Multiplier }
import ./signature { Challenge, Signature }

const lane_doublings = 6
const lanes = 1 << lane_doublings
const wide_remainder_size = 8 * lanes

// Signs bytes that arrive in chunks. The signature doesn't depend on where they're cut.
pub type Signer {
  // What a byte adds to the remainder as it's shifted out of the top.
  overflow: [u64; 256],
  // The coefficients of the challenge's 64th power, lowest first.
  wide_terms: [Multiplier; 8],
  internal readonly signature: Signature = 0,
  pub readonly bytes_signed: Int = 0,
}

internal fn Signer.new(challenge: Challenge) -> Signer {
  var overflow = [u64(0); 256]
  for byte in 0..256 { overflow[byte] = field.scale(challenge.low_terms, u8(byte)) }

  var wide_terms = [Multiplier(0); 8]
  for power, term in challenge.low_terms.le_bytes() {
    wide_terms[power] = Multiplier(field.square_repeatedly(term, lane_doublings))
  }

  Signer { overflow, wide_terms }
}

// Starts a new signature under the same challenge.
internal fn Signer.reset(edit self) {
  @signature = 0
  @bytes_signed = 0
}

pub fn Signer.add(edit self, chunk: [u8]) {
  @bytes_signed += chunk.size
  if chunk.size <= wide_remainder_size {
    @signature = @divide(@signature, chunk)
    return
  }

  whole_rows = chunk.size - chunk.size % lanes
  wide_remainder = divide_in_lanes(@wide_terms, @signature, chunk[..whole_rows])
  @signature = @divide(@divide(0, wide_remainder), chunk[whole_rows..])
}

// Returns the signature of whatever had the signature `start`, followed by bytes.
fn Signer.divide(self, start: Signature, bytes: [u8]) -> Signature {
  var remainder = start
  for byte in bytes {
    remainder = ((remainder <<% 8) | byte) ^ @overflow[u8(remainder >> 56)]
  }

  remainder
}

// Returns the remainder of start followed by bytes, on division by the challenge's 64th power.
simd fn divide_in_lanes(
  terms: [Multiplier; 8],
  start: Signature,
  bytes: [u8],
) -> [u8; wide_remainder_size] {
  require bytes.size % lanes == 0

  // Row 0 has the lowest coefficients.
  var rows = [[u8(0); lanes]; 8]
  for at, byte in start.be_bytes() { rows[0][lanes - 8 + at] = byte }

  var at: Size = 0
  while at + lanes <= bytes.size {
    var top = [u8(0); lanes]
    for lane in 0..lanes { top[lane] = rows[7][lane] }
    for row in reverse 1..8 {
      for lane in 0..lanes {
        rows[row][lane] = rows[row - 1][lane] ^ terms[row].times(top[lane])
      }
    }

    for lane in 0..lanes { rows[0][lane] = bytes[at + lane] ^ terms[0].times(top[lane]) }
    at += lanes
  }

  var remainder = [u8(0); wide_remainder_size]
  for row in 0..8 {
    for lane in 0..lanes { remainder[(7 - row) * lanes + lane] = rows[row][lane] }
  }

  remainder
}

pub fn sign(challenge: Challenge, bytes: [u8]) -> Signature {
  tested claim result == challenge.sign_slowly(bytes)

  var signer = Signer(challenge)
  signer.add(bytes)
  signer.signature
}
