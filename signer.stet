// Computes signatures with vector instructions.
//
// Squaring is linear in this field, so a challenge's 64th power has only nine terms: each of the
// challenge's coefficients to the 64th power, 64 places apart. Dividing by that is 64 separate long
// divisions, one in each lane. It's a multiple of the challenge, so its remainder of 512 bytes has
// the same signature as the whole input.

part laws/signer

import ./field { Multiplier }
import ./signature { Challenge, Signature }

const lane_doublings = 6
const lanes = 1 << lane_doublings
const wide_remainder_size = 8 * lanes

// Signs bytes that arrive in chunks. The signature doesn't depend on where they're cut.
pub type Signer {
  internal readonly challenge: Challenge,
  // What a byte adds to the remainder as it's shifted out of the top.
  overflow: [u64; 256],
  // The coefficients of the challenge's 64th power, lowest first.
  wide_terms: [Multiplier; 8],
  internal readonly signature: Signature = 0,
  pub readonly bytes_signed: Int = 0,
  // The chunks so far, joined. It's only here for the claims.
  pub readonly signed: ProofOnly<List<u8>> = proof_only([]),
}
  // The signature is the plain long division's, however the bytes were cut.
  claim @signature == @challenge.signature_of(@signed) and @bytes_signed == @signed.size
  claim is_overflow_for(@challenge, @overflow) and are_wide_terms_for(@challenge, @wide_terms)

internal fn Signer.new(challenge: Challenge) -> Signer {
  claim result.challenge == challenge and result.signed.is_empty()

  var overflow = [u64(0); 256]
  for byte in 0..256 { overflow[byte] = field.scale(challenge.low_terms, u8(byte)) }

  var wide_terms = [Multiplier(0); 8]
  for power, term in challenge.low_terms.le_bytes() {
    invariant every lower in 0..power {
      wide_terms[lower].is_for(coefficient(challenge, lower, lane_doublings))
    }

    proof squaring_gives_the_coefficient(challenge, power)
    wide_terms[power] = Multiplier(field.square_repeatedly(term, lane_doublings))
  }

  Signer { challenge, overflow, wide_terms }
}

// Starts a new signature under the same challenge.
internal fn Signer.reset(edit self) {
  claim @challenge == old @challenge and @signed.is_empty()

  @signature = 0
  @bytes_signed = 0
  @signed = proof_only([])
}

pub fn Signer.add(edit self, chunk: [u8]) {
  claim @challenge == old @challenge and @signed == old @signed + chunk

  proof signature.signatures_join(@challenge, @signed, chunk)
  @signature = @signature_with(chunk)
  @bytes_signed += chunk.size
  @signed = proof_only(@signed + chunk)
}

fn Signer.signature_with(self, chunk: [u8]) -> Signature {
  claim result == @challenge.extend(@signature, chunk)

  if chunk.size <= wide_remainder_size { return @divide(@signature, chunk) }

  whole_rows = chunk.size - chunk.size % lanes
  wide_remainder =
    divide_in_lanes(proof_only(@challenge), @wide_terms, @signature, chunk[..whole_rows])
  proof signature.shift_keeps_zero(@challenge, wide_remainder_size)
  proof signature.extensions_join(@challenge, @signature, chunk[..whole_rows], chunk[whole_rows..])
  @divide(@divide(0, wide_remainder), chunk[whole_rows..])
}

// Returns the signature of whatever had the signature `start`, followed by bytes.
fn Signer.divide(self, start: Signature, bytes: [u8]) -> Signature {
  claim result == @challenge.extend(start, bytes)

  var remainder = start
  for at, byte in bytes {
    invariant remainder == @challenge.shift(start, at) ^ @challenge.signature_of_first(at, bytes)

    proof signature.append_adds(
      @challenge,
      @challenge.shift(start, at),
      @challenge.signature_of_first(at, bytes),
      0,
      byte,
    )
    remainder = ((remainder <<% 8) | byte) ^ @overflow[u8(remainder >> 56)]
  }

  remainder
}

// Returns the remainder of start followed by bytes, on division by the challenge's 64th power.
simd fn divide_in_lanes(
  challenge: ProofOnly<Challenge>,
  terms: [Multiplier; 8],
  start: Signature,
  bytes: [u8],
) -> [u8; wide_remainder_size] {
  require bytes.size % lanes == 0
  proved require are_wide_terms_for(challenge, terms)

  claim challenge.signature_of(result) == challenge.extend(start, bytes)

  // Row 0 has the lowest coefficients.
  var rows = [[u8(0); lanes]; 8]
  for at, byte in start.be_bytes() { rows[0][lanes - 8 + at] = byte }

  // The rows are zeros and then start's eight bytes, so their signature is start.
  proof rows_start_right(challenge, rows, start)

  var at: Size = 0
  while at + lanes <= bytes.size {
    invariant at <= bytes.size and at % lanes == 0
    invariant signature_of_rows(challenge, rows, 8) == challenge.extend(start, bytes[..at])

    spec before = rows
    var top = [u8(0); lanes]
    for lane in 0..lanes { top[lane] = rows[7][lane] }
    prove top == before[7]  // This is the row that gets shifted out.
    for row in reverse 1..8 {
      invariant every lower in 0..row { rows[lower] == before[lower] }
      invariant every upper in row..8 {
        is_sum(rows[upper], before[upper - 1], terms[upper], top, lanes)
      }

      for lane in 0..lanes {
        invariant is_sum(rows[row], before[row - 1], terms[row], top, lane)

        rows[row][lane] = rows[row - 1][lane] ^ terms[row].times(top[lane])
      }
    }

    for lane in 0..lanes {
      // The new bytes take the place of the row below.
      invariant is_sum(rows[0], bytes[at..at + lanes], terms[0], top, lane)

      rows[0][lane] = bytes[at + lane] ^ terms[0].times(top[lane])
    }

    proof a_step_takes_in_a_row(challenge, terms, before, rows, bytes[at..at + lanes])
    proof signature.extensions_join(challenge, start, bytes[..at], bytes[at..at + lanes])
    at += lanes
  }

  var remainder = [u8(0); wide_remainder_size]
  for row in 0..8 {
    for lane in 0..lanes { remainder[(7 - row) * lanes + lane] = rows[row][lane] }
  }

  proof rows_join(challenge, rows, remainder, 8)
  remainder
}
