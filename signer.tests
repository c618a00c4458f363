import random

fn sign(challenge: Challenge, bytes: [u8]) -> Signature {
  var signer = Signer(challenge)
  signer.add(bytes)
  signer.signature
}

test "the fast signature is the slow one, at every size around the vector code's edges" {
  var rng = random.new(1)
  bytes = rng.bytes(wide_remainder_size + 3 * lanes)
  challenge = Challenge.from_seed(1)
  var signer = Signer(challenge)
  for size in 0..=bytes.size {
    signer.reset()
    signer.add(bytes[..size])
    expect signer.signature == challenge.sign_slowly(bytes[..size])
  }
}

type ChunkSize = Int where 0 <= it <= 2000

test "the signature doesn't depend on how the bytes are cut" (
  challenge: Challenge,
  sizes: [ChunkSize; 4],
  seed: u64,
) {
  var rng = random.new(seed), signer = Signer(challenge), whole = List<u8>()
  for size in sizes {
    chunk = rng.bytes(size)
    signer.add(chunk)
    whole.extend(chunk)
  }

  expect signer.signature == challenge.sign_slowly(whole) and signer.bytes_signed == whole.size
  expect signer.signature == sign(challenge, whole)
}

// Sites that run different versions have to agree. A separate program's long division gave this.
test "a known signature" {
  bytes = List.filled_by(1000, at => u8.wrap(at * at + 7))
  expect sign(Challenge { low_terms: 0x0123_4567_89ab_cdef }, bytes) == 0xd0aa_f214_c33c_a734
}
