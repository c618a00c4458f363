// The long division is linear, and can be done a piece at a time.

part of signature

pub proof fn append_adds(challenge: Challenge, s: Signature, t: Signature, a: u8, b: u8) {
  claim challenge.append(s ^ t, a ^ b) == challenge.append(s, a) ^ challenge.append(t, b)

  prove u8((s ^ t) >> 56) == u8(s >> 56) ^ u8(t >> 56)

  field.factors_add(challenge.low_terms, u8(s >> 56), u8(t >> 56))
}

pub proof fn append_scales(challenge: Challenge, s: Signature, byte: u8, factor: u8) {
  claim field.scale(challenge.append(s, byte), factor)
    == challenge.append(field.scale(s, factor), field.multiply(byte, factor))

  top = u8(s >> 56)
  field.scale_distributes((s <<% 8) | byte, field.scale(challenge.low_terms, top), factor)
  field.scale_associates(challenge.low_terms, top, factor)
  field.scale_is_bytewise(s, byte, factor)
}

pub proof fn shift_keeps_zero(challenge: Challenge, zeros: Int) {
  decreases max(zeros, 0)
  claim challenge.shift(0, zeros) == 0

  if zeros > 0 { shift_keeps_zero(challenge, zeros - 1) }
}

pub proof fn shift_adds(challenge: Challenge, s: Signature, t: Signature, zeros: Int) {
  decreases max(zeros, 0)
  claim challenge.shift(s ^ t, zeros) == challenge.shift(s, zeros) ^ challenge.shift(t, zeros)

  if zeros > 0 {
    shift_adds(challenge, s, t, zeros - 1)
    append_adds(challenge, challenge.shift(s, zeros - 1), challenge.shift(t, zeros - 1), 0, 0)
  }
}

pub proof fn shift_scales(challenge: Challenge, s: Signature, factor: u8, zeros: Int) {
  decreases max(zeros, 0)
  claim challenge.shift(field.scale(s, factor), zeros)
    == field.scale(challenge.shift(s, zeros), factor)

  if zeros > 0 {
    shift_scales(challenge, s, factor, zeros - 1)
    append_scales(challenge, challenge.shift(s, zeros - 1), 0, factor)
  }
}

pub proof fn shifts_add_up(challenge: Challenge, s: Signature, first: Int, second: Int) {
  require first >= 0, second >= 0
  decreases second
  claim challenge.shift(challenge.shift(s, first), second) == challenge.shift(s, first + second)

  if second > 0 { shifts_add_up(challenge, s, first, second - 1) }
}

pub proof fn signatures_join(challenge: Challenge, a: [u8], b: [u8]) {
  claim challenge.signature_of(a + b) == challenge.extend(challenge.signature_of(a), b)

  signatures_join_up_to(challenge, a, b, b.size)
}

proof fn signatures_join_up_to(challenge: Challenge, a: [u8], b: [u8], count: Int) {
  require 0 <= count <= b.size
  decreases count
  claim challenge.signature_of_first(a.size + count, a + b)
    == challenge.shift(challenge.signature_of(a), count) ^ challenge.signature_of_first(count, b)

  if count > 0 {
    signatures_join_up_to(challenge, a, b, count - 1)
    shifted = challenge.shift(challenge.signature_of(a), count - 1)
    append_adds(challenge, shifted, challenge.signature_of_first(count - 1, b), 0, b[count - 1])
  }
}

pub proof fn extensions_join(challenge: Challenge, start: Signature, a: [u8], b: [u8]) {
  claim challenge.extend(challenge.extend(start, a), b) == challenge.extend(start, a + b)

  signatures_join(challenge, a, b)
  shift_adds(challenge, challenge.shift(start, a.size), challenge.signature_of(a), b.size)
  shifts_add_up(challenge, start, a.size, b.size)
}

pub proof fn signatures_add(
  challenge: Challenge,
  sum: [u8],
  a: [u8],
  b: [u8],
  factor: u8,
  count: Int,
) {
  require 0 <= count <= sum.size, sum.size == a.size, sum.size == b.size
  require every at in 0..count { sum[at] == a[at] ^ field.multiply(b[at], factor) }
  decreases count
  claim challenge.signature_of_first(count, sum)
    == challenge.signature_of_first(count, a)
      ^ field.scale(challenge.signature_of_first(count, b), factor)

  field.zero_absorbs(0, factor)
  if count > 0 {
    last = count - 1
    signatures_add(challenge, sum, a, b, factor, last)
    append_scales(challenge, challenge.signature_of_first(last, b), b[last], factor)
    append_adds(
      challenge,
      challenge.signature_of_first(last, a),
      field.scale(challenge.signature_of_first(last, b), factor),
      a[last],
      field.multiply(b[last], factor),
    )
  }
}

pub proof fn zeros_sign_to_zero(challenge: Challenge, bytes: [u8], count: Int) {
  require 0 <= count <= bytes.size
  require every at in 0..count { bytes[at] == 0 }
  decreases count
  claim challenge.signature_of_first(count, bytes) == 0

  field.zero_absorbs(challenge.low_terms, 0)
  if count > 0 { zeros_sign_to_zero(challenge, bytes, count - 1) }
}

pub proof fn eight_bytes_sign_to_themselves(challenge: Challenge, word: u64) {
  claim challenge.signature_of(word.be_bytes()) == word
}
