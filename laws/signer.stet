// Why the division in lanes gives the signature.

part of signer

// A coefficient of the challenge, squared some number of times.
spec fn coefficient(challenge: Challenge, power: Int, doublings: Int) -> u8 {
  require 0 <= power < 8

  if doublings <= 0 { return challenge.low_terms.le_bytes()[power] }
  root = coefficient(challenge, power, doublings - 1)
  field.multiply(root, root)
}

spec fn is_overflow_for(challenge: Challenge, overflow: [u64; 256]) -> Bool {
  every byte in 0..256 { overflow[byte] == field.scale(challenge.low_terms, u8(byte)) }
}

spec fn are_wide_terms_for(challenge: Challenge, terms: [Multiplier; 8]) -> Bool {
  every power in 0..8 {
    terms[power].is_for(coefficient(challenge, power, lane_doublings))
  }
}

proof fn squaring_gives_the_coefficient(challenge: Challenge, power: Int) {
  require 0 <= power < 8
  claim field.square_repeatedly(challenge.low_terms.le_bytes()[power], lane_doublings)
    == coefficient(challenge, power, lane_doublings)
}

// The signature s times the lowest few terms of the challenge, once that's been squared `doublings`
// times, which puts its terms `stride` places apart.
spec fn times_terms(
  challenge: Challenge,
  s: Signature,
  doublings: Int,
  stride: Int,
  terms: Int,
) -> Signature {
  require 0 <= terms <= 8

  if terms == 0 { return 0 }
  last = terms - 1
  times_terms(challenge, s, doublings, stride, last)
    ^ field.scale(challenge.shift(s, last * stride), coefficient(challenge, last, doublings))
}

proof fn times_terms_adds(
  challenge: Challenge,
  s: Signature,
  t: Signature,
  doublings: Int,
  stride: Int,
  terms: Int,
) {
  require 0 <= terms <= 8
  decreases terms
  claim times_terms(challenge, s ^ t, doublings, stride, terms)
    == times_terms(challenge, s, doublings, stride, terms)
      ^ times_terms(challenge, t, doublings, stride, terms)

  if terms > 0 {
    last = terms - 1
    factor = coefficient(challenge, last, doublings)
    shifted_s = challenge.shift(s, last * stride)
    shifted_t = challenge.shift(t, last * stride)
    times_terms_adds(challenge, s, t, doublings, stride, last)
    signature.shift_adds(challenge, s, t, last * stride)
    field.scale_distributes(shifted_s, shifted_t, factor)
    field.sums_interchange(
      times_terms(challenge, s, doublings, stride, last),
      times_terms(challenge, t, doublings, stride, last),
      field.scale(shifted_s, factor),
      field.scale(shifted_t, factor),
    )
  }
}

proof fn times_terms_scales(
  challenge: Challenge,
  s: Signature,
  factor: u8,
  doublings: Int,
  stride: Int,
  terms: Int,
) {
  require 0 <= terms <= 8
  decreases terms
  claim times_terms(challenge, field.scale(s, factor), doublings, stride, terms)
    == field.scale(times_terms(challenge, s, doublings, stride, terms), factor)

  field.zero_absorbs(0, factor)
  if terms > 0 {
    last = terms - 1
    term = coefficient(challenge, last, doublings)
    shifted = challenge.shift(s, last * stride)
    times_terms_scales(challenge, s, factor, doublings, stride, last)
    signature.shift_scales(challenge, s, factor, last * stride)
    field.scales_commute(shifted, factor, term)
    field.scale_distributes(
      times_terms(challenge, s, doublings, stride, last),
      field.scale(shifted, term),
      factor,
    )
  }
}

proof fn times_terms_shifts(
  challenge: Challenge,
  s: Signature,
  zeros: Int,
  doublings: Int,
  stride: Int,
  terms: Int,
) {
  require 0 <= terms <= 8, zeros >= 0, stride >= 0
  decreases terms
  claim times_terms(challenge, challenge.shift(s, zeros), doublings, stride, terms)
    == challenge.shift(times_terms(challenge, s, doublings, stride, terms), zeros)

  signature.shift_keeps_zero(challenge, zeros)
  if terms > 0 {
    last = terms - 1
    term = coefficient(challenge, last, doublings)
    shifted = challenge.shift(s, last * stride)
    times_terms_shifts(challenge, s, zeros, doublings, stride, last)
    signature.shifts_add_up(challenge, s, zeros, last * stride)
    signature.shift_scales(challenge, shifted, term, zeros)
    signature.shift_adds(
      challenge,
      times_terms(challenge, s, doublings, stride, last),
      field.scale(shifted, term),
      zeros,
    )
  }
}

// The cross terms of a square cancel.
proof fn squaring_spreads_the_terms(
  challenge: Challenge,
  s: Signature,
  doublings: Int,
  stride: Int,
  terms: Int,
) {
  require 0 <= terms <= 8, doublings >= 0, stride >= 0
  decreases terms
  claim times_terms(
    challenge,
    times_terms(challenge, s, doublings, stride, terms),
    doublings,
    stride,
    terms,
  ) == times_terms(challenge, s, doublings + 1, 2 * stride, terms)

  if terms > 0 {
    last = terms - 1
    zeros = last * stride
    term = coefficient(challenge, last, doublings)
    lower = times_terms(challenge, s, doublings, stride, last)
    top = field.scale(challenge.shift(s, zeros), term)
    cross = field.scale(challenge.shift(lower, zeros), term)
    top_squared = field.scale(challenge.shift(s, last * (2 * stride)), field.multiply(term, term))

    prove times_terms(challenge, top, doublings, stride, last) == cross by {
      times_terms_scales(challenge, challenge.shift(s, zeros), term, doublings, stride, last)
      times_terms_shifts(challenge, s, zeros, doublings, stride, last)
    }

    prove field.scale(challenge.shift(top, zeros), term) == top_squared by {
      signature.shift_scales(challenge, challenge.shift(s, zeros), term, zeros)
      signature.shifts_add_up(challenge, s, zeros, zeros)
      field.scale_associates(challenge.shift(s, zeros + zeros), term, term)
    }

    squaring_spreads_the_terms(challenge, s, doublings, stride, last)
    times_terms_adds(challenge, lower, top, doublings, stride, last)
    signature.shift_adds(challenge, lower, top, zeros)
    field.scale_distributes(challenge.shift(lower, zeros), challenge.shift(top, zeros), term)
    field.sums_cancel(times_terms(challenge, lower, doublings, stride, last), cross, top_squared)
  }
}

// A multiple of the challenge leaves no remainder, so its top term can be traded for its lower
// ones.
spec fn can_trade_top_term(
  challenge: Challenge,
  s: Signature,
  doublings: Int,
  stride: Int,
) -> Bool {
  challenge.shift(s, 8 * stride) == times_terms(challenge, s, doublings, stride, 8)
}

proof fn challenge_divides_itself(challenge: Challenge) {
  claim can_trade_top_term(challenge, 1, 0, 1)
}

proof fn challenge_divides_the_square(challenge: Challenge, doublings: Int, stride: Int) {
  require doublings >= 0, stride >= 0, can_trade_top_term(challenge, 1, doublings, stride)
  claim can_trade_top_term(challenge, 1, doublings + 1, 2 * stride)

  signature.shifts_add_up(challenge, 1, 8 * stride, 8 * stride)
  times_terms_shifts(challenge, 1, 8 * stride, doublings, stride, 8)
  squaring_spreads_the_terms(challenge, 1, doublings, stride, 8)
}

proof fn challenge_divides_its_64th_power(challenge: Challenge, bytes: [u8], count: Int) {
  require 0 <= count <= bytes.size
  decreases count
  claim can_trade_top_term(
    challenge,
    challenge.signature_of_first(count, bytes),
    lane_doublings,
    lanes,
  )

  if count == 0 {
    signature.shift_keeps_zero(challenge, 8 * lanes)
    times_terms_adds(challenge, 0, 0, lane_doublings, lanes, 8)
  } else {
    earlier = challenge.signature_of_first(count - 1, bytes)
    shifted = challenge.shift(earlier, 1)
    byte = bytes[count - 1]
    prove can_trade_top_term(challenge, 1, lane_doublings, lanes) by {
      challenge_divides_itself(challenge)

      // Six squarings make the 64th power.
      challenge_divides_the_square(challenge, 0, 1)
      challenge_divides_the_square(challenge, 1, 2)
      challenge_divides_the_square(challenge, 2, 4)
      challenge_divides_the_square(challenge, 3, 8)
      challenge_divides_the_square(challenge, 4, 16)
      challenge_divides_the_square(challenge, 5, 32)
    }

    prove can_trade_top_term(challenge, field.scale(1, byte), lane_doublings, lanes) by {
      signature.shift_scales(challenge, 1, byte, 8 * lanes)
      times_terms_scales(challenge, 1, byte, lane_doublings, lanes, 8)
    }

    prove can_trade_top_term(challenge, shifted, lane_doublings, lanes) by {
      challenge_divides_its_64th_power(challenge, bytes, count - 1)
      signature.shifts_add_up(challenge, earlier, 1, 8 * lanes)
      signature.shifts_add_up(challenge, earlier, 8 * lanes, 1)
      times_terms_shifts(challenge, earlier, 1, lane_doublings, lanes, 8)
    }

    prove challenge.append(earlier, byte)
      == challenge.append(earlier, 0) ^ field.scale(1, byte) by bits
    signature.shift_adds(challenge, shifted, field.scale(1, byte), 8 * lanes)
    times_terms_adds(challenge, shifted, field.scale(1, byte), lane_doublings, lanes, 8)
  }
}

type Rows = [[u8; lanes]; 8]

// The signature of the lowest few rows, written out from the highest down.
spec fn signature_of_rows(challenge: Challenge, rows: Rows, count: Int) -> Signature {
  require 0 <= count <= 8

  if count == 0 { return 0 }
  last = count - 1
  challenge.shift(challenge.signature_of(rows[last]), last * lanes)
    ^ signature_of_rows(challenge, rows, last)
}

proof fn rows_join(challenge: Challenge, rows: Rows, joined: [u8], count: Int) {
  require 0 <= count <= 8, joined.size == wide_remainder_size
  require every row in 0..8 {
    every lane in 0..lanes { joined[(7 - row) * lanes + lane] == rows[row][lane] }
  }

  decreases count
  claim challenge.signature_of(joined[(8 - count) * lanes..])
    == signature_of_rows(challenge, rows, count)

  if count > 0 {
    lower = joined[(9 - count) * lanes..]
    rows_join(challenge, rows, joined, count - 1)
    signature.signatures_join(challenge, rows[count - 1], lower)
  }
}

proof fn rows_start_right(challenge: Challenge, rows: Rows, start: Signature) {
  require every row in 1..8 {
    every lane in 0..lanes { rows[row][lane] == 0 }
  }

  require every lane in 0..lanes - 8 { rows[0][lane] == 0 }
  require every at in 0..8 { rows[0][lanes - 8 + at] == start.be_bytes()[at] }
  claim signature_of_rows(challenge, rows, 8) == start

  prove challenge.signature_of(rows[0]) == start by {
    zeros = rows[0][..lanes - 8]
    signature.zeros_sign_to_zero(challenge, zeros, zeros.size)
    signature.eight_bytes_sign_to_themselves(challenge, start)
  }

  prove every row in 1..8 {
    challenge.shift(challenge.signature_of(rows[row]), row * lanes) == 0
  } by {
    signature.shift_keeps_zero(challenge, row * lanes)
  }

  prove every count in 1..=8 { signature_of_rows(challenge, rows, count) == start }
}

// Whether the first few lanes of sum are those of a, plus a multiple of those of b.
spec fn is_sum(sum: [u8], a: [u8], multiplier: Multiplier, b: [u8], count: Int) -> Bool {
  require sum.size == lanes, a.size == lanes, b.size == lanes, count <= lanes

  every lane in 0..count { sum[lane] == a[lane] ^ multiplier.times(b[lane]) }
}

// Each row moves up one, the new bytes come in below, and the top row is traded for lower terms.
spec fn is_step(terms: [Multiplier; 8], before: Rows, after: Rows, bytes: [u8]) -> Bool {
  bytes.size == lanes
    and is_sum(after[0], bytes, terms[0], before[7], lanes)
    and every row in 1..8 {
      is_sum(after[row], before[row - 1], terms[row], before[7], lanes)
    }
}

proof fn a_step_moves_the_rows_up(
  challenge: Challenge,
  terms: [Multiplier; 8],
  before: Rows,
  after: Rows,
  bytes: [u8],
  last: Int,
) {
  require are_wide_terms_for(challenge, terms), is_step(terms, before, after, bytes), 0 <= last < 8
  decreases last

  spec top = challenge.signature_of(before[7])
  claim signature_of_rows(challenge, after, last + 1)
    == challenge.extend(signature_of_rows(challenge, before, last), bytes)
      ^ times_terms(challenge, top, lane_doublings, lanes, last + 1)

  term = coefficient(challenge, last, lane_doublings)
  prove every lane in 0..lanes {
    terms[last].times(before[7][lane]) == field.multiply(before[7][lane], term)
  } by {
    field.tables_multiply(terms[last], term, before[7][lane])
  }

  if last == 0 {
    signature.signatures_add(challenge, after[0], bytes, before[7], term, lanes)
    signature.shift_keeps_zero(challenge, lanes)
  } else {
    below = challenge.signature_of(before[last - 1])
    lower = signature_of_rows(challenge, before, last - 1)
    moved = challenge.shift(below, last * lanes)
    traded = field.scale(challenge.shift(top, last * lanes), term)
    prove challenge.shift(challenge.signature_of(after[last]), last * lanes) == moved ^ traded by {
      signature.signatures_add(challenge, after[last], before[last - 1], before[7], term, lanes)
      signature.shift_adds(challenge, below, field.scale(top, term), last * lanes)
      signature.shift_scales(challenge, top, term, last * lanes)
    }

    prove challenge.extend(signature_of_rows(challenge, before, last), bytes)
        == moved ^ challenge.extend(lower, bytes) by {
      signature.shift_adds(challenge, challenge.shift(below, (last - 1) * lanes), lower, lanes)
      signature.shifts_add_up(challenge, below, (last - 1) * lanes, lanes)
      field.sums_associate(moved, challenge.shift(lower, lanes), challenge.signature_of(bytes))
    }

    a_step_moves_the_rows_up(challenge, terms, before, after, bytes, last - 1)
    field.sums_interchange(
      moved,
      traded,
      challenge.extend(lower, bytes),
      times_terms(challenge, top, lane_doublings, lanes, last),
    )
  }
}

proof fn a_step_takes_in_a_row(
  challenge: Challenge,
  terms: [Multiplier; 8],
  before: Rows,
  after: Rows,
  bytes: [u8],
) {
  require are_wide_terms_for(challenge, terms), is_step(terms, before, after, bytes)
  claim signature_of_rows(challenge, after, 8)
    == challenge.extend(signature_of_rows(challenge, before, 8), bytes)

  top = challenge.signature_of(before[7])
  lower = signature_of_rows(challenge, before, 7)
  a_step_moves_the_rows_up(challenge, terms, before, after, bytes, 7)
  challenge_divides_its_64th_power(challenge, before[7], lanes)
  signature.shift_adds(challenge, challenge.shift(top, 7 * lanes), lower, lanes)
  signature.shifts_add_up(challenge, top, 7 * lanes, lanes)
  field.sums_associate(
    challenge.shift(top, 8 * lanes),
    challenge.shift(lower, lanes),
    challenge.signature_of(bytes),
  )
}
