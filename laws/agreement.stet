// Steps of the proofs that signatures obey the equations that their bytes do, and that a change at
// one site makes that site a suspect.

part of proved

// As byte_sum, for the signatures of each shard's first `count` bytes.
spec fn signature_sum(
  weights: [u8],
  challenge: Challenge,
  shards: [List<u8>],
  count: Int,
  sites: Int,
) -> u64 {
  require 0 <= sites <= shards.size == weights.size
  require every shard in shards { 0 <= count <= shard.size }

  if sites == 0 { return 0 }
  last = sites - 1
  term = field.scale(challenge.signature_of_first(count, shards[last]), weights[last])
  signature_sum(weights, challenge, shards, count, last) ^ term
}

// The sum of the signatures is the signature of the sums.
proof fn signature_sum_steps(
  weights: [u8],
  challenge: Challenge,
  shards: [List<u8>],
  count: Int,
  sites: Int,
) {
  require 0 <= sites <= shards.size == weights.size
  require every shard in shards { 0 <= count <= shard.size }
  decreases sites

  claim signature_sum(weights, challenge, shards, count, sites)
    == if count == 0 {
      0
    } else {
      challenge.append(
        signature_sum(weights, challenge, shards, count - 1, sites),
        byte_sum(weights, shards, count - 1, sites),
      )
    }

  if sites > 0 {
    last = sites - 1
    weight = weights[last]
    signature_sum_steps(weights, challenge, shards, count, last)
    field.zero_absorbs(0, weight)
    if count > 0 {
      earlier = challenge.signature_of_first(count - 1, shards[last])
      byte = shards[last][count - 1]
      signature.append_scales(challenge, earlier, byte, weight)
      signature.append_adds(
        challenge,
        signature_sum(weights, challenge, shards, count - 1, last),
        field.scale(earlier, weight),
        byte_sum(weights, shards, count - 1, last),
        field.multiply(byte, weight),
      )
    }
  }
}

proof fn signature_sum_is_zero(
  weights: [u8],
  challenge: Challenge,
  shards: [List<u8>],
  count: Int,
) {
  require shards.size == weights.size >= 1 and obey(shards, weights), 0 <= count <= shards[0].size
  decreases count

  claim signature_sum(weights, challenge, shards, count, shards.size) == 0

  signature_sum_steps(weights, challenge, shards, count, shards.size)
  field.zero_absorbs(challenge.low_terms, 0)
  if count > 0 { signature_sum_is_zero(weights, challenge, shards, count - 1) }
}

proof fn agreeing_shards_satisfy_the_equations(
  code: ErasureCode,
  challenge: Challenge,
  shards: [List<u8>],
  stamps: [Stamp?],
) {
  require shards.size == code.sites(), stamps.size == code.sites()
  require shards_agree(code, shards) and are_signatures_of(challenge, shards, stamps)

  claim verdict.equations_hold(code, stamps)

  prove every weights: List<u8> {
    if is_remaining(code, absence_from_stamps(stamps), weights) {
      weighted_sum(weights, signatures_of(stamps), stamps.size) == 0
    }
  } by {
    agreeing_shards_obey_a_combination(code, shards, weights)
    signatures_obey_too(weights, challenge, shards, stamps)
  }
}

// An equation that the shards obey, and that no absent site is in, holds of their stamps.
proof fn signatures_obey_too(
  weights: [u8],
  challenge: Challenge,
  shards: [List<u8>],
  stamps: [Stamp?],
) {
  require stamps.size == shards.size == weights.size, shards.size >= 1
  require obey(shards, weights), are_signatures_of(challenge, shards, stamps)
  require every site, stamp in stamps { stamp is not none or weights[site] == 0 }
  claim weighted_sum(weights, signatures_of(stamps), stamps.size) == 0

  size = shards[0].size
  prove every word: u64 { field.scale(word, 0) == 0 }
  prove every sites in 0..=stamps.size {
    weighted_sum(weights, signatures_of(stamps), sites)
      == signature_sum(weights, challenge, shards, size, sites)
  }

  signature_sum_is_zero(weights, challenge, shards, size)
}

// Shards that obey the parity equations obey every combination of them.
proof fn agreeing_shards_obey_a_combination(code: ErasureCode, shards: [List<u8>], weights: [u8]) {
  require shards.size == weights.size == code.sites() and shards_agree(code, shards)
  require equations.is_combination(parity_equations(code), weights)
  claim obey(shards, weights)

  prove every offset in 0..shards[0].size {
    byte_sum(weights, shards, offset, shards.size) == 0
  } by {
    column = column_at(shards, offset)
    prove every row in parity_equations(code) {
      weighted_sum(row, column, shards.size) == field.scale(0, row[0])
    } by {
      bytes_sum_as_words(row, shards, offset, shards.size)
    }

    equations.combinations_follow_the_rows(parity_equations(code), weights, column, 0, 0)
  }
}

// The only parity site in an equation is its own, with a weight of 1.
proof fn parity_sites_add_their_own(
  code: ErasureCode,
  shards: [List<u8>],
  equation: Int,
  offset: Int,
  sites: Int,
) {
  require 0 <= equation < code.parity_sites(),
    code.data_sites <= sites <= shards.size == code.sites()
  require every shard in shards { 0 <= offset < shard.size }
  decreases sites

  spec weights = parity_equations(code)[equation]
  spec own = code.data_sites + equation
  claim byte_sum(weights, shards, offset, sites)
    == byte_sum(weights, shards, offset, code.data_sites)
      ^ if own < sites { shards[own][offset] } else { 0 }

  if sites > code.data_sites {
    byte = shards[sites - 1][offset]
    parity_sites_add_their_own(code, shards, equation, offset, sites - 1)
    prove field.multiply(byte, 0) == 0 and field.multiply(byte, 1) == byte
  }
}

spec fn column_at(shards: [List<u8>], offset: Int) -> [u64] {
  require every shard in shards { 0 <= offset < shard.size }
  claim result.size == shards.size

  shards.map(shard => u64(shard[offset]))
}

proof fn bytes_sum_as_words(weights: [u8], shards: [List<u8>], offset: Int, sites: Int) {
  require 0 <= sites <= shards.size == weights.size
  require every shard in shards { 0 <= offset < shard.size }
  decreases sites
  claim weighted_sum(weights, column_at(shards, offset), sites)
    == byte_sum(weights, shards, offset, sites)

  if sites > 0 {
    bytes_sum_as_words(weights, shards, offset, sites - 1)
    field.bytes_scale_to_bytes(shards[sites - 1][offset], weights[sites - 1])
  }
}

proof fn a_lone_change_makes_a_suspect(
  code: ErasureCode,
  healthy: [Stamp?],
  stamps: [Stamp?],
  damaged: Int,
) {
  require stamps.size == code.sites(), absence_from_stamps(healthy) == absence_from_stamps(stamps)
  require verdict.equations_hold(code, healthy)
  require 0 <= damaged < code.sites() and differ_only_at(damaged, healthy, stamps)
  claim verdict.equations_hold(code, stamps) or verdict.is_suspect(code, damaged, stamps)

  (before, after) = (signatures_of(healthy), signatures_of(stamps))
  change = after[damaged] ^ before[damaged]
  prove every weights: List<u8> {
    if is_remaining(code, absence_from_stamps(stamps), weights) {
      weighted_sum(weights, after, after.size) == field.scale(change, weights[damaged])
    }
  } by {
    one_change_shifts_a_sum(weights, before, after, damaged, after.size)
  }
}

proof fn one_change_shifts_a_sum(
  weights: [u8],
  before: [u64],
  after: [u64],
  site: Int,
  sites: Int,
) {
  require before.size == weights.size, after.size == weights.size
  require 0 <= site < weights.size, 0 <= sites <= weights.size
  require every other, word in after { other == site or word == before[other] }
  decreases sites

  spec change = after[site] ^ before[site]
  claim weighted_sum(weights, after, sites)
    == weighted_sum(weights, before, sites)
      ^ if site < sites { field.scale(change, weights[site]) } else { 0 }

  if sites > 0 {
    last = sites - 1
    weight = weights[last]
    one_change_shifts_a_sum(weights, before, after, site, last)
    field.scale_distributes(after[last], before[last], weight)
    sums_regroup(
      weighted_sum(weights, before, last),
      field.scale(before[last], weight),
      if last == site {
        field.scale(after[last], weight)
      } else {
        field.scale(change, weights[site])
      },
    )
  }
}

proof fn sums_regroup(a: u64, b: u64, c: u64) {
  claim (a ^ c) ^ b == (a ^ b) ^ c and a ^ c == (a ^ b) ^ (c ^ b)
}

proof fn the_encoder_obeys_each_equation(code: ErasureCode, data: [List<u8>], parity: [List<u8>]) {
  require data.size == code.data_sites and every shard in data { shard.size == data[0].size }
  require parity.size == code.parity_sites()
    and every shard in parity { shard.size == data[0].size }
  require every equation, shard in parity {
    every offset, byte in shard {
      byte == code.data_sum(data, equation, offset, code.data_sites)
    }
  }

  claim shards_agree(code, data + parity)

  shards = data + parity
  prove every equation in 0..code.parity_sites() {
    every offset in 0..data[0].size {
      byte_sum(parity_equations(code)[equation], shards, offset, shards.size) == 0
    }
  } by {
    weights = parity_equations(code)[equation]
    prove every sites in 0..=data.size {
      byte_sum(weights, shards, offset, sites) == code.data_sum(data, equation, offset, sites)
    }

    parity_sites_add_their_own(code, shards, equation, offset, shards.size)
  }
}

proof fn intact_sites_obey_what_remains(cluster: Cluster, intact: [List<u8>]) {
  require are_intact(cluster, intact)
  claim every block: Int { block_agrees(cluster, block) }

  prove every offset in 0..cluster.layout.shard_size {
    every weights: List<u8> {
      if is_remaining(cluster.layout.code, cluster.is_down(), weights) {
        byte_sum(weights, cluster.shards(), offset, intact.size) == 0
      }
    }
  } by {
    agreeing_shards_obey_a_combination(cluster.layout.code, intact, weights)
    prove every byte: u8 { field.multiply(byte, 0) == 0 }
    prove every sites in 0..=intact.size {
      byte_sum(weights, cluster.shards(), offset, sites) == byte_sum(weights, intact, offset, sites)
    }
  }
}
