// What's true of the rows is true of all the remaining equations.

part of verdict

proof fn the_rows_decide(remaining: Equations, stamps: [Stamp?], syndromes: [Signature]) {
  require absence_from_stamps(stamps) == remaining.is_absent,
    are_syndromes(syndromes, remaining.rows, stamps)
  claim equations_hold(remaining.code, stamps) == every sum in syndromes { sum == 0 }
  claim every site in 0..stamps.size {
    is_suspect(remaining.code, site, stamps) == fits(remaining, site, syndromes)
  }

  prove every site in 0..stamps.size {
    every change: Signature {
      explains(remaining.code, site, change, stamps) == gives(remaining, site, change, syndromes)
    }
  } by {
    the_rows_decide_a_change(remaining, stamps, syndromes, site, change)
  }

  // The equations hold just when a change of nothing explains them.
  prove every weight: u8 { field.scale(0, weight) == 0 }
  prove equations_hold(remaining.code, stamps) == explains(remaining.code, 0, 0, stamps)
}

proof fn the_rows_decide_a_change(
  remaining: Equations,
  stamps: [Stamp?],
  syndromes: [Signature],
  site: Int,
  change: Signature,
) {
  require absence_from_stamps(stamps) == remaining.is_absent,
    are_syndromes(syndromes, remaining.rows, stamps)
  require 0 <= site < stamps.size
  claim explains(remaining.code, site, change, stamps) == gives(remaining, site, change, syndromes)

  equations.the_rows_remain(remaining)
  words = signatures_of(stamps)
  prove every weights: List<u8> {
    if gives(remaining, site, change, syndromes)
        and is_remaining(remaining.code, remaining.is_absent, weights) {
      weighted_sum(weights, words, stamps.size) == field.scale(change, weights[site])
    }
  } by {
    equations.combinations_follow_the_rows(remaining.rows, weights, words, site, change)
  }
}
