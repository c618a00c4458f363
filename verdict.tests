import random

// Eight bytes are their own signature, so these are the stamps of shards that agree.
fn consistent_stamps(code: ErasureCode, seed: u64) -> List<Stamp> {
  var rng = random.new(seed)
  data = List.filled_by(code.data_sites, _ => rng.bytes(8))
  (data + code.parity_of(data)).map(shard => Stamp { generation: 7, signature: shard.load_be64(0) })
}

fn verdict_on(code: ErasureCode, stamps: [Stamp], absent: [Size] = []) -> Verdict {
  var given = List<Stamp?>()
  for site, stamp in stamps {
    given.push(if absent.has(site) { none } else { stamp })
  }

  judge(Equations(code).without(absent), given)
}

type Change = u64 where it != 0
type SiteOfSeven = Int where 0 <= it < 7

test "shards that agree are consistent" (seed: u64) {
  code = ErasureCode.cauchy(each(1, 4), each(1, 2, 3))
  expect verdict_on(code, consistent_stamps(code, seed)) == :consistent
}

test "with two parities, one odd site is named" (seed: u64, site: SiteOfSeven, change: Change) {
  code = ErasureCode.cauchy(5, 2)
  var stamps = consistent_stamps(code, seed)
  stamps[site].signature ^= change
  expect verdict_on(code, stamps) == :culprit(site)
}

test "with one parity, nobody is named" (seed: u64, site: SiteOfSeven, change: Change) {
  code = ErasureCode.cauchy(6, 1)
  var stamps = consistent_stamps(code, seed)
  stamps[site].signature ^= change
  expect verdict_on(code, stamps) == :inconsistent
}

test "with three parities, two odd sites are never taken for one" (
  seed: u64,
  first: SiteOfSeven,
  second: SiteOfSeven,
  change: Change,
) {
  if first == second { return }

  // Changes that are multiples of each other are the ones that could mimic a third site.
  code = ErasureCode.cauchy(4, 3)
  for factor in 1..256 {
    var stamps = consistent_stamps(code, seed)
    stamps[first].signature ^= change
    stamps[second].signature ^= field.scale(change, u8(factor))
    expect verdict_on(code, stamps) == :inconsistent
  }
}

// This is a limit of any code with two parities, and README.md warns of it.
test "with two parities, two odd sites can mimic a third" {
  code = ErasureCode.from_rows([[1, 1, 1], [1, 2, 4]])
  var stamps = consistent_stamps(code, 1)
  stamps[3].signature ^= 0x55
  stamps[4].signature ^= 0x55
  expect verdict_on(code, stamps) == :culprit(0)
}

test "sites that the equations can't tell apart aren't named" {
  code = ErasureCode.from_rows([[1, 1, 0, 1], [2, 2, 1, 3]])
  (site, expected) = each(
    (0, Verdict.inconsistent),
    (1, Verdict.inconsistent),
    (2, Verdict.inconsistent),
    (3, Verdict.culprit(3)),
    (4, Verdict.culprit(4)),
    (5, Verdict.inconsistent),
  )

  var stamps = consistent_stamps(code, 1)
  stamps[site].signature ^= 9
  expect verdict_on(code, stamps) == expected
}

test "one site at another generation stops the comparison" (site: SiteOfSeven, change: u64) {
  code = ErasureCode.cauchy(5, 2)
  var stamps = consistent_stamps(code, 1)
  stamps[site].signature ^= change
  stamps[site].generation = each(6, 8)
  expect verdict_on(code, stamps) == :mixed_generations
}

test "each absent site uses up a parity" (seed: u64, odd: SiteOfSeven, change: Change) {
  code = ErasureCode.cauchy(4, 3)
  (first, second) = (each(0..7), each(0..7))
  var stamps = consistent_stamps(code, seed)
  stamps[odd].signature ^= change
  expected: Verdict = if odd == first or odd == second {
    :consistent
  } else if first == second {
    :culprit(odd)
  } else {
    :inconsistent
  }

  expect verdict_on(code, stamps, absent: [first, second]) == expected
}

test "an unchecked site's generation counts, though its signature doesn't" {
  code = ErasureCode.from_rows([[1, 1, 0, 0], [0, 0, 1, 1]])
  var stamps = consistent_stamps(code, 1)
  stamps[1].signature ^= 9
  expect verdict_on(code, stamps, absent: [0]) == :consistent
  stamps[1].generation = 6
  expect verdict_on(code, stamps, absent: [0]) == :mixed_generations
  expect verdict_on(code, stamps, absent: [0, 1]) == :consistent
}

// The second parity is always zero, so its equation has no other site in it.
test "the only site in the only remaining equation is named" {
  code = ErasureCode.from_rows([[1, 1], [0, 0]])
  var stamps = consistent_stamps(code, 1)
  stamps[3].signature ^= 9
  expect verdict_on(code, stamps, absent: [0]) == :culprit(3)
}
