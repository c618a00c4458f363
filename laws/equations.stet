// Why a few rows can stand for all the remaining equations.

part of equations

// An equation that's a combination of some rows holds wherever they all do. If the rows are off by
// what one site's change would do, so is the equation.
pub proof fn combinations_follow_the_rows(
  rows: [List<u8>],
  weights: [u8],
  words: [u64],
  site: Int,
  change: u64,
) {
  require is_combination(rows, weights), 0 <= site < words.size == weights.size
  require every row in rows {
    row.size == words.size
      and weighted_sum(row, words, words.size) == field.scale(change, row[site])
  }

  claim weighted_sum(weights, words, words.size) == field.scale(change, weights[site])

  prove every factors: Factors {
    if combine_to(rows, factors.of_row, weights) {
      weighted_sum(weights, words, words.size) == field.scale(change, weights[site])
    }
  } by {
    sums_combine(rows, factors.of_row, weights, words, site, change, rows.size)
  }
}

proof fn sums_combine(
  rows: [List<u8>],
  factors: [u8],
  weights: [u8],
  words: [u64],
  site: Int,
  change: u64,
  count: Int,
) {
  require 0 <= count <= rows.size == factors.size, 0 <= site < words.size == weights.size
  require every row in rows {
    row.size == words.size
      and weighted_sum(row, words, words.size) == field.scale(change, row[site])
  }

  require every at, weight in weights { weight == combined_weight(rows, factors, at, count) }
  decreases count
  claim weighted_sum(weights, words, words.size) == field.scale(change, weights[site])

  if count == 0 {
    zeros_sum_to_zero(weights, words, words.size)
    field.zero_absorbs(change, 0)
  } else {
    last = count - 1
    earlier = range_list(0, words.size).map(at => combined_weight(rows, factors, at, last))
    sums_combine(rows, factors, earlier, words, site, change, last)
    sums_add(weights, earlier, rows[last], factors[last], words, words.size)
    field.scale_associates(change, rows[last][site], factors[last])
    field.factors_add(change, earlier[site], field.multiply(rows[last][site], factors[last]))
  }
}

proof fn zeros_sum_to_zero(weights: [u8], words: [u64], sites: Int) {
  require 0 <= sites <= words.size == weights.size, every weight in weights { weight == 0 }
  decreases sites
  claim weighted_sum(weights, words, sites) == 0

  if sites > 0 { zeros_sum_to_zero(weights, words, sites - 1) }
}

proof fn sums_add(sum: [u8], a: [u8], b: [u8], factor: u8, words: [u64], sites: Int) {
  require 0 <= sites <= words.size,
    sum.size == words.size,
    a.size == words.size,
    b.size == words.size
  require every site, weight in sum { weight == a[site] ^ field.multiply(b[site], factor) }
  decreases sites
  claim weighted_sum(sum, words, sites)
    == weighted_sum(a, words, sites) ^ field.scale(weighted_sum(b, words, sites), factor)

  if sites > 0 {
    last = sites - 1
    word = words[last]
    sums_add(sum, a, b, factor, words, last)
    field.factors_add(word, a[last], field.multiply(b[last], factor))
    field.scale_associates(word, b[last], factor)
    field.scale_distributes(weighted_sum(b, words, last), field.scale(word, b[last]), factor)
    field.sums_interchange(
      weighted_sum(a, words, last),
      field.scale(weighted_sum(b, words, last), factor),
      field.scale(word, a[last]),
      field.scale(field.scale(word, b[last]), factor),
    )
  }
}

proof fn zeros_combine_to_zero(rows: [List<u8>], factors: [u8], site: Int, count: Int) {
  require 0 <= count <= rows.size == factors.size, every row in rows { 0 <= site < row.size }
  require every at, row in rows { row[site] == 0 or factors[at] == 0 }
  decreases count
  claim combined_weight(rows, factors, site, count) == 0

  if count > 0 {
    zeros_combine_to_zero(rows, factors, site, count - 1)
    field.zero_absorbs(0, factors[count - 1])
    field.zero_absorbs(0, rows[count - 1][site])
  }
}

// Adding to one factor adds that much of its row.
proof fn one_factor_adds_its_row(
  rows: [List<u8>],
  factors: [u8],
  at: Int,
  extra: u8,
  site: Int,
  count: Int,
) {
  require 0 <= count <= rows.size == factors.size, every row in rows { 0 <= site < row.size }
  require 0 <= at < rows.size
  decreases count
  claim combined_weight(rows, factors.with_item_at(at, factors[at] ^ extra), site, count)
    == combined_weight(rows, factors, site, count)
      ^ if at < count { field.multiply(rows[at][site], extra) } else { 0 }

  if count > 0 {
    last = count - 1
    one_factor_adds_its_row(rows, factors, at, extra, site, last)
    field.byte_factors_add(rows[at][site], factors[at], extra)
    field.bytes_regroup(
      combined_weight(rows, factors, site, last),
      field.multiply(rows[last][site], factors[last]),
      field.multiply(rows[at][site], extra),
    )
  }
}

proof fn a_row_is_a_combination(rows: [List<u8>], at: Int) {
  require 0 <= at < rows.size, every row in rows { row.size == rows[at].size }
  claim is_combination(rows, rows[at])

  zeros = rows.map(_ => u8(0))
  factors = Factors { of_row: zeros.with_item_at(at, zeros[at] ^ 1) }
  prove every site, weight in rows[at] {
    weight == combined_weight(rows, factors.of_row, site, rows.size)
  } by {
    zeros_combine_to_zero(rows, zeros, site, rows.size)
    one_factor_adds_its_row(rows, zeros, at, 1, site, rows.size)
  }
}

pub proof fn the_rows_remain(remaining: Equations) {
  claim every row in remaining.rows { is_remaining(remaining.code, remaining.is_absent, row) }

  prove every at in 0..remaining.rows.size {
    is_combination(remaining.rows, remaining.rows[at])
  } by {
    a_row_is_a_combination(remaining.rows, at)
  }
}

// `every weights: List<u8>` only covers lists that code can hold, while a lemma's rows can be any
// size. So the next two lemmas require that they're no longer. Our own proof would infer that, but
// an importer's release doesn't.

// A site is in some remaining equation just when it's in one of the rows.
proof fn the_rows_show_a_site(
  rows: List<List<u8>>,
  code: ErasureCode,
  is_absent: [Bool],
  site: Int,
) {
  require is_absent.size <= Size.max_items()
  require stand_for_the_remaining(rows, code, is_absent), 0 <= site < is_absent.size
  claim (every row in rows { row[site] == 0 }) == every weights: List<u8> {
    if is_remaining(code, is_absent, weights) { weights[site] == 0 }
  }

  prove every at in 0..rows.size { is_remaining(code, is_absent, rows[at]) } by {
    a_row_is_a_combination(rows, at)
  }
}

proof fn the_rows_show_if_any_remains(rows: List<List<u8>>, code: ErasureCode, is_absent: [Bool]) {
  require is_absent.size <= Size.max_items(), stand_for_the_remaining(rows, code, is_absent)
  claim any_remains(code, is_absent) == any row in rows {
    any weight in row { weight != 0 }
  }

  claim if any_remains(code, is_absent) { is_absent.has(false) }

  prove every at in 0..rows.size { is_remaining(code, is_absent, rows[at]) } by {
    a_row_is_a_combination(rows, at)
  }

  prove every site in 0..is_absent.size {
    (every row in rows { row[site] == 0 }) == every weights: List<u8> {
      if is_remaining(code, is_absent, weights) { weights[site] == 0 }
    }
  }
}

proof fn every_site_is_in_a_parity_equation(remaining: Equations, site: Int) {
  require 0 <= site < remaining.sites()
  claim remaining.is_absent.has(true) or not is_unchecked(remaining.code, remaining.is_absent, site)

  code = remaining.code
  parity = parity_equations(code)
  prove any equation in 0..parity.size { parity[equation][site] != 0 } by {
    prove site < code.data_sites or parity[site - code.data_sites][site] != 0
  }

  prove every equation in 0..parity.size {
    remaining.is_absent.has(true) or is_remaining(code, remaining.is_absent, parity[equation])
  } by {
    a_row_is_a_combination(parity, equation)
  }
}

// Whether each row has had its own multiple of the pivot added to it.
spec fn is_step(before: [List<u8>], after: [List<u8>], pivot: [u8], multiples: [u8]) -> Bool {
  before.size == after.size == multiples.size and every at, row in after {
    row.size == before[at].size == pivot.size and every site, weight in row {
      weight == before[at][site] ^ field.multiply(pivot[site], multiples[at])
    }
  }
}

// How much of the pivot a step adds to a combination of the first few rows.
spec fn total_multiple(multiples: [u8], factors: [u8], count: Int) -> u8 {
  require 0 <= count <= multiples.size == factors.size

  if count == 0 { return 0 }
  last = count - 1
  total_multiple(multiples, factors, last) ^ field.multiply(multiples[last], factors[last])
}

proof fn a_step_adds_the_pivot(
  before: [List<u8>],
  after: [List<u8>],
  pivot: [u8],
  multiples: [u8],
  factors: [u8],
  site: Int,
  count: Int,
) {
  require is_step(before, after, pivot, multiples)
  require 0 <= count <= factors.size == before.size, 0 <= site < pivot.size
  decreases count
  claim combined_weight(after, factors, site, count)
    == combined_weight(before, factors, site, count)
      ^ field.multiply(pivot[site], total_multiple(multiples, factors, count))

  if count > 0 {
    last = count - 1
    a_step_adds_the_pivot(before, after, pivot, multiples, factors, site, last)
    field.multiples_collect(
      combined_weight(before, factors, site, last),
      total_multiple(multiples, factors, last),
      before[last][site],
      pivot[site],
      multiples[last],
      factors[last],
    )
  }
}

// A step that cancels a site keeps just the combinations that the site isn't in.
proof fn a_step_keeps_the_rest(
  before: [List<u8>],
  after: [List<u8>],
  at: Int,
  multiples: [u8],
  site: Int,
  weights: [u8],
) {
  require 0 <= at < before.size and is_step(before, after, before[at], multiples)
  require 0 <= site < before[at].size == weights.size and before[at][site] != 0
  require every row in after { row[site] == 0 }
  claim is_combination(after, weights) == (is_combination(before, weights) and weights[site] == 0)

  pivot = before[at]

  // The same factors give the same equation, since any of the pivot would bring the site back.
  prove every factors: Factors {
    if combine_to(before, factors.of_row, weights) and weights[site] == 0 {
      combine_to(after, factors.of_row, weights)
    }
  } by {
    total = total_multiple(multiples, factors.of_row, before.size)
    zeros_combine_to_zero(after, factors.of_row, site, before.size)
    a_step_adds_the_pivot(before, after, pivot, multiples, factors.of_row, site, before.size)
    field.no_zero_divisors(pivot[site], total)
    prove every other, weight in weights {
      weight == combined_weight(after, factors.of_row, other, before.size)
    } by {
      a_step_adds_the_pivot(before, after, pivot, multiples, factors.of_row, other, before.size)
      field.zero_absorbs(0, pivot[other])
    }
  }

  prove every factors: Factors {
    if combine_to(after, factors.of_row, weights) { is_combination(before, weights) }
  } by {
    total = total_multiple(multiples, factors.of_row, before.size)
    earlier = Factors { of_row: factors.of_row.with_item_at(at, factors.of_row[at] ^ total) }
    prove every other, weight in weights {
      weight == combined_weight(before, earlier.of_row, other, before.size)
    } by {
      a_step_adds_the_pivot(before, after, pivot, multiples, factors.of_row, other, before.size)
      one_factor_adds_its_row(before, factors.of_row, at, total, other, before.size)
    }
  }
}
