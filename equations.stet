// The equations that remain when some sites are left out of an audit.
//
// An equation is a weight for each site, and says that the sum of each weight times its site's byte
// is zero. The remaining equations are the combinations of the parity equations in which every
// absent site's weight is 0.

part laws/equations

import ./erasure_code { ErasureCode }
import ./field

pub type CantLeaveOut = no_such_site(Size) | no_equation_left | audit_finished

CantLeaveOut is Shown {
  fn text(self) -> Text {
    match self {
      :no_such_site(site) => "there's no site {site}"
      :no_equation_left => "no equation would remain to check the other sites by"
      :audit_finished => "the audit has finished"
    }
  }
}

// There are too many remaining equations to list, so this has a few rows that stand for them all.
pub type Equations {
  pub readonly code: ProofOnly<ErasureCode>,
  // For each site, whether it's absent.
  pub readonly is_absent: List<Bool>,
  pub readonly rows: List<List<u8>>,
}
  claim stand_for_the_remaining(@rows, @code, @is_absent)
  claim any_remains(@code, @is_absent) and @is_absent.has(false)

// With nobody absent, the rows are the parity equations.
pub fn Equations.new(code: ErasureCode) -> Equations {
  claim result.code == code and not result.is_absent.has(true)

  is_absent = List.filled(code.sites(), false)
  rows = List.filled_by(code.parity_sites(), equation => {
    List.filled_by(code.sites(), site => code.weight(equation, site))
  })

  proof the_rows_show_if_any_remains(rows, code, is_absent)
  Equations { code: proof_only(code), is_absent, rows }
}

// Returns the equations that remain once these sites are absent too.
pub fn Equations.without(self, sites: [Size]) -> Equations fails CantLeaveOut {
  claim succeeds == can_leave_out(sites, @code, absence_after_drops(@is_absent, sites))
  claim if fails :no_such_site(site) { sites.has(site) and site >= @code.sites() }
  claim never (fails :audit_finished)
  claim if fails :no_equation_left {
    every site in sites { site < @code.sites() }
  }

  claim if succeeds {
    result.code == @code and result.is_absent == absence_after_drops(@is_absent, sites)
  }

  if sites.first_where(site => site >= @is_absent.size) is some(site) { fail :no_such_site(site) }

  var is_absent = copy @is_absent, rows = copy @rows
  for at, site in sites {
    invariant is_absent == absence_after_drops(@is_absent, sites[..at])

    // Each step keeps just the combinations that its site isn't in.
    invariant stand_for_the_remaining(rows, @code, is_absent)

    is_absent[site] = true
    eliminate(edit rows, site)
  }

  proof the_rows_show_if_any_remains(rows, @code, is_absent)
  if rows.all(row => row.all(weight => weight == 0)) { fail :no_equation_left }
  Equations { code: @code, is_absent, rows }
}

// One step of Gaussian elimination. It takes a row that the site is in, and adds to each row the
// multiple of it that cancels the site's weight. That leaves the row itself as 0 = 0.
fn eliminate(edit rows: List<List<u8>>, site: Size) {
  proved require every row in rows { site < row.size == rows[0].size }

  claim rows.size == (old rows).size and every at, row in rows { row.size == (old rows)[at].size }
  claim every weights: List<u8> {
    if site < weights.size {
      is_combination(rows, weights) == (is_combination(old rows, weights) and weights[site] == 0)
    }
  }

  at = rows.find_where(row => row[site] != 0) else return
  pivot = copy rows[at]
  reciprocal = field.inverse(pivot[site])
  multiples = rows.map(row => field.multiply(row[site], reciprocal))
  for equation, multiple in multiples { field.add_scaled(edit rows[equation], pivot, multiple) }

  prove is_step(old rows, rows, pivot, multiples)
  prove every equation, row in rows { row[site] == 0 } by {
    field.the_inverse_cancels(pivot[site], (old rows)[equation][site])
  }

  prove every weights: List<u8> {
    if weights.size == pivot.size {
      is_combination(rows, weights) == (is_combination(old rows, weights) and weights[site] == 0)
    }
  } by {
    a_step_keeps_the_rest(old rows, rows, at, multiples, site, weights)
  }
}

pub fn Equations.sites(self) -> Size { @is_absent.size }

pub fn Equations.present_count(self) -> Size { @is_absent.count(is_absent => not is_absent) }

pub fn Equations.absent(self) -> List<Size> {
  claim are_the_absent(result, @is_absent)

  var absent = List<Size>()
  for site in 0..@sites() {
    if @is_absent[site] { absent.push(site) }
  }

  absent
}

pub fn Equations.unchecked(self) -> List<Size> {
  claim are_the_unchecked(result, @code, @is_absent)
  claim @is_absent.has(true) or result.is_empty()

  prove every site in 0..@sites() {
    @is_absent.has(true) or not is_unchecked(@code, @is_absent, site)
  } by {
    every_site_is_in_a_parity_equation(self, site)
  }

  var unchecked = List<Size>()
  for site in 0..@sites() {
    invariant is_ascending(unchecked)
    invariant every other: Size {
      unchecked.has(other) == (other < site and is_unchecked(@code, @is_absent, other))
    }

    proof the_rows_show_a_site(@rows, @code, @is_absent, site)
    if not @is_absent[site] and @rows.all(row => row[site] == 0) { unchecked.push(site) }
  }

  unchecked
}

// The claims above are written in terms of these definitions.

pub spec fn parity_equations(code: ErasureCode) -> [List<u8>] {
  claim result.size == code.parity_sites() and every row in result { row.size == code.sites() }

  range_list(0, code.parity_sites())
    .map(equation => range_list(0, code.sites()).map(site => code.weight(equation, site)))
}

// What an equation's terms for the first few sites add up to, given a word from each site.
pub spec fn weighted_sum(weights: [u8], words: [u64], sites: Int) -> u64 {
  require 0 <= sites <= words.size == weights.size

  if sites == 0 { return 0 }
  last = sites - 1
  weighted_sum(weights, words, last) ^ field.scale(words[last], weights[last])
}

// What to multiply each of some rows by.
pub spec data Factors { of_row: List<u8> }

// A site's weight in the sum of the first few rows, each times its factor.
pub spec fn combined_weight(rows: [List<u8>], factors: [u8], site: Int, count: Int) -> u8 {
  require 0 <= count <= rows.size == factors.size, every row in rows { 0 <= site < row.size }

  if count == 0 { return 0 }
  last = count - 1
  combined_weight(rows, factors, site, last) ^ field.multiply(rows[last][site], factors[last])
}

pub spec fn combine_to(rows: [List<u8>], factors: [u8], weights: [u8]) -> Bool {
  factors.size == rows.size
    and (every row in rows { row.size == weights.size })
    and every site, weight in weights { weight == combined_weight(rows, factors, site, rows.size) }
}

pub spec fn is_combination(rows: [List<u8>], weights: [u8]) -> Bool {
  opaque

  any factors: Factors { combine_to(rows, factors.of_row, weights) }
}

// This lets in 0 = 0, which holds of any bytes, and which no site appears in.
pub spec fn is_remaining(code: ErasureCode, is_absent: [Bool], weights: [u8]) -> Bool {
  weights.size == is_absent.size == code.sites()
    and is_combination(parity_equations(code), weights)
    and every site, weight in weights { weight == 0 or not is_absent[site] }
}

// Whether any equation remains, other than 0 = 0.
pub spec fn any_remains(code: ErasureCode, is_absent: [Bool]) -> Bool {
  opaque

  any weights: List<u8> {
    is_remaining(code, is_absent, weights) and any weight in weights { weight != 0 }
  }
}

// Whether the site is present, and appears in no remaining equation.
pub spec fn is_unchecked(code: ErasureCode, is_absent: [Bool], site: Int) -> Bool {
  opaque

  0 <= site < is_absent.size and not is_absent[site] and every weights: List<u8> {
    if is_remaining(code, is_absent, weights) { weights[site] == 0 }
  }
}

// Whether the combinations of these rows are exactly the remaining equations.
pub spec fn stand_for_the_remaining(
  rows: [List<u8>],
  code: ErasureCode,
  is_absent: [Bool],
) -> Bool {
  is_absent.size == code.sites()
    and rows.size == code.parity_sites()
    and (every row in rows { row.size == is_absent.size })
    and every weights: List<u8> {
      is_combination(rows, weights) == is_remaining(code, is_absent, weights)
    }
}

// For each site, whether it's absent once these are dropped too.
pub spec fn absence_after_drops(is_absent: [Bool], sites: [Size]) -> [Bool] {
  claim result.size == is_absent.size

  range_list(0, is_absent.size).map(site => is_absent[site] or sites.any(named => named == site))
}

// Whether the sites exist, and an equation remains with these absent.
pub spec fn can_leave_out(sites: [Size], code: ErasureCode, is_absent: [Bool]) -> Bool {
  (every site in sites { site < code.sites() }) and any_remains(code, is_absent)
}

// For each of the code's sites, whether it's absent in an audit that starts without these.
pub spec fn absence_at_start(sites: [Size], code: ErasureCode) -> [Bool] {
  absence_after_drops(range_list(0, code.sites()).map(_ => false), sites)
}

pub spec fn are_the_absent(sites: [Size], is_absent: [Bool]) -> Bool {
  is_ascending(sites) and every site: Size {
    sites.has(site) == (site < is_absent.size and is_absent[site])
  }
}

pub spec fn are_the_unchecked(sites: [Size], code: ErasureCode, is_absent: [Bool]) -> Bool {
  is_ascending(sites)
    and every site: Size { sites.has(site) == is_unchecked(code, is_absent, site) }
}

spec fn is_ascending(sites: [Size]) -> Bool {
  every at in 1..sites.size { sites[at - 1] < sites[at] }
}
