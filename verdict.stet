// Decides what the sites' signatures of one range say about it.

part laws/verdict

import ./equations { Equations, is_remaining, weighted_sum }
import ./erasure_code { ErasureCode }
import ./field
import ./signature { Signature }

// Stands for the writes that a range's bytes come from. See responder.generation_of.
pub type Generation = u64

// One site's answer for one range.
pub data Stamp { generation: Generation, signature: Signature }

pub type Verdict = consistent | mixed_generations | culprit(Size) | inconsistent

// Takes one stamp from each site, in order. An absent site's is none.
pub fn judge(remaining: Equations, stamps: [Stamp?]) -> Verdict {
  require stamps.size == remaining.sites()
  proved require absence_from_stamps(stamps) == remaining.is_absent

  spec code = remaining.code
  claim is_due(code, stamps, result)
  claim (result is :mixed_generations) == not is_one_generation(stamps)
  claim (result is :consistent) == (is_one_generation(stamps) and equations_hold(code, stamps))
  claim if result is :culprit(site) { is_singled_out(code, site, stamps) }
  claim if result is :inconsistent {
    every site in 0..code.sites() { not is_singled_out(code, site, stamps) }
  }

  first = first_generation(stamps)
  if stamps.any(given => given is some(stamp) and stamp.generation != first) {
    return :mixed_generations
  }

  syndromes = syndromes_of(remaining.rows, stamps)
  proof the_rows_decide(remaining, stamps, syndromes)
  if syndromes.all(sum => sum == 0) { return :consistent }
  if only_suspect(remaining, syndromes) is some(site) { :culprit(site) } else { :inconsistent }
}

// The generation that the first present site gave.
pub fn first_generation(stamps: [Stamp?]) -> Generation {
  proved require absence_from_stamps(stamps).has(false)
  claim result == generation_in(stamps)

  for given in stamps {
    if given is some(stamp) { return stamp.generation }
  }

  panic("no site is present")
}

fn only_suspect(remaining: Equations, syndromes: [Signature]) -> Size? {
  require syndromes.size == remaining.rows.size

  claim if result is some(site) {
    fits_alone(remaining, site, syndromes)
  } else {
    every site in 0..remaining.sites() { not fits_alone(remaining, site, syndromes) }
  }

  var suspect: Size? = none
  for site in 0..remaining.sites() {
    invariant if suspect is some(found) { found < site and fits(remaining, found, syndromes) }
    invariant every other in 0..site {
      if fits(remaining, other, syndromes) { suspect == other }
    }

    if not could_be_at_fault(remaining, site, syndromes) { continue }
    if suspect is not none { return none }
    suspect = site
  }

  suspect
}

// A syndrome is what an equation adds up to, which is zero if it holds.
fn syndromes_of(rows: [List<u8>], stamps: [Stamp?]) -> List<Signature> {
  proved require every row in rows { row.size == stamps.size }

  // This is the only place where different sites' signatures meet.
  proved require is_one_generation(stamps)

  claim are_syndromes(result, rows, stamps)

  var syndromes = List<Signature>()
  for row in rows {
    var sum: Signature = 0
    for site, given in stamps {
      invariant sum == weighted_sum(row, signatures_of(stamps), site)

      if given is some(stamp) { sum ^= weigh(stamp.signature, row[site]) }
    }

    syndromes.push(sum)
  }

  syndromes
}

// A parity site's weight is usually 0 or 1, which is quicker without the multiplication.
fn weigh(word: Signature, weight: u8) -> Signature {
  claim result == field.scale(word, weight)

  match weight {
    0 => 0
    1 => word
    else => field.scale(word, weight)
  }
}

// Whether the site is present, and a change to its signature alone would give these syndromes.
fn could_be_at_fault(remaining: Equations, site: Size, syndromes: [Signature]) -> Bool {
  require site < remaining.sites(), syndromes.size == remaining.rows.size

  claim result == fits(remaining, site, syndromes)

  if remaining.is_absent[site] { return false }
  change = implied_change(remaining, site, syndromes)
  for equation, sum in syndromes {
    if sum != weigh(change, remaining.rows[equation][site]) { return false }
  }

  true
}

// The first equation that the site is in says what its change would have to be.
fn implied_change(remaining: Equations, site: Size, syndromes: [Signature]) -> Signature {
  require site < remaining.sites(), syndromes.size == remaining.rows.size

  claim every change: Signature {
    if gives(remaining, site, change, syndromes) { gives(remaining, site, result, syndromes) }
  }

  for equation, sum in syndromes {
    invariant every earlier in 0..equation { remaining.rows[earlier][site] == 0 }

    weight = remaining.rows[equation][site]
    if weight != 0 {
      prove every change: Signature {
        field.unscale(field.scale(change, weight), weight) == change
      } by {
        field.unscale_undoes_scale(change, weight)
      }

      return field.unscale(sum, weight)
    }
  }

  prove every change: Signature { field.scale(change, 0) == 0 }
  0
}

// judge's claims are written in terms of these definitions. They speak of every remaining equation,
// and not of the rows that the code works with.

// Whether this is the verdict that the spec gives for these stamps.
pub spec fn is_due(code: ErasureCode, stamps: [Stamp?], verdict: Verdict) -> Bool {
  opaque

  if stamps.size != code.sites() { return false }
  if not is_one_generation(stamps) { return verdict is :mixed_generations }
  if equations_hold(code, stamps) { return verdict is :consistent }
  if verdict is :culprit(site) { return is_singled_out(code, site, stamps) }
  verdict is :inconsistent
    and every site in 0..code.sites() { not is_singled_out(code, site, stamps) }
}

// For each site, whether it was absent when these stamps were taken, and so gave none.
pub spec fn absence_from_stamps(stamps: [Stamp?]) -> [Bool] {
  claim result.size == stamps.size

  stamps.map(given => given is none)
}

// An absent site's 0 makes no difference, since it's in no remaining equation.
pub spec fn signatures_of(stamps: [Stamp?]) -> [Signature] {
  claim result.size == stamps.size

  stamps.map(given => if given is some(stamp) { stamp.signature } else { 0 })
}

pub spec fn is_one_generation(stamps: [Stamp?]) -> Bool {
  every one in stamps {
    every other in stamps {
      if one is some(a) and other is some(b) { a.generation == b.generation }
    }
  }
}

// The first present site's generation. An audit always has such a site.
pub spec fn generation_in(stamps: [Stamp?]) -> Generation {
  site = stamps.find_where(given => given is not none) else return 0
  if stamps[site] is some(stamp) { stamp.generation } else { 0 }
}

pub spec fn equations_hold(code: ErasureCode, stamps: [Stamp?]) -> Bool {
  opaque

  every weights: List<u8> {
    if is_remaining(code, absence_from_stamps(stamps), weights) {
      weighted_sum(weights, signatures_of(stamps), stamps.size) == 0
    }
  }
}

// Whether undoing this change to one site's signature would make every remaining equation hold.
pub spec fn explains(code: ErasureCode, site: Int, change: Signature, stamps: [Stamp?]) -> Bool {
  opaque

  require 0 <= site < stamps.size

  every weights: List<u8> {
    if is_remaining(code, absence_from_stamps(stamps), weights) {
      weighted_sum(weights, signatures_of(stamps), stamps.size)
        == field.scale(change, weights[site])
    }
  }
}

pub spec fn is_suspect(code: ErasureCode, site: Int, stamps: [Stamp?]) -> Bool {
  opaque

  require 0 <= site < stamps.size

  stamps[site] is not none and any change: Signature { explains(code, site, change, stamps) }
}

pub spec fn is_singled_out(code: ErasureCode, site: Int, stamps: [Stamp?]) -> Bool {
  0 <= site < stamps.size
    and is_suspect(code, site, stamps)
    and every other in 0..stamps.size { other == site or not is_suspect(code, other, stamps) }
}

// Its helpers' claims say the same of the rows alone.

spec fn are_syndromes(syndromes: [Signature], rows: [List<u8>], stamps: [Stamp?]) -> Bool {
  syndromes.size == rows.size and every equation, row in rows {
    row.size == stamps.size
      and syndromes[equation] == weighted_sum(row, signatures_of(stamps), stamps.size)
  }
}

spec fn gives(remaining: Equations, site: Int, change: Signature, syndromes: [Signature]) -> Bool {
  require 0 <= site < remaining.sites(), syndromes.size == remaining.rows.size

  every equation, sum in syndromes { sum == field.scale(change, remaining.rows[equation][site]) }
}

spec fn fits(remaining: Equations, site: Int, syndromes: [Signature]) -> Bool {
  opaque

  require 0 <= site < remaining.sites(), syndromes.size == remaining.rows.size

  not remaining.is_absent[site]
    and any change: Signature { gives(remaining, site, change, syndromes) }
}

spec fn fits_alone(remaining: Equations, site: Int, syndromes: [Signature]) -> Bool {
  require syndromes.size == remaining.rows.size

  0 <= site < remaining.sites()
    and fits(remaining, site, syndromes)
    and every other in 0..remaining.sites() {
      other == site or not fits(remaining, other, syndromes)
    }
}
