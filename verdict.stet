// Decides what the sites' signatures of one range say about it.

import ./erasure_code { ErasureCode }
import ./field
import ./signature { Signature }

// Stands for the writes that a range's bytes come from. See responder.generation_of.
pub type Generation = u64

// One site's answer for one range.
pub data Stamp { generation: Generation, signature: Signature }

pub type Verdict = consistent | mixed_generations | culprit(Size) | inconsistent

// Takes one stamp from each site, in order.
pub fn judge(code: ErasureCode, stamps: [Stamp]) -> Verdict {
  require stamps.size == code.sites()

  claim is_due(code, stamps, result)
  claim (result is :mixed_generations) == not is_one_generation(stamps)
  claim (result is :consistent) == (is_one_generation(stamps) and equations_hold(code, stamps))
  claim if result is :culprit(site) { is_singled_out(code, site, all_syndromes(code, stamps)) }
  claim if result is :inconsistent {
    every site in 0..code.sites() { not is_singled_out(code, site, all_syndromes(code, stamps)) }
  }

  if stamps.any(stamp => stamp.generation != stamps[0].generation) { return :mixed_generations }

  syndromes = syndromes_of(code, stamps)
  if syndromes.all(sum => sum == 0) { return :consistent }
  if only_suspect(code, syndromes) is some(site) { :culprit(site) } else { :inconsistent }
}

fn only_suspect(code: ErasureCode, syndromes: [Signature]) -> Size? {
  require syndromes.size == code.parity_sites()

  claim if result is some(site) {
    is_singled_out(code, site, syndromes)
  } else {
    every site in 0..code.sites() { not is_singled_out(code, site, syndromes) }
  }

  var suspect: Size? = none
  for site in 0..code.sites() {
    invariant if suspect is some(found) { found < site and is_suspect(code, found, syndromes) }
    invariant every other in 0..site {
      if is_suspect(code, other, syndromes) { suspect == other }
    }

    if not could_be_at_fault(code, site, syndromes) { continue }
    if suspect is not none { return none }
    suspect = site
  }

  suspect
}

// A syndrome is what an equation adds up to, which is zero if it holds.
fn syndromes_of(code: ErasureCode, stamps: [Stamp]) -> List<Signature> {
  require stamps.size == code.sites()

  // This is the only place where different sites' signatures meet.
  proved require is_one_generation(stamps)

  claim result == all_syndromes(code, stamps)

  var syndromes = List<Signature>()
  for equation in 0..code.parity_sites() {
    var sum: Signature = 0
    for site, stamp in stamps {
      invariant sum == partial_syndrome(code, stamps, equation, site)

      sum ^= field.scale(stamp.signature, code.weight(equation, site))
    }

    syndromes.push(sum)
  }

  syndromes
}

// Whether a change to this site's signature alone would give these syndromes.
fn could_be_at_fault(code: ErasureCode, site: Size, syndromes: [Signature]) -> Bool {
  require site < code.sites(), syndromes.size == code.parity_sites()

  claim result == is_suspect(code, site, syndromes)

  change = implied_change(code, site, syndromes)
  for equation, sum in syndromes {
    if sum != field.scale(change, code.weight(equation, site)) { return false }
  }

  true
}

// The first equation that the site is in says what its change would have to be.
fn implied_change(code: ErasureCode, site: Size, syndromes: [Signature]) -> Signature {
  require site < code.sites(), syndromes.size == code.parity_sites()

  claim every change: Signature {
    if explains(code, site, change, syndromes) { explains(code, site, result, syndromes) }
  }

  for equation, sum in syndromes {
    invariant every earlier in 0..equation { code.weight(earlier, site) == 0 }

    weight = code.weight(equation, site)
    if weight != 0 {
      prove every change: Signature {
        field.unscale(field.scale(change, weight), weight) == change
      } by {
        field.unscale_undoes_scale(change, weight)
      }

      return field.unscale(sum, weight)
    }
  }

  prove every change: Signature { field.scale(change, 0) == 0 }
  0
}

// The claims above are written in terms of these definitions.

// Whether this is the verdict that the spec gives for these stamps.
pub spec fn is_due(code: ErasureCode, stamps: [Stamp], verdict: Verdict) -> Bool {
  opaque

  if stamps.size != code.sites() { return false }
  if not is_one_generation(stamps) { return verdict is :mixed_generations }
  if equations_hold(code, stamps) { return verdict is :consistent }
  syndromes = all_syndromes(code, stamps)
  if verdict is :culprit(site) { return is_singled_out(code, site, syndromes) }
  verdict is :inconsistent
    and every site in 0..code.sites() { not is_singled_out(code, site, syndromes) }
}

pub spec fn is_one_generation(stamps: [Stamp]) -> Bool {
  every stamp in stamps { stamp.generation == stamps[0].generation }
}

// What an equation's terms for the first few sites add up to.
pub spec fn partial_syndrome(code: ErasureCode, stamps: [Stamp], equation: Int, sites: Int) -> u64 {
  require 0 <= equation < code.parity_sites(), 0 <= sites <= stamps.size == code.sites()

  if sites == 0 { return 0 }
  last = sites - 1
  term = field.scale(stamps[last].signature, code.weight(equation, last))
  partial_syndrome(code, stamps, equation, last) ^ term
}

pub spec fn all_syndromes(code: ErasureCode, stamps: [Stamp]) -> [Signature] {
  opaque

  require stamps.size == code.sites()

  claim result.size == code.parity_sites()

  range_list(0, code.parity_sites())
    .map(equation => partial_syndrome(code, stamps, equation, stamps.size))
}

pub spec fn equations_hold(code: ErasureCode, stamps: [Stamp]) -> Bool {
  require stamps.size == code.sites()

  every sum in all_syndromes(code, stamps) { sum == 0 }
}

// Whether undoing this change to one site's signature would make every equation hold.
pub spec fn explains(
  code: ErasureCode,
  site: Int,
  change: Signature,
  syndromes: [Signature],
) -> Bool {
  require 0 <= site < code.sites(), syndromes.size == code.parity_sites()

  every equation, sum in syndromes { sum == field.scale(change, code.weight(equation, site)) }
}

pub spec fn is_suspect(code: ErasureCode, site: Int, syndromes: [Signature]) -> Bool {
  opaque

  require 0 <= site < code.sites(), syndromes.size == code.parity_sites()

  any change: Signature { explains(code, site, change, syndromes) }
}

pub spec fn is_singled_out(code: ErasureCode, site: Int, syndromes: [Signature]) -> Bool {
  require syndromes.size == code.parity_sites()

  0 <= site < code.sites()
    and is_suspect(code, site, syndromes)
    and every other in 0..code.sites() { other == site or not is_suspect(code, other, syndromes) }
}
