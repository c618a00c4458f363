// Decides what the sites' signatures of one range say about it.

import ./erasure_code { ErasureCode }
import ./field
import ./signature { Signature }

// The number of the last write that touched a range.
pub type Generation = u64

// One site's answer for one range.
pub data Stamp { generation: Generation, signature: Signature }

pub type Verdict = consistent | mixed_generations | culprit(Size) | inconsistent

// Takes one stamp from each site, in order.
pub fn judge(code: ErasureCode, stamps: [Stamp]) -> Verdict {
  require stamps.size == code.sites()

  if stamps.any(stamp => stamp.generation != stamps[0].generation) { return :mixed_generations }

  syndromes = syndromes_of(code, stamps)
  if syndromes.all(syndrome => syndrome == 0) { return :consistent }

  var culprit: Size? = none
  for site in 0..code.sites() {
    if not could_be_at_fault(code, site, syndromes) { continue }
    if culprit is not none { return :inconsistent }
    culprit = site
  }

  if culprit is some(site) { :culprit(site) } else { :inconsistent }
}

// A syndrome is what an equation adds up to, which is zero if it holds.
fn syndromes_of(code: ErasureCode, stamps: [Stamp]) -> List<Signature> {
  require stamps.size == code.sites()

  var syndromes = List<Signature>()
  for equation in 0..code.parity_sites() {
    var sum: Signature = 0
    for site, stamp in stamps {
      sum ^= field.scale(stamp.signature, code.weight(equation, site))
    }

    syndromes.push(sum)
  }

  syndromes
}

// Whether a change to this site's signature alone would give these syndromes. The first equation
// that the site is in says what the change must be, and the others have to agree.
fn could_be_at_fault(code: ErasureCode, site: Size, syndromes: [Signature]) -> Bool {
  require site < code.sites(), syndromes.size == code.parity_sites()

  var change: Signature = 0
  for equation, syndrome in syndromes {
    weight = code.weight(equation, site)
    if weight != 0 {
      change = field.unscale(syndrome, weight)
      break
    }
  }

  for equation, syndrome in syndromes {
    if syndrome != field.scale(change, code.weight(equation, site)) { return false }
  }

  true
}
