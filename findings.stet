// What an audit has found in single blocks.

import ./layout { Blocks }
import ./report { MixedBlock, Repair }
import ./verdict { Stamp, Verdict, absence_from_stamps, first_generation, generation_in }

// These are a report's first three lists, in the order that their blocks were found.
pub data Findings {
  repairs: List<Repair> = [],
  inconsistent: List<Size> = [],
  mixed_generations: List<MixedBlock> = [],
}

// Takes the verdict on one block, and the stamps that it was reached from.
pub fn Findings.record(edit self, block: Size, verdict: Verdict, stamps: [Stamp?]) {
  proved require absence_from_stamps(stamps).has(false)
  claim @are_after(old self, block, verdict, stamps)

  match verdict {
    :consistent => {}
    :culprit(site) => @repairs.push(Repair { block, site, generation: first_generation(stamps) })
    :inconsistent => @inconsistent.push(block)
    :mixed_generations => {
      generations = stamps.map(stamp => stamp?.generation)
      @mixed_generations.push(MixedBlock { block, generations })
    }
  }
}

// Whether these are the earlier findings with one more verdict, in the list that's meant for it.
pub spec fn Findings.are_after(
  self,
  earlier: Findings,
  block: Size,
  verdict: Verdict,
  stamps: [Stamp?],
) -> Bool {
  @repairs
      == earlier.repairs
        + (if verdict is :culprit(site) {
          [Repair { block, site, generation: generation_in(stamps) }]
        } else {
          []
        })
    and @inconsistent
      == earlier.inconsistent + (if verdict is :inconsistent { [block] } else { [] })
    and (if verdict is :mixed_generations {
      @mixed_generations.last() is some(mixed)
        and mixed.is_from(block, stamps)
        and @mixed_generations == earlier.mixed_generations + [mixed]
    } else {
      @mixed_generations == earlier.mixed_generations
    })
}

// Whether the block is to be repaired, inconsistent or at mixed generations.
pub spec fn Findings.has(self, block: Int) -> Bool {
  (any repair in @repairs { repair.block == block })
    or @inconsistent.has(block)
    or any mixed in @mixed_generations { mixed.block == block }
}

pub spec fn Findings.has_any_in(self, range: Blocks) -> Bool {
  (any repair in @repairs { range.has(repair.block) })
    or (any block in @inconsistent { range.has(block) })
    or any mixed in @mixed_generations { range.has(mixed.block) }
}

pub spec fn Findings.has_same_entries(self, other: Findings) -> Bool {
  is_permutation(@repairs, other.repairs)
    and is_permutation(@inconsistent, other.inconsistent)
    and is_permutation(@mixed_generations, other.mixed_generations)
}
