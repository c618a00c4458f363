// What an audit has found.

import ./layout { Blocks }
import ./verdict { Generation, Verdict }

// The equations single out this site's copy of the block. That only holds while the block is still
// at this generation.
pub data Repair { block: Size, site: Size, generation: Generation }

// A block that's in none of the four lists was found to agree.
pub data Report {
  repairs: List<Repair> = [],
  // Blocks that disagree, with no culprit named.
  inconsistent: List<Size> = [],
  // Blocks that weren't compared, since the sites were at different generations. Audit them again
  // once the writes have arrived. If a site has lost one, the block stays here until it's
  // rewritten.
  mixed_generations: List<Size> = [],
  // What's still to be checked or narrowed. It's empty once the audit has finished.
  unfinished: List<Blocks> = [],
  // The requests and replies, to and from all of the sites.
  bytes_exchanged: Int = 0,
  rounds: Int = 0,
}

// Whether every block was compared, and agreed.
pub fn Report.is_clean(self) -> Bool {
  @repairs.is_empty()
    and @inconsistent.is_empty()
    and @mixed_generations.is_empty()
    and @unfinished.is_empty()
}

// Records the verdict on some blocks. A verdict on several is never a finding, since different
// sites may be at fault in different blocks, so their halves are left to be checked.
internal fn Report.record(edit self, blocks: Blocks, verdict: Verdict, generation: Generation) {
  // Halving drops no block, and nothing that was found earlier is forgotten.
  claim every block: Size {
    @lists(block) == ((old self).lists(block) or (verdict is not :consistent and blocks.has(block)))
  }

  claim every repair in @repairs {
    (old @repairs).has(repair)
      or (verdict == :culprit(repair.site) and blocks.first == repair.block == blocks.end - 1)
  }

  block = blocks.first
  match verdict {
    :consistent => {}
    _ if blocks.end - blocks.first > 1 => {
      middle = blocks.first + (blocks.end - blocks.first) / 2
      @unfinished.push(Blocks { first: blocks.first, end: middle })
      @unfinished.push(Blocks { first: middle, end: blocks.end })
    }
    :culprit(site) => @repairs.push(Repair { block, site, generation })
    :inconsistent => @inconsistent.push(block)
    :mixed_generations => @mixed_generations.push(block)
  }
}

internal fn Report.sort(edit self) {
  @repairs.sort_by(repair => repair.block)
  @inconsistent.sort()
  @mixed_generations.sort()
  @unfinished.sort_by(blocks => blocks.first)
}

pub spec fn Report.lists(self, block: Int) -> Bool {
  (any repair in @repairs { repair.block == block })
    or @inconsistent.has(block)
    or @mixed_generations.has(block)
    or any blocks in @unfinished { blocks.has(block) }
}
