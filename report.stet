// What an audit has found.

import ./findings { Findings }
import ./layout { Blocks }
import ./verdict { Generation, Stamp, Verdict }

// The equations single out this site's copy of the block. That only holds while the block is still
// at this generation, which is what responder.generation_of gives for the block's span.
pub data Repair { block: Size, site: Size, generation: Generation }

// A block that wasn't compared, with the generation that each site gave for it, in order of site.
// A site that was absent has none. It blames nobody.
pub data MixedBlock { block: Size, generations: List<Generation?> }

// A range that disagreed in one read, and in which narrower reads then found nothing. It has the
// site that the equations singled out in that read, if they did. It isn't a repair.
pub data Unsteady { blocks: Blocks, site: Size? }

// A block that's in none of the first six lists was found to agree, at the sites that are neither
// absent nor unchecked.
pub data Report {
  repairs: List<Repair> = [],
  // Blocks that disagree, with no culprit named.
  inconsistent: List<Size> = [],
  // Blocks that weren't compared, since the sites were at different generations. Audit them again
  // once the writes have arrived. If a site has lost one, the block stays here until it's
  // rewritten.
  mixed_generations: List<MixedBlock> = [],
  // Ranges that disagreed, and have nothing else listed within them.
  unsteady: List<Unsteady> = [],
  // What's still to be checked or narrowed. It's empty once the audit has finished.
  unfinished: List<Blocks> = [],
  // The blocks before and after the range that was audited. It's empty if that was the whole shard.
  skipped: List<Blocks> = [],
  // The sites that were left out, from the start or partway through.
  absent: List<Size> = [],
  // Present sites that are in no remaining equation, so that nothing could show their damage.
  unchecked: List<Size> = [],
  // The requests and replies, to and from all of the sites.
  bytes_exchanged: Int = 0,
  rounds: Int = 0,
}

// Whether every block of the shard was compared at every site, and no read disagreed.
pub fn Report.is_clean(self) -> Bool {
  claim result
    == (@skipped.is_empty() and @absent.is_empty() and @unchecked.is_empty() and @lists_nothing())

  @absent.is_empty() and @rest_agree()
}

// Whether every block of the shard was compared at every present site, and no read disagreed. Ask
// this before you rebuild an absent site's shard from the others, but it only says that the present
// sites agree with each other. They may lack the latest writes, or be too few to rebuild from, and
// checking both is up to you.
pub fn Report.rest_agree(self) -> Bool {
  claim result == (@skipped.is_empty() and @unchecked.is_empty() and @lists_nothing())

  @skipped.is_empty() and @rest_agree_in_range()
}

// As is_clean, for just the range that was audited. After a repair, it shows that the equations
// hold again, and not that the right site was rewritten.
pub fn Report.is_clean_in_range(self) -> Bool {
  claim result == (@absent.is_empty() and @unchecked.is_empty() and @lists_nothing())

  @absent.is_empty() and @rest_agree_in_range()
}

// As rest_agree, for just the range that was audited.
pub fn Report.rest_agree_in_range(self) -> Bool {
  claim result == (@unchecked.is_empty() and @lists_nothing())

  // An entry in any of these lists has a block that's listed.
  prove if @repairs.first() is some(repair) { @lists(repair.block) }
  prove if @inconsistent.first() is some(block) { @lists(block) }
  prove if @mixed_generations.first() is some(mixed) { @lists(mixed.block) }
  prove if @unfinished.first() is some(blocks) { @lists(blocks.first) }

  @unchecked.is_empty()
    and @repairs.is_empty()
    and @inconsistent.is_empty()
    and @mixed_generations.is_empty()
    and @unsteady.is_empty()
    and @unfinished.is_empty()
}

internal fn Report.sort(edit self) {
  claim @is_sorted() and @findings().has_same_entries((old self).findings())
  claim is_permutation(@unfinished, old @unfinished)
  claim @bytes_exchanged == old @bytes_exchanged and @rounds == old @rounds

  @repairs.sort_by(repair => repair.block)
  @inconsistent.sort()
  @mixed_generations.sort_by_int(mixed => mixed.block)
  @unfinished.sort_by(blocks => blocks.first)
}

// An unsteady range doesn't count, since each of its blocks agreed when it was last read. Nor does
// a skipped one, which is no part of the audit.
pub spec fn Report.lists(self, block: Int) -> Bool {
  @findings().has(block) or any blocks in @unfinished { blocks.has(block) }
}

pub spec fn Report.lists_nothing(self) -> Bool {
  @unsteady.is_empty() and every block: Size { not @lists(block) }
}

pub spec fn Report.lists_within(self, range: Blocks) -> Bool {
  @findings().has_any_in(range)
    or (any entry in @unsteady { range.contains(entry.blocks) })
    or any blocks in @unfinished { range.contains(blocks) }
}

internal spec fn Report.findings(self) -> Findings {
  Findings { repairs: @repairs, inconsistent: @inconsistent, mixed_generations: @mixed_generations }
}

// Whether the verdict is a disagreement in several blocks, and this has those blocks and its site.
internal spec fn Unsteady.is_from(self, blocks: Blocks, verdict: Verdict) -> Bool {
  @blocks == blocks
    and blocks.count() > 1
    and if @site is some(site) { verdict == :culprit(site) } else { verdict is :inconsistent }
}

// Whether this has the block, and the generation of each of these stamps.
internal spec fn MixedBlock.is_from(self, block: Int, stamps: [Stamp?]) -> Bool {
  @block == block and @generations == stamps.map(stamp => stamp?.generation)
}

// Whether each ends before the later ones begin, so that none is inside another.
internal spec fn are_in_order(unsteady: [Unsteady]) -> Bool {
  every at, later in unsteady {
    every earlier in 0..at { unsteady[earlier].blocks.end <= later.blocks.first }
  }
}

pub spec fn Report.is_sorted(self) -> Bool {
  (every at in 1..@repairs.size { @repairs[at - 1].block <= @repairs[at].block })
    and (every at in 1..@inconsistent.size { @inconsistent[at - 1] <= @inconsistent[at] })
    and (every at in 1..@mixed_generations.size {
      @mixed_generations[at - 1].block <= @mixed_generations[at].block
    })
    and every at in 1..@unfinished.size { @unfinished[at - 1].first <= @unfinished[at].first }
}
