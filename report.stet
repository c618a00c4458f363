// What an audit has found.

import ./layout { Blocks }
import ./verdict {
  Generation, Stamp, Verdict, absence_from_stamps, first_generation, generation_in,
}

// The equations single out this site's copy of the block. That only holds while the block is still
// at this generation, which is what responder.generation_of gives for the block's span.
pub data Repair { block: Size, site: Size, generation: Generation }

// A block that wasn't compared, with the generation that each site gave for it, in order of site.
// A site that was absent has none. It blames nobody.
pub data MixedBlock { block: Size, generations: List<Generation?> }

// A range that disagreed in one read, and in which narrower reads then found nothing. It has the
// site that the equations singled out in that read, if they did. It isn't a repair.
pub data Unsteady { blocks: Blocks, site: Size? }

// A block that's in none of the first six lists was found to agree, at the sites that are neither
// absent nor unchecked.
pub data Report {
  repairs: List<Repair> = [],
  // Blocks that disagree, with no culprit named.
  inconsistent: List<Size> = [],
  // Blocks that weren't compared, since the sites were at different generations. Audit them again
  // once the writes have arrived. If a site has lost one, the block stays here until it's
  // rewritten.
  mixed_generations: List<MixedBlock> = [],
  // Ranges that disagreed, and have nothing else listed within them.
  unsteady: List<Unsteady> = [],
  // What's still to be checked or narrowed. It's empty once the audit has finished.
  unfinished: List<Blocks> = [],
  // The blocks before and after the range that was audited. It's empty if that was the whole shard.
  skipped: List<Blocks> = [],
  // The sites that were left out, from the start or partway through.
  absent: List<Size> = [],
  // Present sites that are in no remaining equation, so that nothing could show their damage.
  unchecked: List<Size> = [],
  // The requests and replies, to and from all of the sites.
  bytes_exchanged: Int = 0,
  rounds: Int = 0,
}

// Whether every block of the shard was compared at every site, and no read disagreed.
pub fn Report.is_clean(self) -> Bool {
  claim result
    == (@skipped.is_empty() and @absent.is_empty() and @unchecked.is_empty() and @lists_nothing())

  @absent.is_empty() and @rest_agree()
}

// Whether every block of the shard was compared at every present site, and no read disagreed. Ask
// this before you rebuild an absent site's shard from the others, but it only says that the present
// sites agree with each other. They may lack the latest writes, or be too few to rebuild from, and
// checking both is up to you.
pub fn Report.rest_agree(self) -> Bool {
  claim result == (@skipped.is_empty() and @unchecked.is_empty() and @lists_nothing())

  @skipped.is_empty() and @rest_agree_in_range()
}

// As is_clean, for just the range that was audited. After a repair, it shows that the equations
// hold again, and not that the right site was rewritten.
pub fn Report.is_clean_in_range(self) -> Bool {
  claim result == (@absent.is_empty() and @unchecked.is_empty() and @lists_nothing())

  @absent.is_empty() and @rest_agree_in_range()
}

// As rest_agree, for just the range that was audited.
pub fn Report.rest_agree_in_range(self) -> Bool {
  claim result == (@unchecked.is_empty() and @lists_nothing())

  // An entry in any of these lists has a block that's listed.
  prove if @repairs.first() is some(repair) { @lists(repair.block) }
  prove if @inconsistent.first() is some(block) { @lists(block) }
  prove if @mixed_generations.first() is some(mixed) { @lists(mixed.block) }
  prove if @unfinished.first() is some(blocks) { @lists(blocks.first) }

  @unchecked.is_empty()
    and @repairs.is_empty()
    and @inconsistent.is_empty()
    and @mixed_generations.is_empty()
    and @unsteady.is_empty()
    and @unfinished.is_empty()
}

// Counts a request that went to each of this many sites, and whatever came back.
internal fn Report.count_round(edit self, sites: Int, request: [u8], replies: [List<u8>]) {
  @rounds += 1
  @bytes_exchanged += sites * request.size + replies.sum(reply => reply.size)
}

// Records the verdict on some blocks. A verdict on several is never a finding, since different
// sites may be at fault in different blocks, so their halves are left to be checked.
internal fn Report.record(edit self, blocks: Blocks, verdict: Verdict, stamps: [Stamp?]) {
  proved require absence_from_stamps(stamps).has(false)
  claim @is_after(old self, blocks, verdict, stamps)

  // Halving drops no block, and nothing that was found earlier is forgotten.
  claim every block: Size {
    @lists(block) == ((old self).lists(block) or (verdict is not :consistent and blocks.has(block)))
  }

  claim every repair in @repairs {
    (old @repairs).has(repair)
      or (verdict == :culprit(repair.site) and blocks.first == repair.block == blocks.end - 1)
  }

  block = blocks.first
  match verdict {
    :consistent => {}
    _ if blocks.count() > 1 => {
      middle = blocks.first + blocks.count() / 2
      @unfinished.push(Blocks { first: blocks.first, end: middle })
      @unfinished.push(Blocks { first: middle, end: blocks.end })
    }
    :culprit(site) => @repairs.push(Repair { block, site, generation: first_generation(stamps) })
    :inconsistent => @inconsistent.push(block)
    :mixed_generations => {
      generations = stamps.map(stamp => stamp?.generation)
      @mixed_generations.push(MixedBlock { block, generations })
    }
  }
}

internal fn Report.sort(edit self) {
  claim @is_sorted() and @has_same_entries(old self)

  @repairs.sort_by(repair => repair.block)
  @inconsistent.sort()
  @mixed_generations.sort_by_int(mixed => mixed.block)
  @unfinished.sort_by(blocks => blocks.first)
}

// An unsteady range doesn't count, since each of its blocks agreed when it was last read. Nor does
// a skipped one, which is no part of the audit.
pub spec fn Report.lists(self, block: Int) -> Bool {
  (any repair in @repairs { repair.block == block })
    or @inconsistent.has(block)
    or (any mixed in @mixed_generations { mixed.block == block })
    or any blocks in @unfinished { blocks.has(block) }
}

pub spec fn Report.lists_nothing(self) -> Bool {
  @unsteady.is_empty() and every block: Size { not @lists(block) }
}

pub spec fn Report.lists_within(self, range: Blocks) -> Bool {
  @has_finding_in(range)
    or (any entry in @unsteady { range.contains(entry.blocks) })
    or any blocks in @unfinished { range.contains(blocks) }
}

// Whether one of these blocks is to be repaired, inconsistent or at mixed generations.
internal spec fn Report.has_finding_in(self, range: Blocks) -> Bool {
  (any repair in @repairs { range.has(repair.block) })
    or (any block in @inconsistent { range.has(block) })
    or any mixed in @mixed_generations { range.has(mixed.block) }
}

// Whether the verdict is a disagreement in several blocks, and this has those blocks and its site.
internal spec fn Unsteady.is_from(self, blocks: Blocks, verdict: Verdict) -> Bool {
  @blocks == blocks
    and blocks.count() > 1
    and if @site is some(site) { verdict == :culprit(site) } else { verdict is :inconsistent }
}

// Whether this has the block, and the generation of each of these stamps.
internal spec fn MixedBlock.is_from(self, block: Int, stamps: [Stamp?]) -> Bool {
  @block == block and @generations == stamps.map(stamp => stamp?.generation)
}

// Whether each ends before the later ones begin, so that none is inside another.
internal spec fn are_in_order(unsteady: [Unsteady]) -> Bool {
  every at, later in unsteady {
    every earlier in 0..at { unsteady[earlier].blocks.end <= later.blocks.first }
  }
}

// Whether this is the earlier report with one more verdict, in the list that's meant for it.
internal spec fn Report.is_after(
  self,
  earlier: Report,
  blocks: Blocks,
  verdict: Verdict,
  stamps: [Stamp?],
) -> Bool {
  block = blocks.first
  is_one = blocks.end == block + 1
  @repairs
      == earlier.repairs
        + (if is_one and verdict is :culprit(site) {
          [Repair { block, site, generation: generation_in(stamps) }]
        } else {
          []
        })
    and @inconsistent
      == earlier.inconsistent + (if is_one and verdict is :inconsistent { [block] } else { [] })
    and (if is_one and verdict is :mixed_generations {
      @mixed_generations.last() is some(mixed)
        and mixed.is_from(block, stamps)
        and @mixed_generations == earlier.mixed_generations + [mixed]
    } else {
      @mixed_generations == earlier.mixed_generations
    })
    and @unfinished
      == earlier.unfinished + (if is_one or verdict is :consistent { [] } else { halves(blocks) })
    and @bytes_exchanged == earlier.bytes_exchanged
    and @rounds == earlier.rounds
}

internal spec fn halves(blocks: Blocks) -> [Blocks] {
  require blocks.first + 1 < blocks.end

  middle = (blocks.first + blocks.end) / 2
  [Blocks { first: blocks.first, end: middle }, Blocks { first: middle, end: blocks.end }]
}

pub spec fn Report.is_sorted(self) -> Bool {
  (every at in 1..@repairs.size { @repairs[at - 1].block <= @repairs[at].block })
    and (every at in 1..@inconsistent.size { @inconsistent[at - 1] <= @inconsistent[at] })
    and (every at in 1..@mixed_generations.size {
      @mixed_generations[at - 1].block <= @mixed_generations[at].block
    })
    and every at in 1..@unfinished.size { @unfinished[at - 1].first <= @unfinished[at].first }
}

// It leaves out the unsteady and skipped ranges and the lists of sites, which an Auditor keeps
// elsewhere.
internal spec fn Report.has_same_entries(self, other: Report) -> Bool {
  is_permutation(@repairs, other.repairs)
    and is_permutation(@inconsistent, other.inconsistent)
    and is_permutation(@mixed_generations, other.mixed_generations)
    and is_permutation(@unfinished, other.unfinished)
    and @bytes_exchanged == other.bytes_exchanged
    and @rounds == other.rounds
}
