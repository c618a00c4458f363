// What a report rests on. A Search keeps a list of these judgments for its claims alone, so none
// of this is built.

part laws/evidence

import ./erasure_code { ErasureCode }
import ./findings { Findings }
import ./layout { Blocks, Layout, Scope }
import ./report { MixedBlock, Repair, Report, Unsteady }
import ./signature { Challenge }
import ./unexplained { Unexplained }
import ./verdict { Stamp, Verdict }
import ./wire

// The stamps that the sites gave for a range, in order of site, and what was made of them. A site
// that was absent has none.
pub spec data Judgment { blocks: Blocks, stamps: List<Stamp?>, verdict: Verdict }

pub spec fn Judgment.is_on(self, block: Int) -> Bool {
  @blocks.first == block and @blocks.end == block + 1
}

pub spec fn Judgment.calls_for(self, repair: Repair) -> Bool {
  @is_on(repair.block)
    and @verdict == :culprit(repair.site)
    and repair.generation == verdict.generation_in(@stamps)
}

pub spec fn Judgment.shows(self, mixed: MixedBlock) -> Bool {
  @is_on(mixed.block) and @verdict is :mixed_generations and mixed.is_from(@blocks.first, @stamps)
}

pub spec fn Judgment.clears(self, block: Int) -> Bool {
  @verdict is :consistent and @blocks.has(block)
}

// Whether every present site gave one generation, and a remaining equation failed.
pub spec fn Judgment.disagreed(self, code: ErasureCode) -> Bool {
  @stamps.size == code.sites()
    and verdict.is_one_generation(@stamps)
    and not verdict.equations_hold(code, @stamps)
}

// The ranges that it leaves to be checked.
pub spec fn Judgment.halves_left(self) -> [Blocks] {
  if @verdict is :consistent or @blocks.count() == 1 { return [] }
  middle = (@blocks.first + @blocks.end) / 2
  [Blocks { first: @blocks.first, end: middle }, Blocks { first: middle, end: @blocks.end }]
}

// Whether the stamps are those at this position in each site's reply, or none if it's empty.
pub spec fn are_read_from(stamps: [Stamp?], replies: [List<u8>], index: Int) -> Bool {
  opaque

  require index >= 0

  stamps.size == replies.size and every site, reply in replies {
    if stamps[site] is some(stamp) {
      wire.stamp_offset(index + 1) <= reply.size and stamp == wire.stamp_in(reply, index)
    } else {
      reply.is_empty()
    }
  }
}

// Whether these are the earlier findings, with the judgment's own if it's on a single block.
pub spec fn records(before: Findings, after: Findings, judgment: Judgment) -> Bool {
  if judgment.blocks.count() > 1 { return after == before }
  after.are_after(before, judgment.blocks.first, judgment.verdict, judgment.stamps)
}

// Whether the later judgments are the earlier ones, and then one on each range that was asked for.
pub spec fn add_round(
  earlier: [Judgment],
  later: [Judgment],
  asked: [Blocks],
  replies: [List<u8>],
) -> Bool {
  later.size == earlier.size + asked.size
    and later[..earlier.size] == earlier
    and every index, blocks in asked {
      later[earlier.size + index].blocks == blocks
        and are_read_from(later[earlier.size + index].stamps, replies, index)
    }
}

// Whether the request asked for the judgment's blocks, and its stamps are the replies' for them.
pub spec fn is_answer(
  judgment: Judgment,
  layout: Layout,
  challenge: Challenge,
  request: [u8],
  replies: [List<u8>],
) -> Bool {
  opaque

  judgment.blocks.end <= layout.block_count() and any index: Size {
    wire.asks_for(request, challenge, index, layout.span_of(judgment.blocks))
      and are_read_from(judgment.stamps, replies, index)
  }
}

// Whether the stamps at some position in these replies are of one generation, and fail an equation.
pub spec fn have_disagreement(replies: [List<u8>], code: ErasureCode) -> Bool {
  opaque

  any index: Size {
    any judgment: Judgment {
      are_read_from(judgment.stamps, replies, index) and judgment.disagreed(code)
    }
  }
}

pub spec fn any_disagreed(judgments: [Judgment], code: ErasureCode) -> Bool {
  opaque

  any judgment in judgments { judgment.disagreed(code) }
}

// Each verdict is the one that the spec gives for its stamps.
pub spec fn are_fair(judgments: [Judgment], code: ErasureCode) -> Bool {
  every judgment in judgments { verdict.is_due(code, judgment.stamps, judgment.verdict) }
}

// No block outside the scope was judged.
pub spec fn are_in_scope(judgments: [Judgment], scope: Scope) -> Bool {
  every judgment in judgments { scope.contains(judgment.blocks) }
}

// A site that had no part in some judgment is still absent.
pub spec fn lack_only_the_absent(judgments: [Judgment], is_absent: [Bool]) -> Bool {
  opaque

  every judgment in judgments {
    every site, stamp in judgment.stamps {
      if stamp is none { site < is_absent.size and is_absent[site] }
    }
  }
}

// The findings are exactly the verdicts on single blocks, each in the list for its kind.
pub spec fn are_findings_of(found: Findings, judgments: [Judgment]) -> Bool {
  (every repair: Repair {
    found.repairs.has(repair) == any judgment in judgments { judgment.calls_for(repair) }
  })
    and (every block: Size {
      found.inconsistent.has(block)
        == any judgment in judgments { judgment.is_on(block) and judgment.verdict is :inconsistent }
    })
    and every mixed: MixedBlock {
      found.mixed_generations.has(mixed) == any judgment in judgments { judgment.shows(mixed) }
    }
}

// Every range that disagreed has something listed within it, or is listed itself.
pub spec fn shows_disagreements(report: Report, judgments: [Judgment], code: ErasureCode) -> Bool {
  opaque

  every judgment in judgments {
    if judgment.disagreed(code) { report.lists_within(judgment.blocks) }
  }
}

// Each unsteady range disagreed, has that read's site, and has nothing else listed within it.
pub spec fn justify_the_unsteady(judgments: [Judgment], found: Report) -> Bool {
  opaque

  report.are_in_order(found.unsteady) and every entry in found.unsteady {
    (any judgment in judgments { entry.is_from(judgment.blocks, judgment.verdict) })
      and not found.findings().has_any_in(entry.blocks)
      and every blocks in found.unfinished { not entry.blocks.contains(blocks) }
  }
}

// The unexplained ranges disagreed and have no finding in them, and any range that disagreed has
// one of them or a finding within it. `open` is the ranges that are still to be judged.
pub spec fn are_tracked(
  unexplained: Unexplained,
  found: Findings,
  judgments: [Judgment],
  open: [Blocks],
) -> Bool {
  opaque

  (every range: Unsteady {
    if unexplained.has(range) {
      (any judgment in judgments { range.is_from(judgment.blocks, judgment.verdict) })
        and not found.has_any_in(range.blocks)
    }
  })
    and (every judgment in judgments {
      if judgment.verdict is :culprit(_) | :inconsistent {
        is_followed_up(judgment.blocks, unexplained, found)
      }
    })
    and every blocks in open { unexplained.nests(blocks) }
}

pub spec fn is_followed_up(blocks: Blocks, unexplained: Unexplained, found: Findings) -> Bool {
  found.has_any_in(blocks)
    or any range: Unsteady { unexplained.has(range) and blocks.contains(range.blocks) }
}

// How often a block has been found, left open, or cleared by a verdict.
pub spec fn times_accounted_for(
  block: Int,
  found: Findings,
  open: [Blocks],
  judgments: [Judgment],
) -> Int {
  found.repairs.count(repair => repair.block == block)
    + found.inconsistent.count(each => each == block)
    + found.mixed_generations.count(mixed => mixed.block == block)
    + open.count(blocks => blocks.has(block))
    + judgments.count(judgment => judgment.clears(block))
}

// Each of the scope's blocks is found, left open or cleared, just once, and there are no others.
pub spec fn accounts_for_blocks(
  found: Findings,
  open: [Blocks],
  judgments: [Judgment],
  scope: Scope,
) -> Bool {
  every block: Size {
    times_accounted_for(block, found, open, judgments) == if scope.has(block) { 1 } else { 0 }
  }
}
