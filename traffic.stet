// Why an audit ends, and why it asks for few ranges. This is only here for claims.

import ./evidence { Judgment }
import ./layout { Blocks }

// How many times this many blocks can be halved, which is their logarithm, rounded up.
pub spec fn depth(blocks: Int) -> Int {
  decreases max(blocks, 0)
  claim result >= 0 and blocks <= 1 << result
  claim result == 0 or 1 << (result - 1) < blocks

  if blocks <= 1 { 0 } else { 1 + depth((blocks + 1) / 2) }
}

pub spec fn is_halved(judgment: Judgment) -> Bool {
  judgment.verdict is not :consistent and judgment.blocks.count() > 1
}

// The most ranges that are left to judge, which is if all of these are halved down to single
// blocks.
pub spec fn most_ranges(open: [Blocks]) -> Int {
  claim result >= open.size

  open.sum(blocks => 2 * blocks.count() - 1)
}

// The most times that a block has been in a range that was halved, or is yet to be.
pub spec fn most_halvings(block: Int, judgments: [Judgment], open: [Blocks]) -> Int {
  judgments.count(judgment => is_halved(judgment) and judgment.blocks.has(block))
    + open.sum(blocks => if blocks.has(block) { depth(blocks.count()) } else { 0 })
}

// The ranges that were judged and those that are open all come from halving one range, which has
// this many blocks.
pub spec fn come_from_halving(judgments: [Judgment], open: [Blocks], block_count: Int) -> Bool {
  judgments.size + most_ranges(open) <= 2 * block_count
    and judgments.size + open.size <= 1 + 2 * judgments.count(judgment => is_halved(judgment))
    and every block: Size { most_halvings(block, judgments, open) <= depth(block_count) }
}

proof fn fewer_blocks_are_no_deeper(fewer: Int, more: Int) {
  require fewer <= more
  decreases max(more, 0)
  claim depth(fewer) <= depth(more)

  if more > 1 { fewer_blocks_are_no_deeper((fewer + 1) / 2, (more + 1) / 2) }
}

// `waiting` is the rest of the round's ranges, which aren't on the stack just then.
pub proof fn recording_keeps_to_halving(
  judgments: [Judgment],
  judgment: Judgment,
  pending: [Blocks],
  waiting: [Blocks],
  block_count: Int,
) {
  require come_from_halving(judgments, pending + [judgment.blocks] + waiting, block_count)
  claim come_from_halving(
    judgments + [judgment],
    pending + judgment.halves_left() + waiting,
    block_count,
  )

  count = judgment.blocks.count()
  fewer_blocks_are_no_deeper(count / 2, (count + 1) / 2)
  prove every block: Size {
    most_halvings(block, judgments + [judgment], pending + judgment.halves_left() + waiting)
      <= most_halvings(block, judgments, pending + [judgment.blocks] + waiting)
  }
}

// Whether each range that was halved has one of these blocks in it.
pub spec fn explain_the_halving(troubled: [Int], judgments: [Judgment]) -> Bool {
  every judgment in judgments {
    if is_halved(judgment) { has_any(judgment.blocks, troubled) }
  }
}

pub spec fn has_any(blocks: Blocks, some_blocks: [Int]) -> Bool {
  any block in some_blocks { blocks.has(block) }
}

// A troubled block costs at most two ranges each time that the shard can be halved.
pub proof fn few_ranges_are_judged(
  judgments: [Judgment],
  open: [Blocks],
  block_count: Int,
  troubled: [Int],
) {
  require come_from_halving(judgments, open, block_count), explain_the_halving(troubled, judgments)
  claim judgments.size <= 1 + 2 * depth(block_count) * troubled.size

  few_ranges_are_halved(judgments, open, block_count, troubled)
}

proof fn few_ranges_are_halved(
  judgments: [Judgment],
  open: [Blocks],
  block_count: Int,
  troubled: [Int],
) {
  require come_from_halving(judgments, open, block_count)
  decreases troubled.size
  claim judgments.count(judgment => is_halved(judgment) and has_any(judgment.blocks, troubled))
    <= depth(block_count) * troubled.size

  if troubled.last() is some(last) {
    earlier = troubled[..troubled.size - 1]
    few_ranges_are_halved(judgments, open, block_count, earlier)
    prove most_halvings(last, judgments, open) <= depth(block_count) by {
      cases 0 <= last <= Size.largest()
    }

    prove judgments.count(judgment => is_halved(judgment) and has_any(judgment.blocks, troubled))
      <= judgments.count(judgment => is_halved(judgment) and has_any(judgment.blocks, earlier))
        + judgments.count(judgment => is_halved(judgment) and judgment.blocks.has(last))
  }
}
