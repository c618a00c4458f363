// How the shards are cut into blocks.

import ./erasure_code { ErasureCode }
import ./wire { Span }

pub type BlockSize = Size where it >= 1

// Every shard has the same size. Blocks are numbered from 0, and the last one may be short.
pub data Layout { code: ErasureCode, shard_size: Size, block_size: BlockSize = 4096 }

// The blocks from first up to, but not including, end.
pub data Blocks { first: Size, end: Size } where first < end

// A range goes past the end of shards that have this many blocks.
pub data PastLastBlock { range: Blocks, block_count: Size }

PastLastBlock is Shown {
  fn text(self) -> Text {
    "there's no block {@range.end - 1}, since a shard has {@block_count.with_noun("block", "blocks")}"
  }
}

pub fn Blocks.has(self, block: Int) -> Bool { @first <= block < @end }

internal fn Blocks.contains(self, other: Blocks) -> Bool {
  claim result == every block in other.first..other.end { @has(block) }

  @first <= other.first and other.end <= @end
}

internal spec fn Blocks.overlaps(self, other: Blocks) -> Bool {
  @first < other.end and other.first < @end
}

pub fn Blocks.count(self) -> Size { @end - @first }

pub fn Layout.block_count(self) -> Size {
  // Every byte is in a block, and no block is empty.
  claim (result - 1) * @block_size < @shard_size <= result * @block_size

  @shard_size.ceil_div(@block_size)
}

pub fn Layout.span_of(self, blocks: Blocks) -> Span {
  require blocks.end <= @block_count()

  claim every offset: Size {
    (result.start <= offset < result.end)
      == (offset < @shard_size and blocks.has(offset / @block_size))
  }

  Span { start: blocks.first * @block_size, end: min(blocks.end * @block_size, @shard_size) }
}

pub fn Layout.span_of_block(self, block: Size) -> Span {
  require block < @block_count()

  @span_of(Blocks { first: block, end: block + 1 })
}

// The blocks before the range and those after it.
internal fn Layout.outside(self, range: Blocks) -> List<Blocks> {
  proved require range.end <= @block_count()
  claim @are_skipped_by(range, result)

  var outside = List<Blocks>()
  if range.first > 0 { outside.push(Blocks { first: 0, end: range.first }) }
  if range.end < @block_count() {
    outside.push(Blocks { first: range.end, end: @block_count() })
  }

  outside
}

// The claims about an audit's range are written in terms of these definitions. A range of none
// stands for the whole shard.

internal spec fn Layout.has_range(self, range: Blocks?) -> Bool {
  if range is some(blocks) { blocks.end <= @block_count() } else { true }
}

internal spec fn Layout.is_in(self, range: Blocks?, block: Int) -> Bool {
  if range is some(blocks) { blocks.has(block) } else { 0 <= block < @block_count() }
}

internal spec fn Layout.is_within(self, range: Blocks?, blocks: Blocks) -> Bool {
  @is_in(range, blocks.first) and @is_in(range, blocks.end - 1)
}

internal spec fn Layout.count_in(self, range: Blocks?) -> Int {
  if range is some(blocks) { blocks.count() } else { @block_count() }
}

// Whether each of the span's bytes is in the shard, and in one of the range's blocks.
internal spec fn Layout.keeps_to(self, range: Blocks?, span: Span) -> Bool {
  span.end <= @shard_size
    and if range is some(blocks) {
      blocks.first * @block_size <= span.start and span.end <= blocks.end * @block_size
    } else {
      true
    }
}

// Whether these have just the shard's blocks that aren't in the range, once each and in order.
internal spec fn Layout.are_skipped_by(self, range: Blocks?, skipped: [Blocks]) -> Bool {
  (every block: Size {
    (any blocks in skipped { blocks.has(block) })
      == (block < @block_count() and not @is_in(range, block))
  })
    and skipped.is_empty() == (@count_in(range) == @block_count())
    and every at in 1..skipped.size { skipped[at - 1].end < skipped[at].first }
}
