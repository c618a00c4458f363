// How the shards are cut into blocks.

import ./erasure_code { ErasureCode }
import ./wire { Span }

pub type BlockSize = Size where it >= 1

// Every shard has the same size. Blocks are numbered from 0, and the last one may be short.
pub data Layout { code: ErasureCode, shard_size: Size, block_size: BlockSize = 4096 }

// The blocks from first up to, but not including, end.
pub data Blocks { first: Size, end: Size } where first < end

// The blocks that an audit covers, from first up to end. Unlike Blocks, it can be from 0 to 0, as
// it is for an empty shard.
internal data Scope { first: Size, end: Size } where first < end or first == 0 == end

// A range goes past the end of shards that have this many blocks.
pub data PastLastBlock { range: Blocks, block_count: Size }

PastLastBlock is Shown {
  fn text(self) -> Text {
    "there's no block {@range.end - 1}, since a shard has {@block_count.with_noun("block", "blocks")}"
  }
}

pub fn Blocks.has(self, block: Int) -> Bool { @first <= block < @end }

internal fn Blocks.contains(self, other: Blocks) -> Bool {
  claim result == every block in other.first..other.end { @has(block) }

  @first <= other.first and other.end <= @end
}

internal spec fn Blocks.overlaps(self, other: Blocks) -> Bool {
  @first < other.end and other.first < @end
}

pub fn Blocks.count(self) -> Size { @end - @first }

pub fn Layout.block_count(self) -> Size {
  // Every byte is in a block, and no block is empty.
  claim (result - 1) * @block_size < @shard_size <= result * @block_size

  @shard_size.ceil_div(@block_size)
}

pub fn Layout.span_of(self, blocks: Blocks) -> Span {
  require blocks.end <= @block_count()

  claim every offset: Size {
    (result.start <= offset < result.end)
      == (offset < @shard_size and blocks.has(offset / @block_size))
  }

  Span { start: blocks.first * @block_size, end: min(blocks.end * @block_size, @shard_size) }
}

pub fn Layout.span_of_block(self, block: Size) -> Span {
  require block < @block_count()

  @span_of(Blocks { first: block, end: block + 1 })
}

// Turns the range that a caller gave into the audit's scope.
internal fn Layout.checked_scope(self, range: Blocks?) -> Scope fails PastLastBlock {
  claim succeeds == @has_range(range)
  claim if succeeds { result == @scope_of(range) }

  block_count = @block_count()
  blocks = range else return Scope { first: 0, end: block_count }
  if blocks.end > block_count { fail PastLastBlock { range: blocks, block_count } }
  Scope { first: blocks.first, end: blocks.end }
}

// The blocks before the scope and those after it.
internal fn Layout.outside(self, scope: Scope) -> List<Blocks> {
  proved require scope.end <= @block_count()
  claim @are_skipped_by(scope, result)

  var outside = List<Blocks>()
  if scope.first > 0 { outside.push(Blocks { first: 0, end: scope.first }) }
  if scope.end < @block_count() {
    outside.push(Blocks { first: scope.end, end: @block_count() })
  }

  outside
}

// The claims about an audit's range are written in terms of these definitions.

// A range of none stands for the whole shard.
internal spec fn Layout.scope_of(self, range: Blocks?) -> Scope {
  blocks = range else return Scope { first: 0, end: @block_count() }
  Scope { first: blocks.first, end: blocks.end }
}

internal spec fn Layout.has_range(self, range: Blocks?) -> Bool {
  @scope_of(range).end <= @block_count()
}

internal spec fn Scope.has(self, block: Int) -> Bool { @first <= block < @end }

internal spec fn Scope.contains(self, blocks: Blocks) -> Bool {
  @first <= blocks.first and blocks.end <= @end
}

internal spec fn Scope.count(self) -> Int { @end - @first }

// Whether these have just the shard's blocks that aren't in the scope, once each and in order.
internal spec fn Layout.are_skipped_by(self, scope: Scope, skipped: [Blocks]) -> Bool {
  (every block: Size {
    (any blocks in skipped { blocks.has(block) })
      == (block < @block_count() and not scope.has(block))
  })
    and skipped.is_empty() == (scope.count() == @block_count())
    and every at in 1..skipped.size { skipped[at - 1].end < skipped[at].first }
}
