test "the blocks cover the shard exactly" (shard_size: u8, extra: u8) {
  layout = Layout { code: ErasureCode.cauchy(2, 1), shard_size, block_size: 1 + Int(extra) }
  var covered = 0
  for block in 0..layout.block_count() {
    span = layout.span_of_block(block)
    expect span.start == covered
    expect span.end == span.start + layout.block_size or block == layout.block_count() - 1
    covered = span.end
  }

  expect covered == shard_size
}
