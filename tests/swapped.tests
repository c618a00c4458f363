// Two sites that hold each other's shards, which the equations can't tell from damage.

import parityaudit { Blocks, ErasureCode, Layout, Repair, Report }
import parityaudit/simulation { Cluster }
import ./helpers { reply_from }

fn layout_of(rows: List<List<u8>>) -> Layout {
  Layout { code: ErasureCode.from_rows(rows), shard_size: 1 << 20 }
}

// Shards that agreed until those of sites 0 and 1 were swapped.
fn swapped_shards(layout: Layout) -> List<List<u8>> {
  cluster = Cluster(layout, 1)
  var shards = List.filled_by(layout.code.sites(), site => copy cluster.shard(site))
  shards.swap(0, 1)
  shards
}

fn audit_shards(layout: Layout, shards: [List<u8>], range: Blocks? = none) -> Report {
  parityaudit.audit(layout, 1, request => replies_from(shards, request), range: range)
}

fn replies_from(shards: [List<u8>], request: [u8]) -> List<List<u8>> {
  List.filled_by(shards.size, site => reply_from(site, shards[site], request))
}

test "with RAID 6, a swap gets a healthy site blamed in every block, and repairing it hides that" {
  layout = layout_of([[1, 1, 1, 1], [1, 2, 4, 8]])
  var shards = swapped_shards(layout)
  repairs = List.filled_by(256, block => Repair { block, site: 5, generation: 0 })
  expect audit_shards(layout, shards) == Report { repairs, bytes_exchanged: 98_814, rounds: 9 }

  shards[5] = layout.code.parity_of(shards[..4])[1]
  expect audit_shards(layout, shards, Blocks { first: 122, end: 123 }).is_clean_in_range()
  expect audit_shards(layout, shards).is_clean()
}

test "with RAID 5, a swap doesn't show" {
  layout = layout_of([[1, 1, 1, 1]])
  expect audit_shards(layout, swapped_shards(layout)).is_clean()
}
