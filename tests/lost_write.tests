// Sites that lost a write but have the later ones.

import parityaudit { BlockSize, ErasureCode, Generation, Layout, MixedBlock, Repair, Report, Span }
import parityaudit/responder
import parityaudit/simulation { Cluster }
import ./helpers { cluster_with, report_of, without_traffic, write_losing_it }

// Two data sites, with blocks of 16 bytes.
fn cluster_of_8_blocks(parity_sites: Size) -> Cluster {
  Cluster(Layout { code: ErasureCode.cauchy(2, parity_sites), shard_size: 128, block_size: 16 }, 1)
}

// Audits in blocks of this size, which needn't be that of the sites' sectors.
fn report_in_blocks_of(block_size: BlockSize, cluster: Cluster) -> Report {
  parityaudit.audit(Layout { ..cluster.layout, block_size }, 1, request => cluster.ask_all(request))
}

fn mixed_at(block: Size, generations: [Generation]) -> List<MixedBlock> {
  [MixedBlock { block, generations: generations.map(generation => some(generation)) }]
}

// The generation of two sectors, given the last write to each.
fn generation_of_two(
  last_writes: [u64; 2],
  first_sector: Size,
  sector_size: BlockSize,
) -> Generation {
  span = Span { start: first_sector * sector_size, end: (first_sector + 2) * sector_size }
  responder.generation_of(span, List.filled(first_sector, u64(0)) + last_writes, sector_size)
}

test "a lost write's block is at mixed generations, wherever the later write is" {
  var cluster = cluster_of_8_blocks(each(1, 2))
  losers: List<Size> = each([0], [2], [0, 1], [0, 2])
  write_losing_it(edit cluster, 5, losers)
  cluster.write(each(0, 4, 6, 7))
  generations = List.filled_by(cluster.layout.code.sites(), site => u64(not losers.has(site)))
  expect without_traffic(report_of(cluster))
    == Report { mixed_generations: mixed_at(5, generations) }
}

test "a lost write hides no damage in the next block" {
  var cluster = cluster_of_8_blocks(2)
  write_losing_it(edit cluster, 5, [0])
  cluster.write(4)
  site = each(0..4)
  cluster.damage(site, 4 * 16)
  expect without_traffic(report_of(cluster)) == Report {
    repairs: [Repair { block: 4, site, generation: 2 }],
    mixed_generations: mixed_at(5, [0, 1, 1, 1]),
  }
}

test "a lost write is reported until its block is written again" {
  var cluster = cluster_of_8_blocks(2)
  write_losing_it(edit cluster, 5, [1])
  for block in [0, 1, 2, 3, 4, 6, 7] { cluster.write(block) }
  expect without_traffic(report_of(cluster))
    == Report { mixed_generations: mixed_at(5, [1, 0, 1, 1]) }
  cluster.write(5)
  expect report_of(cluster).is_clean()
}

test "a site that loses one write while it's down still gets the next" {
  var cluster = cluster_with(2)
  cluster.take_down(3)
  cluster.write(122)
  cluster.lose_writes(3)
  cluster.write(7)
  cluster.bring_back(3)
  expect report_of(cluster) == Report {
    mixed_generations: mixed_at(122, [1, 1, 1, 0, 1, 1]),
    bytes_exchanged: 3966,
    rounds: 9,
  }
}

// The audit's block 2 is the sites' blocks 4 and 5.
test "the only site that has a write isn't blamed when the audit's blocks are wider" {
  var cluster = cluster_of_8_blocks(2)
  write_losing_it(edit cluster, 5, [1, 2, 3])
  cluster.write(4)
  (fresh, stale) = (generation_of_two([2, 1], 4, 16), generation_of_two([2, 0], 4, 16))
  expect without_traffic(report_in_blocks_of(32, cluster))
    == Report { mixed_generations: mixed_at(2, [fresh, stale, stale, stale]) }
}

type Block = Int where 0 <= it < 8
type Offset = Int where 0 <= it < 128
type AuditBlockSize = Int where 1 <= it <= 128

// Each is a block, and for each site whether it loses that write.
type Writes = List<(Block, [Bool; 4])> where it.size <= 12

test "at any block size, just the blocks where the sites' writes differ aren't compared" (
  writes: Writes,
  block_size: AuditBlockSize,
  damaged_at: Offset,
) {
  var cluster = cluster_of_8_blocks(2), last_writes = [[u64(0); 4]; 8]
  for (block, is_lost) in writes {
    losers = List.filled_by(4, site => Size(site)).filter(site => is_lost[site])
    write_losing_it(edit cluster, block, losers)
    for site in 0..4 {
      if not is_lost[site] { last_writes[block][site] = cluster.generation }
    }
  }

  var mixed = List<Size>()
  for offset in 0..128 {
    at_sites = last_writes[offset / 16]
    if at_sites.any(write => write != at_sites[0]) { mixed.push_unique(offset / block_size) }
  }

  cluster.damage(1, damaged_at)
  damaged = damaged_at / block_size
  found = report_in_blocks_of(block_size, cluster)
  expect found.mixed_generations.map(entry => entry.block) == mixed
    and found.inconsistent.is_empty()
  expect found.unsteady.is_empty()
  expect found.repairs.map(repair => (repair.block, repair.site))
    == if mixed.has(damaged) { [] } else { [(damaged, 1)] }
}

// The simulation only writes whole blocks and changes every site's bytes, so these are by hand.
// Each site has a shard of two bytes, and a last write for each sector. The parities are RAID 6's.
fn findings_by_hand(
  shards: [[u8; 2]],
  last_writes: [List<u64>],
  block_size: BlockSize = 2,
) -> Report {
  layout = Layout { code: ErasureCode.from_rows([[1, 1], [1, 2]]), shard_size: 2, block_size }
  report = parityaudit.audit(layout, 1, request => {
    List.filled_by(4, site => responder.answer(request, site, 2, (span, edit signer) => {
      signer.add(shards[site][span.start..span.end])
      responder.generation_of(span, last_writes[site], 2 / last_writes[site].size)
    }))
  })

  without_traffic(report)
}

// Writes 1 and 2 set the first and second bytes of data site 0, and so those of both parities.
test "a lost write that wouldn't have changed the site's bytes is reported" {
  expect findings_by_hand(
    [[7, 9], [0, 0], [7, 9], [7, 9]],
    [[1, 2], [0, 2], [1, 2], [1, 2]],
    block_size: 1,
  ) == Report { mixed_generations: mixed_at(0, [1, 0, 1, 1]) }
}

test "a write that's lost at every site whose bytes it changes isn't called clean" {
  expect findings_by_hand(
    [[0, 9], [0, 0], [0, 9], [0, 9]],
    [[0, 2], [1, 2], [0, 2], [0, 2]],
    block_size: 1,
  ) == Report { mixed_generations: mixed_at(0, [0, 1, 0, 0]) }
}

// The same writes now go to halves of one block.
test "a write to part of a block that both parities lost gets nobody blamed" {
  (fresh, stale) = (generation_of_two([1, 2], 0, 1), generation_of_two([0, 2], 0, 1))
  expect findings_by_hand([[7, 9], [0, 0], [0, 9], [0, 9]], [[1, 2], [1, 2], [0, 2], [0, 2]])
    == Report { mixed_generations: mixed_at(0, [fresh, fresh, stale, stale]) }
}

// The same writes now go to halves of one sector, and site 0 loses the first.
test "a site that holds back a write to part of a stale sector isn't blamed" {
  expect findings_by_hand([[0, 0], [0, 0], [7, 9], [7, 9]], [[0], [2], [2], [2]])
    == Report { mixed_generations: mixed_at(0, [0, 2, 2, 2]) }
}

// This is why README.md tells a site to hold it back. No reply could tell this from damage.
test "a site that applies a write to part of a stale sector looks damaged" {
  expect findings_by_hand([[0, 9], [0, 0], [7, 9], [7, 9]], [[2], [2], [2], [2]])
    == Report { repairs: [Repair { block: 0, site: 0, generation: 2 }] }
}
