// What the tests of whole audits share. model.tests uses none of this, so that it stays apart.

import parityaudit { Auditor, Blocks, ErasureCode, Layout, Repair, Report }
import parityaudit/responder
import parityaudit/simulation { Cluster }

// It's in block 122.
pub const bad_byte = 500_000

// The repair that damage to the bad byte calls for.
pub fn repair_at(site: Size, generation: u64 = 0) -> Repair {
  Repair { block: 122, site, generation }
}

// It includes both ends.
pub fn blocks(first: Size, last: Size) -> Blocks { Blocks { first, end: last + 1 } }

// Shards of 256 blocks of 4096 bytes, with the bad byte damaged at some sites.
pub fn cluster_of(code: ErasureCode, damaged: [Size] = []) -> Cluster {
  var cluster = Cluster(Layout { code, shard_size: 1 << 20 }, 1)
  for site in damaged { cluster.damage(site, bad_byte) }
  cluster
}

// The same, for four data sites in a Cauchy code.
pub fn cluster_with(parity_sites: Size, damaged: [Size] = []) -> Cluster {
  cluster_of(ErasureCode.cauchy(4, parity_sites), damaged)
}

// Four data sites, with blocks of just 32 bytes.
pub fn cluster_of_64_blocks(parity_sites: Size) -> Cluster {
  Cluster(Layout { code: ErasureCode.cauchy(4, parity_sites), shard_size: 2048, block_size: 32 }, 1)
}

pub fn write_losing_it(edit cluster: Cluster, block: Size, sites: [Size]) {
  for site in sites { cluster.pause(site) }
  cluster.write(block)
  for site in sites {
    cluster.lose_writes(site)
    cluster.resume(site)
  }
}

// Runs a whole audit.
pub fn report_of(
  cluster: Cluster,
  range: Blocks? = none,
  absent: [Size] = [],
  seed: u64 = 1,
) -> Report {
  parityaudit.audit(
    cluster.layout,
    seed,
    request => ask_present(cluster, absent, request),
    absent,
    range,
  )
}

pub fn run_rounds(edit auditor: Auditor, cluster: Cluster, rounds: Int) {
  for _ in 0..rounds {
    request = auditor.request() else panic("too few rounds")
    auditor.receive(ask_present(cluster, auditor.report().absent, request))
  }
}

// Runs the rounds that are left.
pub fn finish(edit auditor: Auditor, cluster: Cluster) -> Report {
  while auditor.request() is not none { run_rounds(edit auditor, cluster, 1) }
  auditor.report()
}

fn ask_present(cluster: Cluster, absent: [Size], request: [u8]) -> List<List<u8>> {
  var replies = cluster.ask_all(request)
  for site in absent { replies[site].clear() }
  replies
}

// The reply of a site that holds these bytes, and has had no write.
pub fn reply_from(site: Size, shard: [u8], request: [u8]) -> List<u8> {
  responder.answer(request, site, shard.size, (span, edit signer) => {
    signer.add(shard[span.start..span.end])
    0
  })
}

pub fn without_traffic(report: Report) -> Report {
  Report { ..report, bytes_exchanged: 0, rounds: 0 }
}
