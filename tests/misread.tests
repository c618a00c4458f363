// Disagreements that are gone when their range is read again.

import parityaudit { Auditor, ErasureCode, Layout, Report }
import parityaudit/simulation { Cluster }

// It's in block 122.
const bad_byte = 500_000

// Four data sites, with 256 blocks of 4096 bytes.
fn cluster_with(parity_sites: Size) -> Cluster {
  Cluster(Layout { code: ErasureCode.cauchy(4, parity_sites), shard_size: 1 << 20 }, 1)
}

fn run_rounds(edit auditor: Auditor, cluster: Cluster, rounds: Int) {
  for _ in 0..rounds {
    auditor.receive(cluster.ask_all(auditor.request() else panic("too few rounds")))
  }
}

fn finish(edit auditor: Auditor, cluster: Cluster) -> Report {
  while auditor.request() is some(request) { auditor.receive(cluster.ask_all(request)) }
  auditor.report()
}

// Starts an audit with some rounds in which site 2 misreads the bad byte.
fn after_misreads(cluster: Cluster, rounds: Int) -> Auditor {
  var auditor = Auditor(cluster.layout, 1), misread = copy cluster
  misread.damage(2, bad_byte)
  run_rounds(edit auditor, misread, rounds)
  auditor
}

test "an audit that saw a misread isn't clean" {
  cluster = cluster_with(2)
  var auditor = after_misreads(cluster, 3)
  expect not finish(edit auditor, cluster).is_clean()
}
