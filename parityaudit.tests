import ./simulation { Cluster }

// Four data sites, with 64 blocks of 32 bytes.
fn cluster_with(parity_sites: Size) -> Cluster {
  Cluster(Layout { code: ErasureCode.cauchy(4, parity_sites), shard_size: 2048, block_size: 32 }, 1)
}

fn audit_of(cluster: Cluster, seed: u64 = 1) -> Report {
  audit(cluster.layout, seed, request => cluster.ask_all(request))
}

test "shards that agree are cleared in one round of 45 bytes a site" {
  found = audit_of(cluster_with(2))
  expect found.is_clean() and found == Report { bytes_exchanged: 6 * 45, rounds: 1 }
}

test "one flipped bit is narrowed to its site and block" {
  site = each(0..6)
  offset = each(0, 31, 32, 1000, 2047)
  var cluster = cluster_with(2)
  cluster.damage(site, offset)
  found = audit_of(cluster)
  expect not found.is_clean()
  expect found == Report {
    repairs: [Repair { block: offset / 32, site, generation: 0 }],
    bytes_exchanged: 6 * (45 + 6 * 77),
    rounds: 7,
  }
}

test "sites that are damaged in different blocks are each named" {
  var cluster = cluster_with(2)
  cluster.write(9)
  cluster.damage(5, 9 * 32)
  cluster.damage(0, 8 * 32)
  found = audit_of(cluster)
  expect found.inconsistent.is_empty()
  expect found.repairs
    == [Repair { block: 8, site: 0, generation: 0 }, Repair { block: 9, site: 5, generation: 1 }]
}

test "two sites that are damaged in one block aren't named" {
  var cluster = cluster_with(2)
  cluster.damage(1, 100)
  cluster.damage(2, 101)
  found = audit_of(cluster)
  expect found.repairs.is_empty() and found.inconsistent == [3] and not found.is_clean()
}

test "with one parity, the block is found but nobody is named" {
  var cluster = cluster_with(1)
  cluster.damage(each(0..5), 100)
  found = audit_of(cluster)
  expect found.repairs.is_empty() and found.inconsistent == [3]
}

test "a site that's behind raises no alarm, and hides no damage in other blocks" {
  var cluster = cluster_with(2)
  cluster.pause(4)
  cluster.write(20)
  behind = audit_of(cluster)
  expect behind.mixed_generations == [20] and not behind.is_clean()
  expect behind.repairs.is_empty() and behind.inconsistent.is_empty()

  cluster.damage(1, 21 * 32)
  expect audit_of(cluster).repairs == [Repair { block: 21, site: 1, generation: 0 }]

  cluster.resume(4)
  expect audit_of(cluster).mixed_generations.is_empty()
}

test "empty shards are clean, with nothing sent" {
  expect audit_of(Cluster(Layout { code: ErasureCode.cauchy(2, 2), shard_size: 0 }, 1)) == Report {}
}
