// Disagreements that are gone when their range is read again.

import parityaudit { Auditor, Blocks, MixedBlock, Repair, Report, Unsteady }
import parityaudit/simulation { Cluster }
import ./helpers { bad_byte, blocks, cluster_with, finish, repair_at, run_rounds, without_traffic }

// Starts an audit with some rounds in which site 2 misreads the bad byte.
fn after_misreads(cluster: Cluster, rounds: Int, range: Blocks? = none) -> Auditor {
  var auditor = Auditor(cluster.layout, 1, range: range), misread = copy cluster
  misread.damage(2, bad_byte)
  run_rounds(edit auditor, misread, rounds)
  auditor
}

fn findings_with_misreads(cluster: Cluster, rounds: Int) -> Report {
  var auditor = after_misreads(cluster, rounds)
  without_traffic(finish(edit auditor, cluster))
}

fn unsteady(first: Size, last: Size, site: Size?) -> List<Unsteady> {
  [Unsteady { blocks: blocks(first, last), site }]
}

test "an audit that saw a misread isn't clean" {
  cluster = cluster_with(2)
  var auditor = after_misreads(cluster, 3)
  found = finish(edit auditor, cluster)
  expect not found.is_clean()
  expect found == Report { unsteady: unsteady(64, 127, site: 2), bytes_exchanged: 1656, rounds: 4 }
}

test "with one parity, an unsteady range has no site" {
  expect findings_with_misreads(cluster_with(1), 3)
    == Report { unsteady: unsteady(64, 127, site: none) }
}

test "the narrowest range that disagreed is unsteady, unless it's a single block" {
  cluster = cluster_with(2)
  expect findings_with_misreads(cluster, 1) == Report { unsteady: unsteady(0, 255, site: 2) }
  expect findings_with_misreads(cluster, 8) == Report { unsteady: unsteady(122, 123, site: 2) }
  expect findings_with_misreads(cluster, 9) == Report { repairs: [repair_at(2)] }
}

test "one misread is a repair in an audit of its block alone, and unsteady in an audit of two" {
  cluster = cluster_with(2)
  var of_one = after_misreads(cluster, 1, blocks(122, 122))
  expect finish(edit of_one, cluster) == Report {
    repairs: [repair_at(2)],
    skipped: [blocks(0, 121), blocks(123, 255)],
    bytes_exchanged: 270,
    rounds: 1,
  }

  var of_two = after_misreads(cluster, 1, blocks(122, 123))
  expect finish(edit of_two, cluster) == Report {
    unsteady: unsteady(122, 123, site: 2),
    skipped: [blocks(0, 121), blocks(124, 255)],
    bytes_exchanged: 732,
    rounds: 2,
  }
}

test "lasting damage only hides a misread in a range that has both" {
  var cluster = cluster_with(2)
  cluster.damage(0, 200 * 4096)
  repair = Repair { block: 200, site: 0, generation: 0 }
  expect findings_with_misreads(cluster, 3)
    == Report { repairs: [repair], unsteady: unsteady(64, 127, site: 2) }
  expect findings_with_misreads(cluster, 1) == Report { repairs: [repair] }
}

test "damage that's overwritten during the audit is unsteady, once the write has arrived" {
  var cluster = cluster_with(2, damaged: [2])
  var auditor = Auditor(cluster.layout, 1)
  run_rounds(edit auditor, cluster, 3)
  cluster.pause(4)
  cluster.write(122)
  run_rounds(edit auditor, cluster, 2)

  var never_resumed = copy auditor
  mixed = MixedBlock { block: 122, generations: [1, 1, 1, 1, 0, 1] }
  expect without_traffic(finish(edit never_resumed, cluster))
    == Report { mixed_generations: [mixed] }

  cluster.resume(4)
  expect without_traffic(finish(edit auditor, cluster))
    == Report { unsteady: unsteady(64, 127, site: 2) }
}

test "a range that was only ever at mixed generations didn't disagree" {
  var cluster = cluster_with(2)
  cluster.pause(4)
  cluster.write(122)
  var auditor = Auditor(cluster.layout, 1)
  run_rounds(edit auditor, cluster, 3)
  cluster.resume(4)
  expect finish(edit auditor, cluster).is_clean()
}

test "a range that's still being narrowed isn't unsteady" {
  expect without_traffic(after_misreads(cluster_with(2), 3).report())
    == Report { unfinished: [Blocks { first: 64, end: 96 }, Blocks { first: 96, end: 128 }] }
}
