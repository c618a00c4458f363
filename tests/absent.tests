// Audits that leave some sites out.

import parityaudit {
  Auditor, BadReply, Blocks, ErasureCode, Layout, MixedBlock, Repair, Report, Unsteady,
}
import parityaudit/simulation { Cluster }
import ./helpers {
  bad_byte, cluster_of, cluster_with, finish, repair_at, report_of, run_rounds, write_losing_it,
}

test "the rest agree whatever an absent site holds, but the report isn't clean" {
  damaged: List<Size> = each([], [1])
  found = report_of(cluster_with(2, damaged), absent: [1])
  expect found == Report { absent: [1], bytes_exchanged: 225, rounds: 1 }
  expect found.rest_agree() and not found.is_clean()
}

test "with one of two parities used up, damage is found but nobody is named" {
  found = report_of(cluster_with(2, damaged: [2]), absent: [1])
  expect found == Report { absent: [1], inconsistent: [122], bytes_exchanged: 3305, rounds: 9 }
  expect not found.rest_agree() and not found.is_clean()
}

test "with three parities, a culprit is named with one site absent, but not with two" {
  cluster = cluster_with(3, damaged: [2])
  expect report_of(cluster, absent: [1])
    == Report { absent: [1], repairs: [repair_at(2)], bytes_exchanged: 3966, rounds: 9 }
  expect report_of(cluster, absent: [5, 1, 5])
    == Report { absent: [1, 5], inconsistent: [122], bytes_exchanged: 3305, rounds: 9 }
}

test "the last of 256 sites is named while two parities remain" {
  var cluster =
    Cluster(Layout { code: ErasureCode.cauchy(250, 6), shard_size: 64, block_size: 8 }, 1)
  cluster.damage(255, 40)
  repairs: List<Repair> = [Repair { block: 5, site: 255, generation: 0 }]
  expect report_of(cluster) == Report { repairs, bytes_exchanged: 70_656, rounds: 4 }
  expect report_of(cluster, absent: [0, 1, 2, 3])
    == Report { absent: [0, 1, 2, 3], repairs, bytes_exchanged: 69_552, rounds: 4 }
  expect report_of(cluster, absent: [0, 1, 2, 3, 4])
    == Report { absent: [0, 1, 2, 3, 4], inconsistent: [5], bytes_exchanged: 69_276, rounds: 4 }
}

test "an audit doesn't start without a site that doesn't exist, or with no equation" {
  layout = Layout { code: ErasureCode.cauchy(4, 2), shard_size: each(0, 1 << 20) }
  expect Auditor(layout, 1, absent: [0, 5]) fails :no_equation_left
  expect Auditor(layout, 1, absent: [6]) fails :no_such_site(6)
  expect parityaudit.audit(layout, 1, _ => panic("asked"), absent: [0, 5]) fails :no_equation_left
  expect parityaudit.audit(layout, 1, _ => panic("asked"), absent: [6]) fails :no_such_site(6)
}

test "empty shards aren't clean with a site absent" {
  cluster = Cluster(Layout { code: ErasureCode.cauchy(4, 2), shard_size: 0 }, 1)
  expect report_of(cluster, absent: [1]) == Report { absent: [1] }
}

test "the rest don't agree while a site is unchecked, and the others are still audited" {
  pairs = ErasureCode.from_rows([[1, 1, 0, 0], [0, 0, 1, 1]])
  hidden = report_of(cluster_of(pairs, damaged: [1]), absent: [0])
  expect hidden == Report { absent: [0], unchecked: [1, 4], bytes_exchanged: 225, rounds: 1 }
  expect not hidden.rest_agree() and not hidden.is_clean()

  expect report_of(cluster_of(pairs, damaged: [2]), absent: [0])
    == Report { ..hidden, inconsistent: [122], bytes_exchanged: 3305, rounds: 9 }
}

test "a third row checks those sites, though it can't tell them apart" {
  code = ErasureCode.from_rows([[1, 1, 0, 0], [0, 0, 1, 1], [1, 2, 4, 8]])
  expect report_of(cluster_of(code, damaged: [2]), absent: [0])
    == Report { absent: [0], repairs: [repair_at(2)], bytes_exchanged: 3966, rounds: 9 }
  expect report_of(cluster_of(code, damaged: [1]), absent: [0])
    == Report { absent: [0], inconsistent: [122], bytes_exchanged: 3966, rounds: 9 }
}

// There are three parities. Block 122 is written while a site is paused, and damaged at site 2.
fn cluster_with_one_behind(site: Size) -> Cluster {
  var cluster = cluster_with(3)
  cluster.pause(site)
  cluster.write(122)
  cluster.damage(2, bad_byte)
  cluster
}

test "a block at mixed generations has the one that each present site gave" {
  cluster = cluster_with_one_behind(4)
  expect report_of(cluster) == Report {
    mixed_generations: [MixedBlock { block: 122, generations: [1, 1, 1, 1, 0, 1, 1] }],
    bytes_exchanged: 4627,
    rounds: 9,
  }

  expect report_of(cluster, absent: [0]) == Report {
    absent: [0],
    mixed_generations: [MixedBlock { block: 122, generations: [none, 1, 1, 1, 0, 1, 1] }],
    bytes_exchanged: 3966,
    rounds: 9,
  }
}

test "with a site that's behind left out, its blocks are compared among the others" {
  behind = each(4, 0)
  cluster = cluster_with_one_behind(behind)
  expect report_of(cluster, absent: [behind]) == Report {
    absent: [behind],
    repairs: [repair_at(2, generation: 1)],
    bytes_exchanged: 3966,
    rounds: 9,
  }
}

test "a reply in an absent site's place is refused, and counted" {
  cluster = cluster_with(2)
  var auditor = Auditor(cluster.layout, 1, absent: [1])
  var replies = cluster.ask_all(auditor.request() else panic("no first round"))
  expect auditor.receive(replies) fails BadReply { site: 1 }
  expect auditor.report().bytes_exchanged == 245 and auditor.report().rounds == 1
  expect not auditor.report().rest_agree()

  replies[1] = []
  auditor.receive(replies)
  expect auditor.report() == Report { absent: [1], bytes_exchanged: 470, rounds: 2 }
  expect auditor.report().rest_agree()
}

test "an absent site's place has to be there, and a present site's can't be empty" {
  var cluster = cluster_with(2), auditor = Auditor(cluster.layout, 1, absent: [5])
  cluster.take_down(5)
  var replies = cluster.ask_all(auditor.request() else panic("no first round"))
  expect auditor.receive(replies[..5]) fails BadReply { site: 5 }
  replies[3] = []
  expect auditor.receive(replies) fails BadReply { site: 3 }
}

test "a drop that's refused changes nothing, and nor does dropping an absent site" {
  cluster = cluster_with(2, damaged: [2])
  var auditor = Auditor(cluster.layout, 1, absent: [1])
  run_rounds(edit auditor, cluster, 3)
  expect auditor.drop_site(0) fails :no_equation_left
  expect auditor.drop_site(6) fails :no_such_site(6)
  auditor.drop_site(1)
  expect finish(edit auditor, cluster)
    == Report { absent: [1], inconsistent: [122], bytes_exchanged: 3305, rounds: 9 }
}

test "no site can be dropped after the last round" {
  cluster = cluster_with(2)
  var auditor = Auditor(cluster.layout, 1)
  run_rounds(edit auditor, cluster, 1)
  expect auditor.drop_site(each(1, 6)) fails :audit_finished
  expect auditor.report() == Report { bytes_exchanged: 270, rounds: 1 }
  expect auditor.report().is_clean() and auditor.report().rest_agree()
}

// Site 2 is damaged, and a site goes down after round 3.
fn report_after_losing(site: Size) -> Report {
  var cluster = cluster_with(2, damaged: [2]), auditor = Auditor(cluster.layout, 1)
  run_rounds(edit auditor, cluster, 3)
  cluster.take_down(site)
  request = auditor.request() else panic("no fourth round")
  expect auditor.receive(cluster.ask_all(request)) fails BadReply { site }

  auditor.drop_site(site)
  expect auditor.is_absent(site) and auditor.request() == request
  finish(edit auditor, cluster)
}

test "an audit goes on with the same request once a site that went down is dropped" {
  expect report_after_losing(5)
    == Report { absent: [5], inconsistent: [122], bytes_exchanged: 3930, rounds: 10 }
}

test "a disagreement isn't forgotten when its culprit is dropped" {
  found = report_after_losing(2)
  unsteady = Unsteady { blocks: Blocks { first: 64, end: 128 }, site: 2 }
  expect found == Report { absent: [2], unsteady: [unsteady], bytes_exchanged: 2005, rounds: 5 }
  expect not found.rest_agree()
}

test "a repair stays when its site is dropped" {
  var cluster = Cluster(Layout { code: ErasureCode.cauchy(4, 2), shard_size: 3 * 4096 }, 1)
  cluster.damage(2, 0)
  cluster.damage(2, 2 * 4096)
  var auditor = Auditor(cluster.layout, 1)
  run_rounds(edit auditor, cluster, 2)
  auditor.drop_site(2)
  expect finish(edit auditor, cluster) == Report {
    absent: [2],
    repairs: [Repair { block: 0, site: 2, generation: 0 }],
    unsteady: [Unsteady { blocks: Blocks { first: 1, end: 3 }, site: 2 }],
    bytes_exchanged: 1117,
    rounds: 3,
  }
}

test "a block stays at mixed generations when the site that's behind is dropped" {
  var cluster = Cluster(Layout { code: ErasureCode.cauchy(2, 2), shard_size: 3 * 4096 }, 1)
  cluster.pause(3)
  cluster.write(0)
  cluster.write(2)
  var auditor = Auditor(cluster.layout, 1)
  run_rounds(edit auditor, cluster, 2)
  auditor.drop_site(3)
  expect finish(edit auditor, cluster) == Report {
    absent: [3],
    mixed_generations: [MixedBlock { block: 0, generations: [1, 1, 1, 0] }],
    bytes_exchanged: 4 * (45 + 77) + 3 * 77,
    rounds: 3,
  }
}

test "a site that's dropped while its reply is on the way isn't counted as asked" {
  cluster = cluster_with(2)
  var auditor = Auditor(cluster.layout, 1)
  replies = cluster.ask_all(auditor.request() else panic("no first round"))
  auditor.drop_site(1)
  expect auditor.receive(replies) fails BadReply { site: 1 }
  expect auditor.bytes_exchanged() == 245
}

test "a report has the absent and unchecked sites as they stand when it's taken" {
  code = ErasureCode.from_rows([[1, 1, 0, 0], [0, 0, 1, 1]])
  var auditor = Auditor(Layout { code, shard_size: 1 }, 1)
  auditor.drop_site(4)
  expect auditor.report().absent == [4] and auditor.report().unchecked == [0, 1]
  auditor.drop_site(0)
  expect auditor.report().absent == [0, 4] and auditor.report().unchecked == [1]
}

test "the rest agree when the only site that has a write is left out" {
  var cluster = cluster_with(2)
  write_losing_it(edit cluster, 122, [1, 2, 3, 4, 5])
  expect report_of(cluster).mixed_generations
    == [MixedBlock { block: 122, generations: [1, 0, 0, 0, 0, 0] }]

  found = report_of(cluster, absent: [0])
  expect found == Report { absent: [0], bytes_exchanged: 225, rounds: 1 }
  expect found.rest_agree() and not found.is_clean()
}

test "the rest can agree and be too few to rebuild from" {
  // No present site's bytes depend on those of sites 0, 1 and 4.
  cluster = cluster_of(ErasureCode.from_rows([[1, 1, 0, 0], [0, 0, 1, 1]]))
  expect report_of(cluster, absent: [0, 1, 4]).rest_agree()
}
