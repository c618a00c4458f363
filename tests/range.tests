// Audits of just a range of blocks.

import parityaudit {
  Auditor, BadReply, Blocks, ErasureCode, Layout, MixedBlock, PastLastBlock, Repair, Report,
  Unsteady,
}
import parityaudit/simulation { Cluster }
import ./helpers { bad_byte, blocks, cluster_with, finish, repair_at, report_of, run_rounds }

fn report_and_requests(cluster: Cluster, range: Blocks?) -> (Report, List<List<u8>>) {
  var requests = List<List<u8>>()
  found = parityaudit.audit(cluster.layout, 1, request => {
    requests.push(request)
    cluster.ask_all(request)
  }, range: range)

  (found, requests)
}

// The first and last byte of each span that a request asks for.
fn bytes_asked(request: [u8]) -> List<(u64, u64)> {
  request[9..].chunks(16).map(span => (span.load_le64(0), span.load_le64(8) - 1))
}

test "one block is audited by one request for its bytes" {
  (found, requests) = report_and_requests(cluster_with(2, damaged: [2]), blocks(122, 122))
  expect requests.map(request => bytes_asked(request)) == [[(499_712, 503_807)]]
  expect found == Report {
    repairs: [repair_at(2)],
    skipped: [blocks(0, 121), blocks(123, 255)],
    bytes_exchanged: 270,
    rounds: 1,
  }
}

test "a wider range is halved, and its blocks keep their numbers" {
  expect report_of(cluster_with(2, damaged: [2]), blocks(64, 127)) == Report {
    repairs: [repair_at(2)],
    skipped: [blocks(0, 63), blocks(128, 255)],
    bytes_exchanged: 3042,
    rounds: 7,
  }
}

test "damage is found at both ends of the range, and not a byte beyond them" {
  var cluster = cluster_with(2)
  cluster.damage(0, 100 * 4096 - 1)
  cluster.damage(1, 100 * 4096)
  cluster.damage(3, 131 * 4096 - 1)
  cluster.damage(5, 131 * 4096)
  expect report_of(cluster, blocks(100, 130)) == Report {
    repairs: [
      Repair { block: 100, site: 1, generation: 0 },
      Repair { block: 130, site: 3, generation: 0 },
    ],
    skipped: [blocks(0, 99), blocks(131, 255)],
    bytes_exchanged: 3732,
    rounds: 6,
  }
}

test "the whole shard as the range gives the same messages and report as no range" {
  clean = report_of(cluster_with(2), blocks(0, 255))
  expect clean.is_clean() and clean == Report { bytes_exchanged: 270, rounds: 1 }
  expect report_of(cluster_with(2, damaged: [2]), blocks(0, 255))
    == Report { repairs: [repair_at(2)], bytes_exchanged: 3966, rounds: 9 }

  for cluster in [cluster_with(2), cluster_with(2, damaged: [2])] {
    expect report_and_requests(cluster, blocks(0, 255)) == report_and_requests(cluster, none)
  }
}

test "a range that's clean isn't passed off as a clean shard" {
  found =
    report_of(cluster_with(2, damaged: [2]), each(blocks(0, 121), blocks(123, 255), blocks(7, 7)))
  expect found.is_clean_in_range() and found.rest_agree_in_range()
  expect not found.is_clean() and not found.rest_agree()
}

test "a short last block is only asked for up to the shard's end" {
  var cluster = Cluster(Layout { code: ErasureCode.cauchy(4, 2), shard_size: 10_000 }, 1)
  cluster.damage(5, 9999)
  (found, requests) = report_and_requests(cluster, blocks(2, 2))
  expect requests.map(request => bytes_asked(request)) == [[(8192, 9999)]]
  expect found.repairs == [Repair { block: 2, site: 5, generation: 0 }]
  expect found.skipped == [blocks(0, 1)]
}

test "a range that goes past the last block is refused, and nothing is sent" {
  (shard_size, refusal) = each(
    (10_000, PastLastBlock { range: blocks(2, 3), block_count: 3 }),
    (0, PastLastBlock { range: blocks(0, 0), block_count: 0 }),
    (10_000, PastLastBlock { range: blocks(3, (1 << 56) - 1), block_count: 3 }),
  )

  layout = Layout { code: ErasureCode.cauchy(4, 2), shard_size }
  absent: List<Size> = each([], [1], [0, 5])
  PastLastBlock { range, block_count } = refusal
  expect Auditor(layout, 1, absent, range) fails PastLastBlock { range, block_count }
  expect parityaudit.audit(layout, 1, _ => panic("asked"), absent, range) fails PastLastBlock {
    range,
    block_count,
  }
}

expect "{PastLastBlock { range: blocks(2, 3), block_count: 3 }}"
  == "there's no block 3, since a shard has 3 blocks"

test "a range is audited without a site that's absent from the start" {
  var cluster = cluster_with(2, damaged: [2])
  cluster.take_down(1)
  expect report_of(cluster, blocks(120, 123), absent: [1]) == Report {
    inconsistent: [122],
    skipped: [blocks(0, 119), blocks(124, 255)],
    absent: [1],
    bytes_exchanged: 995,
    rounds: 3,
  }

  expect Auditor(cluster.layout, 1, absent: [0, 5], range: blocks(120, 123)) fails :no_equation_left
}

test "a site is dropped partway through a range" {
  var cluster = cluster_with(2, damaged: [2])
  var auditor = Auditor(cluster.layout, 1, range: blocks(120, 123))
  run_rounds(edit auditor, cluster, 1)
  cluster.take_down(5)
  auditor.drop_site(5)
  expect finish(edit auditor, cluster) == Report {
    inconsistent: [122],
    skipped: [blocks(0, 119), blocks(124, 255)],
    absent: [5],
    bytes_exchanged: 1040,
    rounds: 3,
  }
}

test "a write that's waiting outside the range isn't seen" {
  var cluster = cluster_with(2)
  cluster.pause(4)
  cluster.write(10)
  cluster.write(122)
  expect report_of(cluster, blocks(120, 127)) == Report {
    mixed_generations: [MixedBlock { block: 122, generations: [2, 2, 2, 2, 0, 2] }],
    skipped: [blocks(0, 119), blocks(128, 255)],
    bytes_exchanged: 1656,
    rounds: 4,
  }
}

test "an unsteady range from one report is audited in the next" {
  (cluster, misread) = (cluster_with(2), cluster_with(2, damaged: [2]))
  var auditor = Auditor(cluster.layout, 1, range: blocks(100, 130))
  run_rounds(edit auditor, misread, 2)
  found = finish(edit auditor, cluster)
  expect found == Report {
    unsteady: [Unsteady { blocks: blocks(115, 130), site: 2 }],
    skipped: [blocks(0, 99), blocks(131, 255)],
    bytes_exchanged: 1194,
    rounds: 3,
  }

  expect report_of(cluster, found.unsteady[0].blocks).is_clean_in_range()
  expect report_of(misread, found.unsteady[0].blocks).repairs == [repair_at(2)]
}

test "what a cap on the traffic leaves unfinished is audited a range at a time" {
  cluster = cluster_with(2, damaged: [2])
  var auditor = Auditor(cluster.layout, 1)
  while auditor.request() is some(request) {
    if auditor.bytes_exchanged() >= 1000 { break }
    auditor.receive(cluster.ask_all(request))
  }

  capped = auditor.report()
  expect capped
    == Report { unfinished: [blocks(64, 95), blocks(96, 127)], bytes_exchanged: 1194, rounds: 3 }

  first = report_of(cluster, capped.unfinished[0])
  expect first.is_clean_in_range() and first.bytes_exchanged == 270 and first.rounds == 1
  expect report_of(cluster, capped.unfinished[1]) == Report {
    repairs: [repair_at(2)],
    skipped: [blocks(0, 95), blocks(128, 255)],
    bytes_exchanged: 2580,
    rounds: 6,
  }
}

test "a reply that was kept from an earlier audit is accepted only if the seed is used again" {
  range = blocks(122, 122)
  skipped: List<Blocks> = [blocks(0, 121), blocks(123, 255)]
  var cluster = cluster_with(2)
  earlier = Auditor(cluster.layout, 1, range: range).request() else panic("no first round")
  kept = cluster.ask(2, earlier)
  cluster.damage(2, bad_byte)

  seed: u64 = each(1, 2)
  var auditor = Auditor(cluster.layout, seed, range: range)
  var replies = cluster.ask_all(auditor.request() else panic("no first round"))
  replies[2] = kept
  if seed == 1 {
    auditor.receive(replies)
    expect auditor.report() == Report { skipped, bytes_exchanged: 270, rounds: 1 }
    expect auditor.report().is_clean_in_range()
  } else {
    expect auditor.receive(replies) fails BadReply { site: 2 }
    expect auditor.report()
      == Report { unfinished: [range], skipped, bytes_exchanged: 270, rounds: 1 }
  }
}

test "a refused round is sent again, and an early report has what's left of the range" {
  cluster = cluster_with(2, damaged: [2])
  skipped: List<Blocks> = [blocks(0, 119), blocks(124, 255)]
  var auditor = Auditor(cluster.layout, 1, range: blocks(120, 123))
  request = auditor.request()
  expect auditor.report() == Report { unfinished: [blocks(120, 123)], skipped }
  expect not auditor.report().is_clean_in_range()

  expect auditor.receive([]) fails BadReply { site: 0 }
  expect auditor.request() == request
  run_rounds(edit auditor, cluster, 1)
  expect auditor.report().unfinished == [blocks(120, 121), blocks(122, 123)]
  expect finish(edit auditor, cluster)
    == Report { repairs: [repair_at(2)], skipped, bytes_exchanged: 6 * 25 + 1194, rounds: 1 + 3 }
}

// As README.md shows it.
fn block_agrees_again(cluster: Cluster, repair: Repair, seed: u64) -> Bool {
  range = Blocks { first: repair.block, end: repair.block + 1 }
  report =
    parityaudit.audit(cluster.layout, seed, request => cluster.ask_all(request), range: range)
  report.is_clean_in_range()
}

test "a repaired block agrees again, whatever other blocks hold" {
  var cluster = cluster_with(2, damaged: [2])
  cluster.damage(0, 123 * 4096)
  expect not block_agrees_again(cluster, repair_at(2), seed: 2)

  cluster.damage(2, bad_byte)  // This flips the bit back.
  expect block_agrees_again(cluster, repair_at(2), seed: 3)
}
