// Audits of just a range of blocks.

import parityaudit {
  Auditor, BadReply, Blocks, ErasureCode, Layout, MixedBlock, PastLastBlock, Repair, Report,
  Unsteady,
}
import parityaudit/simulation { Cluster }

// It's in block 122.
const bad_byte = 500_000

// Four data and two parity sites, in blocks of 4096 bytes.
fn healthy(shard_size: Size = 1 << 20) -> Cluster {
  Cluster(Layout { code: ErasureCode.cauchy(4, 2), shard_size }, 1)
}

fn damaged() -> Cluster {
  var cluster = healthy()
  cluster.damage(2, bad_byte)
  cluster
}

const repair_122 = Repair { block: 122, site: 2, generation: 0 }

// It includes both ends.
fn blocks(first: Size, last: Size) -> Blocks { Blocks { first, end: last + 1 } }

// The report, and each request that was sent.
fn audit_of(cluster: Cluster, range: Blocks?, absent: [Size] = []) -> (Report, List<List<u8>>) {
  var requests = List<List<u8>>()
  found = parityaudit.audit(cluster.layout, 1, request => {
    requests.push(request)
    cluster.ask_all(request)
  }, absent, range)

  (found, requests)
}

fn report_of(cluster: Cluster, range: Blocks, absent: [Size] = []) -> Report {
  audit_of(cluster, range, absent).0
}

// The first and last byte of each span that a request asks for.
fn bytes_asked(request: [u8]) -> List<(u64, u64)> {
  request[9..].chunks(16).map(span => (span.load_le64(0), span.load_le64(8) - 1))
}

fn run_round(edit auditor: Auditor, cluster: Cluster) {
  auditor.receive(cluster.ask_all(auditor.request() else panic("too few rounds")))
}

fn finish(edit auditor: Auditor, cluster: Cluster) -> Report {
  while auditor.request() is not none { run_round(edit auditor, cluster) }
  auditor.report()
}

test "one block is audited by one request for its bytes" {
  (found, requests) = audit_of(damaged(), blocks(122, 122))
  expect requests.map(request => bytes_asked(request)) == [[(499_712, 503_807)]]
  expect found == Report {
    repairs: [repair_122],
    skipped: [blocks(0, 121), blocks(123, 255)],
    bytes_exchanged: 270,
    rounds: 1,
  }
}

test "a wider range is halved, and its blocks keep their numbers" {
  expect report_of(damaged(), blocks(64, 127)) == Report {
    repairs: [repair_122],
    skipped: [blocks(0, 63), blocks(128, 255)],
    bytes_exchanged: 3042,
    rounds: 7,
  }
}

test "damage is found at both ends of the range, and not a byte beyond them" {
  var cluster = healthy()
  cluster.damage(0, 100 * 4096 - 1)
  cluster.damage(1, 100 * 4096)
  cluster.damage(3, 131 * 4096 - 1)
  cluster.damage(5, 131 * 4096)
  expect report_of(cluster, blocks(100, 130)) == Report {
    repairs: [
      Repair { block: 100, site: 1, generation: 0 },
      Repair { block: 130, site: 3, generation: 0 },
    ],
    skipped: [blocks(0, 99), blocks(131, 255)],
    bytes_exchanged: 3732,
    rounds: 6,
  }
}

test "the whole shard as the range gives the same messages and report as no range" {
  clean = report_of(healthy(), blocks(0, 255))
  expect clean.is_clean() and clean == Report { bytes_exchanged: 270, rounds: 1 }
  expect report_of(damaged(), blocks(0, 255))
    == Report { repairs: [repair_122], bytes_exchanged: 3966, rounds: 9 }

  for cluster in [healthy(), damaged()] {
    expect audit_of(cluster, blocks(0, 255)) == audit_of(cluster, none)
  }
}

test "a range that's clean isn't passed off as a clean shard" {
  found = report_of(damaged(), each(blocks(0, 121), blocks(123, 255), blocks(7, 7)))
  expect found.is_clean_in_range() and found.rest_agree_in_range()
  expect not found.is_clean() and not found.rest_agree()
}

test "a short last block is only asked for up to the shard's end" {
  var cluster = healthy(shard_size: 10_000)
  cluster.damage(5, 9999)
  (found, requests) = audit_of(cluster, blocks(2, 2))
  expect requests.map(request => bytes_asked(request)) == [[(8192, 9999)]]
  expect found.repairs == [Repair { block: 2, site: 5, generation: 0 }]
  expect found.skipped == [blocks(0, 1)]
}

test "a range that goes past the last block is refused, and nothing is sent" {
  (shard_size, refusal) = each(
    (10_000, PastLastBlock { range: blocks(2, 3), block_count: 3 }),
    (0, PastLastBlock { range: blocks(0, 0), block_count: 0 }),
    (10_000, PastLastBlock { range: blocks(3, (1 << 56) - 1), block_count: 3 }),
  )

  layout = Layout { code: ErasureCode.cauchy(4, 2), shard_size }
  absent: List<Size> = each([], [1], [0, 5])
  PastLastBlock { range, block_count } = refusal
  expect Auditor(layout, 1, absent, range) fails PastLastBlock { range, block_count }
  expect parityaudit.audit(layout, 1, _ => panic("asked"), absent, range) fails PastLastBlock {
    range,
    block_count,
  }
}

expect "{PastLastBlock { range: blocks(2, 3), block_count: 3 }}"
  == "there's no block 3, since a shard has 3 blocks"

test "a range is audited without a site that's absent from the start" {
  var cluster = damaged()
  cluster.take_down(1)
  expect report_of(cluster, blocks(120, 123), absent: [1]) == Report {
    inconsistent: [122],
    skipped: [blocks(0, 119), blocks(124, 255)],
    absent: [1],
    bytes_exchanged: 995,
    rounds: 3,
  }

  expect Auditor(cluster.layout, 1, absent: [0, 5], range: blocks(120, 123)) fails :no_equation_left
}

test "a site is dropped partway through a range" {
  var cluster = damaged(), auditor = Auditor(cluster.layout, 1, range: blocks(120, 123))
  run_round(edit auditor, cluster)
  cluster.take_down(5)
  auditor.drop_site(5)
  expect finish(edit auditor, cluster) == Report {
    inconsistent: [122],
    skipped: [blocks(0, 119), blocks(124, 255)],
    absent: [5],
    bytes_exchanged: 1040,
    rounds: 3,
  }
}

test "a write that's waiting outside the range isn't seen" {
  var cluster = healthy()
  cluster.pause(4)
  cluster.write(10)
  cluster.write(122)
  expect report_of(cluster, blocks(120, 127)) == Report {
    mixed_generations: [MixedBlock { block: 122, generations: [2, 2, 2, 2, 0, 2] }],
    skipped: [blocks(0, 119), blocks(128, 255)],
    bytes_exchanged: 1656,
    rounds: 4,
  }
}

test "an unsteady range from one report is audited in the next" {
  (cluster, misread) = (healthy(), damaged())
  var auditor = Auditor(cluster.layout, 1, range: blocks(100, 130))
  for _ in 0..2 { run_round(edit auditor, misread) }
  found = finish(edit auditor, cluster)
  expect found == Report {
    unsteady: [Unsteady { blocks: blocks(115, 130), site: 2 }],
    skipped: [blocks(0, 99), blocks(131, 255)],
    bytes_exchanged: 1194,
    rounds: 3,
  }

  expect report_of(cluster, found.unsteady[0].blocks).is_clean_in_range()
  expect report_of(misread, found.unsteady[0].blocks).repairs == [repair_122]
}

test "a refused round is sent again, and an early report has what's left of the range" {
  cluster = damaged()
  skipped: List<Blocks> = [blocks(0, 119), blocks(124, 255)]
  var auditor = Auditor(cluster.layout, 1, range: blocks(120, 123))
  request = auditor.request()
  expect auditor.report() == Report { unfinished: [blocks(120, 123)], skipped }
  expect not auditor.report().is_clean_in_range()

  expect auditor.receive([]) fails BadReply { site: 0 }
  expect auditor.request() == request
  run_round(edit auditor, cluster)
  expect auditor.report().unfinished == [blocks(120, 121), blocks(122, 123)]
  expect finish(edit auditor, cluster)
    == Report { repairs: [repair_122], skipped, bytes_exchanged: 6 * 25 + 1194, rounds: 1 + 3 }
}

// As README.md shows it.
fn repair_took(cluster: Cluster, repair: Repair, seed: u64) -> Bool {
  range = Blocks { first: repair.block, end: repair.block + 1 }
  report =
    parityaudit.audit(cluster.layout, seed, request => cluster.ask_all(request), range: range)
  report.is_clean_in_range()
}

test "a repair is seen to have taken, whatever other blocks hold" {
  var cluster = damaged()
  cluster.damage(0, 123 * 4096)
  expect not repair_took(cluster, repair_122, seed: 2)

  cluster.damage(2, bad_byte)  // This flips the bit back.
  expect repair_took(cluster, repair_122, seed: 3)
}
