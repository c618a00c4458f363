// Audits six shards of 256 MiB, from healthy to one that's wrong in every block, and times it.

import parityaudit { Blocks, ErasureCode, Layout, Repair, Report }
import parityaudit/simulation { Cluster }

const shard_size = 256 << 20
const block_size = 4096
const blocks = shard_size / block_size
const damaged_site = 3

fn timed_audit(cluster: Cluster, title: Str, absent: [Size] = [], range: Blocks? = none) -> Report {
  start = Clock.monotonic()
  report = parityaudit.audit(cluster.layout, 1, request => cluster.ask_all(request), absent, range)
  took = Clock.monotonic() - start
  Console.print("{title}: {report.bytes_exchanged} bytes, {report.rounds} rounds, {took}")
  report
}

fn check(cluster: Cluster, damaged: [Int], max_bytes: Int, range: Blocks? = none) {
  within = if range is some(some_blocks) { " in a range of {some_blocks.count()}" } else { "" }
  report = timed_audit(cluster, "{damaged.size} damaged{within}", range: range)
  expected = damaged.map(block => Repair { block, site: damaged_site, generation: 0 })
  if report.repairs != expected { panic("the repair list is wrong") }
  if not report.inconsistent.is_empty() { panic("a culprit wasn't named") }
  if not report.unsteady.is_empty() { panic("lasting damage was called unsteady") }
  if report.bytes_exchanged > max_bytes { panic("too many bytes were exchanged") }
}

fn main() {
  var cluster = Cluster(Layout { code: ErasureCode.cauchy(4, 2), shard_size, block_size }, 1)
  check(cluster, [], max_bytes: 270)

  cluster.damage(damaged_site, 500 * block_size)
  check(cluster, [500], max_bytes: 8000)
  check(cluster, [500], max_bytes: 270, range: Blocks { first: 500, end: 501 })

  scattered = List.filled_by(100, index => 500 + 641 * index)
  for block in scattered { cluster.damage(damaged_site, block * block_size + 1) }
  check(cluster, scattered, max_bytes: 400_000)
  check(cluster, scattered[1..], max_bytes: 400_000, range: Blocks { first: 501, end: blocks })

  for block in 0..blocks { cluster.damage(damaged_site, block * block_size + 2) }
  check(cluster, List.filled_by(blocks, block => block), max_bytes: 6 * shard_size / 60)

  cluster.take_down(damaged_site)
  rest = timed_audit(cluster, "that site absent", absent: [damaged_site])
  if rest != (Report { absent: [damaged_site], bytes_exchanged: 225, rounds: 1 }) {
    panic("an absent site's damage was seen")
  }

  cluster.bring_back(damaged_site)
  cluster.take_down(0)
  weaker = timed_audit(cluster, "another site absent", absent: [0])
  if weaker.inconsistent != List.filled_by(blocks, block => block) { panic("damage was missed") }
  if weaker.bytes_exchanged > 5 * shard_size / 60 { panic("too many bytes were exchanged") }
}
