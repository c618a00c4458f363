// The loop that README.md shows, which retries a refused round once and then drops the site.

import parityaudit { Auditor, BadReply, Blocks, ErasureCode, Layout, Report }
import parityaudit/simulation { Cluster }

fn audit_with_retries(layout: Layout, seed: u64, ask: fn(Size, [u8]) -> List<u8>) -> Report {
  var auditor = Auditor(layout, seed), retried = Set<Size>()
  while auditor.request() is some(request) {
    replies = List.filled_by(layout.code.sites(), site => {
      if auditor.is_absent(site) { [] } else { ask(site, request) }
    })

    auditor.receive(replies) catch BadReply { site } {
      // If no equation would remain, stop. The report then lists what's unfinished.
      if retried.has(site) {
        auditor.drop_site(site) catch _ { break }
      }

      retried.add(site)
      continue
    }

    retried.clear()
  }

  auditor.report()
}

// Site 2 is damaged in block 21 of 64. A site's reply is lost in the rounds that are given for it.
fn report_with_losses(lost_rounds: Map<Int, List<Int>>) -> Report {
  layout = Layout { code: ErasureCode.cauchy(4, 2), shard_size: 2048, block_size: 32 }
  var cluster = Cluster(layout, 1), times_asked = [0; 6]
  cluster.damage(2, 700)
  audit_with_retries(layout, 1, (site, request) => {
    times_asked[site] += 1
    if lost_rounds.get(site) is some(rounds) and rounds.has(times_asked[site]) { return [] }
    cluster.ask(site, request) catch _ { panic("a bad request") }
  })
}

test "a site that misses a round now and then isn't dropped" {
  found = report_with_losses(Map.of_pairs([(1, [1, 4]), (3, [2])]))
  expect found.absent.is_empty() and found.rounds == 7 + 3
  expect found.repairs.map(repair => (repair.block, repair.site)) == [(21, 2)]
}

test "a site that misses a round and its retry is dropped" {
  found = report_with_losses(Map.of_pairs([(5, [3, 4])]))
  expect found.absent == [5] and found.inconsistent == [21] and found.rounds == 7 + 2
}

test "the loop stops when a site that's down can't be dropped" {
  found = report_with_losses(Map.of_pairs([(0, [1, 2]), (5, [1, 2, 3, 4])]))
  expect found.absent == [0] and found.unfinished == [Blocks { first: 0, end: 64 }]
  expect not found.rest_agree() and found.rounds == 4
}
