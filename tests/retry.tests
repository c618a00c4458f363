// The loop that README.md shows, which retries a refused round once and then drops the site. A
// round that no site answers counts against none of them.

import parityaudit { Auditor, BadReply, Blocks, ErasureCode, Layout, Report }
import parityaudit/simulation { Cluster }
import ./helpers { cluster_of_64_blocks, cluster_with, repair_at, reply_from }

fn audit_with_retries(layout: Layout, seed: u64, ask: fn(Size, [u8]) -> List<u8>) -> Report {
  var auditor = Auditor(layout, seed), retried = Set<Size>(), silent_rounds = 0
  while auditor.request() is some(request) {
    replies = List.filled_by(layout.code.sites(), site => {
      if auditor.is_absent(site) { [] } else { ask(site, request) }
    })

    is_silent = replies.all(reply => reply.is_empty())
    silent_rounds = if is_silent { silent_rounds + 1 } else { 0 }
    auditor.receive(replies) catch BadReply { site } {
      if silent_rounds == 3 { break }
      if is_silent { continue }

      // If no equation would remain, stop.
      if retried.has(site) {
        auditor.drop_site(site) catch _ { break }
      }

      retried.add(site)
      continue
    }

    retried.clear()
  }

  auditor.report()
}

// is_lost says whether a reply is lost, given its round, counting from 1, and its site.
fn report_over_link(cluster: Cluster, is_lost: fn(Int, Size) -> Bool) -> Report {
  var times_asked = List.filled(cluster.layout.code.sites(), 0)
  audit_with_retries(cluster.layout, 1, (site, request) => {
    times_asked[site] += 1
    if is_lost(times_asked[site], site) { return [] }
    cluster.ask(site, request) catch _ { panic("a bad request") }
  })
}

// Site 2 is the one that's damaged.
fn cluster_damaged_in_block_21() -> Cluster {
  var cluster = cluster_of_64_blocks(2)
  cluster.damage(2, 700)
  cluster
}

test "a site that misses a round now and then isn't dropped" {
  found = report_over_link(cluster_damaged_in_block_21(), (round, site) => {
    (site == 1 and round is 1 | 4) or (site == 3 and round == 2)
  })

  expect found.absent.is_empty() and found.rounds == 7 + 3
  expect found.repairs.map(repair => (repair.block, repair.site)) == [(21, 2)]
}

test "a site that misses a round and its retry is dropped" {
  found = report_over_link(cluster_damaged_in_block_21(), (round, site) => {
    site == 5 and round is 3 | 4
  })

  expect found.absent == [5] and found.inconsistent == [21] and found.rounds == 7 + 2
}

test "the loop stops when a site that's down can't be dropped" {
  found = report_over_link(cluster_damaged_in_block_21(), (round, site) => {
    (site == 0 and round <= 2) or (site == 5 and round <= 4)
  })

  expect found.absent == [0] and found.unfinished == [Blocks { first: 0, end: 64 }]
  expect not found.rest_agree() and found.rounds == 4
}

test "nobody is dropped when the link fails for two rounds" {
  expect report_over_link(cluster_with(2, damaged: [0]), (round, _) => round is 1 | 2)
    == Report { repairs: [repair_at(0)], bytes_exchanged: 4266, rounds: 11 }
  expect report_over_link(cluster_with(2, damaged: [2]), (round, _) => round is 3 | 4)
    == Report { repairs: [repair_at(2)], bytes_exchanged: 4458, rounds: 11 }
  expect report_over_link(cluster_with(2, damaged: [2]), (round, _) => round is 1 | 2 | 4 | 5)
    == Report { repairs: [repair_at(2)], bytes_exchanged: 4758, rounds: 13 }
}

test "the loop stops when the link has failed for three rounds in a row" {
  quarters: List<Blocks> = [Blocks { first: 0, end: 64 }, Blocks { first: 64, end: 128 }]
  expect report_over_link(cluster_with(2, damaged: [2]), (round, _) => round >= 3)
    == Report { unfinished: quarters, bytes_exchanged: 1470, rounds: 5 }
  expect report_over_link(cluster_with(4, damaged: [2]), (_, _) => true)
    == Report { unfinished: [Blocks { first: 0, end: 256 }], bytes_exchanged: 600, rounds: 3 }
}

test "a site that's down is dropped, even if the link fails between its misses" {
  expect report_over_link(cluster_with(2, damaged: [2]), (round, site) => round >= 3 and site == 5)
    == Report { inconsistent: [122], absent: [5], bytes_exchanged: 4279, rounds: 11 }
  expect report_over_link(
    cluster_with(2, damaged: [2]),
    (round, site) => (round >= 3 and site == 5) or round == 4,
  ) == Report { inconsistent: [122], absent: [5], bytes_exchanged: 4525, rounds: 12 }
}

test "two sites that are down from the start are dropped one after the other" {
  var cluster = cluster_with(4, damaged: [2]), times_asked = [0; 8]
  cluster.take_down(1)
  cluster.take_down(6)
  found = audit_with_retries(cluster.layout, 1, (site, request) => {
    times_asked[site] += 1
    cluster.ask(site, request) catch _ { panic("a bad request") }
  })

  expect times_asked == [13, 2, 13, 13, 13, 13, 4, 13]
  expect found
    == Report { repairs: [repair_at(2)], absent: [1, 6], bytes_exchanged: 5196, rounds: 13 }
}

test "a site that's cut short is dropped after it has refused twice" {
  cluster = cluster_with(2)
  var refusals = List<Text>()
  found = audit_with_retries(cluster.layout, 1, (site, request) => {
    shard = if site == 2 { cluster.shard(site)[..600_000] } else { cluster.shard(site) }
    reply_from(site, shard, request) catch refusal {
      refusals.push("{refusal}")
      []
    }
  })

  expect found == Report { absent: [2], bytes_exchanged: 725, rounds: 3 }
  expect found.rest_agree() and not found.is_clean()
  expect refusals.size == 2
  expect refusals.all(text => text == "bytes 0..1048576 go past the end of the shard")
}

type Site = Size where it < 6
type ParitySites = Size where 1 <= it <= 4

// What the link does in a round.
type Link = works | is_down | loses(List<Site>) | garbles(Site) | only_carries(Site)

data LinkRound { link: Link, request: List<u8>, asked: List<Size> = [], was_answered: Bool = false }

// Audits six sites over a link that goes through these rounds again and again, and returns the
// report and what happened in each round. Site 0 is damaged in block 5 of 8.
fn report_and_rounds(links: [Link], parity_sites: ParitySites) -> (Report, List<LinkRound>) {
  code = ErasureCode.cauchy(6 - parity_sites, parity_sites)
  var cluster = Cluster(Layout { code, shard_size: 64, block_size: 8 }, 1)
  var rounds = List<LinkRound>()
  cluster.damage(0, 40)
  report = audit_with_retries(cluster.layout, 1, (site, request) => {
    if rounds.is_empty() or rounds[rounds.size - 1].asked.has(site) {
      rounds.push(LinkRound { link: links[rounds.size % links.size], request })
    }

    // The audit needs four good rounds. Each site can miss twice before each of those, and the link
    // can fail twice before any round.
    if rounds.size > 4 * (1 + 2 * 6) * 3 { panic("the loop doesn't end") }

    edit round = rounds[rounds.size - 1]
    var reply = cluster.ask(site, request) catch _ { panic("a bad request") }
    match round.link {
      :is_down => reply.clear()
      :loses(sites) if sites.any(lost => lost == site) => reply.clear()
      :garbles(garbled) if garbled == site => reply[0] ^= 1
      :only_carries(carried) if carried != site => reply.clear()
      else => {}
    }

    round.asked.push(site)
    if not reply.is_empty() { round.was_answered = true }
    reply
  })

  (report, rounds)
}

test "a round that no site answers is sent to the same sites again, three times in all" (
  links: List<Link>,
  last: Link,
  parity_sites: ParitySites,
) {
  (report, rounds) = report_and_rounds(links + [last], parity_sites)
  expect report.rounds == rounds.size

  for at, round in rounds {
    if round.was_answered { continue }
    is_third = at >= 2 and rounds[at - 2..at].all(earlier => not earlier.was_answered)
    expect is_third == (at == rounds.size - 1)
    if is_third {
      expect round.asked.all(site => not report.absent.has(site))
      expect not report.unfinished.is_empty() and not report.rest_agree()
    } else {
      expect rounds[at + 1].asked == round.asked and rounds[at + 1].request == round.request
    }
  }
}

test "rounds that no site answers change nothing but the traffic" (
  links: List<Link>,
  last: Link,
  parity_sites: ParitySites,
) {
  (report, rounds) = report_and_rounds(links + [last], parity_sites)

  // This link has just the rounds that were answered, and then stops the loop if it's still going.
  var answered = rounds.filter(round => round.was_answered).map(round => round.link)
  answered.grow_by(3, :is_down)
  (without, _) = report_and_rounds(answered, parity_sites)
  expect report
    == Report { ..without, bytes_exchanged: report.bytes_exchanged, rounds: report.rounds }
}
