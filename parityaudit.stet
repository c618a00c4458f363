// Checks that distant data and parity shards agree, by exchanging short algebraic signatures.
//
// This is the auditor's half. Each site answers with the module `responder`, and the caller carries
// the messages between them.

pub module

part laws/parityaudit

import ./equations { Equations }
import ./erasure_code
import ./evidence { Judgment }
import ./layout { Scope }
import ./report
import ./signature { Challenge }
import ./signer
import ./traffic
import ./unexplained { Unexplained }
import ./verdict { Stamp }
import ./wire { Request }

pub type ErasureCode = erasure_code.ErasureCode
pub type BadCode = erasure_code.BadCode
pub type CantLeaveOut = equations.CantLeaveOut
pub type Layout = layout.Layout
pub type BlockSize = layout.BlockSize
pub type Blocks = layout.Blocks
pub type PastLastBlock = layout.PastLastBlock
pub type Span = wire.Span
pub type Generation = verdict.Generation
pub type Signer = signer.Signer
pub type Report = report.Report
pub type Repair = report.Repair
pub type MixedBlock = report.MixedBlock
pub type Unsteady = report.Unsteady

// This keeps a message to about 16 KiB. Any other ranges wait for a later round.
const max_ranges_per_round = 1024

// A list of replies was refused. `site` is the first site whose reply is wrong or missing. An
// absent site's reply is wrong unless it's empty.
//
// If every site's reply is good but the list has one too many, `site` is the number of sites. If
// the audit had already finished, it's 0.
pub data BadReply { site: Size }

BadReply is Shown {
  fn text(self) -> Text {
    "site {@site}'s reply is missing or garbled, or isn't its reply to this request"
  }
}

// Runs a whole audit of a range of blocks, or of every block if there's no range. ask_all sends a
// request to every present site, and returns their replies in order, with an empty one for each
// absent site. Use a new random seed each time, so that no damage can hide from one audit after
// another.
pub fn audit<E>(
  take layout: Layout,
  seed: u64,
  ask_all: fn([u8]) -> List<List<u8>> fails E,
  absent: [Size] = [],
  range: Blocks? = none,
) -> Report fails E | BadReply | CantLeaveOut | PastLastBlock {
  spec is_absent = equations.absence_at_start(absent, (old layout).code)
  spec scope = (old layout).scope_of(range)

  // It returns the report of a finished Auditor with this layout, range, seed and absent sites,
  // which judged each range by what ask_all returned for it. So Auditor's claims hold of it.
  claim if succeeds {
    is_outcome(result, old layout, scope, Challenge.from_seed(seed), is_absent)
  }

  claim if succeeds { result.bytes_exchanged == bytes_carried() }

  // An audit that saw a disagreement, in any round, is never clean, and the rest don't agree.
  claim if succeeds and saw_disagreement((old layout).code) {
    not result.is_clean()
      and not result.rest_agree()
      and not result.is_clean_in_range()
      and not result.rest_agree_in_range()
  }

  // An audit that left a site out is never clean, and names that site.
  claim if succeeds {
    every site in absent {
      result.absent.has(site) and not result.is_clean() and not result.is_clean_in_range()
    }
  }

  // A block that wasn't audited is never passed off as clean.
  claim if succeeds and (result.is_clean() or result.rest_agree()) {
    every block in 0..(old layout).block_count() { scope.has(block) }
  }

  // It only asks for bytes that the shards have, and that are in the range. It fails if the range
  // goes past the last block or these sites can't be left out, and otherwise only if the link does
  // or a reply is bad.
  spec has_range = (old layout).has_range(range)
  spec can_start = has_range and equations.can_leave_out(absent, (old layout).code, is_absent)
  claim before ask(request) {
    can_start and asks_only_for_bytes_in(scope, old layout, request)
  }

  claim if not has_range { fails PastLastBlock }
  claim if has_range and not can_start { fails CantLeaveOut }
  claim if can_start { succeeds or has_link_failed(is_absent) }

  var auditor = Auditor(layout, seed, absent, range)
  auditor.finish(ask_all)
  auditor.report()
}

// An audit that's run a round at a time, for a caller that wants to retry a round, drop a site or
// stop early.
pub type Auditor {
  pub readonly layout: Layout,
  internal readonly scope: Scope,
  internal readonly challenge: Challenge,
  internal readonly remaining: Equations,
  // The report so far, apart from what `report` works out from the other fields.
  internal readonly found: Report,
  internal readonly unexplained: Unexplained,
  // Every range that has been judged. It's only here for the claims.
  internal readonly judgments: ProofOnly<List<Judgment>> = proof_only([]),
  // The traffic of the rounds that were refused, which is also only for the claims.
  internal readonly refused_bytes: ProofOnly<Int> = proof_only(0),
}
  // These hold whatever replies it's given, and wherever it's stopped.
  claim @remaining.code == @layout.code and @scope.end <= @layout.block_count()
  claim evidence.are_fair(@judgments, @layout.code)
  claim evidence.are_in_scope(@judgments, @scope)
  claim evidence.lack_only_the_absent(@judgments, @remaining.is_absent)
  claim evidence.has_findings_of(@found, @judgments)
  claim evidence.accounts_for_blocks(@found, @judgments, @scope)
  claim evidence.are_tracked(@unexplained, @found, @judgments, @found.unfinished)
  claim traffic.come_from_halving(@judgments, @found.unfinished, @scope.count())
  // A range costs a site the most when it has a round to itself.
  claim 0
    <= @refused_bytes
    <= @found.bytes_exchanged
    <= @refused_bytes + wire.exchange_size(1) * @layout.code.sites() * @judgments.size

pub fn Auditor.new(
  take layout: Layout,
  seed: u64,
  absent: [Size] = [],
  range: Blocks? = none,
) -> Auditor fails CantLeaveOut | PastLastBlock {
  spec is_absent = equations.absence_at_start(absent, (old layout).code)
  spec has_range = (old layout).has_range(range)
  claim succeeds == (has_range and equations.can_leave_out(absent, (old layout).code, is_absent))
  claim if has_range and absent.is_empty() { succeeds }
  claim (fails PastLastBlock) == not has_range
  claim if succeeds {
    result.challenge == Challenge.from_seed(seed)
      and result.layout == old layout
      and result.scope == (old layout).scope_of(range)
      and result.remaining.is_absent == is_absent
      and result.judgments.is_empty()
      and result.found.bytes_exchanged == 0
      and result.found.rounds == 0
  }

  // The first round asks for the range in one piece.
  claim if succeeds and range is some(blocks) { result.found.unfinished == [blocks] }

  scope = layout.checked_scope(range)
  var found = Report {}
  if scope.end > 0 {
    found.unfinished.push(Blocks { first: scope.first, end: scope.end })
  }

  remaining = Equations(layout.code).without(absent)
  challenge = Challenge.from_seed(seed)
  Auditor { layout, scope, challenge, remaining, found, unexplained: Unexplained() }
}

// Returns what to send to every present site, or none if the audit has finished. It stays the same
// until its replies have been accepted.
pub fn Auditor.request(self) -> List<u8>? {
  claim never panics
  claim (result is none) == @found.unfinished.is_empty()
  claim if result is some(request) {
    @is_asked_by(request) and request.size <= wire.request_size(spans: 1024)
  }

  claim if result is some(request) { asks_only_for_bytes_in(@scope, @layout, request) }

  if @found.unfinished.is_empty() { return none }
  prove every blocks in @found.unfinished { @scope.contains(blocks) } by {
    prove evidence.times_accounted_for(blocks.first, @found, @judgments) >= 1
    prove evidence.times_accounted_for(blocks.end - 1, @found, @judgments) >= 1
  }

  Request { challenge: @challenge, spans: @batch().map(blocks => @layout.span_of(blocks)) }.encode()
}

// The newest ranges go first, which keeps the list of them short however much is damaged.
internal fn Auditor.batch(self) -> [Blocks] { @found.unfinished.last_items(max_ranges_per_round) }

// Takes every site's reply to the request, in order, with an empty one for each absent site. If one
// is refused, the round's traffic is counted and nothing else changes, so the request can be sent
// again. Once the audit has finished, any replies are refused, and aren't counted, since no request
// was out.
pub fn Auditor.receive(edit self, replies: [List<u8>]) fails BadReply {
  spec asked = (old self).batch()
  spec had_finished = (old @found).unfinished.is_empty()
  spec is_absent = (old @remaining).is_absent

  // No list of replies stops the caller's program, whenever it comes. It would take 2^63 bytes of
  // traffic to overflow the counts, or 2^48 unexplained ranges to fill their map.
  claim never panics except [Report.count_round, prelude.Slice.sum, sorted.SortedMap.count_one_more]

  claim if had_finished { fails BadReply { site: 0 } and identical(self, old self) }

  // It takes the replies just when there's one for each site, which is its reply to this request,
  // or is empty if it's absent.
  claim if not had_finished {
    (old self).request() is some(sent)
      and succeeds
        == (replies.size == @layout.code.sites() and every site, reply in replies {
          wire.belongs_at(site, is_absent[site], sent, asked.size, reply)
        })
  }

  claim if not had_finished and fails BadReply { site } {
    (old self).request() is some(sent)
      and if site < min(replies.size, @layout.code.sites()) {
        not wire.belongs_at(site, is_absent[site], sent, asked.size, replies[site])
      } else {
        site == min(replies.size, @layout.code.sites()) and replies.size != @layout.code.sites()
      }
  }

  // Each range that was asked for is judged by its own stamps. Auditor's claims then say what's in
  // the report.
  claim if succeeds {
    evidence.add_round(old @judgments, @judgments, asked, replies)
  }

  claim if fails {
    @found
        == Report { ..old @found, bytes_exchanged: @found.bytes_exchanged, rounds: @found.rounds }
      and identical(@unexplained, old @unexplained)
      and @judgments == old @judgments
  }

  // A round's bytes are all counted. One that's accepted costs each present site just a request
  // and a reply.
  spec present = is_absent.count(absent => not absent)
  spec cost = present * wire.request_size(asked.size) + replies.sum(reply => reply.size)
  claim if not had_finished {
    @found.bytes_exchanged == old @found.bytes_exchanged + cost
      and @found.rounds == old @found.rounds + 1
      and @refused_bytes == old @refused_bytes + if fails { cost } else { 0 }
  }

  claim if succeeds {
    cost == present * wire.exchange_size(asked.size) and asked.size >= 1
  }

  claim @layout == old @layout and @scope == old @scope and @challenge == old @challenge
  claim identical(@remaining, old @remaining)

  request = @request() else fail BadReply { site: 0 }
  batch = copy @batch()
  sites = @layout.code.sites()
  @found.count_round(@remaining.present_count(), request, replies)

  stamps_by_site = wire.decode_replies(@remaining.is_absent, request, batch.size, replies)
  if stamps_by_site.size < sites or replies.size > sites {
    spec wasted = @found.bytes_exchanged - old @found.bytes_exchanged
    @refused_bytes = proof_only(@refused_bytes + wasted)
    fail BadReply { site: stamps_by_site.size }
  }

  proof wire.good_replies_add_up(is_absent, batch.size, replies)
  @found.unfinished.truncate(@found.unfinished.size - batch.size)
  var stamps = List<Stamp?>.filled(sites, none)
  for index, blocks in batch {
    // Auditor's claims hold all through the round, counting the ranges that are still waiting.
    invariant is_in_step(@found, @judgments, batch[index..], @layout, @scope)
    invariant evidence.are_tracked(
      @unexplained,
      @found,
      @judgments,
      @found.unfinished + batch[index..],
    )
    invariant evidence.add_round(old @judgments, @judgments, batch[..index], replies)
    invariant evidence.lack_only_the_absent(@judgments, is_absent)

    for site, of_site in stamps_by_site {
      invariant every earlier in 0..site { stamps[earlier] == stamps_by_site[earlier].get(index) }

      stamps[site] = of_site.get(index)
    }

    prove verdict.absence_from_stamps(stamps) == is_absent
    judged = verdict.judge(@remaining, stamps)
    spec before = @found
    spec earlier = @unexplained
    proof a_waiting_range_stands_apart(before, @judgments, batch[index..], @layout, @scope)
    @found.record(blocks, judged, stamps)
    @unexplained.record(blocks, judged)

    spec judgment = Judgment { blocks, stamps, verdict: judged }
    prove judgment.is_read_from(replies, index)
    proof recording_keeps_in_step(
      before,
      @found,
      @judgments,
      judgment,
      batch[index..],
      @layout,
      @scope,
    )
    proof evidence.recording_keeps_track(
      before,
      @found,
      earlier,
      @unexplained,
      @judgments,
      judgment,
      batch[index + 1..],
    )
    @judgments = proof_only(@judgments + [judgment])
  }
}

// Leaves a site out of the rest of the audit. What was found stays, and so does the request.
pub fn Auditor.drop_site(edit self, site: Size) fails CantLeaveOut {
  spec had_finished = (old @found).unfinished.is_empty()
  spec is_absent = equations.absence_after_drops((old @remaining).is_absent, [site])

  claim succeeds == (not had_finished and equations.can_leave_out([site], @layout.code, is_absent))
  claim (fails :audit_finished) == had_finished
  claim (fails :no_such_site(_)) == (not had_finished and site >= @layout.code.sites())
  claim if fails { identical(self, old self) } else { @remaining.is_absent == is_absent }
  claim identical(self, Auditor { ..old self, remaining: @remaining })

  if @found.unfinished.is_empty() { fail :audit_finished }
  @remaining = @remaining.without([site])
}

fn Auditor.finish<E>(edit self, ask_all: fn([u8]) -> List<List<u8>> fails E) fails E | BadReply {
  proved require @judgments.is_empty()

  // No replies can keep it going.
  claim terminates
  claim if fails { has_link_failed(@remaining.is_absent) }
  claim if succeeds {
    @found.unfinished.is_empty() and @refused_bytes == old @refused_bytes and @has_only_answers()
  }

  claim if succeeds {
    @found.bytes_exchanged == old @found.bytes_exchanged + bytes_carried()
  }

  claim if succeeds and saw_disagreement(@layout.code) {
    evidence.any_disagreed(@judgments, @layout.code)
  }

  claim @layout == old @layout and @scope == old @scope and @challenge == old @challenge
  claim identical(@remaining, old @remaining)

  while @request() is some(request) {
    decreases 2 * @layout.block_count() - @judgments.size

    // The prover can find this and the step on a round's bytes, but only by a long search.
    invariant @found.bytes_exchanged == old @found.bytes_exchanged + bytes_carried()

    spec before = self
    exchange = ask(request, ask_all)
    @receive(exchange.replies)

    proof a_good_round_is_counted(@remaining.is_absent, before.batch().size, exchange)
    prove @found.bytes_exchanged == before.found.bytes_exchanged + exchange.bytes()
    proof a_round_adds_answers(before, self, request, exchange.replies)
    proof evidence.a_round_judges_every_disagreement(
      before.judgments,
      @judgments,
      before.batch(),
      exchange.replies,
      @layout.code,
    )
  }
}

// What crossed the link in one round. It has the request's size, since a claim can add up the
// results of a function's calls but not their arguments.
internal data Exchange { request_size: Size, replies: List<List<u8>> }

// A claim can name this function's calls, and not a closure's.
fn ask<E>(request: [u8], ask_all: fn([u8]) -> List<List<u8>> fails E) -> Exchange fails E {
  claim if succeeds { result.request_size == request.size }

  Exchange { request_size: request.size, replies: ask_all(request) }
}

// The running count of traffic, as a report would give it. It's cheap, so use it to keep to a cap.
pub fn Auditor.bytes_exchanged(self) -> Int { @found.bytes_exchanged }

// Whether the site has been left out, so that it's to be sent nothing.
pub fn Auditor.is_absent(self, site: Size) -> Bool {
  require site < @layout.code.sites()

  @remaining.is_absent[site]
}

// Returns what's been found so far, with each list in order of block or site. It costs more as more
// is listed, so watch the traffic with bytes_exchanged instead.
pub fn Auditor.report(self) -> Report {
  claim result.is_sorted() and result.has_same_entries(@found)
  claim evidence.has_findings_of(result, @judgments)
  claim evidence.accounts_for_blocks(result, @judgments, @scope)
  claim evidence.shows_disagreements(result, @judgments, @layout.code)
  claim evidence.justify_the_unsteady(@judgments, result)
  claim names_the_sites(result, @layout.code, @remaining.is_absent)
  claim @layout.are_skipped_by(@scope, result.skipped)

  // An audit that saw a disagreement is never clean, and the rest don't agree.
  claim if evidence.any_disagreed(@judgments, @layout.code) {
    not result.is_clean()
      and not result.rest_agree()
      and not result.is_clean_in_range()
      and not result.rest_agree_in_range()
  }

  // An audit that judged any range without a site is never clean, and names that site.
  claim every judgment in @judgments {
    every site, stamp in judgment.stamps {
      if stamp is none {
        result.absent.has(site) and not result.is_clean() and not result.is_clean_in_range()
      }
    }
  }

  var sorted = copy @found
  sorted.sort()
  sorted.unsteady = @unexplained.unsteady(@found.unfinished)
  sorted.skipped = @layout.outside(@scope)
  sorted.absent = @remaining.absent()
  sorted.unchecked = @remaining.unchecked()
  proof evidence.tracking_gives_the_unsteady(@unexplained, @found, sorted, @judgments, @layout.code)
  sorted
}

// Whether this request has the auditor's challenge, and asks for the bytes of its next ranges.
internal spec fn Auditor.is_asked_by(self, request: [u8]) -> Bool {
  (every blocks in @batch() { blocks.end <= @layout.block_count() })
    and wire.is_request(request, @challenge, @batch().map(blocks => @layout.span_of(blocks)))
}

// Whether this is a request, and each byte that it asks for is in the shard and in the scope.
internal spec fn asks_only_for_bytes_in(scope: Scope, audited: Layout, request: [u8]) -> Bool {
  any asked: Request {
    wire.is_request(request, asked.challenge, asked.spans) and every span in asked.spans {
      span.end <= audited.shard_size
        and scope.first * audited.block_size <= span.start
        and span.end <= scope.end * audited.block_size
    }
  }
}

internal spec fn names_the_sites(taken: Report, code: ErasureCode, is_absent: [Bool]) -> Bool {
  equations.are_the_absent(taken.absent, is_absent)
    and (is_absent.has(true) or taken.unchecked.is_empty())
    and equations.are_the_unchecked(taken.unchecked, code, is_absent)
}

internal spec fn is_outcome(
  finished: Report,
  audited: Layout,
  scope: Scope,
  challenge: Challenge,
  is_absent: [Bool],
) -> Bool {
  finished.unfinished.is_empty()
    and finished.is_sorted()
    and names_the_sites(finished, audited.code, is_absent)
    and audited.are_skipped_by(scope, finished.skipped)
    and any auditor: Auditor {
      auditor.layout == audited
        and auditor.scope == scope
        and auditor.challenge == challenge
        and auditor.remaining.is_absent == is_absent
        and auditor.refused_bytes == 0
        and finished.has_same_entries(auditor.found)
        and evidence.shows_disagreements(finished, auditor.judgments, audited.code)
        and evidence.justify_the_unsteady(auditor.judgments, finished)
        and auditor.has_only_answers()
    }
}

// Whether each of its judgments is by the replies to a request that was sent.
internal spec fn Auditor.has_only_answers(self) -> Bool {
  every judgment in @judgments {
    any ask(request) returned exchange {
      evidence.is_answer(judgment, @layout, @challenge, request, exchange.replies)
    }
  }
}

spec fn saw_disagreement(code: ErasureCode) -> Bool {
  any ask(_) returned exchange { evidence.have_disagreement(exchange.replies, code) }
}

spec fn has_link_failed(is_absent: [Bool]) -> Bool {
  ask failed _ or any ask(request) returned exchange {
    not wire.are_replies(is_absent, request, exchange.replies)
  }
}

// What has crossed the link, if every reply was good.
spec fn bytes_carried() -> Int {
  ask.calls.sum(call => if call.result is some(exchange) { exchange.bytes() } else { 0 })
}

// The request went to each site that replied, and an absent site was sent nothing.
spec fn Exchange.bytes(self) -> Int {
  opaque

  @request_size * @replies.count(reply => not reply.is_empty()) + @replies.sum(reply => reply.size)
}
