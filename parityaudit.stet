// Checks that distant data and parity shards agree, by exchanging short algebraic signatures.
//
// This is the auditor's half. Each site answers with the module `responder`, and the caller carries
// the messages between them.

pub module

part laws/parityaudit

import ./equations { Equations }
import ./erasure_code
import ./evidence
import ./layout { Scope }
import ./report
import ./search { Search }
import ./signature { Challenge }
import ./signer
import ./verdict { Stamp }
import ./wire { Request }

pub type ErasureCode = erasure_code.ErasureCode
pub type BadCode = erasure_code.BadCode
pub type CantLeaveOut = equations.CantLeaveOut
pub type Layout = layout.Layout
pub type BlockSize = layout.BlockSize
pub type Blocks = layout.Blocks
pub type PastLastBlock = layout.PastLastBlock
pub type Span = wire.Span
pub type Generation = verdict.Generation
pub type Signer = signer.Signer
pub type Report = report.Report
pub type Repair = report.Repair
pub type MixedBlock = report.MixedBlock
pub type Unsteady = report.Unsteady

// A list of replies was refused. `site` is the first site whose reply is wrong or missing. An
// absent site's reply is wrong unless it's empty.
//
// If every site's reply is good but the list has one too many, `site` is the number of sites. If
// the audit had already finished, it's 0.
pub data BadReply { site: Size }

BadReply is Shown {
  fn text(self) -> Text {
    "site {@site}'s reply is missing or garbled, or isn't its reply to this request"
  }
}

// Runs a whole audit of a range of blocks, or of every block if there's no range. ask_all sends a
// request to every present site, and returns their replies in order, with an empty one for each
// absent site. Use a new random seed each time, so that no damage can hide from one audit after
// another.
pub fn audit<E>(
  take layout: Layout,
  seed: u64,
  ask_all: fn([u8]) -> List<List<u8>> fails E,
  absent: [Size] = [],
  range: Blocks? = none,
) -> Report fails E | BadReply | CantLeaveOut | PastLastBlock {
  spec is_absent = equations.absence_at_start(absent, (old layout).code)
  spec scope = (old layout).scope_of(range)

  // It returns the report of a finished Auditor with this layout, range, seed and absent sites,
  // which judged each range by what ask_all returned for it. So Auditor's and Search's claims hold
  // of it.
  claim if succeeds {
    is_outcome(result, old layout, scope, Challenge.from_seed(seed), is_absent)
  }

  claim if succeeds { result.bytes_exchanged == bytes_carried() }

  // An audit that saw a disagreement, in any round, is never clean, and the rest don't agree.
  claim if succeeds and saw_disagreement((old layout).code) {
    not result.is_clean()
      and not result.rest_agree()
      and not result.is_clean_in_range()
      and not result.rest_agree_in_range()
  }

  // An audit that left a site out is never clean, and names that site.
  claim if succeeds {
    every site in absent {
      result.absent.has(site) and not result.is_clean() and not result.is_clean_in_range()
    }
  }

  // A block that wasn't audited is never passed off as clean.
  claim if succeeds and (result.is_clean() or result.rest_agree()) {
    every block in 0..(old layout).block_count() { scope.has(block) }
  }

  // It only asks for bytes that the shards have, and that are in the range. It fails if the range
  // goes past the last block or these sites can't be left out, and otherwise only if the link does
  // or a reply is bad.
  spec has_range = (old layout).has_range(range)
  spec can_start = has_range and equations.can_leave_out(absent, (old layout).code, is_absent)
  claim before ask(request) {
    can_start and asks_only_for_bytes_in(scope, old layout, request)
  }

  claim if not has_range { fails PastLastBlock }
  claim if has_range and not can_start { fails CantLeaveOut }
  claim if can_start { succeeds or has_link_failed(is_absent) }

  var auditor = Auditor(layout, seed, absent, range)
  auditor.finish(ask_all)
  auditor.report()
}

// An audit that's run a round at a time, for a caller that wants to retry a round, drop a site or
// stop early.
pub type Auditor {
  pub readonly layout: Layout,
  internal readonly challenge: Challenge,
  internal readonly remaining: Equations,
  internal readonly search: Search,
  internal readonly byte_count: Int = 0,
  internal readonly round_count: Int = 0,
  // The traffic of the rounds that weren't refused. It's only here for the claims.
  internal readonly accepted_bytes: ProofOnly<Int> = proof_only(0),
}
  // These hold whatever replies it's given, and wherever it's stopped. So do Search's claims, which
  // say what its findings rest on.
  claim @remaining.code == @layout.code and @search.code == @layout.code
  claim @search.scope.end <= @layout.block_count() and @search.in_hand.is_empty()
  claim evidence.lack_only_the_absent(@search.judgments, @remaining.is_absent)
  claim 0 <= @accepted_bytes <= @byte_count
  // A range costs a site the most when it has a round to itself.
  claim @accepted_bytes <= wire.exchange_size(1) * @layout.code.sites() * @search.judgments.size

pub fn Auditor.new(
  take layout: Layout,
  seed: u64,
  absent: [Size] = [],
  range: Blocks? = none,
) -> Auditor fails CantLeaveOut | PastLastBlock {
  spec is_absent = equations.absence_at_start(absent, (old layout).code)
  spec has_range = (old layout).has_range(range)
  claim succeeds == (has_range and equations.can_leave_out(absent, (old layout).code, is_absent))
  claim if has_range and absent.is_empty() { succeeds }
  claim (fails PastLastBlock) == not has_range
  claim if succeeds {
    result.challenge == Challenge.from_seed(seed)
      and result.layout == old layout
      and result.search.scope == (old layout).scope_of(range)
      and result.remaining.is_absent == is_absent
      and result.search.judgments.is_empty()
      and result.byte_count == 0
      and result.round_count == 0
  }

  // The first round asks for the range in one piece.
  claim if succeeds and range is some(blocks) { result.search.pending == [blocks] }

  scope = layout.checked_scope(range)
  remaining = Equations(layout.code).without(absent)
  search = Search(scope, proof_only(layout.code))
  Auditor { layout, challenge: Challenge.from_seed(seed), remaining, search }
}

// Returns what to send to every present site, or none if the audit has finished. It stays the same
// until its replies have been accepted.
pub fn Auditor.request(self) -> List<u8>? {
  claim never panics
  claim (result is none) == @search.is_finished()
  claim if result is some(request) {
    @is_asked_by(request) and request.size <= wire.request_size(spans: 1024)
  }

  claim if result is some(request) { asks_only_for_bytes_in(@search.scope, @layout, request) }

  if @search.is_finished() { return none }
  proof search.pending_ranges_are_in_scope(@search)
  spans = @search.batch().map(blocks => @layout.span_of(blocks))
  Request { challenge: @challenge, spans }.encode()
}

// Takes every site's reply to the request, in order, with an empty one for each absent site. If one
// is refused, the round's traffic is counted and nothing else changes, so the request can be sent
// again. Once the audit has finished, any replies are refused, and aren't counted, since no request
// was out.
pub fn Auditor.receive(edit self, replies: [List<u8>]) fails BadReply {
  spec asked = (old @search).batch()
  spec had_finished = (old @search).is_finished()

  // No list of replies stops the caller's program, whenever it comes. It would take 2^63 bytes of
  // traffic to overflow the counts, or 2^48 unexplained ranges to fill their map.
  claim never panics except [
    Auditor.count_round,
    prelude.Slice.sum,
    sorted.SortedMap.count_one_more,
  ]

  claim if had_finished { fails BadReply { site: 0 } and identical(self, old self) }
  claim if not had_finished {
    (old self).request() is some(sent)
      and succeeds == (old self).accepts(sent, replies)
      and if fails BadReply { site } { (old self).finds_fault_at(site, sent, replies) }
  }

  // Each range that was asked for is judged by its own stamps, and a refused round judges none.
  claim if succeeds {
    evidence.add_round(old @search.judgments, @search.judgments, asked, replies)
  }

  claim if fails { identical(@search, old @search) }

  // A round's bytes are all counted. One that's accepted costs each present site just a request
  // and a reply.
  spec present = (old @remaining).is_absent.count(absent => not absent)
  spec cost = present * wire.request_size(asked.size) + replies.sum(reply => reply.size)
  claim if not had_finished {
    @byte_count == old @byte_count + cost
      and @round_count == old @round_count + 1
      and @accepted_bytes == old @accepted_bytes + if succeeds { cost } else { 0 }
  }

  claim if succeeds {
    cost == present * wire.exchange_size(asked.size) and asked.size >= 1
  }

  claim @has_settings_of(old self)

  request = @request() else fail BadReply { site: 0 }
  @count_round(request, replies)
  stamps_by_site = @check_replies(request, replies)
  @search.judge_batch(@remaining, stamps_by_site, proof_only(replies))

  proof a_round_costs_little(
    present,
    @layout.code.sites(),
    (old @search.judgments).size,
    asked.size,
  )
  spec round_bytes = @byte_count - old @byte_count
  @accepted_bytes = proof_only(@accepted_bytes + round_bytes)
}

// Leaves a site out of the rest of the audit. What was found stays, and so does the request.
pub fn Auditor.drop_site(edit self, site: Size) fails CantLeaveOut {
  spec had_finished = (old @search).is_finished()
  spec is_absent = equations.absence_after_drops((old @remaining).is_absent, [site])

  claim succeeds == (not had_finished and equations.can_leave_out([site], @layout.code, is_absent))
  claim (fails :audit_finished) == had_finished
  claim (fails :no_such_site(_)) == (not had_finished and site >= @layout.code.sites())
  claim if fails { identical(self, old self) } else { @remaining.is_absent == is_absent }
  claim identical(self, Auditor { ..old self, remaining: @remaining })

  if @search.is_finished() { fail :audit_finished }
  @remaining = @remaining.without([site])
}

// The running count of traffic, as a report would give it. It's cheap, so use it to keep to a cap.
pub fn Auditor.bytes_exchanged(self) -> Int { @byte_count }

// Whether the site has been left out, so that it's to be sent nothing.
pub fn Auditor.is_absent(self, site: Size) -> Bool {
  require site < @layout.code.sites()

  @remaining.is_absent[site]
}

// Returns what's been found so far, with each list in order of block or site. It costs more as more
// is listed, so watch the traffic with bytes_exchanged instead.
pub fn Auditor.report(self) -> Report {
  claim result.is_sorted() and @has_entries_of(result)
  claim evidence.are_findings_of(result.findings(), @search.judgments)
  claim evidence.accounts_for_blocks(
    result.findings(),
    result.unfinished,
    @search.judgments,
    @search.scope,
  )
  claim evidence.shows_disagreements(result, @search.judgments, @layout.code)
  claim evidence.justify_the_unsteady(@search.judgments, result)
  claim names_the_sites(result, @layout.code, @remaining.is_absent)
  claim @layout.are_skipped_by(@search.scope, result.skipped)

  // An audit that saw a disagreement is never clean, and the rest don't agree.
  claim if evidence.any_disagreed(@search.judgments, @layout.code) {
    not result.is_clean()
      and not result.rest_agree()
      and not result.is_clean_in_range()
      and not result.rest_agree_in_range()
  }

  // An audit that judged any range without a site is never clean, and names that site.
  claim every judgment in @search.judgments {
    every site, stamp in judgment.stamps {
      if stamp is none {
        result.absent.has(site) and not result.is_clean() and not result.is_clean_in_range()
      }
    }
  }

  var taken = Report {
    repairs: @search.findings.repairs,
    inconsistent: @search.findings.inconsistent,
    mixed_generations: @search.findings.mixed_generations,
    unsteady: @search.unexplained.unsteady(@search.pending),
    unfinished: @search.pending,
    skipped: @layout.outside(@search.scope),
    absent: @remaining.absent(),
    unchecked: @remaining.unchecked(),
    bytes_exchanged: @byte_count,
    rounds: @round_count,
  }

  taken.sort()
  proof search.a_report_keeps_the_claims(@search, taken)
  taken
}

// Counts a request that went to each present site, and whatever came back.
fn Auditor.count_round(edit self, request: [u8], replies: [List<u8>]) {
  @round_count += 1
  @byte_count += @remaining.present_count() * request.size + replies.sum(reply => reply.size)
}

// Returns the stamps in each site's reply to the request.
fn Auditor.check_replies(self, request: [u8], replies: [List<u8>]) -> List<List<Stamp>>
    fails BadReply {
  spec spans = @search.batch().size
  claim succeeds == @accepts(request, replies)
  claim if fails BadReply { site } { @finds_fault_at(site, request, replies) }
  claim if succeeds {
    wire.are_stamps_in(replies, @remaining.is_absent, spans, result)
      and replies.sum(reply => reply.size)
        == @remaining.is_absent.count(absent => not absent) * wire.reply_size(spans)
  }

  sites = @layout.code.sites()
  stamps_by_site = wire.decode_replies(@remaining.is_absent, request, @search.batch().size, replies)
  if stamps_by_site.size < sites or replies.size > sites {
    fail BadReply { site: stamps_by_site.size }
  }

  proof wire.good_replies_add_up(@remaining.is_absent, spans, replies)
  stamps_by_site
}

fn Auditor.finish<E>(edit self, ask_all: fn([u8]) -> List<List<u8>> fails E) fails E | BadReply {
  proved require @search.judgments.is_empty() and @byte_count == 0

  // No replies can keep it going.
  claim terminates
  claim if fails { has_link_failed(@remaining.is_absent) }
  claim if succeeds {
    @search.is_finished() and @accepted_bytes == @byte_count and @has_only_answers()
  }

  claim if succeeds { @byte_count == bytes_carried() }

  claim if succeeds and saw_disagreement(@layout.code) {
    evidence.any_disagreed(@search.judgments, @layout.code)
  }

  claim @has_settings_of(old self)

  while @request() is some(request) {
    decreases 2 * @layout.block_count() - @search.judgments.size

    // The prover can find this and the step on a round's bytes, but only by a long search.
    invariant @byte_count == bytes_carried()

    spec before = self
    exchange = ask(request, ask_all)
    @receive(exchange.replies)

    proof a_good_round_is_counted(@remaining.is_absent, before.search.batch().size, exchange)
    prove @byte_count == before.byte_count + exchange.bytes()
    proof a_round_adds_answers(before, self, request, exchange.replies)
    proof evidence.a_round_judges_every_disagreement(
      before.search.judgments,
      @search.judgments,
      before.search.batch(),
      exchange.replies,
      @layout.code,
    )
  }
}

// What crossed the link in one round. It has the request's size, since a claim can add up the
// results of a function's calls but not their arguments.
internal data Exchange { request_size: Size, replies: List<List<u8>> }

// A claim can name this function's calls, and not a closure's.
fn ask<E>(request: [u8], ask_all: fn([u8]) -> List<List<u8>> fails E) -> Exchange fails E {
  claim if succeeds { result.request_size == request.size }

  Exchange { request_size: request.size, replies: ask_all(request) }
}

// The claims above are written in terms of these definitions.

// Whether there's one reply for each site, which is its reply to the request, or is empty if it's
// absent.
internal spec fn Auditor.accepts(self, request: [u8], replies: [List<u8>]) -> Bool {
  replies.size == @layout.code.sites() and every site, reply in replies {
    wire.belongs_at(site, @remaining.is_absent[site], request, @search.batch().size, reply)
  }
}

// Whether the reply in this site's place is bad, or is the first that's missing or extra.
internal spec fn Auditor.finds_fault_at(
  self,
  site: Size,
  request: [u8],
  replies: [List<u8>],
) -> Bool {
  places = min(replies.size, @layout.code.sites())
  if site >= places {
    return site == places and replies.size != @layout.code.sites()
  }

  not wire.belongs_at(
    site,
    @remaining.is_absent[site],
    request,
    @search.batch().size,
    replies[site],
  )
}

internal spec fn Auditor.has_settings_of(self, other: Auditor) -> Bool {
  @layout == other.layout
    and @search.scope == other.search.scope
    and @challenge == other.challenge
    and identical(@remaining, other.remaining)
}

// Whether the report has its findings, its pending ranges and its counts, in any order.
internal spec fn Auditor.has_entries_of(self, taken: Report) -> Bool {
  taken.findings().has_same_entries(@search.findings)
    and is_permutation(taken.unfinished, @search.pending)
    and taken.bytes_exchanged == @byte_count
    and taken.rounds == @round_count
}

// Whether this request has the auditor's challenge, and asks for the bytes of its next ranges.
internal spec fn Auditor.is_asked_by(self, request: [u8]) -> Bool {
  (every blocks in @search.batch() { blocks.end <= @layout.block_count() })
    and wire.is_request(request, @challenge, @search.batch().map(blocks => @layout.span_of(blocks)))
}

// Whether this is a request, and each byte that it asks for is in the shard and in the scope.
internal spec fn asks_only_for_bytes_in(scope: Scope, audited: Layout, request: [u8]) -> Bool {
  any asked: Request {
    wire.is_request(request, asked.challenge, asked.spans) and every span in asked.spans {
      span.end <= audited.shard_size
        and scope.first * audited.block_size <= span.start
        and span.end <= scope.end * audited.block_size
    }
  }
}

internal spec fn names_the_sites(taken: Report, code: ErasureCode, is_absent: [Bool]) -> Bool {
  equations.are_the_absent(taken.absent, is_absent)
    and (is_absent.has(true) or taken.unchecked.is_empty())
    and equations.are_the_unchecked(taken.unchecked, code, is_absent)
}

internal spec fn is_outcome(
  finished: Report,
  audited: Layout,
  scope: Scope,
  challenge: Challenge,
  is_absent: [Bool],
) -> Bool {
  finished.unfinished.is_empty()
    and finished.is_sorted()
    and names_the_sites(finished, audited.code, is_absent)
    and audited.are_skipped_by(scope, finished.skipped)
    and any auditor: Auditor {
      auditor.layout == audited
        and auditor.search.scope == scope
        and auditor.challenge == challenge
        and auditor.remaining.is_absent == is_absent
        and auditor.accepted_bytes == auditor.byte_count
        and auditor.has_entries_of(finished)
        and evidence.shows_disagreements(finished, auditor.search.judgments, audited.code)
        and evidence.justify_the_unsteady(auditor.search.judgments, finished)
        and auditor.has_only_answers()
    }
}

// Whether each of its judgments is by the replies to a request that was sent.
internal spec fn Auditor.has_only_answers(self) -> Bool {
  every judgment in @search.judgments {
    any ask(request) returned exchange {
      evidence.is_answer(judgment, @layout, @challenge, request, exchange.replies)
    }
  }
}

spec fn saw_disagreement(code: ErasureCode) -> Bool {
  any ask(_) returned exchange { evidence.have_disagreement(exchange.replies, code) }
}

spec fn has_link_failed(is_absent: [Bool]) -> Bool {
  ask failed _ or any ask(request) returned exchange {
    not wire.are_replies(is_absent, request, exchange.replies)
  }
}

// What has crossed the link, if every reply was good.
spec fn bytes_carried() -> Int {
  ask.calls.sum(call => if call.result is some(exchange) { exchange.bytes() } else { 0 })
}

// The request went to each site that replied, and an absent site was sent nothing.
spec fn Exchange.bytes(self) -> Int {
  opaque

  @request_size * @replies.count(reply => not reply.is_empty()) + @replies.sum(reply => reply.size)
}
