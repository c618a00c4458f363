// Steps of the proofs about a whole audit.

part of proved

// The report is this auditor's, which has only been given true stamps.
spec fn has_audited(
  auditor: Auditor,
  cluster: Cluster,
  scope: Scope,
  challenge: Challenge,
  report: Report,
) -> Bool {
  auditor.layout == cluster.layout
    and auditor.search.scope == scope
    and auditor.challenge == challenge
    and auditor.accepted_bytes == auditor.byte_count
    and report.unfinished.is_empty()
    and auditor.has_entries_of(report)
    and evidence.justify_the_unsteady(auditor.search.judgments, report)
    and every judgment in auditor.search.judgments { is_truthful(judgment, cluster, challenge) }
}

// The replies are well formed, and any judgment that's read from them is truthful. If every site is
// down, nothing checks that the request is one.
spec fn are_truthful(cluster: Cluster, request: [u8], replies: [List<u8>]) -> Bool {
  opaque

  (not cluster.is_down().has(false) or wire.are_replies(cluster.is_down(), request, replies))
    and every judgment: Judgment {
      every challenge: Challenge {
        if evidence.is_answer(judgment, cluster.layout, challenge, request, replies) {
          is_truthful(judgment, cluster, challenge)
        }
      }
    }
}

proof fn an_answer_is_truthful(
  cluster: Cluster,
  request: [u8],
  replies: [List<u8>],
  judgment: Judgment,
  challenge: Challenge,
) {
  about are_truthful(cluster, request, replies),
    evidence.is_answer(judgment, cluster.layout, challenge, request, replies)
  claim if are_truthful(cluster, request, replies)
      and evidence.is_answer(judgment, cluster.layout, challenge, request, replies) {
    is_truthful(judgment, cluster, challenge)
  }
}

// These claims are apart from audit_of's, since the prover only finds them on their own.
fn audit_by_true_replies(cluster: Cluster, seed: u64, absent: [Size], range: Blocks?) -> Report {
  proved require equations.absence_at_start(absent, cluster.layout.code) == cluster.is_down()
  proved require equations.can_leave_out(absent, cluster.layout.code, cluster.is_down())
  proved require cluster.layout.has_range(range)

  claim every parityaudit.ask(request) returned exchange {
    are_truthful(cluster, request, exchange.replies)
  }

  claim succeeds

  prove cluster.is_down().has(false)
  parityaudit.audit(cluster.layout, seed, request => ask_sites(cluster, request), absent, range)
}

fn ask_sites(cluster: Cluster, request: [u8]) -> List<List<u8>> {
  claim if succeeds { are_truthful(cluster, request, result) }

  claim every scope: Scope {
    if parityaudit.asks_only_for_bytes_in(scope, cluster.layout, request) { succeeds }
  }

  cluster.ask_all(request)
}

// Each site's bytes in a span.
spec fn pieces(cluster: Cluster, span: Span) -> [List<u8>] {
  require span.end <= cluster.layout.shard_size
  claim result.size == cluster.layout.code.sites()
    and every piece in result { piece.size == span.end - span.start }

  cluster.shards().map(shard => shard[span.start..span.end])
}

proof fn pieces_keep_their_sums(
  cluster: Cluster,
  span: Span,
  weights: [u8],
  offset: Int,
  sites: Int,
) {
  require span.end <= cluster.layout.shard_size, 0 <= offset < span.end - span.start
  require 0 <= sites <= weights.size == cluster.layout.code.sites()
  decreases sites
  claim byte_sum(weights, pieces(cluster, span), offset, sites)
    == byte_sum(weights, cluster.shards(), span.start + offset, sites)

  if sites > 0 {
    pieces_keep_their_sums(cluster, span, weights, offset, sites - 1)
  }
}

proof fn agreeing_blocks_make_obedient_pieces(cluster: Cluster, blocks: Blocks, weights: List<u8>) {
  require blocks.end <= cluster.layout.block_count()
  require every block in blocks.first..blocks.end { block_agrees(cluster, block) }
  require is_remaining(cluster.layout.code, cluster.is_down(), weights)
  claim obey(pieces(cluster, cluster.layout.span_of(blocks)), weights)

  span = cluster.layout.span_of(blocks)
  prove every offset in 0..span.end - span.start {
    byte_sum(weights, pieces(cluster, span), offset, weights.size) == 0
  } by {
    prove block_agrees(cluster, (span.start + offset) / cluster.layout.block_size)
    pieces_keep_their_sums(cluster, span, weights, offset, weights.size)
  }
}

proof fn agreeing_blocks_satisfy_the_equations(
  judgment: Judgment,
  cluster: Cluster,
  challenge: Challenge,
) {
  require is_truthful(judgment, cluster, challenge)
  require every block in judgment.blocks.first..judgment.blocks.end { block_agrees(cluster, block) }
  claim verdict.equations_hold(cluster.layout.code, judgment.stamps)

  agreeing_blocks_sign_alike(cluster, judgment.blocks, challenge, judgment.stamps)
}

proof fn agreeing_blocks_sign_alike(
  cluster: Cluster,
  blocks: Blocks,
  challenge: Challenge,
  stamps: [Stamp?],
) {
  require blocks.end <= cluster.layout.block_count(),
    absence_from_stamps(stamps) == cluster.is_down()
  require every block in blocks.first..blocks.end { block_agrees(cluster, block) }
  require are_signatures_of(challenge, pieces(cluster, cluster.layout.span_of(blocks)), stamps)
  claim verdict.equations_hold(cluster.layout.code, stamps)

  prove every weights: List<u8> {
    if is_remaining(cluster.layout.code, absence_from_stamps(stamps), weights) {
      weighted_sum(weights, signatures_of(stamps), stamps.size) == 0
    }
  } by {
    agreeing_blocks_make_obedient_pieces(cluster, blocks, weights)
    signatures_obey_too(weights, challenge, pieces(cluster, cluster.layout.span_of(blocks)), stamps)
  }
}

proof fn generations_follow_the_blocks(judgment: Judgment, cluster: Cluster, challenge: Challenge) {
  require is_truthful(judgment, cluster, challenge)

  spec blocks = judgment.blocks
  claim judgment.stamps.size == cluster.layout.code.sites()
    and blocks.end <= cluster.layout.block_count()
  claim if judgment.is_on(blocks.first) {
    every site, given in judgment.stamps {
      if given is some(stamp) {
        stamp.generation == cluster.generation_of(site, blocks.first)
      }
    }
  }

  claim if every block in blocks.first..blocks.end { is_at_one_generation(cluster, block) } {
    verdict.is_one_generation(judgment.stamps)
  }

  prove every one, first in judgment.stamps {
    every other, second in judgment.stamps {
      if first is some(a)
          and second is some(b)
          and every block in blocks.first..blocks.end { is_at_one_generation(cluster, block) } {
        a.generation == b.generation
      }
    }
  } by {
    if first is some(a) and second is some(b) {
      the_same_writes_give_one_generation(cluster, blocks, one, other, a.generation, b.generation)
    }
  }
}

proof fn the_same_writes_give_one_generation(
  cluster: Cluster,
  blocks: Blocks,
  one: Size,
  other: Size,
  a: Generation,
  b: Generation,
) {
  require blocks.end <= cluster.layout.block_count()
  require cluster.is_true_generation(one, cluster.layout.span_of(blocks), a)
  require cluster.is_true_generation(other, cluster.layout.span_of(blocks), b)
  require every block in blocks.first..blocks.end {
    cluster.generation_of(one, block) == cluster.generation_of(other, block)
  }

  claim a == b
}

spec fn is_true_of_its_block(judgment: Judgment, cluster: Cluster) -> Bool {
  block = judgment.blocks.first
  if not judgment.is_on(block) { return true }
  match judgment.verdict {
    :consistent => true
    :mixed_generations => is_mixed(cluster, block, judgment.stamps.map(stamp => stamp?.generation))
    :culprit(_) | :inconsistent =>
      is_damaged(cluster, block) and is_at(cluster, block, verdict.generation_in(judgment.stamps))
  }
}

proof fn a_verdict_on_a_block_is_true(judgment: Judgment, cluster: Cluster, challenge: Challenge) {
  require is_truthful(judgment, cluster, challenge)
  require verdict.is_due(cluster.layout.code, judgment.stamps, judgment.verdict)
  claim is_true_of_its_block(judgment, cluster)

  block = judgment.blocks.first
  if judgment.is_on(block) {
    generations_follow_the_blocks(judgment, cluster, challenge)
    if block_agrees(cluster, block) {
      agreeing_blocks_satisfy_the_equations(judgment, cluster, challenge)
    }
  }
}

proof fn findings_are_true(
  auditor: Auditor,
  cluster: Cluster,
  scope: Scope,
  challenge: Challenge,
  report: Report,
) {
  require has_audited(auditor, cluster, scope, challenge, report)
  claim raises_no_false_alarm(report, cluster)

  prove every judgment in auditor.search.judgments { is_true_of_its_block(judgment, cluster) } by {
    a_verdict_on_a_block_is_true(judgment, cluster, challenge)
  }
}

proof fn only_unsound_ranges_list_anything(
  auditor: Auditor,
  cluster: Cluster,
  scope: Scope,
  challenge: Challenge,
  report: Report,
) {
  require has_audited(auditor, cluster, scope, challenge, report)
  require raises_no_false_alarm(report, cluster)
  claim lists_nothing_if_sound(report, cluster, scope)

  prove every block: Size {
    if report.lists(block) { scope.has(block) and not is_sound(cluster, block) }
  }

  prove if report.unsteady.first() is some(entry) { has_disagreeing_bytes(cluster, entry.blocks) }
}

proof fn a_verdict_blames_no_bystander(
  judgment: Judgment,
  cluster: Cluster,
  challenge: Challenge,
  mended: Cluster,
  site: Int,
) {
  require is_truthful(judgment, cluster, challenge)
  require verdict.is_due(cluster.layout.code, judgment.stamps, judgment.verdict)
  require 0 <= site < cluster.layout.code.sites()
  require judgment.blocks.count() == 1
    and is_mended_at(site, judgment.blocks.first, cluster, mended)
  claim if judgment.verdict is :culprit(blamed) { blamed == site }

  code = cluster.layout.code
  span = cluster.layout.span_of(judgment.blocks)
  healthy = signatures_in(mended, challenge, span)
  agreeing_blocks_sign_alike(mended, judgment.blocks, challenge, healthy)

  prove every other in 0..code.sites() {
    if other != site {
      mended.shards()[other][span.start..span.end] == cluster.shards()[other][span.start..span.end]
    }
  }

  a_lone_change_makes_a_suspect(code, healthy, judgment.stamps, site)
}

proof fn repairs_blame_no_bystander(
  auditor: Auditor,
  cluster: Cluster,
  scope: Scope,
  challenge: Challenge,
  report: Report,
) {
  require has_audited(auditor, cluster, scope, challenge, report)
  claim blames_no_bystander(report, cluster)

  prove every judgment in auditor.search.judgments {
    every mended: Cluster {
      every site in 0..cluster.layout.code.sites() {
        if judgment.blocks.count() == 1
            and is_mended_at(site, judgment.blocks.first, cluster, mended) {
          judgment.verdict is not :culprit(_) or judgment.verdict == :culprit(site)
        }
      }
    }
  } by {
    a_verdict_blames_no_bystander(judgment, cluster, challenge, mended, site)
  }
}

proof fn a_clearing_verdict_is_true(judgment: Judgment, cluster: Cluster, challenge: Challenge) {
  require is_truthful(judgment, cluster, challenge)
  require verdict.is_due(cluster.layout.code, judgment.stamps, :consistent)
  claim signatures_agree(cluster, challenge, judgment.blocks)

  code = cluster.layout.code
  stamps = signatures_in(cluster, challenge, cluster.layout.span_of(judgment.blocks))
  prove signatures_of(stamps) == signatures_of(judgment.stamps)
}

proof fn unlisted_blocks_were_cleared(
  auditor: Auditor,
  cluster: Cluster,
  scope: Scope,
  challenge: Challenge,
  report: Report,
) {
  require has_audited(auditor, cluster, scope, challenge, report)
  claim clears_only_by_signatures(report, cluster, scope, challenge)

  prove every judgment in auditor.search.judgments {
    if judgment.verdict is :consistent { signatures_agree(cluster, challenge, judgment.blocks) }
  } by {
    a_clearing_verdict_is_true(judgment, cluster, challenge)
  }

  prove every block in 0..cluster.layout.block_count() {
    not scope.has(block)
      or report.lists(block)
      or any judgment in auditor.search.judgments { judgment.clears(block) }
  } by {
    prove evidence.times_accounted_for(
      block,
      report.findings(),
      report.unfinished,
      auditor.search.judgments,
    ) == if scope.has(block) { 1 } else { 0 }
  }
}

proof fn sound_blocks_are_consistent(
  judgment: Judgment,
  cluster: Cluster,
  scope: Scope,
  challenge: Challenge,
) {
  require is_truthful(judgment, cluster, challenge)
  require verdict.is_due(cluster.layout.code, judgment.stamps, judgment.verdict)
  require scope.contains(judgment.blocks)
  claim judgment.verdict is :consistent
    or traffic.has_any(judgment.blocks, unsound_blocks(cluster, scope))

  generations_follow_the_blocks(judgment, cluster, challenge)
  if every block in judgment.blocks.first..judgment.blocks.end { is_sound(cluster, block) } {
    agreeing_blocks_satisfy_the_equations(judgment, cluster, challenge)
  }
}

proof fn only_unsound_blocks_cost_bytes(
  auditor: Auditor,
  cluster: Cluster,
  scope: Scope,
  challenge: Challenge,
  report: Report,
) {
  require has_audited(auditor, cluster, scope, challenge, report)
  claim exchanges_little(report, cluster, scope)

  unsound = unsound_blocks(cluster, scope)
  prove every judgment in auditor.search.judgments {
    judgment.verdict is :consistent or traffic.has_any(judgment.blocks, unsound)
  } by {
    sound_blocks_are_consistent(judgment, cluster, scope, challenge)
  }

  prove report.bytes_exchanged
    <= wire.exchange_size(1) * cluster.layout.code.sites() * auditor.search.judgments.size
  traffic.few_ranges_are_judged(
    auditor.search.judgments,
    auditor.search.pending + auditor.search.in_hand,
    scope.count(),
    unsound,
  )
}

proof fn findings_are_by_their_own_blocks(
  auditor: Auditor,
  cluster: Cluster,
  scope: Scope,
  challenge: Challenge,
  report: Report,
) {
  require has_audited(auditor, cluster, scope, challenge, report)
  claim judges_blocks_alone(report, cluster, challenge)
}

spec fn keeps_the_rules(
  report: Report,
  cluster: Cluster,
  scope: Scope,
  challenge: Challenge,
) -> Bool {
  lists_nothing_if_sound(report, cluster, scope)
    and raises_no_false_alarm(report, cluster)
    and blames_no_bystander(report, cluster)
    and clears_only_by_signatures(report, cluster, scope, challenge)
    and exchanges_little(report, cluster, scope)
    and judges_blocks_alone(report, cluster, challenge)
}

proof fn an_audit_keeps_the_rules(
  auditor: Auditor,
  cluster: Cluster,
  scope: Scope,
  challenge: Challenge,
  report: Report,
) {
  require has_audited(auditor, cluster, scope, challenge, report)
  claim keeps_the_rules(report, cluster, scope, challenge)

  findings_are_true(auditor, cluster, scope, challenge, report)
  only_unsound_ranges_list_anything(auditor, cluster, scope, challenge, report)
  repairs_blame_no_bystander(auditor, cluster, scope, challenge, report)
  unlisted_blocks_were_cleared(auditor, cluster, scope, challenge, report)
  only_unsound_blocks_cost_bytes(auditor, cluster, scope, challenge, report)
  findings_are_by_their_own_blocks(auditor, cluster, scope, challenge, report)
}

proof fn no_site_is_named_unless_absent(report: Report, code: ErasureCode, absent: [Size]) {
  require parityaudit.names_the_sites(report, code, equations.absence_at_start(absent, code))
  claim if absent.is_empty() { report.absent.is_empty() and report.unchecked.is_empty() }

  prove if report.absent.first() is some(site) { equations.absence_at_start(absent, code)[site] }
}

// A range has just one list of true stamps, and so just one verdict that's due.
proof fn a_range_has_one_true_judgment(cluster: Cluster, challenge: Challenge) {
  claim every a: Judgment {
    every b: Judgment {
      if is_true_and_fair(a, cluster, challenge)
          and is_true_and_fair(b, cluster, challenge)
          and a.blocks == b.blocks {
        a == b
      }
    }
  }
}
