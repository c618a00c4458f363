// Steps of the proof that a round keeps an Auditor's claims.

part of parityaudit

// Auditor's claims, partway through a round, when some ranges are waiting and aren't in the report.
spec fn is_in_step(
  found: Report,
  judgments: [Judgment],
  waiting: [Blocks],
  layout: Layout,
  scope: Scope,
) -> Bool {
  opaque

  evidence.are_fair(judgments, layout.code)
    and evidence.are_in_scope(judgments, scope)
    and evidence.has_findings_of(found, judgments)
    and traffic.come_from_halving(judgments, found.unfinished + waiting, scope.count())
    and every block: Size {
      evidence.times_accounted_for(block, found, judgments)
          + waiting.count(blocks => blocks.has(block))
        == if scope.has(block) { 1 } else { 0 }
    }
}

proof fn recording_keeps_in_step(
  before: Report,
  after: Report,
  judgments: [Judgment],
  judgment: Judgment,
  waiting: [Blocks],
  layout: Layout,
  scope: Scope,
) {
  require is_in_step(before, judgments, waiting, layout, scope), waiting.first() == judgment.blocks
  require verdict.is_due(layout.code, judgment.stamps, judgment.verdict),
    evidence.records(before, after, judgment)
  claim is_in_step(after, judgments + [judgment], waiting[1..], layout, scope)

  evidence.recording_keeps_the_findings(before, after, judgments, judgment)
  evidence.recording_accounts_for_its_blocks(before, after, judgments, judgment)
  traffic.recording_keeps_to_halving(
    before,
    after,
    judgments,
    judgment,
    waiting[1..],
    scope.count(),
  )

  // The prover can find this step, but only by a long search.
  prove every block: Size {
    waiting.count(blocks => blocks.has(block))
      == waiting[1..].count(blocks => blocks.has(block))
        + if judgment.blocks.has(block) { 1 } else { 0 }
  }
}

proof fn a_waiting_range_stands_apart(
  found: Report,
  judgments: [Judgment],
  waiting: [Blocks],
  layout: Layout,
  scope: Scope,
) {
  require is_in_step(found, judgments, waiting, layout, scope), waiting.size > 0
  claim not found.has_finding_in(waiting[0])
  claim every blocks in found.unfinished + waiting[1..] { not blocks.overlaps(waiting[0]) }

  prove every block: Size {
    if waiting[0].has(block) {
      evidence.times_accounted_for(block, found, judgments) == 0
        and waiting[1..].count(blocks => blocks.has(block)) == 0
    }
  }

  // Two ranges that overlap both have the later of their first blocks.
  prove every blocks in found.unfinished + waiting[1..] { not blocks.overlaps(waiting[0]) } by {
    block = max(blocks.first, waiting[0].first)
    prove if waiting[0].has(block) { evidence.times_accounted_for(block, found, judgments) == 0 }
  }
}

proof fn a_round_adds_answers(before: Auditor, after: Auditor, request: [u8], replies: [List<u8>]) {
  require before.is_asked_by(request),
    evidence.add_round(before.judgments, after.judgments, before.batch(), replies)
  claim every at in before.judgments.size..after.judgments.size {
    evidence.is_answer(after.judgments[at], before.layout, before.challenge, request, replies)
  }
}

// Just the present sites reply, so counting the replies counts the requests.
proof fn a_good_round_is_counted(is_absent: [Bool], spans: Int, exchange: Exchange) {
  require spans >= 0, exchange.replies.size == is_absent.size
  require every site, reply in exchange.replies {
    reply.size == if is_absent[site] { 0 } else { wire.reply_size(spans) }
  }

  claim exchange.bytes()
    == is_absent.count(absent => not absent) * exchange.request_size
      + exchange.replies.sum(reply => reply.size)

  wire.good_replies_add_up(is_absent, spans, exchange.replies)
}
