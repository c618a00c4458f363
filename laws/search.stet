// Steps of the proof that a round keeps a Search's claims.

part of search

proof fn the_next_range_stands_apart(search: Search) {
  require search.in_hand.size > 0

  spec next = search.in_hand[0]
  spec others = search.pending + search.in_hand[1..]
  claim search.scope.contains(next) and search.unexplained.nests(next)
  claim not search.findings.has_any_in(next)
  claim every blocks in others { not blocks.overlaps(next) }

  prove every block: Size {
    if next.has(block) {
      search.scope.has(block)
        and evidence.times_accounted_for(block, search.findings, others, search.judgments) == 0
    }
  } by {
    the_next_range_counts_once(search, block)
  }

  // Two ranges that overlap both have the later of their first blocks.
  prove every blocks in others { not blocks.overlaps(next) } by {
    block = max(blocks.first, next.first)
    prove if next.has(block) {
      evidence.times_accounted_for(block, search.findings, others, search.judgments) == 0
    }
  }

  // A block in any of the three lists is already accounted for.
  prove every repair in search.findings.repairs { not next.has(repair.block) } by {
    prove evidence.times_accounted_for(repair.block, search.findings, others, search.judgments) >= 1
  }

  prove every block in search.findings.inconsistent { not next.has(block) }
  prove every mixed in search.findings.mixed_generations { not next.has(mixed.block) }
}

proof fn the_next_range_counts_once(search: Search, block: Size) {
  require search.in_hand.size > 0

  spec others = search.pending + search.in_hand[1..]
  claim evidence.times_accounted_for(block, search.findings, others, search.judgments)
      + (if search.in_hand[0].has(block) { 1 } else { 0 })
    == if search.scope.has(block) { 1 } else { 0 }
}

// The last three parameters are the search's fields once the judgment has been recorded.
proof fn recording_keeps_the_claims(
  before: Search,
  judgment: Judgment,
  found: Findings,
  pending: [Blocks],
  unexplained: Unexplained,
) {
  require before.in_hand.first() == judgment.blocks
  require verdict.is_due(before.code, judgment.stamps, judgment.verdict)
  require evidence.records(before.findings, found, judgment)
  require pending == before.pending + judgment.halves_left()
  require unexplained.is_after(before.unexplained, judgment.blocks, judgment.verdict)

  spec judgments = before.judgments + [judgment]
  spec waiting = before.in_hand[1..]
  claim evidence.are_fair(judgments, before.code) and evidence.are_in_scope(judgments, before.scope)
  claim evidence.are_findings_of(found, judgments)
  claim evidence.accounts_for_blocks(found, pending + waiting, judgments, before.scope)
  claim evidence.are_tracked(unexplained, found, judgments, pending + waiting)
  claim traffic.come_from_halving(judgments, pending + waiting, before.scope.count())

  the_next_range_stands_apart(before)
  evidence.recording_keeps_the_findings(before.findings, found, before.judgments, judgment)
  prove every block: Size {
    evidence.times_accounted_for(block, found, pending + waiting, judgments)
      == if before.scope.has(block) { 1 } else { 0 }
  } by {
    the_next_range_counts_once(before, block)
    evidence.recording_accounts_for_its_blocks(
      before.findings, found, before.judgments, judgment, before.pending, waiting, block,
    )
  }

  evidence.recording_keeps_track(
    before.findings, found, before.unexplained, unexplained, before.judgments, judgment,
    before.pending, waiting,
  )
  traffic.recording_keeps_to_halving(
    before.judgments,
    judgment,
    before.pending,
    waiting,
    before.scope.count(),
  )
}

pub proof fn pending_ranges_are_in_scope(search: Search) {
  claim every blocks in search.pending { search.scope.contains(blocks) }

  open = search.pending + search.in_hand
  prove every blocks in search.pending { search.scope.contains(blocks) } by {
    prove evidence.times_accounted_for(blocks.first, search.findings, open, search.judgments) >= 1
    prove evidence.times_accounted_for(blocks.end - 1, search.findings, open, search.judgments) >= 1
  }
}

pub proof fn a_report_keeps_the_claims(search: Search, taken: Report) {
  require search.in_hand.is_empty(), taken.findings().has_same_entries(search.findings)
  require is_permutation(taken.unfinished, search.pending), report.are_in_order(taken.unsteady)
  require every range: Unsteady {
    taken.unsteady.has(range)
      == (search.unexplained.has(range)
        and every blocks in search.pending { not range.blocks.contains(blocks) })
  }

  claim evidence.shows_disagreements(taken, search.judgments, search.code)
  claim evidence.justify_the_unsteady(search.judgments, taken)

  evidence.tracking_gives_the_unsteady(
    search.unexplained, search.findings, search.pending, taken, search.judgments, search.code,
  )
}
