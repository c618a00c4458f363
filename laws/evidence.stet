// Recording a verdict keeps the findings in step with its judgments.

part of evidence

pub proof fn recording_keeps_the_findings(
  before: Findings,
  after: Findings,
  judgments: [Judgment],
  judgment: Judgment,
) {
  require records(before, after, judgment), are_findings_of(before, judgments)
  claim are_findings_of(after, judgments + [judgment])
}

pub proof fn recording_accounts_for_its_blocks(
  before: Findings,
  after: Findings,
  judgments: [Judgment],
  judgment: Judgment,
  pending: [Blocks],
  waiting: [Blocks],
  block: Size,
) {
  require records(before, after, judgment)
  claim times_accounted_for(
    block,
    after,
    pending + judgment.halves_left() + waiting,
    judgments + [judgment],
  )
    == times_accounted_for(block, before, pending + waiting, judgments)
      + if judgment.blocks.has(block) { 1 } else { 0 }
}

// The judgment's blocks were waiting, so no finding and no other open range has any of them.
pub proof fn recording_keeps_track(
  before: Findings,
  after: Findings,
  earlier: Unexplained,
  later: Unexplained,
  judgments: [Judgment],
  judgment: Judgment,
  pending: [Blocks],
  waiting: [Blocks],
) {
  require records(before, after, judgment),
    later.is_after(earlier, judgment.blocks, judgment.verdict)
  require are_tracked(earlier, before, judgments, pending + [judgment.blocks] + waiting)
  require not before.has_any_in(judgment.blocks)
  require every blocks in pending + waiting { not blocks.overlaps(judgment.blocks) }
  claim are_tracked(
    later,
    after,
    judgments + [judgment],
    pending + judgment.halves_left() + waiting,
  )

  site: Size? = if judgment.verdict is :culprit(blamed) { blamed } else { none }
  prove if judgment.verdict is :culprit(_) | :inconsistent {
    judgment.blocks.count() == 1 or later.has(Unsteady { blocks: judgment.blocks, site })
  }

  // A range is only dropped for something within it, which follows up all that the range did.
  prove every blocks: Blocks {
    if is_followed_up(blocks, earlier, before) { is_followed_up(blocks, later, after) }
  }

  prove every blocks in pending + judgment.halves_left() + waiting { later.nests(blocks) }
}

pub proof fn tracking_gives_the_unsteady(
  unexplained: Unexplained,
  found: Findings,
  pending: [Blocks],
  taken: Report,
  judgments: [Judgment],
  code: ErasureCode,
) {
  require are_tracked(unexplained, found, judgments, pending), are_fair(judgments, code)
  require taken.findings().has_same_entries(found), is_permutation(taken.unfinished, pending)
  require report.are_in_order(taken.unsteady)
  require every range: Unsteady {
    taken.unsteady.has(range)
      == (unexplained.has(range) and every blocks in pending { not range.blocks.contains(blocks) })
  }

  claim shows_disagreements(taken, judgments, code)
  claim justify_the_unsteady(judgments, taken)
}

pub proof fn a_round_judges_every_disagreement(
  earlier: [Judgment],
  later: [Judgment],
  asked: [Blocks],
  replies: [List<u8>],
  code: ErasureCode,
) {
  require add_round(earlier, later, asked, replies)
  require every reply in replies {
    reply.is_empty() or reply.size == wire.reply_size(asked.size)
  }

  require any reply in replies { not reply.is_empty() }
  claim if have_disagreement(replies, code) or any_disagreed(earlier, code) {
    any_disagreed(later, code)
  }
}
