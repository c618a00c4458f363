// Recording a verdict keeps a report in step with its judgments.

part of evidence

pub spec fn records(before: Report, after: Report, judgment: Judgment) -> Bool {
  after.is_after(before, judgment.blocks, judgment.verdict, judgment.stamps)
}

pub proof fn recording_keeps_the_findings(
  before: Report,
  after: Report,
  judgments: [Judgment],
  judgment: Judgment,
) {
  require records(before, after, judgment), has_findings_of(before, judgments)
  claim has_findings_of(after, judgments + [judgment])
}

pub proof fn recording_accounts_for_its_blocks(
  before: Report,
  after: Report,
  judgments: [Judgment],
  judgment: Judgment,
) {
  require records(before, after, judgment)
  claim every block: Size {
    times_accounted_for(block, after, judgments + [judgment])
      == times_accounted_for(block, before, judgments)
        + if judgment.blocks.has(block) { 1 } else { 0 }
  }
}

// The judgment's blocks were waiting, so no finding and no other open range has any of them.
pub proof fn recording_keeps_track(
  before: Report,
  after: Report,
  earlier: Unexplained,
  later: Unexplained,
  judgments: [Judgment],
  judgment: Judgment,
  waiting: [Blocks],
) {
  require records(before, after, judgment),
    later.is_after(earlier, judgment.blocks, judgment.verdict)
  require are_tracked(earlier, before, judgments, before.unfinished + [judgment.blocks] + waiting)
  require not before.has_finding_in(judgment.blocks)
  require every blocks in before.unfinished + waiting { not blocks.overlaps(judgment.blocks) }
  claim are_tracked(later, after, judgments + [judgment], after.unfinished + waiting)

  site: Size? = if judgment.verdict is :culprit(blamed) { blamed } else { none }
  prove if judgment.verdict is :culprit(_) | :inconsistent {
    judgment.blocks.count() == 1 or later.has(Unsteady { blocks: judgment.blocks, site })
  }

  // A range is only dropped for something within it, which follows up all that the range did.
  prove every blocks: Blocks {
    if is_followed_up(blocks, earlier, before) { is_followed_up(blocks, later, after) }
  }

  prove every blocks in after.unfinished + waiting { later.nests(blocks) }
}

pub proof fn tracking_gives_the_unsteady(
  unexplained: Unexplained,
  found: Report,
  sorted: Report,
  judgments: [Judgment],
  code: ErasureCode,
) {
  require are_tracked(unexplained, found, judgments, found.unfinished), are_fair(judgments, code)
  require sorted.has_same_entries(found), report.are_in_order(sorted.unsteady)
  require every range: Unsteady {
    sorted.unsteady.has(range)
      == (unexplained.has(range)
        and every blocks in found.unfinished { not range.blocks.contains(blocks) })
  }

  claim shows_disagreements(sorted, judgments, code)
  claim justify_the_unsteady(judgments, sorted)
}

pub proof fn a_round_judges_every_disagreement(
  earlier: [Judgment],
  later: [Judgment],
  asked: [Blocks],
  replies: [List<u8>],
  code: ErasureCode,
) {
  require add_round(earlier, later, asked, replies)
  require every reply in replies {
    reply.is_empty() or reply.size == wire.reply_size(asked.size)
  }

  require any reply in replies { not reply.is_empty() }
  claim if have_disagreement(replies, code) or any_disagreed(earlier, code) {
    any_disagreed(later, code)
  }
}
