// Recording a verdict keeps a report in step with its judgments.

part of evidence

pub spec fn records(before: Report, after: Report, judgment: Judgment) -> Bool {
  judgment.stamps.size > 0
    and after.is_after(before, judgment.blocks, judgment.verdict, judgment.stamps[0].generation)
}

pub proof fn recording_keeps_the_findings(
  before: Report,
  after: Report,
  judgments: [Judgment],
  judgment: Judgment,
) {
  require records(before, after, judgment), has_findings_of(before, judgments)
  claim has_findings_of(after, judgments + [judgment])
}

pub proof fn recording_accounts_for_its_blocks(
  before: Report,
  after: Report,
  judgments: [Judgment],
  judgment: Judgment,
) {
  require records(before, after, judgment)
  claim every block: Size {
    times_accounted_for(block, after, judgments + [judgment])
      == times_accounted_for(block, before, judgments)
        + if judgment.blocks.has(block) { 1 } else { 0 }
  }
}
