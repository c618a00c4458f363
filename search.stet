// Narrows each disagreement down to its blocks, by halving any range that isn't consistent.

part laws/search

import ./equations { Equations }
import ./erasure_code { ErasureCode }
import ./evidence { Judgment }
import ./findings { Findings }
import ./layout { Blocks, Scope }
import ./report { Report, Unsteady }
import ./traffic
import ./unexplained { Unexplained }
import ./verdict { Stamp, Verdict }
import ./wire

// This keeps a message to about 16 KiB. Any other ranges wait for a later round.
const max_ranges_per_round = 1024

pub type Search {
  pub readonly scope: Scope,
  // The ranges that are still to be asked for, as a stack.
  pub readonly pending: List<Blocks>,
  pub readonly findings: Findings = Findings {},
  pub readonly unexplained: Unexplained,
  // The rest are only here for the claims.
  pub readonly code: ProofOnly<ErasureCode>,
  // Partway through a round, the ranges that have left the stack and have no verdict yet.
  pub readonly in_hand: ProofOnly<List<Blocks>> = proof_only([]),
  // Every range that has been judged.
  pub readonly judgments: ProofOnly<List<Judgment>> = proof_only([]),
}
  // These hold whatever stamps it's given, and wherever it's stopped.
  claim evidence.are_fair(@judgments, @code)
  claim evidence.are_in_scope(@judgments, @scope)
  claim evidence.are_findings_of(@findings, @judgments)
  claim evidence.accounts_for_blocks(@findings, @pending + @in_hand, @judgments, @scope)
  claim evidence.are_tracked(@unexplained, @findings, @judgments, @pending + @in_hand)
  claim traffic.come_from_halving(@judgments, @pending + @in_hand, @scope.count())

pub fn Search.new(scope: Scope, code: ProofOnly<ErasureCode>) -> Search {
  claim result.scope == scope and result.code == code
  claim result.judgments.is_empty() and result.in_hand.is_empty()
  claim if scope.end > 0 {
    result.pending == [Blocks { first: scope.first, end: scope.end }]
  }

  var pending = List<Blocks>()
  if scope.end > 0 { pending.push(Blocks { first: scope.first, end: scope.end }) }
  Search { scope, pending, unexplained: Unexplained(), code }
}

pub fn Search.is_finished(self) -> Bool { @pending.is_empty() }

// The ranges for the next round. The newest go first, which keeps the stack short however much is
// damaged.
pub fn Search.batch(self) -> [Blocks] { @pending.last_items(max_ranges_per_round) }

// Judges each range of the batch. Each present site has a stamp for each, from its reply.
pub fn Search.judge_batch(
  edit self,
  remaining: Equations,
  stamps_by_site: [List<Stamp>],
  replies: ProofOnly<[List<u8>]>,
) {
  proved require remaining.code == @code and @in_hand.is_empty()
  proved require wire.are_stamps_in(replies, remaining.is_absent, @batch().size, stamps_by_site)
  proved require evidence.lack_only_the_absent(@judgments, remaining.is_absent)

  claim evidence.add_round(old @judgments, @judgments, (old self).batch(), replies)
  claim evidence.lack_only_the_absent(@judgments, remaining.is_absent)
  claim @scope == old @scope and @code == old @code and @in_hand.is_empty()

  batch = @take_batch()
  var stamps = List<Stamp?>.filled(stamps_by_site.size, none)
  for index, blocks in batch {
    invariant @in_hand == batch[index..]
    invariant evidence.add_round(old @judgments, @judgments, batch[..index], replies)

    gather(edit stamps, stamps_by_site, index)
    @record(blocks, verdict.judge(remaining, stamps), stamps)
  }
}

fn Search.take_batch(edit self) -> List<Blocks> {
  proved require @in_hand.is_empty()
  claim result == (old self).batch() and @in_hand == result
  claim @scope == old @scope and @code == old @code and @judgments == old @judgments

  batch = copy @batch()
  @pending.truncate(@pending.size - batch.size)
  @in_hand = proof_only(batch)
  batch
}

// Sets `stamps` to each site's stamp for one range. An absent site has none.
fn gather(edit stamps: List<Stamp?>, stamps_by_site: [List<Stamp>], index: Size) {
  proved require stamps.size == stamps_by_site.size
  claim stamps.size == stamps_by_site.size
  claim every site, of_site in stamps_by_site { stamps[site] == of_site.get(index) }

  for site, of_site in stamps_by_site { stamps[site] = of_site.get(index) }
}

// A verdict on several blocks is never a finding, since different sites may be at fault in
// different blocks. So their halves are left to be checked.
fn Search.record(edit self, blocks: Blocks, judged: Verdict, stamps: [Stamp?]) {
  proved require @in_hand.first() == blocks
  proved require verdict.is_due(@code, stamps, judged)
  proved require verdict.absence_from_stamps(stamps).has(false)

  spec judgment = Judgment { blocks, stamps, verdict: judged }
  claim @judgments == old @judgments + [judgment] and @in_hand == (old @in_hand)[1..]
  claim evidence.records(old @findings, @findings, judgment)
  claim @pending == old @pending + judgment.halves_left()
  claim @scope == old @scope and @code == old @code

  // Halving drops no block, and nothing that was found earlier is forgotten.
  claim every block: Size {
    @lists(block) == ((old self).lists(block) or (judged is not :consistent and blocks.has(block)))
  }

  claim every repair in @findings.repairs {
    (old @findings.repairs).has(repair)
      or (judged == :culprit(repair.site) and blocks.first == repair.block == blocks.end - 1)
  }

  @unexplained.record(blocks, judged)
  if blocks.count() == 1 {
    @findings.record(blocks.first, judged, stamps)
  } else if judged is not :consistent {
    middle = blocks.first + blocks.count() / 2
    @pending.push(Blocks { first: blocks.first, end: middle })
    @pending.push(Blocks { first: middle, end: blocks.end })
  }

  @in_hand = proof_only(@in_hand[1..])
  @judgments = proof_only(@judgments + [judgment])
  proof recording_keeps_the_claims(old self, judgment, @findings, @pending, @unexplained)
}

spec fn Search.lists(self, block: Int) -> Bool {
  @findings.has(block) or any blocks in @pending { blocks.has(block) }
}
