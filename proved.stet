// The harms that must never happen, stated without looking at how a verdict is reached. This file
// is only here for its proofs.

part laws/whole_audit

import ./equations { Equations, is_remaining, parity_equations, weighted_sum }
import ./erasure_code { ErasureCode }
import ./field
import ./evidence { Judgment }
import ./layout { Scope }
import ./parityaudit { Auditor, Blocks, Generation, Layout, Report, Signer, Span }
import ./responder
import ./signature { Challenge }
import ./simulation { Cluster }
import ./traffic
import ./verdict { Stamp, absence_from_stamps, judge, signatures_of }
import ./wire { Request }

// A whole audit of any range, from the sites' bytes to the caller's report, of sites that hold any
// bytes at any generations. It leaves out the sites that are down, and no write lands as it runs.
// It takes the seed's challenge too, since the prover gets lost if a claim draws it.
pub fn audit_of(
  cluster: Cluster,
  seed: u64,
  absent: [Size],
  range: Blocks?,
  challenge: Challenge,
) -> Report {
  proved require challenge == Challenge.from_seed(seed)
  proved require equations.absence_at_start(absent, cluster.layout.code) == cluster.is_down()
  proved require equations.can_leave_out(absent, cluster.layout.code, cluster.is_down())
  proved require cluster.layout.has_range(range)

  spec scope = cluster.layout.scope_of(range)

  // Sites that answer truthfully are never refused.
  claim succeeds and result.unfinished.is_empty()
  claim succeeds and lists_nothing_if_sound(result, cluster, scope)
  claim succeeds and raises_no_false_alarm(result, cluster)
  claim succeeds and blames_no_bystander(result, cluster)
  claim succeeds and clears_only_by_signatures(result, cluster, scope, challenge)
  claim succeeds and exchanges_little(result, cluster, scope)
  claim succeeds and judges_blocks_alone(result, cluster, challenge)

  // So with nobody absent, a sound range is clean, and so is the report if that's the whole shard.
  spec is_whole = scope.count() == cluster.layout.block_count()
  claim succeeds
    and if absent.is_empty() {
      result.is_clean_in_range() == result.lists_nothing()
        and result.is_clean() == (is_whole and result.lists_nothing())
    }

  report = audit_by_true_replies(cluster, seed, absent, range)

  // Every reply was true, so every judgment that was read from one is.
  prove every auditor: Auditor {
    if auditor.layout == cluster.layout and auditor.has_only_answers() {
      every judgment in auditor.search.judgments {
        is_truthful(judgment, cluster, auditor.challenge)
      }
    }
  }

  // Some Auditor made this report, from true stamps alone.
  prove every auditor: Auditor {
    if has_audited(auditor, cluster, scope, challenge, report) {
      keeps_the_rules(report, cluster, scope, challenge)
    }
  } by {
    an_audit_keeps_the_rules(auditor, cluster, scope, challenge, report)
  }

  // So this holds of the report, whichever Auditor that was.
  prove keeps_the_rules(report, cluster, scope, challenge)
  proof no_site_is_named_unless_absent(report, cluster.layout.code, absent)
  report
}

// If the present sites agree in the range, and are all up to date there, nothing is listed in it.
pub spec fn lists_nothing_if_sound(report: Report, cluster: Cluster, scope: Scope) -> Bool {
  opaque

  report.lists_nothing() or any block in 0..cluster.layout.block_count() {
    scope.has(block) and not is_sound(cluster, block)
  }
}

// A block is only listed for repair, or as inconsistent, if every present site has it at one
// generation and its bytes really disagree. So a late or lost write gets nobody blamed. An unsteady
// range also has bytes that really disagree, and a block at mixed generations has the sites' true
// ones.
pub spec fn raises_no_false_alarm(report: Report, cluster: Cluster) -> Bool {
  opaque

  (every repair in report.repairs {
    is_damaged(cluster, repair.block) and is_at(cluster, repair.block, repair.generation)
  })
    and (every block in report.inconsistent { is_damaged(cluster, block) })
    and (every entry in report.unsteady { has_disagreeing_bytes(cluster, entry.blocks) })
    and every mixed in report.mixed_generations {
      is_mixed(cluster, mixed.block, mixed.generations)
    }
}

// If a block could be mended by changing one site's bytes alone, no other site is blamed for it.
pub spec fn blames_no_bystander(report: Report, cluster: Cluster) -> Bool {
  opaque

  every repair in report.repairs {
    every mended: Cluster {
      every site in 0..cluster.layout.code.sites() {
        if is_mended_at(site, repair.block, cluster, mended) { repair.site == site }
      }
    }
  }
}

pub spec fn is_mended_at(site: Int, block: Int, cluster: Cluster, mended: Cluster) -> Bool {
  mended.layout == cluster.layout
    and mended.is_down() == cluster.is_down()
    and block_agrees(mended, block)
    and every other in 0..cluster.layout.code.sites() {
      every offset in 0..cluster.layout.shard_size {
        if other != site and offset / cluster.layout.block_size == block {
          mended.shards()[other][offset] == cluster.shards()[other][offset]
        }
      }
    }
}

// A block that was audited and isn't listed is in a range where the signatures of the sites' bytes
// satisfy every remaining equation.
pub spec fn clears_only_by_signatures(
  report: Report,
  cluster: Cluster,
  scope: Scope,
  challenge: Challenge,
) -> Bool {
  opaque

  every block in 0..cluster.layout.block_count() {
    not scope.has(block) or report.lists(block) or any blocks: Blocks {
      blocks.has(block) and signatures_agree(cluster, challenge, blocks)
    }
  }
}

pub spec fn signatures_agree(cluster: Cluster, challenge: Challenge, blocks: Blocks) -> Bool {
  blocks.end <= cluster.layout.block_count()
    and verdict.equations_hold(
      cluster.layout.code,
      signatures_in(cluster, challenge, cluster.layout.span_of(blocks)),
    )
}

// Each present site's plain signature of a span. The equations don't look at the generations.
pub spec fn signatures_in(cluster: Cluster, challenge: Challenge, span: Span) -> [Stamp?] {
  require span.end <= cluster.layout.shard_size
  claim absence_from_stamps(result) == cluster.is_down()

  range_list(0, cluster.layout.code.sites()).map(site => if cluster.is_down()[site] {
    none
  } else {
    bytes = cluster.shards()[site][span.start..span.end]
    some(Stamp { generation: 0, signature: challenge.signature_of(bytes) })
  })
}

// Each finding is the verdict that's due for its own block's true stamps, so it doesn't depend on
// the range that was audited.
pub spec fn judges_blocks_alone(report: Report, cluster: Cluster, challenge: Challenge) -> Bool {
  opaque

  (every repair in report.repairs {
    any judgment: Judgment {
      is_true_and_fair(judgment, cluster, challenge) and judgment.calls_for(repair)
    }
  })
    and (every block in report.inconsistent {
      any judgment: Judgment {
        is_true_and_fair(judgment, cluster, challenge)
          and judgment.is_on(block)
          and judgment.verdict is :inconsistent
      }
    })
    and every mixed in report.mixed_generations {
      any judgment: Judgment {
        is_true_and_fair(judgment, cluster, challenge) and judgment.shows(mixed)
      }
    }
}

// This takes any two reports from audit_of, of the same sites with the same seed. Whatever their
// ranges, a block that both list has the same finding in each. If both audited a block and just one
// lists it, the other cleared it by signatures.
pub proof fn findings_are_borne_out(
  report: Report,
  other: Report,
  cluster: Cluster,
  challenge: Challenge,
) {
  require judges_blocks_alone(report, cluster, challenge),
    judges_blocks_alone(other, cluster, challenge)
  require other.unfinished.is_empty()
  claim is_borne_out(report, other)

  // A range has just one list of true stamps, and so just one verdict that's due.
  prove every a: Judgment {
    every b: Judgment {
      if is_true_and_fair(a, cluster, challenge)
          and is_true_and_fair(b, cluster, challenge)
          and a.blocks == b.blocks {
        a == b
      }
    }
  }
}

// Whether the other report has each of this one's findings, if it lists that block at all.
pub spec fn is_borne_out(report: Report, other: Report) -> Bool {
  opaque

  (every repair in report.repairs { other.repairs.has(repair) or not other.lists(repair.block) })
    and (every block in report.inconsistent {
      other.inconsistent.has(block) or not other.lists(block)
    })
    and every mixed in report.mixed_generations {
      other.mixed_generations.has(mixed) or not other.lists(mixed.block)
    }
}

// An audit asks for its scope, and then for at most two ranges for each unsound block and each
// halving of the scope. At worst, each of those has a round to itself.
pub spec fn exchanges_little(report: Report, cluster: Cluster, scope: Scope) -> Bool {
  opaque

  halvings = traffic.depth(scope.count())
  ranges = 1 + 2 * halvings * unsound_blocks(cluster, scope).size
  report.bytes_exchanged <= wire.exchange_size(1) * cluster.layout.code.sites() * ranges
}

pub spec fn unsound_blocks(cluster: Cluster, scope: Scope) -> [Int] {
  range_list(0, cluster.layout.block_count())
    .filter(block => scope.has(block) and not is_sound(cluster, block))
}

pub spec fn is_sound(cluster: Cluster, block: Int) -> Bool {
  is_at_one_generation(cluster, block) and block_agrees(cluster, block)
}

pub spec fn is_damaged(cluster: Cluster, block: Int) -> Bool {
  is_at_one_generation(cluster, block) and not block_agrees(cluster, block)
}

// The present sites have the block at these generations, which aren't all the same.
pub spec fn is_mixed(cluster: Cluster, block: Int, generations: [Generation?]) -> Bool {
  0 <= block < cluster.layout.block_count()
    and not is_at_one_generation(cluster, block)
    and generations.size == cluster.layout.code.sites()
    and every site, given in generations {
      if cluster.is_down()[site] {
        given is none
      } else {
        given == cluster.generation_of(site, block)
      }
    }
}

pub spec fn has_disagreeing_bytes(cluster: Cluster, blocks: Blocks) -> Bool {
  blocks.end <= cluster.layout.block_count()
    and any block in blocks.first..blocks.end { not block_agrees(cluster, block) }
}

// A claim on a function that takes a closure is proved for the closures that this package passes.
// These two can return anything, or fail, so the claims of `audit` and `answer` hold for any link
// and any disk.
pub port Outside {
  ask_all(request: [u8]) -> List<List<u8>> fails Down
  next_chunk(span: Span) -> List<u8>? fails Down
  generation_of(span: Span) -> Generation fails Down
}

pub data Down {}

pub fn audit_over_any_link(layout: Layout, seed: u64, absent: [Size], range: Blocks?) -> Report {
  parityaudit.audit(layout, seed, request => Outside.ask_all(request), absent, range)
}

// A reader can also put any other signer in place of the one that it's lent.
pub fn answer_from_any_disk(
  request: [u8],
  site: Size,
  shard_size: Size,
  kept: Map<Span, Signer>,
) -> List<u8> {
  responder.answer(request, site, shard_size, (span, edit signer) => {
    if kept.get(span) is some(other) { signer = other }
    while Outside.next_chunk(span) is some(chunk) { signer.add(chunk) }
    Outside.generation_of(span)
  })
}

// Whatever the code, the challenge and the bytes, present sites raise no alarm if their shards are
// from a set that agrees. It doesn't matter what the absent ones hold now.
pub proof fn agreeing_shards_raise_no_alarm(
  remaining: Equations,
  challenge: Challenge,
  shards: [List<u8>],
  stamps: [Stamp?],
) {
  require shards.size == remaining.code.sites(), absence_from_stamps(stamps) == remaining.is_absent
  require shards_agree(remaining.code, shards) and are_signatures_of(challenge, shards, stamps)

  claim judge(remaining, stamps) is :consistent | :mixed_generations

  agreeing_shards_satisfy_the_equations(remaining.code, challenge, shards, stamps)
}

// A site that was unchecked at any point in an audit is in its later reports, as unchecked or
// absent.
pub proof fn an_unchecked_site_stays_named(
  code: ErasureCode,
  is_absent: [Bool],
  dropped: [Size],
  site: Int,
) {
  require equations.is_unchecked(code, is_absent, site)

  spec later = equations.absence_after_drops(is_absent, dropped)
  claim later[site] or equations.is_unchecked(code, later, site)
}

// What the other claims call agreeing is what the encoder writes.
pub proof fn encoded_shards_agree(code: ErasureCode, data: [List<u8>]) {
  require data.size == code.data_sites and every shard in data { shard.size == data[0].size }

  claim shards_agree(code, data + code.parity_of(data))

  shards = data + code.parity_of(data)
  prove every equation in 0..code.parity_sites() {
    every offset in 0..data[0].size {
      byte_sum(parity_equations(code)[equation], shards, offset, shards.size) == 0
    }
  } by {
    weights = parity_equations(code)[equation]
    parity = code.data_sum(data, equation, offset, data.size)
    prove every sites in 0..=data.size {
      byte_sum(weights, shards, offset, sites) == code.data_sum(data, equation, offset, sites)
    }

    parity_sites_add_their_own(code, shards, equation, offset, shards.size)
  }
}

// Every block agrees if the present sites' shards are from a set that agrees, as the encoder's
// does. So audit_of lists nothing for them, whatever the absent sites hold.
pub proof fn intact_sites_agree(cluster: Cluster, intact: [List<u8>], block: Int) {
  require intact.size == cluster.layout.code.sites() and shards_agree(cluster.layout.code, intact)
  require every site, shard in intact {
    shard.size == cluster.layout.shard_size
      and (cluster.is_down()[site] or shard == cluster.shards()[site])
  }

  claim block_agrees(cluster, block)

  prove every offset in 0..cluster.layout.shard_size {
    every weights: List<u8> {
      if is_remaining(cluster.layout.code, cluster.is_down(), weights) {
        byte_sum(weights, cluster.shards(), offset, intact.size) == 0
      }
    }
  } by {
    agreeing_shards_obey_a_combination(cluster.layout.code, intact, weights)
    prove every byte: u8 { field.multiply(byte, 0) == 0 }
    prove every sites in 0..=intact.size {
      byte_sum(weights, cluster.shards(), offset, sites) == byte_sum(weights, intact, offset, sites)
    }
  }
}

// If the stamps are those of shards that agree, apart from one site's, no other site is blamed.
pub proof fn one_damaged_site_gets_no_other_blamed(
  remaining: Equations,
  challenge: Challenge,
  shards: [List<u8>],
  healthy: [Stamp?],
  stamps: [Stamp?],
  damaged: Size,
) {
  require shards.size == remaining.code.sites()
  require absence_from_stamps(healthy) == remaining.is_absent,
    absence_from_stamps(stamps) == remaining.is_absent
  require shards_agree(remaining.code, shards) and are_signatures_of(challenge, shards, healthy)
  require damaged < shards.size and differ_only_at(damaged, healthy, stamps)

  claim if judge(remaining, stamps) is :culprit(blamed) { blamed == damaged }

  agreeing_shards_satisfy_the_equations(remaining.code, challenge, shards, healthy)
  a_lone_change_makes_a_suspect(remaining.code, healthy, stamps, damaged)
}

pub spec fn is_at(cluster: Cluster, block: Int, generation: Generation) -> Bool {
  0 <= block < cluster.layout.block_count() and every site in 0..cluster.layout.code.sites() {
    cluster.is_down()[site] or cluster.generation_of(site, block) == generation
  }
}

pub spec fn is_at_one_generation(cluster: Cluster, block: Int) -> Bool {
  0 <= block < cluster.layout.block_count() and every site in 0..cluster.layout.code.sites() {
    cluster.is_down()[site] or is_at(cluster, block, cluster.generation_of(site, block))
  }
}

// The present sites' bytes satisfy every remaining equation at every offset of the block.
pub spec fn block_agrees(cluster: Cluster, block: Int) -> Bool {
  code = cluster.layout.code
  every offset in 0..cluster.layout.shard_size {
    if offset / cluster.layout.block_size == block {
      every weights: List<u8> {
        if is_remaining(code, cluster.is_down(), weights) {
          byte_sum(weights, cluster.shards(), offset, code.sites()) == 0
        }
      }
    }
  }
}

// The shards have one size, and their bytes satisfy every parity equation at every offset.
pub spec fn shards_agree(code: ErasureCode, shards: [List<u8>]) -> Bool {
  require shards.size == code.sites()

  every weights in parity_equations(code) { obey(shards, weights) }
}

pub spec fn obey(shards: [List<u8>], weights: [u8]) -> Bool {
  require shards.size == weights.size >= 1

  (every shard in shards { shard.size == shards[0].size })
    and every offset in 0..shards[0].size { byte_sum(weights, shards, offset, shards.size) == 0 }
}

// What an equation's terms for the first few sites add up to, at one offset.
pub spec fn byte_sum(weights: [u8], shards: [List<u8>], offset: Int, sites: Int) -> u8 {
  require 0 <= sites <= shards.size == weights.size
  require every shard in shards { 0 <= offset < shard.size }

  if sites == 0 { return 0 }
  last = sites - 1
  byte_sum(weights, shards, offset, last) ^ field.multiply(shards[last][offset], weights[last])
}

pub spec fn are_signatures_of(challenge: Challenge, shards: [List<u8>], stamps: [Stamp?]) -> Bool {
  require shards.size == stamps.size

  every site, shard in shards {
    if stamps[site] is some(stamp) {
      stamp.signature == challenge.signature_of_first(shard.size, shard)
    }
  }
}

pub spec fn differ_only_at(site: Int, before: [Stamp?], after: [Stamp?]) -> Bool {
  require before.size == after.size

  every other in 0..after.size {
    other == site or signatures_of(after)[other] == signatures_of(before)[other]
  }
}

// The rest are steps of those two proofs.

// As byte_sum, for the signatures of each shard's first `count` bytes.
spec fn signature_sum(
  weights: [u8],
  challenge: Challenge,
  shards: [List<u8>],
  count: Int,
  sites: Int,
) -> u64 {
  require 0 <= sites <= shards.size == weights.size
  require every shard in shards { 0 <= count <= shard.size }

  if sites == 0 { return 0 }
  last = sites - 1
  term = field.scale(challenge.signature_of_first(count, shards[last]), weights[last])
  signature_sum(weights, challenge, shards, count, last) ^ term
}

// The sum of the signatures is the signature of the sums.
proof fn signature_sum_steps(
  weights: [u8],
  challenge: Challenge,
  shards: [List<u8>],
  count: Int,
  sites: Int,
) {
  require 0 <= sites <= shards.size == weights.size
  require every shard in shards { 0 <= count <= shard.size }
  decreases sites

  claim signature_sum(weights, challenge, shards, count, sites)
    == if count == 0 {
      0
    } else {
      challenge.append(
        signature_sum(weights, challenge, shards, count - 1, sites),
        byte_sum(weights, shards, count - 1, sites),
      )
    }

  if sites > 0 {
    last = sites - 1
    weight = weights[last]
    signature_sum_steps(weights, challenge, shards, count, last)
    field.zero_absorbs(0, weight)
    if count > 0 {
      earlier = challenge.signature_of_first(count - 1, shards[last])
      byte = shards[last][count - 1]
      signature.append_scales(challenge, earlier, byte, weight)
      signature.append_adds(
        challenge,
        signature_sum(weights, challenge, shards, count - 1, last),
        field.scale(earlier, weight),
        byte_sum(weights, shards, count - 1, last),
        field.multiply(byte, weight),
      )
    }
  }
}

proof fn signature_sum_is_zero(
  weights: [u8],
  challenge: Challenge,
  shards: [List<u8>],
  count: Int,
) {
  require shards.size == weights.size >= 1 and obey(shards, weights), 0 <= count <= shards[0].size
  decreases count

  claim signature_sum(weights, challenge, shards, count, shards.size) == 0

  signature_sum_steps(weights, challenge, shards, count, shards.size)
  field.zero_absorbs(challenge.low_terms, 0)
  if count > 0 { signature_sum_is_zero(weights, challenge, shards, count - 1) }
}

proof fn agreeing_shards_satisfy_the_equations(
  code: ErasureCode,
  challenge: Challenge,
  shards: [List<u8>],
  stamps: [Stamp?],
) {
  require shards.size == code.sites(), stamps.size == code.sites()
  require shards_agree(code, shards) and are_signatures_of(challenge, shards, stamps)

  claim verdict.equations_hold(code, stamps)

  prove every weights: List<u8> {
    if is_remaining(code, absence_from_stamps(stamps), weights) {
      weighted_sum(weights, signatures_of(stamps), stamps.size) == 0
    }
  } by {
    agreeing_shards_obey_a_combination(code, shards, weights)
    signatures_obey_too(weights, challenge, shards, stamps)
  }
}

// An equation that the shards obey, and that no absent site is in, holds of their stamps.
proof fn signatures_obey_too(
  weights: [u8],
  challenge: Challenge,
  shards: [List<u8>],
  stamps: [Stamp?],
) {
  require stamps.size == shards.size == weights.size, shards.size >= 1
  require obey(shards, weights), are_signatures_of(challenge, shards, stamps)
  require every site, stamp in stamps { stamp is not none or weights[site] == 0 }
  claim weighted_sum(weights, signatures_of(stamps), stamps.size) == 0

  size = shards[0].size
  prove every word: u64 { field.scale(word, 0) == 0 }
  prove every sites in 0..=stamps.size {
    weighted_sum(weights, signatures_of(stamps), sites)
      == signature_sum(weights, challenge, shards, size, sites)
  }

  signature_sum_is_zero(weights, challenge, shards, size)
}

// Shards that obey the parity equations obey every combination of them.
proof fn agreeing_shards_obey_a_combination(code: ErasureCode, shards: [List<u8>], weights: [u8]) {
  require shards.size == weights.size == code.sites() and shards_agree(code, shards)
  require equations.is_combination(parity_equations(code), weights)
  claim obey(shards, weights)

  prove every offset in 0..shards[0].size {
    byte_sum(weights, shards, offset, shards.size) == 0
  } by {
    column = column_at(shards, offset)
    prove every row in parity_equations(code) {
      weighted_sum(row, column, shards.size) == field.scale(0, row[0])
    } by {
      bytes_sum_as_words(row, shards, offset, shards.size)
    }

    equations.combinations_follow_the_rows(parity_equations(code), weights, column, 0, 0)
  }
}

// The only parity site in an equation is its own, with a weight of 1.
proof fn parity_sites_add_their_own(
  code: ErasureCode,
  shards: [List<u8>],
  equation: Int,
  offset: Int,
  sites: Int,
) {
  require 0 <= equation < code.parity_sites(),
    code.data_sites <= sites <= shards.size == code.sites()
  require every shard in shards { 0 <= offset < shard.size }
  decreases sites

  spec weights = parity_equations(code)[equation]
  spec own = code.data_sites + equation
  claim byte_sum(weights, shards, offset, sites)
    == byte_sum(weights, shards, offset, code.data_sites)
      ^ if own < sites { shards[own][offset] } else { 0 }

  if sites > code.data_sites {
    byte = shards[sites - 1][offset]
    parity_sites_add_their_own(code, shards, equation, offset, sites - 1)
    prove field.multiply(byte, 0) == 0 and field.multiply(byte, 1) == byte
  }
}

spec fn column_at(shards: [List<u8>], offset: Int) -> [u64] {
  require every shard in shards { 0 <= offset < shard.size }
  claim result.size == shards.size

  shards.map(shard => u64(shard[offset]))
}

proof fn bytes_sum_as_words(weights: [u8], shards: [List<u8>], offset: Int, sites: Int) {
  require 0 <= sites <= shards.size == weights.size
  require every shard in shards { 0 <= offset < shard.size }
  decreases sites
  claim weighted_sum(weights, column_at(shards, offset), sites)
    == byte_sum(weights, shards, offset, sites)

  if sites > 0 {
    bytes_sum_as_words(weights, shards, offset, sites - 1)
    field.bytes_scale_to_bytes(shards[sites - 1][offset], weights[sites - 1])
  }
}

proof fn a_lone_change_makes_a_suspect(
  code: ErasureCode,
  healthy: [Stamp?],
  stamps: [Stamp?],
  damaged: Int,
) {
  require stamps.size == code.sites(), absence_from_stamps(healthy) == absence_from_stamps(stamps)
  require verdict.equations_hold(code, healthy)
  require 0 <= damaged < code.sites() and differ_only_at(damaged, healthy, stamps)
  claim verdict.equations_hold(code, stamps) or verdict.is_suspect(code, damaged, stamps)

  (before, after) = (signatures_of(healthy), signatures_of(stamps))
  change = after[damaged] ^ before[damaged]
  prove every weights: List<u8> {
    if is_remaining(code, absence_from_stamps(stamps), weights) {
      weighted_sum(weights, after, after.size) == field.scale(change, weights[damaged])
    }
  } by {
    one_change_shifts_a_sum(weights, before, after, damaged, after.size)
  }
}

proof fn one_change_shifts_a_sum(
  weights: [u8],
  before: [u64],
  after: [u64],
  site: Int,
  sites: Int,
) {
  require before.size == weights.size, after.size == weights.size
  require 0 <= site < weights.size, 0 <= sites <= weights.size
  require every other, word in after { other == site or word == before[other] }
  decreases sites

  spec change = after[site] ^ before[site]
  claim weighted_sum(weights, after, sites)
    == weighted_sum(weights, before, sites)
      ^ if site < sites { field.scale(change, weights[site]) } else { 0 }

  if sites > 0 {
    last = sites - 1
    weight = weights[last]
    one_change_shifts_a_sum(weights, before, after, site, last)
    field.scale_distributes(after[last], before[last], weight)
    sums_regroup(
      weighted_sum(weights, before, last),
      field.scale(before[last], weight),
      if last == site {
        field.scale(after[last], weight)
      } else {
        field.scale(change, weights[site])
      },
    )
  }
}

proof fn sums_regroup(a: u64, b: u64, c: u64) {
  claim (a ^ c) ^ b == (a ^ b) ^ c and a ^ c == (a ^ b) ^ (c ^ b)
}
