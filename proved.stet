// The harms that must never happen, stated without looking at how a verdict is reached. This file
// is only here for its proofs.

part laws/whole_audit

import ./erasure_code { ErasureCode }
import ./field
import ./evidence { Judgment }
import ./parityaudit { Auditor, Blocks, Generation, Layout, Report, Signer, Span }
import ./responder
import ./signature { Challenge }
import ./simulation { Cluster }
import ./traffic
import ./verdict { Stamp, judge, partial_syndrome }
import ./wire { Request }

// A whole audit, from the sites' bytes to the caller's report, of sites that hold any bytes at any
// generations. No write lands while it runs.
pub fn audit_of(cluster: Cluster, seed: u64) -> Report {
  // Sites that answer truthfully are never refused.
  claim succeeds and result.unfinished.is_empty()
  claim succeeds and is_clean_if_sound(result, cluster)
  claim succeeds and raises_no_false_alarm(result, cluster)
  claim succeeds and blames_no_bystander(result, cluster)
  claim succeeds and clears_only_by_signatures(result, cluster, Challenge.from_seed(seed))
  claim succeeds and exchanges_little(result, cluster)

  challenge = Challenge.from_seed(seed)
  report = audit_by_true_replies(cluster, seed)

  // Every reply was true, so every judgment that was read from one is.
  prove every auditor: Auditor {
    if auditor.layout == cluster.layout and auditor.has_only_answers() {
      every judgment in auditor.judgments { is_truthful(judgment, cluster, auditor.challenge) }
    }
  }

  // Some Auditor made this report, from true stamps alone.
  prove is_audit_of(report, cluster, challenge)
  proof an_audit_keeps_the_rules(report, cluster, challenge)
  report
}

// Shards that agree, at sites that are all up to date, are clean.
pub spec fn is_clean_if_sound(report: Report, cluster: Cluster) -> Bool {
  opaque

  report.is_clean() or any block in 0..cluster.layout.block_count() { not is_sound(cluster, block) }
}

// A block is only listed for repair, or as inconsistent, if every site has it at one generation
// and its bytes really disagree. So a late or lost write gets nobody blamed. An unsteady range
// also has bytes that really disagree.
pub spec fn raises_no_false_alarm(report: Report, cluster: Cluster) -> Bool {
  opaque

  (every repair in report.repairs {
    is_damaged(cluster, repair.block)
      and repair.generation == cluster.generation_of(0, repair.block)
  })
    and (every block in report.inconsistent { is_damaged(cluster, block) })
    and (every entry in report.unsteady { has_disagreeing_bytes(cluster, entry.blocks) })
    and every block in report.mixed_generations {
      block < cluster.layout.block_count() and not is_at_one_generation(cluster, block)
    }
}

// If a block could be mended by changing one site's bytes alone, no other site is blamed for it.
pub spec fn blames_no_bystander(report: Report, cluster: Cluster) -> Bool {
  opaque

  every repair in report.repairs {
    every mended: Cluster {
      every site in 0..cluster.layout.code.sites() {
        if is_mended_at(site, repair.block, cluster, mended) { repair.site == site }
      }
    }
  }
}

pub spec fn is_mended_at(site: Int, block: Int, cluster: Cluster, mended: Cluster) -> Bool {
  mended.layout == cluster.layout
    and block_agrees(mended, block)
    and every other in 0..cluster.layout.code.sites() {
      every offset in 0..cluster.layout.shard_size {
        if other != site and offset / cluster.layout.block_size == block {
          mended.shards()[other][offset] == cluster.shards()[other][offset]
        }
      }
    }
}

// A block that isn't listed is in a range where the signatures of the sites' bytes satisfy every
// equation.
pub spec fn clears_only_by_signatures(
  report: Report,
  cluster: Cluster,
  challenge: Challenge,
) -> Bool {
  opaque

  every block in 0..cluster.layout.block_count() {
    report.lists(block) or any blocks: Blocks {
      blocks.has(block) and signatures_agree(cluster, challenge, blocks)
    }
  }
}

pub spec fn signatures_agree(cluster: Cluster, challenge: Challenge, blocks: Blocks) -> Bool {
  blocks.end <= cluster.layout.block_count()
    and verdict.equations_hold(
      cluster.layout.code,
      signatures_in(cluster, challenge, cluster.layout.span_of(blocks)),
    )
}

// Each site's plain signature of a span. The equations don't look at the generations.
pub spec fn signatures_in(cluster: Cluster, challenge: Challenge, span: Span) -> [Stamp] {
  require span.end <= cluster.layout.shard_size
  claim result.size == cluster.layout.code.sites()

  cluster.shards().map(shard => Stamp {
    generation: 0,
    signature: challenge.signature_of(shard[span.start..span.end]),
  })
}

// A site exchanges at most 45 bytes, and 90 more for each unsound block and each halving of the
// shard.
pub spec fn exchanges_little(report: Report, cluster: Cluster) -> Bool {
  opaque

  halvings = traffic.depth(cluster.layout.block_count())
  report.bytes_exchanged
    <= cluster.layout.code.sites() * (45 + 90 * halvings * unsound_blocks(cluster).size)
}

pub spec fn unsound_blocks(cluster: Cluster) -> [Int] {
  range_list(0, cluster.layout.block_count()).filter(block => not is_sound(cluster, block))
}

pub spec fn is_sound(cluster: Cluster, block: Int) -> Bool {
  is_at_one_generation(cluster, block) and block_agrees(cluster, block)
}

pub spec fn is_damaged(cluster: Cluster, block: Int) -> Bool {
  is_at_one_generation(cluster, block) and not block_agrees(cluster, block)
}

pub spec fn has_disagreeing_bytes(cluster: Cluster, blocks: Blocks) -> Bool {
  blocks.end <= cluster.layout.block_count()
    and any block in blocks.first..blocks.end { not block_agrees(cluster, block) }
}

// A claim on a function that takes a closure is proved for the closures that this package passes.
// These two can return anything, or fail, so the claims of `audit` and `answer` hold for any link
// and any disk.
pub port Outside {
  ask_all(request: [u8]) -> List<List<u8>> fails Down
  next_chunk(span: Span) -> List<u8>? fails Down
  generation_of(span: Span) -> Generation fails Down
}

pub data Down {}

pub fn audit_over_any_link(layout: Layout, seed: u64) -> Report {
  parityaudit.audit(layout, seed, request => Outside.ask_all(request))
}

// A reader can also put any other signer in place of the one that it's lent.
pub fn answer_from_any_disk(
  request: [u8],
  site: Size,
  shard_size: Size,
  kept: Map<Span, Signer>,
) -> List<u8> {
  responder.answer(request, site, shard_size, (span, edit signer) => {
    if kept.get(span) is some(other) { signer = other }
    while Outside.next_chunk(span) is some(chunk) { signer.add(chunk) }
    Outside.generation_of(span)
  })
}

// Whatever the code, the challenge and the bytes, shards that agree raise no alarm.
pub proof fn agreeing_shards_raise_no_alarm(
  code: ErasureCode,
  challenge: Challenge,
  shards: [List<u8>],
  stamps: [Stamp],
) {
  require shards.size == code.sites(), stamps.size == code.sites()
  require shards_agree(code, shards) and are_signatures_of(challenge, shards, stamps)

  claim judge(code, stamps) is :consistent | :mixed_generations

  agreeing_shards_satisfy_the_equations(code, challenge, shards, stamps)
}

// What the other claims call agreeing is what the encoder writes.
pub proof fn encoded_shards_agree(code: ErasureCode, data: [List<u8>]) {
  require data.size == code.data_sites and every shard in data { shard.size == data[0].size }

  claim shards_agree(code, data + code.parity_of(data))

  shards = data + code.parity_of(data)
  prove every equation in 0..code.parity_sites() {
    every offset in 0..data[0].size { byte_sum(code, shards, equation, offset, shards.size) == 0 }
  } by {
    parity = code.data_sum(data, equation, offset, data.size)
    prove every sites in 0..=data.size {
      byte_sum(code, shards, equation, offset, sites)
        == code.data_sum(data, equation, offset, sites)
    }

    prove every byte: u8 {
      field.multiply(byte, 0) == 0 and field.multiply(byte, 1) == byte
    }

    prove every sites in data.size..=shards.size {
      byte_sum(code, shards, equation, offset, sites)
        == if sites <= data.size + equation { parity } else { 0 }
    }
  }
}

// If the stamps are those of shards that agree, apart from one site's, no other site is blamed.
pub proof fn one_damaged_site_gets_no_other_blamed(
  code: ErasureCode,
  challenge: Challenge,
  shards: [List<u8>],
  healthy: [Stamp],
  stamps: [Stamp],
  damaged: Size,
) {
  require shards.size == code.sites(), healthy.size == code.sites(), stamps.size == code.sites()
  require shards_agree(code, shards) and are_signatures_of(challenge, shards, healthy)
  require damaged < code.sites() and differ_only_at(damaged, healthy, stamps)

  claim if judge(code, stamps) is :culprit(blamed) { blamed == damaged }

  agreeing_shards_satisfy_the_equations(code, challenge, shards, healthy)
  a_lone_change_makes_a_suspect(code, healthy, stamps, damaged)
}

pub spec fn is_at_one_generation(cluster: Cluster, block: Int) -> Bool {
  0 <= block < cluster.layout.block_count() and every site in 0..cluster.layout.code.sites() {
    cluster.generation_of(site, block) == cluster.generation_of(0, block)
  }
}

// The sites' bytes satisfy every equation at every offset of the block.
pub spec fn block_agrees(cluster: Cluster, block: Int) -> Bool {
  code = cluster.layout.code
  every offset in 0..cluster.layout.shard_size {
    if offset / cluster.layout.block_size == block {
      every equation in 0..code.parity_sites() {
        byte_sum(code, cluster.shards(), equation, offset, code.sites()) == 0
      }
    }
  }
}

// The shards have one size, and their bytes satisfy every equation at every offset.
pub spec fn shards_agree(code: ErasureCode, shards: [List<u8>]) -> Bool {
  require shards.size == code.sites()

  (every shard in shards { shard.size == shards[0].size })
    and every equation in 0..code.parity_sites() {
      every offset in 0..shards[0].size {
        byte_sum(code, shards, equation, offset, shards.size) == 0
      }
    }
}

// What an equation's terms for the first few sites add up to, at one offset.
pub spec fn byte_sum(
  code: ErasureCode,
  shards: [List<u8>],
  equation: Int,
  offset: Int,
  sites: Int,
) -> u8 {
  require 0 <= equation < code.parity_sites(), 0 <= sites <= shards.size == code.sites()
  require every shard in shards { 0 <= offset < shard.size }

  if sites == 0 { return 0 }
  last = sites - 1
  term = field.multiply(shards[last][offset], code.weight(equation, last))
  byte_sum(code, shards, equation, offset, last) ^ term
}

pub spec fn are_signatures_of(challenge: Challenge, shards: [List<u8>], stamps: [Stamp]) -> Bool {
  require shards.size == stamps.size

  every site, shard in shards {
    stamps[site].signature == challenge.signature_of_first(shard.size, shard)
  }
}

pub spec fn differ_only_at(site: Int, before: [Stamp], after: [Stamp]) -> Bool {
  require before.size == after.size

  every other, stamp in after { other == site or stamp.signature == before[other].signature }
}

// The rest are steps of those two proofs.

// As byte_sum, for the signatures of each shard's first `count` bytes.
spec fn signature_sum(
  code: ErasureCode,
  challenge: Challenge,
  shards: [List<u8>],
  equation: Int,
  count: Int,
  sites: Int,
) -> u64 {
  require 0 <= equation < code.parity_sites(), 0 <= sites <= shards.size == code.sites()
  require every shard in shards { 0 <= count <= shard.size }

  if sites == 0 { return 0 }
  last = sites - 1
  term = field.scale(challenge.signature_of_first(count, shards[last]), code.weight(equation, last))
  signature_sum(code, challenge, shards, equation, count, last) ^ term
}

// The sum of the signatures is the signature of the sums.
proof fn signature_sum_steps(
  code: ErasureCode,
  challenge: Challenge,
  shards: [List<u8>],
  equation: Int,
  count: Int,
  sites: Int,
) {
  require 0 <= equation < code.parity_sites(), 0 <= sites <= shards.size == code.sites()
  require every shard in shards { 0 <= count <= shard.size }
  decreases sites

  claim signature_sum(code, challenge, shards, equation, count, sites)
    == if count == 0 {
      0
    } else {
      challenge.append(
        signature_sum(code, challenge, shards, equation, count - 1, sites),
        byte_sum(code, shards, equation, count - 1, sites),
      )
    }

  if sites > 0 {
    last = sites - 1
    weight = code.weight(equation, last)
    signature_sum_steps(code, challenge, shards, equation, count, last)
    field.zero_absorbs(0, weight)
    if count > 0 {
      earlier = challenge.signature_of_first(count - 1, shards[last])
      byte = shards[last][count - 1]
      signature.append_scales(challenge, earlier, byte, weight)
      signature.append_adds(
        challenge,
        signature_sum(code, challenge, shards, equation, count - 1, last),
        field.scale(earlier, weight),
        byte_sum(code, shards, equation, count - 1, last),
        field.multiply(byte, weight),
      )
    }
  }
}

proof fn signature_sum_is_zero(
  code: ErasureCode,
  challenge: Challenge,
  shards: [List<u8>],
  equation: Int,
  count: Int,
) {
  require shards.size == code.sites() and shards_agree(code, shards)
  require 0 <= equation < code.parity_sites(), 0 <= count <= shards[0].size
  decreases count

  claim signature_sum(code, challenge, shards, equation, count, shards.size) == 0

  signature_sum_steps(code, challenge, shards, equation, count, shards.size)
  field.zero_absorbs(challenge.low_terms, 0)
  if count > 0 {
    signature_sum_is_zero(code, challenge, shards, equation, count - 1)
  }
}

proof fn agreeing_shards_satisfy_the_equations(
  code: ErasureCode,
  challenge: Challenge,
  shards: [List<u8>],
  stamps: [Stamp],
) {
  require shards.size == code.sites(), stamps.size == code.sites()
  require shards_agree(code, shards) and are_signatures_of(challenge, shards, stamps)

  claim verdict.equations_hold(code, stamps)

  size = shards[0].size
  prove every equation in 0..code.parity_sites() {
    partial_syndrome(code, stamps, equation, stamps.size) == 0
  } by {
    prove every sites in 0..=stamps.size {
      partial_syndrome(code, stamps, equation, sites)
        == signature_sum(code, challenge, shards, equation, size, sites)
    }

    signature_sum_is_zero(code, challenge, shards, equation, size)
  }
}

proof fn a_lone_change_makes_a_suspect(
  code: ErasureCode,
  healthy: [Stamp],
  stamps: [Stamp],
  damaged: Int,
) {
  require healthy.size == code.sites(),
    stamps.size == code.sites(),
    verdict.equations_hold(code, healthy)
  require 0 <= damaged < code.sites() and differ_only_at(damaged, healthy, stamps)
  claim verdict.is_suspect(code, damaged, verdict.all_syndromes(code, stamps))

  change = stamps[damaged].signature ^ healthy[damaged].signature
  prove every equation in 0..code.parity_sites() {
    partial_syndrome(code, stamps, equation, stamps.size)
      == field.scale(change, code.weight(equation, damaged))
  } by {
    prove verdict.all_syndromes(code, healthy)[equation] == 0
    one_change_shifts_a_syndrome(code, healthy, stamps, damaged, equation, stamps.size)
  }
}

proof fn one_change_shifts_a_syndrome(
  code: ErasureCode,
  before: [Stamp],
  after: [Stamp],
  site: Int,
  equation: Int,
  sites: Int,
) {
  require before.size == code.sites(), after.size == code.sites()
  require 0 <= site < code.sites() and differ_only_at(site, before, after)
  require 0 <= equation < code.parity_sites(), 0 <= sites <= code.sites()
  decreases sites

  spec change = after[site].signature ^ before[site].signature
  claim partial_syndrome(code, after, equation, sites)
    == partial_syndrome(code, before, equation, sites)
      ^ if site < sites { field.scale(change, code.weight(equation, site)) } else { 0 }

  if sites > 0 {
    last = sites - 1
    weight = code.weight(equation, last)
    one_change_shifts_a_syndrome(code, before, after, site, equation, last)
    field.scale_distributes(after[last].signature, before[last].signature, weight)
    sums_regroup(
      partial_syndrome(code, before, equation, last),
      field.scale(before[last].signature, weight),
      if last == site {
        field.scale(after[last].signature, weight)
      } else {
        field.scale(change, code.weight(equation, site))
      },
    )
  }
}

proof fn sums_regroup(a: u64, b: u64, c: u64) {
  claim (a ^ c) ^ b == (a ^ b) ^ c and a ^ c == (a ^ b) ^ (c ^ b)
}
