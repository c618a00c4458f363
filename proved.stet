// What the package promises: the harms that must never happen, stated without looking at how a
// verdict is reached. terms.stet defines the words that these promises use, and laws/ has the steps
// of their proofs. None of this is part of a program.

part any_caller, terms, laws/agreement, laws/whole_audit

import ./equations { Equations, is_remaining, parity_equations, weighted_sum }
import ./erasure_code { ErasureCode }
import ./field
import ./evidence { Judgment }
import ./layout { Scope }
import ./parityaudit { Auditor, Blocks, Generation, Layout, Report, Signer, Span }
import ./responder
import ./signature { Challenge }
import ./simulation { Cluster }
import ./traffic
import ./verdict { Stamp, absence_from_stamps, judge, signatures_of }
import ./wire { Request }

// A whole audit of any range, from the sites' bytes to the caller's report, of sites that hold any
// bytes at any generations. It leaves out the sites that are down, and no write lands as it runs.
// It takes the seed's challenge too, since the prover gets lost if a claim draws it.
pub fn audit_of(
  cluster: Cluster,
  seed: u64,
  absent: [Size],
  range: Blocks?,
  challenge: Challenge,
) -> Report {
  proved require challenge == Challenge.from_seed(seed)
  proved require equations.absence_at_start(absent, cluster.layout.code) == cluster.is_down()
  proved require equations.can_leave_out(absent, cluster.layout.code, cluster.is_down())
  proved require cluster.layout.has_range(range)

  spec scope = cluster.layout.scope_of(range)

  // Sites that answer truthfully are never refused.
  claim succeeds and result.unfinished.is_empty()
  claim succeeds and lists_nothing_if_sound(result, cluster, scope)
  claim succeeds and raises_no_false_alarm(result, cluster)
  claim succeeds and blames_no_bystander(result, cluster)
  claim succeeds and clears_only_by_signatures(result, cluster, scope, challenge)
  claim succeeds and exchanges_little(result, cluster, scope)
  claim succeeds and judges_blocks_alone(result, cluster, challenge)

  // So with nobody absent, a sound range is clean, and so is the report if that's the whole shard.
  spec is_whole = scope.count() == cluster.layout.block_count()
  claim succeeds
    and if absent.is_empty() {
      result.is_clean_in_range() == result.lists_nothing()
        and result.is_clean() == (is_whole and result.lists_nothing())
    }

  report = audit_by_true_replies(cluster, seed, absent, range)

  // Every reply was true, so every judgment that was read from one is.
  prove every auditor: Auditor {
    if auditor.layout == cluster.layout and auditor.has_only_answers() {
      every judgment in auditor.search.judgments {
        is_truthful(judgment, cluster, auditor.challenge)
      }
    }
  }

  // Some Auditor made this report, from true stamps alone.
  prove every auditor: Auditor {
    if has_audited(auditor, cluster, scope, challenge, report) {
      keeps_the_rules(report, cluster, scope, challenge)
    }
  } by {
    an_audit_keeps_the_rules(auditor, cluster, scope, challenge, report)
  }

  // So this holds of the report, whichever Auditor that was.
  prove keeps_the_rules(report, cluster, scope, challenge)
  proof no_site_is_named_unless_absent(report, cluster.layout.code, absent)
  report
}

// If the present sites agree in the range, and are all up to date there, nothing is listed in it.
pub spec fn lists_nothing_if_sound(report: Report, cluster: Cluster, scope: Scope) -> Bool {
  opaque

  report.lists_nothing() or any block in 0..cluster.layout.block_count() {
    scope.has(block) and not is_sound(cluster, block)
  }
}

// A block is only listed for repair, or as inconsistent, if every present site has it at one
// generation and its bytes really disagree. So a late or lost write gets nobody blamed. An unsteady
// range also has bytes that really disagree, and a block at mixed generations has the sites' true
// ones.
pub spec fn raises_no_false_alarm(report: Report, cluster: Cluster) -> Bool {
  opaque

  (every repair in report.repairs {
    is_damaged(cluster, repair.block) and is_at(cluster, repair.block, repair.generation)
  })
    and (every block in report.inconsistent { is_damaged(cluster, block) })
    and (every entry in report.unsteady { has_disagreeing_bytes(cluster, entry.blocks) })
    and every mixed in report.mixed_generations {
      is_mixed(cluster, mixed.block, mixed.generations)
    }
}

// If a block could be mended by changing one site's bytes alone, no other site is blamed for it.
pub spec fn blames_no_bystander(report: Report, cluster: Cluster) -> Bool {
  opaque

  every repair in report.repairs {
    every mended: Cluster {
      every site in 0..cluster.layout.code.sites() {
        if is_mended_at(site, repair.block, cluster, mended) { repair.site == site }
      }
    }
  }
}

// A block that was audited and isn't listed is in a range where the signatures of the sites' bytes
// satisfy every remaining equation.
pub spec fn clears_only_by_signatures(
  report: Report,
  cluster: Cluster,
  scope: Scope,
  challenge: Challenge,
) -> Bool {
  opaque

  every block in 0..cluster.layout.block_count() {
    not scope.has(block) or report.lists(block) or any blocks: Blocks {
      blocks.has(block) and signatures_agree(cluster, challenge, blocks)
    }
  }
}

// An audit asks for its scope, and then for at most two ranges for each unsound block and each
// halving of the scope. At worst, each of those has a round to itself.
pub spec fn exchanges_little(report: Report, cluster: Cluster, scope: Scope) -> Bool {
  opaque

  halvings = traffic.depth(scope.count())
  ranges = 1 + 2 * halvings * unsound_blocks(cluster, scope).size
  report.bytes_exchanged <= wire.exchange_size(1) * cluster.layout.code.sites() * ranges
}

// Each finding is the verdict that's due for its own block's true stamps, so it doesn't depend on
// the range that was audited.
pub spec fn judges_blocks_alone(report: Report, cluster: Cluster, challenge: Challenge) -> Bool {
  opaque

  (every repair in report.repairs {
    any judgment: Judgment {
      is_true_and_fair(judgment, cluster, challenge) and judgment.calls_for(repair)
    }
  })
    and (every block in report.inconsistent {
      any judgment: Judgment {
        is_true_and_fair(judgment, cluster, challenge)
          and judgment.is_on(block)
          and judgment.verdict is :inconsistent
      }
    })
    and every mixed in report.mixed_generations {
      any judgment: Judgment {
        is_true_and_fair(judgment, cluster, challenge) and judgment.shows(mixed)
      }
    }
}

// This takes any two reports from audit_of, of the same sites with the same seed. Whatever their
// ranges, a block that both list has the same finding in each. If both audited a block and just one
// lists it, the other cleared it by signatures.
pub proof fn findings_are_borne_out(
  report: Report,
  other: Report,
  cluster: Cluster,
  challenge: Challenge,
) {
  require judges_blocks_alone(report, cluster, challenge),
    judges_blocks_alone(other, cluster, challenge)
  require other.unfinished.is_empty()
  claim is_borne_out(report, other)

  a_range_has_one_true_judgment(cluster, challenge)
}

// Whether the other report has each of this one's findings, if it lists that block at all.
pub spec fn is_borne_out(report: Report, other: Report) -> Bool {
  opaque

  (every repair in report.repairs { other.repairs.has(repair) or not other.lists(repair.block) })
    and (every block in report.inconsistent {
      other.inconsistent.has(block) or not other.lists(block)
    })
    and every mixed in report.mixed_generations {
      other.mixed_generations.has(mixed) or not other.lists(mixed.block)
    }
}

// audit_of assumes simulated sites that don't change as it runs, and that nobody is dropped. The
// next two promises assume none of that. They hold of each verdict, in any round of any audit.

// Present sites raise no alarm if the bytes that they read are from a set that agrees, whatever
// generations they give. It doesn't matter what the absent ones hold now.
pub proof fn agreeing_shards_raise_no_alarm(
  remaining: Equations,
  challenge: Challenge,
  shards: [List<u8>],
  stamps: [Stamp?],
) {
  require shards.size == remaining.code.sites(), absence_from_stamps(stamps) == remaining.is_absent
  require shards_agree(remaining.code, shards) and are_signatures_of(challenge, shards, stamps)

  claim judge(remaining, stamps) is :consistent | :mixed_generations

  agreeing_shards_satisfy_the_equations(remaining.code, challenge, shards, stamps)
}

// If the stamps are those of shards that agree, apart from one site's, no other site is blamed.
// That one stamp can be anything, such as a misread's. It's for a range of any width, so it also
// covers the site that an unsteady range names, which audit_of doesn't.
pub proof fn one_damaged_site_gets_no_other_blamed(
  remaining: Equations,
  challenge: Challenge,
  shards: [List<u8>],
  healthy: [Stamp?],
  stamps: [Stamp?],
  damaged: Size,
) {
  require shards.size == remaining.code.sites()
  require absence_from_stamps(healthy) == remaining.is_absent,
    absence_from_stamps(stamps) == remaining.is_absent
  require shards_agree(remaining.code, shards) and are_signatures_of(challenge, shards, healthy)
  require damaged < shards.size and differ_only_at(damaged, healthy, stamps)

  claim if judge(remaining, stamps) is :culprit(blamed) { blamed == damaged }

  agreeing_shards_satisfy_the_equations(remaining.code, challenge, shards, healthy)
  a_lone_change_makes_a_suspect(remaining.code, healthy, stamps, damaged)
}

// A site that was unchecked at any point in an audit is in its later reports, as unchecked or
// absent.
pub proof fn an_unchecked_site_stays_named(
  code: ErasureCode,
  is_absent: [Bool],
  dropped: [Size],
  site: Int,
) {
  require equations.is_unchecked(code, is_absent, site)

  spec later = equations.absence_after_drops(is_absent, dropped)
  claim later[site] or equations.is_unchecked(code, later, site)
}

// What the other claims call agreeing is what the encoder writes.
pub proof fn encoded_shards_agree(code: ErasureCode, data: [List<u8>]) {
  require data.size == code.data_sites and every shard in data { shard.size == data[0].size }

  claim shards_agree(code, data + code.parity_of(data))

  the_encoder_obeys_each_equation(code, data, code.parity_of(data))
}

// Every block agrees if the present sites' shards are from a set that agrees, as the encoder's
// does. So audit_of lists nothing for them, whatever the absent sites hold.
pub proof fn intact_sites_agree(cluster: Cluster, intact: [List<u8>], block: Int) {
  require are_intact(cluster, intact)
  claim block_agrees(cluster, block)

  intact_sites_obey_what_remains(cluster, intact)
}
