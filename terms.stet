// The terms that proved.stet's promises are written in.

part of proved

// What the sites really hold in a block.

pub spec fn unsound_blocks(cluster: Cluster, scope: Scope) -> [Int] {
  range_list(0, cluster.layout.block_count())
    .filter(block => scope.has(block) and not is_sound(cluster, block))
}

pub spec fn is_sound(cluster: Cluster, block: Int) -> Bool {
  is_at_one_generation(cluster, block) and block_agrees(cluster, block)
}

pub spec fn is_damaged(cluster: Cluster, block: Int) -> Bool {
  is_at_one_generation(cluster, block) and not block_agrees(cluster, block)
}

// The present sites have the block at these generations, which aren't all the same.
pub spec fn is_mixed(cluster: Cluster, block: Int, generations: [Generation?]) -> Bool {
  0 <= block < cluster.layout.block_count()
    and not is_at_one_generation(cluster, block)
    and generations.size == cluster.layout.code.sites()
    and every site, given in generations {
      if cluster.is_down()[site] {
        given is none
      } else {
        given == cluster.generation_of(site, block)
      }
    }
}

pub spec fn has_disagreeing_bytes(cluster: Cluster, blocks: Blocks) -> Bool {
  blocks.end <= cluster.layout.block_count()
    and any block in blocks.first..blocks.end { not block_agrees(cluster, block) }
}

pub spec fn is_at(cluster: Cluster, block: Int, generation: Generation) -> Bool {
  0 <= block < cluster.layout.block_count() and every site in 0..cluster.layout.code.sites() {
    cluster.is_down()[site] or cluster.generation_of(site, block) == generation
  }
}

pub spec fn is_at_one_generation(cluster: Cluster, block: Int) -> Bool {
  0 <= block < cluster.layout.block_count() and every site in 0..cluster.layout.code.sites() {
    cluster.is_down()[site] or is_at(cluster, block, cluster.generation_of(site, block))
  }
}

// The present sites' bytes satisfy every remaining equation at every offset of the block.
pub spec fn block_agrees(cluster: Cluster, block: Int) -> Bool {
  code = cluster.layout.code
  every offset in 0..cluster.layout.shard_size {
    if offset / cluster.layout.block_size == block {
      every weights: List<u8> {
        if is_remaining(code, cluster.is_down(), weights) {
          byte_sum(weights, cluster.shards(), offset, code.sites()) == 0
        }
      }
    }
  }
}

// Whether `mended` agrees in the block, and only differs there in this site's bytes.
pub spec fn is_mended_at(site: Int, block: Int, cluster: Cluster, mended: Cluster) -> Bool {
  mended.layout == cluster.layout
    and mended.is_down() == cluster.is_down()
    and block_agrees(mended, block)
    and every other in 0..cluster.layout.code.sites() {
      every offset in 0..cluster.layout.shard_size {
        if other != site and offset / cluster.layout.block_size == block {
          mended.shards()[other][offset] == cluster.shards()[other][offset]
        }
      }
    }
}

// What it is for shards to agree.

// Whether these shards agree, and each present site has its own one of them.
pub spec fn are_intact(cluster: Cluster, intact: [List<u8>]) -> Bool {
  intact.size == cluster.layout.code.sites()
    and shards_agree(cluster.layout.code, intact)
    and every site, shard in intact {
      shard.size == cluster.layout.shard_size
        and (cluster.is_down()[site] or shard == cluster.shards()[site])
    }
}

// The shards have one size, and their bytes satisfy every parity equation at every offset.
pub spec fn shards_agree(code: ErasureCode, shards: [List<u8>]) -> Bool {
  require shards.size == code.sites()

  every weights in parity_equations(code) { obey(shards, weights) }
}

pub spec fn obey(shards: [List<u8>], weights: [u8]) -> Bool {
  require shards.size == weights.size >= 1

  (every shard in shards { shard.size == shards[0].size })
    and every offset in 0..shards[0].size { byte_sum(weights, shards, offset, shards.size) == 0 }
}

// What an equation's terms for the first few sites add up to, at one offset.
pub spec fn byte_sum(weights: [u8], shards: [List<u8>], offset: Int, sites: Int) -> u8 {
  require 0 <= sites <= shards.size == weights.size
  require every shard in shards { 0 <= offset < shard.size }

  if sites == 0 { return 0 }
  last = sites - 1
  byte_sum(weights, shards, offset, last) ^ field.multiply(shards[last][offset], weights[last])
}

pub spec fn are_signatures_of(challenge: Challenge, shards: [List<u8>], stamps: [Stamp?]) -> Bool {
  require shards.size == stamps.size

  every site, shard in shards {
    if stamps[site] is some(stamp) {
      stamp.signature == challenge.signature_of_first(shard.size, shard)
    }
  }
}

pub spec fn differ_only_at(site: Int, before: [Stamp?], after: [Stamp?]) -> Bool {
  require before.size == after.size

  every other in 0..after.size {
    other == site or signatures_of(after)[other] == signatures_of(before)[other]
  }
}

// What the sites would truthfully reply.

pub spec fn signatures_agree(cluster: Cluster, challenge: Challenge, blocks: Blocks) -> Bool {
  blocks.end <= cluster.layout.block_count()
    and verdict.equations_hold(
      cluster.layout.code,
      signatures_in(cluster, challenge, cluster.layout.span_of(blocks)),
    )
}

// Each present site's plain signature of a span. The equations don't look at the generations.
pub spec fn signatures_in(cluster: Cluster, challenge: Challenge, span: Span) -> [Stamp?] {
  require span.end <= cluster.layout.shard_size
  claim absence_from_stamps(result) == cluster.is_down()

  range_list(0, cluster.layout.code.sites()).map(site => if cluster.is_down()[site] {
    none
  } else {
    bytes = cluster.shards()[site][span.start..span.end]
    some(Stamp { generation: 0, signature: challenge.signature_of(bytes) })
  })
}

// The judgment's stamps are the true ones for its blocks.
pub spec fn is_truthful(judgment: Judgment, cluster: Cluster, challenge: Challenge) -> Bool {
  opaque

  judgment.blocks.end <= cluster.layout.block_count()
    and absence_from_stamps(judgment.stamps) == cluster.is_down()
    and every site, given in judgment.stamps {
      if given is some(stamp) {
        cluster.is_honest_stamp(site, challenge, cluster.layout.span_of(judgment.blocks), stamp)
      }
    }
}

// Its stamps are the true ones, and its verdict is the one that's due for them.
pub spec fn is_true_and_fair(judgment: Judgment, cluster: Cluster, challenge: Challenge) -> Bool {
  is_truthful(judgment, cluster, challenge)
    and verdict.is_due(cluster.layout.code, judgment.stamps, judgment.verdict)
}
