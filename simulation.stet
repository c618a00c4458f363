// Sites that keep made-up shards in memory, for trying an audit without a network.

pub module

import random
import ./parityaudit { Generation, Layout, Span }
import ./responder
import ./signature { Challenge }
import ./verdict { Stamp }
import ./wire { Request }

// A site's part of a write. Every site gets one, so that all of them learn its generation.
data Write { block: Size, generation: Generation, bytes: List<u8> }

type Site {
  shard: List<u8>,
  block_generations: List<Generation>,
  is_paused: Bool = false,
  is_down: Bool = false,
  backlog: List<Write> = [],
}

pub type Cluster {
  pub readonly layout: Layout,
  sites: List<Site>,
  rng: random.Rng,
  // The number of the latest write, or 0 if there has been none.
  pub readonly generation: Generation = 0,
}
  claim @sites.size == @layout.code.sites()
  claim every site in @sites { site.fits(@layout) }

// Returns sites whose shards agree. The seed decides their bytes.
pub fn Cluster.new(take layout: Layout, seed: u64) -> Cluster {
  var rng = random.new(seed), sites = List<Site>()
  for shard in take made_up_stripe(layout, layout.shard_size, edit rng) {
    sites.push(Site { shard, block_generations: List.filled(layout.block_count(), u64(0)) })
  }

  Cluster { layout, sites, rng }
}

// Returns `size` bytes for each site, which satisfy the parity equations.
fn made_up_stripe(layout: Layout, size: Size, edit rng: random.Rng) -> List<List<u8>> {
  claim result.size == layout.code.sites() and every shard in result { shard.size == size }

  var stripe = List.filled_by(layout.code.data_sites, _ => rng.bytes(size))
  parity = layout.code.parity_of(stripe)
  stripe.append(parity)
  stripe
}

pub fn Cluster.shard(self, site: Size) -> [u8] { @sites[site].shard }

// Flips the bits of one byte that are set in mask, as a failing disk might. It's not a write, so
// the generation stays as it was.
pub fn Cluster.damage(edit self, site: Size, offset: Size, mask: u8 = 1) {
  @sites[site].shard[offset] ^= mask
}

// Replaces a block with new made-up bytes at every site. It waits for one that's paused or down.
pub fn Cluster.write(edit self, block: Size) {
  span = @layout.span_of_block(block)
  @generation += 1
  for site, bytes in take made_up_stripe(@layout, span.end - span.start, edit @rng) {
    @sites[site].backlog.push(Write { block, generation: @generation, bytes })
    @sites[site].catch_up(@layout)
  }
}

// Makes a site fall behind on writes. It still answers audits.
pub fn Cluster.pause(edit self, site: Size) { @sites[site].is_paused = true }

pub fn Cluster.resume(edit self, site: Size) {
  @sites[site].is_paused = false
  @sites[site].catch_up(@layout)
}

// While a site is down, its reply is empty, and writes wait for it.
pub fn Cluster.take_down(edit self, site: Size) { @sites[site].is_down = true }

// A site that's paused stays paused.
pub fn Cluster.bring_back(edit self, site: Size) {
  @sites[site].is_down = false
  @sites[site].catch_up(@layout)
}

// Drops the writes that are waiting for a site, so that it never gets them. It gets later ones.
pub fn Cluster.lose_writes(edit self, site: Size) { @sites[site].backlog.clear() }

fn Site.catch_up(edit self, layout: Layout) {
  if @is_paused or @is_down { return }

  for write in @backlog {
    span = layout.span_of_block(write.block)
    @shard[span.start..span.end].copy_from(write.bytes)
    @block_generations[write.block] = write.generation
  }

  @backlog.clear()
}

// Returns one site's reply to an auditor's request.
pub fn Cluster.ask(self, site: Size, request: [u8]) -> List<u8> fails responder.CantAnswer {
  claim every responder.read_afresh(span, signer) returned generation {
    @is_true_generation(site, span, generation)
      and signer.signed == @shards()[site][span.start..span.end]
  }

  claim succeeds == (@is_down()[site] or @can_answer(request))
  claim if succeeds { @is_honest_reply(site, request, result) }

  if @sites[site].is_down { return [] }
  responder.answer(request, site, @layout.shard_size, (span, edit signer) => {
    signer.add(@sites[site].shard[span.start..span.end])
    responder.generation_of(span, @sites[site].block_generations, @layout.block_size)
  })
}

// Returns every site's reply, in order.
pub fn Cluster.ask_all(self, request: [u8]) -> List<List<u8>> fails responder.CantAnswer {
  claim succeeds == (not @is_down().has(false) or @can_answer(request))
  claim if succeeds { @are_honest_replies(request, result) }

  var replies = List<List<u8>>()
  for site in 0..@sites.size { replies.push(@ask(site, request)) }
  replies
}

// The claims above are written in terms of these definitions.

spec fn Site.fits(self, layout: Layout) -> Bool {
  @shard.size == layout.shard_size and @block_generations.size == layout.block_count()
}

internal spec fn Cluster.shards(self) -> [List<u8>] {
  claim result.size == @layout.code.sites()
    and every shard in result { shard.size == @layout.shard_size }

  @sites.map(site => site.shard)
}

// For each site, whether it's down.
internal spec fn Cluster.is_down(self) -> [Bool] {
  claim result.size == @layout.code.sites()

  @sites.map(site => site.is_down)
}

internal spec fn Cluster.generation_of(self, site: Int, block: Int) -> Generation {
  require 0 <= site < @layout.code.sites(), 0 <= block < @layout.block_count()

  @sites[site].block_generations[block]
}

internal spec fn Cluster.can_answer(self, request: [u8]) -> Bool {
  Request.decode(request) is some(asked)
    and every span in asked.spans { span.end <= @layout.shard_size }
}

internal spec fn Cluster.are_honest_replies(self, request: [u8], replies: [List<u8>]) -> Bool {
  replies.size == @layout.code.sites()
    and every site, reply in replies { @is_honest_reply(site, request, reply) }
}

// Whether this is the site's reply to the request, with the true stamp for each span if it's up.
internal spec fn Cluster.is_honest_reply(self, site: Size, request: [u8], reply: [u8]) -> Bool {
  if site >= @layout.code.sites() { return false }
  if @is_down()[site] { return reply.is_empty() }

  Request.decode(request) is some(asked)
    and wire.is_reply(site, request, asked.spans.size, reply)
    and every index, span in asked.spans {
      @is_honest_stamp(site, asked.challenge, span, wire.stamp_in(reply, index))
    }
}

internal spec fn Cluster.is_honest_stamp(
  self,
  site: Size,
  challenge: Challenge,
  span: Span,
  stamp: Stamp,
) -> Bool {
  @is_true_generation(site, span, stamp.generation)
    and stamp.signature == challenge.signature_of(@shards()[site][span.start..span.end])
}

internal spec fn Cluster.is_true_generation(
  self,
  site: Size,
  span: Span,
  generation: Generation,
) -> Bool {
  site < @layout.code.sites()
    and span.end <= @layout.shard_size
    and generation
      == responder.generation_of(span, @sites[site].block_generations, @layout.block_size)
}
