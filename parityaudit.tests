import random
import ./responder
import ./simulation { Cluster }
import ./tests/helpers { cluster_of_64_blocks, report_of }

test "shards that agree are cleared in one round of 45 bytes a site" {
  found = report_of(cluster_of_64_blocks(2))
  expect found.is_clean() and found == Report { bytes_exchanged: 6 * 45, rounds: 1 }
}

test "one flipped bit is narrowed to its site and block" {
  site = each(0..6)
  offset = each(0, 31, 32, 1000, 2047)
  var cluster = cluster_of_64_blocks(2)
  cluster.damage(site, offset)
  found = report_of(cluster)
  expect not found.is_clean()
  expect found == Report {
    repairs: [Repair { block: offset / 32, site, generation: 0 }],
    bytes_exchanged: 6 * (45 + 6 * 77),
    rounds: 7,
  }
}

test "sites that are damaged in different blocks are each named" {
  var cluster = cluster_of_64_blocks(2)
  cluster.write(9)
  cluster.damage(5, 9 * 32)
  cluster.damage(0, 8 * 32)
  found = report_of(cluster)
  expect found.inconsistent.is_empty()
  expect found.repairs
    == [Repair { block: 8, site: 0, generation: 0 }, Repair { block: 9, site: 5, generation: 1 }]
}

test "two sites that are damaged in one block aren't named" {
  var cluster = cluster_of_64_blocks(2)
  cluster.damage(1, 100)
  cluster.damage(2, 101)
  found = report_of(cluster)
  expect found.repairs.is_empty() and found.inconsistent == [3] and not found.is_clean()
}

test "with one parity, the block is found but nobody is named" {
  var cluster = cluster_of_64_blocks(1)
  cluster.damage(each(0..5), 100)
  found = report_of(cluster)
  expect found.repairs.is_empty() and found.inconsistent == [3]
}

test "a site that's behind raises no alarm, and hides no damage in other blocks" {
  var cluster = cluster_of_64_blocks(2)
  cluster.pause(4)
  cluster.write(20)
  behind = report_of(cluster)
  expect behind.mixed_generations == [MixedBlock { block: 20, generations: [1, 1, 1, 1, 0, 1] }]
  expect not behind.is_clean()
  expect behind.repairs.is_empty() and behind.inconsistent.is_empty()

  cluster.damage(1, 21 * 32)
  expect report_of(cluster).repairs == [Repair { block: 21, site: 1, generation: 0 }]

  cluster.resume(4)
  expect report_of(cluster).mixed_generations.is_empty()
}

// Four sites hold one block of zeros, except that site 1 has a 1 and may be at another generation.
fn report_at(generation: Generation, odd_generation: Generation) -> Report {
  audit(Layout { code: ErasureCode.cauchy(2, 2), shard_size: 1 }, 1, request => {
    List.filled_by(4, site => responder.answer(request, site, 1, (_, edit signer) => {
      signer.add([u8(site == 1)])
      if site == 1 { odd_generation } else { generation }
    }))
  })
}

test "generations that differ in any one bit aren't compared" {
  odd = 5 ^ (u64(1) << each(0..64))
  mixed = MixedBlock { block: 0, generations: [5, odd, 5, 5] }
  expect report_at(5, odd)
    == Report { mixed_generations: [mixed], bytes_exchanged: 4 * 45, rounds: 1 }
}

test "a repair has all the bits of its generation" {
  generation = each(u64(1) << 32, u64(1) << 63, u64.max_value())
  expect report_at(generation, generation).repairs == [Repair { block: 0, site: 1, generation }]
}

test "every round of an audit uses the challenge that its seed draws" (seed: u64) {
  var cluster = cluster_of_64_blocks(2), challenges = List<Challenge>()
  cluster.damage(3, 700)
  _ = audit(cluster.layout, seed, request => {
    challenges.push((Request.decode(request) else panic("a bad request")).challenge)
    cluster.ask_all(request)
  })

  expect challenges == List.filled(7, Challenge.from_seed(seed))
}

test "damage that hides from one seed is found with another" {
  // The damage is the challenge itself, which leaves no remainder.
  var cluster = cluster_of_64_blocks(2)
  for at, mask in concat([[u8(1)], Challenge.from_seed(7).low_terms.be_bytes()]) {
    cluster.damage(3, 640 + at, mask)
  }

  expect report_of(cluster, seed: 7).is_clean()
  expect report_of(cluster, seed: each(8, 7 + (1 << 32), 7 + (1 << 63))).repairs
    == [Repair { block: 20, site: 3, generation: 0 }]
}

test "a disagreement that's gone when its range is read again is unsteady" {
  healthy = cluster_of_64_blocks(2)
  bad_rounds = each(1..=6)
  var misread = copy healthy, round = 0
  misread.damage(3, 700)
  found = audit(healthy.layout, 1, request => {
    round += 1
    if round <= bad_rounds { misread.ask_all(request) } else { healthy.ask_all(request) }
  })

  width = 128 >> bad_rounds
  first = 21 / width * width
  expect found == Report {
    unsteady: [Unsteady { blocks: Blocks { first, end: first + width }, site: 3 }],
    bytes_exchanged: 6 * (45 + bad_rounds * 77),
    rounds: bad_rounds + 1,
  }
}

test "bytes past the layout's shard size aren't audited" {
  var cluster = cluster_of_64_blocks(2)
  cluster.damage(3, 1024)
  layout = Layout { ..cluster.layout, shard_size: 1024 }
  expect audit(layout, 1, request => cluster.ask_all(request)).is_clean()
}

test "empty shards are clean, with nothing sent" {
  expect report_of(Cluster(Layout { code: ErasureCode.cauchy(2, 2), shard_size: 0 }, 1))
    == Report {}
}

test "a shard that's wrong throughout is listed in full, in messages of a bounded size" {
  layout = Layout { code: ErasureCode.cauchy(2, 2), shard_size: 3000, block_size: 1 }
  var cluster = Cluster(layout, 1), largest = 0
  for offset in 0..3000 { cluster.damage(1, offset, 0xff) }
  found = audit(layout, 1, request => {
    largest = max(largest, request.size)
    cluster.ask_all(request)
  })

  expect found.repairs == List.filled_by(3000, block => Repair { block, site: 1, generation: 0 })
  expect found.bytes_exchanged == 4 * (13 * found.rounds + 32 * (2 * 3000 - 1))
  expect largest == 9 + 16 * 1024
}

// There are more ranges than fit in a round, so later blocks are settled before earlier ones.
test "each list of a report is in order of block, after every round" {
  layout = Layout { code: ErasureCode.cauchy(2, 2), shard_size: 3000, block_size: 2 }
  var cluster = Cluster(layout, 1)
  cluster.pause(3)
  for block in 0..1500 {
    if block % 3 == 2 { cluster.write(block) } else { cluster.damage(0, 2 * block) }
    if block % 3 == 1 { cluster.damage(1, 2 * block + 1) }
  }

  var auditor = Auditor(layout, 1)
  while auditor.request() is some(request) {
    auditor.receive(cluster.ask_all(request))
    so_far = auditor.report()
    expect so_far.repairs.map(repair => repair.block).is_sorted()
    expect so_far.inconsistent.is_sorted()
    expect so_far.mixed_generations.map(mixed => mixed.block).is_sorted()
    expect so_far.unfinished.map(blocks => blocks.first).is_sorted()
  }

  found = auditor.report()
  expect found.repairs.map(repair => repair.block) == List.filled_by(500, n => 3 * n)
  expect found.inconsistent == List.filled_by(500, n => 3 * n + 1)
  expect found.mixed_generations == List.filled_by(500, n => {
    MixedBlock { block: 3 * n + 2, generations: [u64(n + 1), u64(n + 1), u64(n + 1), 0] }
  })
}

// Site 1 misreads any span of more than a byte. There are more ranges than fit in a round.
test "unsteady ranges are listed in order of block, as soon as they're settled" {
  layout = Layout { code: ErasureCode.cauchy(2, 2), shard_size: 4096, block_size: 1 }
  var auditor = Auditor(layout, 1), blocks_read = 0
  while auditor.request() is some(request) {
    spans = (Request.decode(request) else panic("a bad request")).spans
    auditor.receive(List.filled_by(4, site => {
      wire.encode_reply(site, request, spans.map(span => {
        Stamp { generation: 0, signature: u64(site == 1 and span.end > span.start + 1) }
      }))
    }))

    blocks_read += spans.count(span => span.end == span.start + 1)
    expect auditor.report().unsteady == List.filled_by(blocks_read / 2, pair => {
      first = 4096 - blocks_read + 2 * pair
      Unsteady { blocks: Blocks { first, end: first + 2 }, site: 1 }
    })
  }

  expect blocks_read == 4096
}

test "a bad reply blames nobody, and its round can be sent again" {
  var cluster = cluster_of_64_blocks(2)
  cluster.damage(3, 700)
  var auditor = Auditor(cluster.layout, 1)
  auditor.receive(cluster.ask_all(auditor.request() else panic("no first round")))
  earlier = cluster.ask_all(auditor.request() else panic("no second round"))
  auditor.receive(earlier)

  request = auditor.request() else panic("no third round")
  var replies = cluster.ask_all(request)
  match each("garbled", "missing", "late", "swapped") {
    "garbled" => replies[2][8] ^= 1
    "missing" => replies[2] = []
    "late" => replies[2] = earlier[2]
    else => replies.swap(2, 4)
  }

  wasted = 6 * request.size + replies.sum(reply => reply.size)
  expect auditor.receive(replies) fails BadReply { site: 2 }
  expect auditor.request() == request

  while auditor.request() is some(next) { auditor.receive(cluster.ask_all(next)) }
  smooth = report_of(cluster)
  expect auditor.report()
    == Report { ..smooth, bytes_exchanged: smooth.bytes_exchanged + wasted, rounds: 8 }
}

test "an audit fails with the site whose reply is bad" {
  cluster = cluster_of_64_blocks(2)
  site = each(0..6)
  expect audit(cluster.layout, 1, request => {
    var replies = cluster.ask_all(request)
    replies[site] = []
    replies
  }) fails BadReply { site }
}

test "an audit fails with the site that its link left out" {
  cluster = cluster_of_64_blocks(2)
  site = each(0..6)
  expect audit(cluster.layout, 1, request => {
    var replies = cluster.ask_all(request)
    _ = replies.remove(site)
    replies
  }) fails BadReply { site }
}

test "replies that arrive after the last round are refused, and the report stays as it was" {
  cluster = cluster_of_64_blocks(2)
  var auditor = Auditor(cluster.layout, 1)
  replies = cluster.ask_all(auditor.request() else panic("no first round"))
  auditor.receive(replies)

  expect auditor.receive(replies) fails BadReply { site: 0 }
  expect auditor.receive([]) fails BadReply { site: 0 }
  expect auditor.report().is_clean()
  expect auditor.report() == Report { bytes_exchanged: 270, rounds: 1 }

  var of_no_bytes = Auditor(Layout { ..cluster.layout, shard_size: 0 }, 1)
  expect of_no_bytes.receive(replies) fails BadReply { site: 0 }
  expect of_no_bytes.receive([]) fails BadReply { site: 0 }
  expect of_no_bytes.report() == Report { bytes_exchanged: 0, rounds: 0 }
}

type Mishap = lose(u8) | repeat(u8) | swap(u8, u8) | stray(List<u8>)
type Mishaps = List<Mishap> where it.size <= 8

fn Mishap.befall(self, edit replies: List<List<u8>>) {
  count = replies.size
  match self {
    :stray(bytes) => replies.push(bytes)
    _ if count == 0 => {}
    :lose(at) => _ = replies.remove(Int(at) % count)
    :repeat(at) => replies.insert(Int(at) % count, copy replies[Int(at) % count])
    :swap(a, b) => replies.swap(Int(a) % count, Int(b) % count)
  }
}

test "any list of replies is accepted, or refused at its first wrong place" (mishaps: Mishaps) {
  cluster = cluster_of_64_blocks(2)
  var auditor = Auditor(cluster.layout, 1)
  request = auditor.request() else panic("no first round")
  sent = cluster.ask_all(request)
  var arrived = copy sent
  for mishap in mishaps { mishap.befall(edit arrived) }

  if arrived == sent {
    auditor.receive(arrived)
    expect auditor.report().is_clean()
    return
  }

  var site: Size = 0
  while arrived.get(site) == sent.get(site) { site += 1 }
  expect auditor.receive(arrived) fails BadReply { site }
  expect auditor.report() == Report {
    unfinished: [Blocks { first: 0, end: 64 }],
    bytes_exchanged: 6 * request.size + arrived.sum(reply => reply.size),
    rounds: 1,
  }
}

type RoundIndex = Int where 0 <= it < 7

// Each is the round whose replies a link delivers again, and what befalls them on the way.
type Repeats = List<(RoundIndex, Mishaps)> where it.size <= 4

test "repeats after any round are refused, and change no finding" (repeats: Repeats) {
  var cluster = cluster_of_64_blocks(2), delivered = List<List<List<u8>>>()
  cluster.damage(3, 700)
  var auditor = Auditor(cluster.layout, 1)
  while auditor.request() is some(request) {
    replies = cluster.ask_all(request)
    auditor.receive(replies)
    delivered.push(replies)

    for (round, mishaps) in repeats {
      var repeated = copy delivered[round % delivered.size], expected = auditor.report()
      for mishap in mishaps { mishap.befall(edit repeated) }
      if auditor.request() is some(pending) {
        expected.bytes_exchanged += 6 * pending.size + repeated.sum(reply => reply.size)
        expected.rounds += 1
      }

      expect auditor.receive(repeated) fails BadReply { site: 0 }
      expect auditor.report() == expected
    }
  }

  expect auditor.report().repairs == [Repair { block: 21, site: 3, generation: 0 }]
}

// The stamps are made up for each request, so a range's halves needn't bear out its own verdict.
test "an audit ends, and lists no block twice, whatever the sites reply" (size: u8, seed: u64) {
  layout = Layout { code: ErasureCode.cauchy(2, 2), shard_size: size, block_size: 1 }
  var rng = random.new(seed), ranges = 0
  found = audit(layout, seed, request => {
    spans = (Request.decode(request) else panic("a bad request")).spans
    ranges += spans.size
    expect ranges < 2 * layout.block_count()
    List.filled_by(4, site => {
      wire.encode_reply(site, request, spans.map(_ => {
        Stamp { generation: u64(rng.below(16) == 0), signature: u64(rng.below(2)) }
      }))
    })
  })

  listed = found.repairs.map(repair => repair.block)
    + found.inconsistent
    + found.mixed_generations.map(mixed => mixed.block)
  expect Set.of(listed).size == listed.size and listed.all(block => block < size)
  expect found.unfinished.is_empty()
  expect found.bytes_exchanged == 4 * (13 * found.rounds + 32 * ranges)
}

test "an audit that's stopped early isn't clean, and says what's left" {
  var cluster = cluster_of_64_blocks(2)
  cluster.damage(3, 700)
  var auditor = Auditor(cluster.layout, 1)
  expect auditor.report().unfinished == [Blocks { first: 0, end: 64 }]
  while auditor.bytes_exchanged() < 500 and auditor.request() is some(request) {
    auditor.receive(cluster.ask_all(request))
  }

  found = auditor.report()
  expect not found.is_clean() and found.repairs.is_empty()
  expect found.unfinished == [Blocks { first: 0, end: 16 }, Blocks { first: 16, end: 32 }]
}

test "the running count is the report's, and a round adds at most 32,781 bytes a site to it" {
  var cluster =
    Cluster(Layout { code: ErasureCode.cauchy(1, 1), shard_size: 4096, block_size: 1 }, 1)
  for offset in 0..4096 { cluster.damage(0, offset) }

  var auditor = Auditor(cluster.layout, 1), largest_round = 0
  while auditor.request() is some(request) {
    before = auditor.bytes_exchanged()
    auditor.receive(cluster.ask_all(request))
    expect auditor.bytes_exchanged() == auditor.report().bytes_exchanged
    largest_round = max(largest_round, auditor.bytes_exchanged() - before)
  }

  expect largest_round == 2 * 32_781
}

data LinkDown {}

fn ask_over_dead_link(_request: [u8]) -> List<List<u8>> { fail LinkDown {} }

test "a link's own failure reaches the caller" {
  expect audit(cluster_of_64_blocks(2).layout, 1, ask_over_dead_link) fails LinkDown {}
}

// No shard this large fits in memory, so the replies are written by hand. They're those of shards
// that are all zeros, apart from site 2's last byte, which is 1.
test "a bit in the largest possible shard is found with under 4 KB a site" {
  layout = Layout { code: ErasureCode.cauchy(4, 2), shard_size: 1 << 56, block_size: 4096 }
  offset = (1 << 56) - 1
  found = audit(layout, 1, request => {
    spans = (Request.decode(request) else panic("a bad request")).spans
    List.filled_by(6, site => {
      wire.encode_reply(site, request, spans.map(span => {
        Stamp { generation: 0, signature: if site == 2 and span.end > offset { 1 } else { 0 } }
      }))
    })
  })

  expect found.repairs == [Repair { block: offset / 4096, site: 2, generation: 0 }]
  expect found.bytes_exchanged == 6 * (45 + 44 * 77)
}
