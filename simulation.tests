import ./erasure_code { ErasureCode }
import ./signature { Challenge }
import ./wire { Request, Span }

// Four blocks, of which the last has five bytes.
fn small_cluster() -> Cluster {
  Cluster(Layout { code: ErasureCode.cauchy(2, 2), shard_size: 35, block_size: 10 }, 1)
}

fn Cluster.agrees(self) -> Bool {
  @layout.code.parity_of([copy @shard(0), copy @shard(1)]) == [copy @shard(2), copy @shard(3)]
}

fn Cluster.generation_at(self, site: Size, start: Size, end: Size) -> Generation {
  request = Request { challenge: Challenge { low_terms: 1 }, spans: [Span { start, end }] }.encode()
  stamps = wire.decode_reply(site, request, 1, @ask_all(request)[site]) else panic("a bad reply")
  stamps[0].generation
}

test "the shards agree until one is damaged, and again once the block is rewritten" {
  var cluster = small_cluster()
  expect cluster.agrees() and cluster.shard(0) != cluster.shard(1)
  cluster.damage(each(0..4), 34)
  expect not cluster.agrees()
  cluster.write(3)
  expect cluster.agrees()
}

test "a span within one block has the generation of that block's last write" {
  var cluster = small_cluster()
  cluster.write(2)
  cluster.write(0)
  expect cluster.generation_at(1, 10, 20) == 0
  expect cluster.generation_at(1, 20, 21) == 1
  expect cluster.generation_at(1, 0, 10) == 2
}

test "a paused site gets its writes when it resumes" {
  var cluster = small_cluster()
  cluster.pause(3)
  cluster.write(1)
  cluster.write(1)
  expect not cluster.agrees() and cluster.generation_at(3, 0, 35) == 0
  cluster.resume(3)
  expect cluster.agrees() and cluster.generation_at(3, 10, 20) == 2
  expect cluster.generation_at(3, 0, 35) == cluster.generation_at(0, 0, 35)
}

test "a site that's down gives an empty reply, and gets its writes when it's brought back" {
  var cluster = small_cluster()
  request = Request { challenge: Challenge { low_terms: 1 }, spans: [Span { start: 0, end: 9 }] }
  var expected = cluster.ask_all(request.encode())
  expected[3] = []

  cluster.take_down(3)
  cluster.write(1)
  expect cluster.ask_all(request.encode()) == expected and not cluster.agrees()
  cluster.bring_back(3)
  expect cluster.agrees() and cluster.generation_at(3, 10, 20) == 1
}

test "writes wait until a site is neither paused nor down" {
  var cluster = small_cluster()
  cluster.pause(3)
  cluster.take_down(3)
  cluster.write(1)
  resumes_first = each(true, false)
  if resumes_first { cluster.resume(3) } else { cluster.bring_back(3) }
  expect not cluster.agrees()
  if resumes_first { cluster.bring_back(3) } else { cluster.resume(3) }
  expect cluster.agrees()
}

test "a later write doesn't hide one that a site lost" {
  var cluster = small_cluster()
  cluster.pause(3)
  cluster.write(1)
  cluster.lose_writes(3)
  cluster.write(2)
  cluster.resume(3)
  expect not cluster.agrees()
  expect cluster.generation_at(3, 20, 30) == 2 and cluster.generation_at(3, 10, 20) == 0
  expect cluster.generation_at(3, 0, 35) != cluster.generation_at(0, 0, 35)
}

type Block = Int where 0 <= it < 4
type Offset = Int where 0 <= it < 35

test "two sites give a span one generation just when they have the same writes all through it" (
  writes: List<(Block, Bool)>,
  ends: (Offset, Offset),
) {
  var cluster = small_cluster(), is_stale = [false; 4]
  for (block, is_lost) in writes {
    cluster.pause(3)
    cluster.write(block)
    if is_lost { cluster.lose_writes(3) }
    cluster.resume(3)
    is_stale[block] = is_lost
  }

  (first, last) = (min(ends.0, ends.1), max(ends.0, ends.1))
  expect (cluster.generation_at(0, first, last + 1) != cluster.generation_at(3, first, last + 1))
    == is_stale[first / 10..last / 10 + 1].has(true)
}
