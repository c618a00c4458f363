import ./signature { Challenge }

const shard = "a shard of 28 made-up bytes."
const challenge = Challenge { low_terms: 0x0123_4567_89ab_cdef }

fn request_for(spans: [Span]) -> List<u8> { Request { challenge, spans }.encode() }

fn read_shard(span: Span, edit signer: Signer) -> Generation {
  signer.add(shard.bytes[span.start..span.end])
  u64(span.end)
}

test "each span gets its own stamp" {
  request = request_for([Span { start: 0, end: 12 }, Span { start: 12, end: 28 }])
  reply = answer(request, 3, shard.size, read_shard)
  stamps = [
    Stamp { generation: 12, signature: challenge.sign_slowly(shard.bytes[..12]) },
    Stamp { generation: 28, signature: challenge.sign_slowly(shard.bytes[12..]) },
  ]

  expect wire.decode_reply(3, request, 2, reply) == copy stamps[..]
}

test "a request that can't be met is refused" {
  span = Span { start: 20, end: 29 }
  expect answer(request_for([span]), 0, shard.size, read_shard) fails CantAnswer.outside_shard(span)
  expect answer("hello", 0, shard.size, read_shard) fails CantAnswer.malformed_request
}

test "a site that's cut short refuses just the requests for bytes that it lacks" {
  span = Span { start: 4, end: each(5..=28) }
  request = request_for([span])
  if span.end <= 20 {
    expect answer(request, 0, 20, read_shard) == answer(request, 0, shard.size, read_shard)
  } else {
    expect answer(request, 0, 20, read_shard) fails CantAnswer.outside_shard(span)
  }
}

test "a read of the wrong size isn't signed" {
  span = Span { start: 0, end: 10 }
  size = each(0, 9, 11)
  expect answer(request_for([span]), 0, shard.size, (_, edit signer) => {
    signer.add(shard.bytes[..size])
    0
  }) fails CantAnswer.wrong_size_read(span)
}

// Its signature is under the earlier challenge, and so would look like damage.
test "a signer that was kept from an earlier audit isn't used" {
  whole = Span { start: 0, end: 28 }
  var kept: Signer? = none
  _ = answer(request_for([whole]), 0, shard.size, (span, edit signer) => {
    generation = read_shard(span, edit signer)
    kept = signer
    generation
  })

  later = Request { challenge: Challenge { low_terms: 7 }, spans: [whole] }.encode()
  expect answer(later, 0, shard.size, (_, edit signer) => {
    signer = kept else panic("no signer was kept")
    28
  }) fails CantAnswer.wrong_signer(whole)
}

data DiskError {}

fn read_broken_disk(_span: Span, edit _signer: Signer) -> Generation { fail DiskError {} }

test "the reader's own failure reaches the caller" {
  request = request_for([Span { start: 0, end: 10 }])
  expect answer(request, 0, shard.size, read_broken_disk) fails DiskError {}
}

// Sites that run different versions have to agree. A separate program gave this.
test "a known generation" {
  expect generation_of(Span { start: 100, end: 2000 }, [5, 5, 0, 9, 7], 512)
    == 0xd020_3e06_c82c_cdfe
}

// There are few write numbers, so that neighbors often have the same one.
type WriteNumber = u64 where it <= 2
type Offset = Int where 0 <= it < 12

test "generations match just when each byte has the same write, whatever the sectors" (
  in_threes: [WriteNumber; 4],
  changed: Offset,
  write: WriteNumber,
  ends: (Offset, Offset),
) {
  span = Span { start: min(ends.0, ends.1), end: max(ends.0, ends.1) + 1 }
  var by_byte = List.filled_by(12, offset => u64(in_threes[offset / 3]))
  is_same = by_byte[changed] == write or not (span.start <= changed < span.end)
  by_byte[changed] = write
  coarse = generation_of(span, in_threes.map(number => u64(number)), 3)
  expect (coarse == generation_of(span, by_byte, 1)) == is_same
}

test "a write that only reached some of its sectors has another generation" {
  span = Span { start: 0, end: 3 }
  expect generation_of(span, [1, 1, 0], 1) != generation_of(span, [1, 0, 0], 1)
}
