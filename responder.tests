import ./signature { Challenge }

const shard = "a shard of 28 made-up bytes."
const challenge = Challenge { low_terms: 0x0123_4567_89ab_cdef }

fn request_for(spans: [Span]) -> List<u8> { Request { challenge, spans }.encode() }

fn read_shard(span: Span, edit signer: Signer) -> Generation {
  signer.add(shard.bytes[span.start..span.end])
  u64(span.end)
}

test "each span gets its own stamp" {
  request = request_for([Span { start: 0, end: 12 }, Span { start: 12, end: 28 }])
  reply = answer(request, 3, shard.size, read_shard)
  stamps = [
    Stamp { generation: 12, signature: challenge.sign_slowly(shard.bytes[..12]) },
    Stamp { generation: 28, signature: challenge.sign_slowly(shard.bytes[12..]) },
  ]

  expect wire.decode_reply(3, request, 2, reply) == copy stamps[..]
}

test "a request that can't be met is refused" {
  span = Span { start: 20, end: 29 }
  expect answer(request_for([span]), 0, shard.size, read_shard) fails CantAnswer.outside_shard(span)
  expect answer("hello", 0, shard.size, read_shard) fails CantAnswer.malformed_request
}

test "a read of the wrong size isn't signed" {
  span = Span { start: 0, end: 10 }
  size = each(0, 9, 11)
  expect answer(request_for([span]), 0, shard.size, (_, edit signer) => {
    signer.add(shard.bytes[..size])
    0
  }) fails CantAnswer.wrong_size_read(span)
}

// Its signature is under the earlier challenge, and so would look like damage.
test "a signer that was kept from an earlier audit isn't used" {
  whole = Span { start: 0, end: 28 }
  var kept: Signer? = none
  _ = answer(request_for([whole]), 0, shard.size, (span, edit signer) => {
    generation = read_shard(span, edit signer)
    kept = signer
    generation
  })

  later = Request { challenge: Challenge { low_terms: 7 }, spans: [whole] }.encode()
  expect answer(later, 0, shard.size, (_, edit signer) => {
    signer = kept else panic("no signer was kept")
    28
  }) fails CantAnswer.wrong_signer(whole)
}

data DiskError {}

fn read_broken_disk(_span: Span, edit _signer: Signer) -> Generation { fail DiskError {} }

test "the reader's own failure reaches the caller" {
  request = request_for([Span { start: 0, end: 10 }])
  expect answer(request, 0, shard.size, read_broken_disk) fails DiskError {}
}
