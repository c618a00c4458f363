import codec

fn sample_request() -> List<u8> {
  challenge = Challenge { low_terms: 0x1122_3344_5566_7788 }
  Request { challenge, spans: [Span { start: 4096, end: 8192 }] }.encode()
}

fn sample_reply() -> List<u8> {
  encode_reply(2, sample_request(), [Stamp { generation: 5, signature: 0xabcd }])
}

test "the messages have the documented layout" {
  expect codec.hex(sample_request()) == "01887766554433221100100000000000000020000000000000"
  expect codec.hex(sample_reply()) == "0500000000000000cdab0000000000007e4ef9ac"
}

test "a request reads back" (request: Request) {
  expect Request.decode(request.encode()) == request
}

test "a reply reads back" (site: Size, request: List<u8>, stamps: List<Stamp>) {
  expect decode_reply(site, request, stamps.size, encode_reply(site, request, stamps)) == stamps
}

test "a malformed request is refused" {
  var request = sample_request()
  expect Request.decode(request[..each(0, 8, 10, 24)]) is none

  // Another format, a start after the end, and an end that no shard could have.
  request[each(0, 11, 24)] = 0xff
  expect Request.decode(request) is none
}

test "a reply with any bit flipped is refused" {
  for bit in 0..8 * sample_reply().size {
    var reply = sample_reply()
    reply[bit / 8] ^= u8(1) << (bit % 8)
    expect decode_reply(2, sample_request(), 1, reply) is none
  }
}

test "a reply to a request with any bit flipped is refused" {
  for bit in 0..8 * sample_request().size {
    var request = sample_request()
    request[bit / 8] ^= u8(1) << (bit % 8)
    expect decode_reply(2, request, 1, sample_reply()) is none
  }
}

test "a reply from another site, or of another size, is refused" {
  expect decode_reply(2, sample_request(), 1, sample_reply()) is not none
  expect decode_reply(3, sample_request(), 1, sample_reply()) is none
  expect decode_reply(2, sample_request(), each(0, 2), sample_reply()) is none
  expect decode_reply(2, sample_request(), 1, sample_reply()[..each(0, 19)]) is none
}
