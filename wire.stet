// The two messages that cross the link. Numbers are little-endian.
//
//   request: format (1 byte), challenge (8), and for each span its start (8) and end (8)
//   reply:   for each span its generation (8) and signature (8), and then a seal (4)
//
// The seal is the CRC-32C of the site's number (8), the request and the rest of the reply. Without
// it, a reply that was garbled, late or from another site would look like damage to a shard.

must only panic explicitly

import crc
import ./signature { Challenge }
import ./verdict { Stamp }

const format: u8 = 1
const request_header_size = 9
const span_size = 16
const stamp_size = 16
const seal_size = 4

// The bytes of a shard from start up to, but not including, end.
pub data Span { start: Size, end: Size } where start < end

pub data Request { challenge: Challenge, spans: List<Span> }

pub fn Request.encode(self) -> List<u8> {
  claim is_request(result, @challenge, @spans)

  var bytes: List<u8> = [format]
  bytes.put_le64(@challenge.low_terms)
  for index, span in @spans {
    invariant is_request(bytes, @challenge, @spans[..index])

    bytes.put_le64(u64(span.start))
    bytes.put_le64(u64(span.end))
  }

  bytes
}

pub fn Request.decode(bytes: [u8]) -> Request? {
  claim if result is some(request) {
    is_request(bytes, request.challenge, request.spans)
  } else {
    every request: Request { not is_request(bytes, request.challenge, request.spans) }
  }

  if bytes.size < request_header_size or bytes[0] != format { return none }
  body = bytes[request_header_size..]
  if body.size % span_size != 0 { return none }

  var spans = List<Span>()
  for index in 0..body.size / span_size {
    start = try Size.of(body.load_le64(index * span_size))
    end = try Size.of(body.load_le64(index * span_size + 8))
    if start >= end { return none }
    spans.push(Span { start, end })
  }

  Request { challenge: Challenge { low_terms: bytes.load_le64(1) }, spans }
}

pub fn encode_reply(site: Size, request: [u8], stamps: [Stamp]) -> List<u8> {
  claim is_reply(site, request, stamps.size, result) and has_stamps(result, stamps)

  var reply = List<u8>()
  for index, stamp in stamps {
    invariant reply.size == stamp_offset(index)

    reply.put_le64(stamp.generation)
    reply.put_le64(stamp.signature)
  }

  reply.put_le32(seal(site, request, reply))
  reply
}

// Returns none unless this is the site's reply to this request, which asked for `count` spans.
pub fn decode_reply(site: Size, request: [u8], count: Size, reply: [u8]) -> List<Stamp>? {
  claim (result is not none) == is_reply(site, request, count, reply)
  claim if result is some(stamps) { stamps.size == count and has_stamps(reply, stamps) }

  if reply.size != count * stamp_size + seal_size { return none }
  body = reply[..count * stamp_size]
  if reply.load_le32(body.size) != seal(site, request, body) { return none }

  var stamps = List<Stamp>()
  for index in 0..count {
    at = index * stamp_size
    stamps.push(Stamp { generation: body.load_le64(at), signature: body.load_le64(at + 8) })
  }

  stamps
}

// Returns each site's stamps, up to the first reply that's bad or missing. An absent site has no
// stamps.
pub fn decode_replies(
  is_absent: [Bool],
  request: [u8],
  count: Size,
  replies: [List<u8>],
) -> List<List<Stamp>> {
  spec places = min(is_absent.size, replies.size)
  claim result.size <= places
  claim if result.size < places {
    not belongs_at(result.size, is_absent[result.size], request, count, replies[result.size])
  }

  claim every site, stamps in result {
    belongs_at(site, is_absent[site], request, count, replies[site])
      and stamps.size == (if is_absent[site] { 0 } else { count })
      and has_stamps(replies[site], stamps)
  }

  var stamps_by_site = List<List<Stamp>>()
  for site in 0..min(is_absent.size, replies.size) {
    if is_absent[site] {
      if not replies[site].is_empty() { break }
      stamps_by_site.push([])
    } else {
      stamps = decode_reply(site, request, count, replies[site]) else break
      stamps_by_site.push(stamps)
    }
  }

  stamps_by_site
}

fn seal(site: Size, request: [u8], body: [u8]) -> u32 {
  crc.crc32c(crc.crc32c(crc.crc32c(0, u64(site).le_bytes()), request), body)
}

// The claims above are written in terms of these definitions. They follow the table at the top, and
// use none of the code's constants, so that one slip can't change both.

const challenge_offset = 1
const bytes_per_span = 8 + 8
const bytes_per_stamp = 8 + 8

pub spec fn span_start_offset(index: Int) -> Int { challenge_offset + 8 + bytes_per_span * index }

pub spec fn span_end_offset(index: Int) -> Int { span_start_offset(index) + 8 }

pub spec fn stamp_offset(index: Int) -> Int { bytes_per_stamp * index }

pub spec fn request_size(spans: Int) -> Int { span_start_offset(spans) }

pub spec fn reply_size(spans: Int) -> Int { stamp_offset(spans) + 4 }

// What a request and its reply cost one site.
pub spec fn exchange_size(spans: Int) -> Int {
  // These are the numbers that README.md gives.
  claim result == 13 + 32 * spans

  request_size(spans) + reply_size(spans)
}

pub spec fn span_count(request: [u8]) -> Int { (request.size - request_size(0)) / bytes_per_span }

pub spec fn is_request(bytes: [u8], challenge: Challenge, spans: [Span]) -> Bool {
  bytes.size == request_size(spans.size)
    and bytes[0] == 1
    and bytes.load_le64(challenge_offset) == challenge.low_terms
    and every index, span in spans {
      bytes.load_le64(span_start_offset(index)) == span.start
        and bytes.load_le64(span_end_offset(index)) == span.end
    }
}

// Whether a request has this challenge, and this span at this position.
pub spec fn asks_for(bytes: [u8], challenge: Challenge, index: Int, span: Span) -> Bool {
  index >= 0
    and request_size(index + 1) <= bytes.size
    and bytes.load_le64(challenge_offset) == challenge.low_terms
    and bytes.load_le64(span_start_offset(index)) == span.start
    and bytes.load_le64(span_end_offset(index)) == span.end
}

// Whether these are the sites' replies to a request, in order, given which sites are absent. A
// proof's lists can be any size, so it says that these are no longer than the code's can be.
pub spec fn are_replies(is_absent: [Bool], request: [u8], replies: [List<u8>]) -> Bool {
  opaque

  request_size(0) <= request.size <= Size.max_items()
    and replies.size == is_absent.size <= Size.max_items()
    and every site, reply in replies {
      belongs_at(site, is_absent[site], request, span_count(request), reply)
    }
}

// Whether this belongs in the site's place in a list of replies. An absent site's place is empty.
pub spec fn belongs_at(
  site: Size,
  is_absent: Bool,
  request: [u8],
  count: Size,
  reply: [u8],
) -> Bool {
  if is_absent { reply.is_empty() } else { is_reply(site, request, count, reply) }
}

// Whether this has `count` stamps, and is sealed for this site and request.
pub spec fn is_reply(site: Size, request: [u8], count: Size, reply: [u8]) -> Bool {
  heading = crc.crc32c_of(crc.crc32c_of(0, u64(site).le_bytes()), request)
  seal_offset = stamp_offset(count)
  reply.size == reply_size(count)
    and reply.load_le32(seal_offset) == crc.crc32c_of(heading, reply[..seal_offset])
}

pub spec fn has_stamps(reply: [u8], stamps: [Stamp]) -> Bool {
  stamp_offset(stamps.size) <= reply.size
    and every index, stamp in stamps { stamp_in(reply, index) == stamp }
}

// Whether each present site has the `count` stamps that are in its reply, and an absent one has
// neither stamps nor a reply.
pub spec fn are_stamps_in(
  replies: [List<u8>],
  is_absent: [Bool],
  count: Int,
  stamps_by_site: [List<Stamp>],
) -> Bool {
  stamps_by_site.size == replies.size == is_absent.size and every site, stamps in stamps_by_site {
    if is_absent[site] {
      stamps.is_empty() and replies[site].is_empty()
    } else {
      stamps.size == count and has_stamps(replies[site], stamps)
    }
  }
}

pub spec fn stamp_in(reply: [u8], index: Int) -> Stamp {
  opaque

  require 0 <= index, stamp_offset(index + 1) <= reply.size

  at = stamp_offset(index)
  Stamp { generation: reply.load_le64(at), signature: reply.load_le64(at + 8) }
}

pub proof fn good_replies_add_up(is_absent: [Bool], count: Int, replies: [List<u8>]) {
  require replies.size == is_absent.size
  require every site, reply in replies {
    reply.size == if is_absent[site] { 0 } else { reply_size(count) }
  }

  decreases replies.size
  claim replies.sum(reply => reply.size)
    == is_absent.count(absent => not absent) * reply_size(count)
  claim if count >= 0 {
    replies.count(reply => not reply.is_empty()) == is_absent.count(absent => not absent)
  }

  if replies.size > 0 {
    good_replies_add_up(is_absent[..replies.size - 1], count, replies[..replies.size - 1])
  }
}
