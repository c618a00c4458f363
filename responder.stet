// A site's half of an audit.

pub module

import splitmix
import ./parityaudit { BlockSize, Generation, Signer, Span }
import ./signature { Challenge }
import ./verdict { Stamp }
import ./wire { Request }

pub type CantAnswer =
  | malformed_request
  | outside_shard(Span)
  | wrong_size_read(Span)
  | wrong_signer(Span)

CantAnswer is Shown {
  fn text(self) -> Text {
    match self {
      :malformed_request => "the audit request is malformed"
      :outside_shard(span) => "bytes {span.start}..{span.end} go past the end of the shard"
      :wrong_size_read(span) => "reading bytes {span.start}..{span.end} gave too few or too many"
      :wrong_signer(span) => "bytes {span.start}..{span.end} were signed for another audit"
    }
  }
}

// Returns a site's reply to an auditor's request.
//
// For each span, read_span adds those bytes of the shard to the signer, and returns their
// generation, which generation_of works out. No write may land on the span while it does so.
pub fn answer<E>(
  request: [u8],
  site: Size,
  shard_size: Size,
  read_span: fn(Span, edit Signer) -> Generation fails E,
) -> List<u8> fails E | CantAnswer {
  // The reply has a stamp for each span, in order, of just what read_span gave for that span.
  claim if succeeds {
    Request.decode(request) is some(asked)
      and wire.is_reply(site, request, asked.spans.size, result)
      and every index, span in asked.spans {
        was_read(asked.challenge, span, wire.stamp_in(result, index))
      }
  }

  // It only refuses for the reason that it gives, if read_span's own failure is of another type.
  claim if fails CantAnswer.malformed_request { Request.decode(request) is none }
  claim if fails CantAnswer.outside_shard(span) {
    span.end > shard_size and Request.decode(request) is some(asked) and asked.spans.has(span)
  }

  claim if fails CantAnswer.wrong_size_read(_) {
    any read_afresh(span, signer) returned _ { signer.signed.size != span.end - span.start }
  }

  claim if fails CantAnswer.wrong_signer(_) {
    Request.decode(request) is some(asked)
      and any read_afresh(_, signer) returned _ { signer.challenge != asked.challenge }
  }

  decoded = Request.decode(request) else fail CantAnswer.malformed_request
  var signer = Signer(decoded.challenge), stamps = List<Stamp>()
  for index, span in decoded.spans {
    invariant stamps.size == index and signer.challenge == decoded.challenge
    invariant every earlier in 0..index {
      was_read(decoded.challenge, decoded.spans[earlier], stamps[earlier])
    }

    if span.end > shard_size { fail CantAnswer.outside_shard(span) }
    generation = read_afresh(span, edit signer, read_span)

    // Another challenge's signature would get a healthy shard blamed, and so would a short read's.
    if signer.challenge != decoded.challenge { fail CantAnswer.wrong_signer(span) }
    if signer.bytes_signed != span.end - span.start { fail CantAnswer.wrong_size_read(span) }
    stamps.push(Stamp { generation, signature: signer.signature })
  }

  wire.encode_reply(site, request, stamps)
}

// Returns a span's generation, given the number of the last write to each of the shard's sectors. A
// sector is the least that one of your writes can cover, and needn't be the audit's block.
//
// If one write covers the span, this is its number. Otherwise it's a hash of which write each byte
// has. The newest write's number wouldn't do, since it would hide an earlier one that a site lost.
pub fn generation_of(span: Span, last_writes: [u64], sector_size: BlockSize) -> Generation {
  require span.end.ceil_div(sector_size) <= last_writes.size

  first = span.start / sector_size
  hash_writes(last_writes[first..span.end.ceil_div(sector_size)], first, sector_size)
}

// It takes in each offset where the write changes, so sites needn't have the same size of sector.
fn hash_writes(writes: [u64], first_sector: Size, sector_size: BlockSize) -> Generation {
  require not writes.is_empty()

  claim if writes.all(write => write == writes[0]) { result == writes[0] }

  var hash = writes[0]
  for at in 1..writes.size {
    if writes[at] == writes[at - 1] { continue }
    offset = u64((first_sector + at) * sector_size)
    hash = splitmix.mix(splitmix.mix(hash) ^ offset) ^ writes[at]
  }

  hash
}

fn read_afresh<E>(
  span: Span,
  edit signer: Signer,
  read_span: fn(Span, edit Signer) -> Generation fails E,
) -> Generation fails E {
  signer.reset()
  read_span(span, edit signer)
}

// Whether a read of this span gave the stamp's generation, and as many bytes as the span has, whose
// plain signature is the stamp's.
spec fn was_read(challenge: Challenge, span: Span, stamp: Stamp) -> Bool {
  any read_afresh(which, signer) returned generation {
    which == span
      and stamp.generation == generation
      and stamp.signature == challenge.signature_of(signer.signed)
      and signer.signed.size == span.end - span.start
  }
}
