// A site's half of an audit.

pub module

import ./parityaudit { Generation, Signer, Span }
import ./verdict { Stamp }
import ./wire { Request }

pub type CantAnswer = malformed_request | outside_shard(Span) | wrong_size_read(Span)

CantAnswer is Shown {
  fn text(self) -> Text {
    match self {
      :malformed_request => "the audit request is malformed"
      :outside_shard(span) => "bytes {span.start}..{span.end} go past the end of the shard"
      :wrong_size_read(span) => "reading bytes {span.start}..{span.end} gave too few or too many"
    }
  }
}

// Returns a site's reply to an auditor's request.
//
// For each span, read_span adds those bytes of the shard to the signer, and returns the generation
// of the last write that touched any of them. No write may land on the span while it does so.
// Sites that give one generation for a block must have applied the same writes to its bytes.
pub fn answer<E>(
  request: [u8],
  site: Size,
  shard_size: Size,
  read_span: fn(Span, edit Signer) -> Generation fails E,
) -> List<u8> fails E | CantAnswer {
  decoded = Request.decode(request) else fail CantAnswer.malformed_request
  var signer = Signer(decoded.challenge), stamps = List<Stamp>()
  for span in decoded.spans {
    if span.end > shard_size { fail CantAnswer.outside_shard(span) }
    signer.reset()
    generation = read_span(span, edit signer)

    // The signature of a short read would get a healthy shard blamed.
    if signer.bytes_signed != span.end - span.start { fail CantAnswer.wrong_size_read(span) }
    stamps.push(Stamp { generation, signature: signer.signature })
  }

  wire.encode_reply(site, request, stamps)
}
