// Calls that stand for those of any importer. They're only here for their proofs.

part of proved

// A claim on a function that takes a closure is proved for the closures that this package passes.
// These two can return anything, or fail, so the claims of `audit` and `answer` hold for any link
// and any disk.
pub port Outside {
  ask_all(request: [u8]) -> List<List<u8>> fails Down
  next_chunk(span: Span) -> List<u8>? fails Down
  generation_of(span: Span) -> Generation fails Down
}

pub data Down {}

pub fn audit_over_any_link(layout: Layout, seed: u64, absent: [Size], range: Blocks?) -> Report {
  parityaudit.audit(layout, seed, request => Outside.ask_all(request), absent, range)
}

// A reader can also put any other signer in place of the one that it's lent.
pub fn answer_from_any_disk(
  request: [u8],
  site: Size,
  shard_size: Size,
  kept: Map<Span, Signer>,
) -> List<u8> {
  responder.answer(request, site, shard_size, (span, edit signer) => {
    if kept.get(span) is some(other) { signer = other }
    while Outside.next_chunk(span) is some(chunk) { signer.add(chunk) }
    Outside.generation_of(span)
  })
}
