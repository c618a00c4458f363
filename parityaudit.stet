// Checks that distant data and parity shards agree, by exchanging short algebraic signatures.
//
// This is the auditor's half. Each site answers with the module `responder`, and the caller carries
// the messages between them.

pub module

import ./erasure_code
import ./layout
import ./report
import ./signature { Challenge }
import ./signer
import ./verdict { Stamp }
import ./wire { Request }

pub type ErasureCode = erasure_code.ErasureCode
pub type BadCode = erasure_code.BadCode
pub type Layout = layout.Layout
pub type BlockSize = layout.BlockSize
pub type Blocks = layout.Blocks
pub type Span = wire.Span
pub type Generation = verdict.Generation
pub type Signer = signer.Signer
pub type Report = report.Report
pub type Repair = report.Repair

// This keeps a message to about 16 KiB. Any other ranges wait for a later round.
const max_ranges_per_round = 1024

pub data BadReply { site: Size }

BadReply is Shown {
  fn text(self) -> Text {
    "site {@site}'s reply is garbled, or isn't its reply to this request"
  }
}

// Runs a whole audit. ask_all sends a request to every site, and returns their replies in order.
// Use a new random seed each time, so that no damage can hide from one audit after another.
pub fn audit<E>(
  take layout: Layout,
  seed: u64,
  ask_all: fn([u8]) -> List<List<u8>> fails E,
) -> Report fails E | BadReply {
  var auditor = Auditor(layout, seed)
  while auditor.request() is some(request) { auditor.receive(ask_all(request)) }
  auditor.report()
}

// An audit that's run a round at a time, for a caller that wants to retry a round or stop early.
pub type Auditor { pub readonly layout: Layout, challenge: Challenge, found: Report }

pub fn Auditor.new(take layout: Layout, seed: u64) -> Auditor {
  claim result.challenge == Challenge.from_seed(seed)

  var found = Report {}
  if layout.block_count() > 0 {
    found.unfinished.push(Blocks { first: 0, end: layout.block_count() })
  }

  Auditor { layout, challenge: Challenge.from_seed(seed), found }
}

// Returns what to send to every site, or none if the audit has finished. It stays the same until
// its replies have been accepted.
pub fn Auditor.request(self) -> List<u8>? {
  if @found.unfinished.is_empty() { return none }
  Request { challenge: @challenge, spans: @batch().map(blocks => @layout.span_of(blocks)) }.encode()
}

// The newest ranges go first, which keeps the list of them short however much is damaged.
fn Auditor.batch(self) -> [Blocks] { @found.unfinished.last_items(max_ranges_per_round) }

// Takes every site's reply to the request, in order. If one is refused, the round's traffic is
// counted and nothing else changes, so the request can be sent again.
pub fn Auditor.receive(edit self, replies: [List<u8>]) fails BadReply {
  require replies.size == @layout.code.sites()

  claim if fails {
    @found
      == Report { ..old @found, bytes_exchanged: @found.bytes_exchanged, rounds: @found.rounds }
  }

  request = @request() else panic("the audit has finished, so there's no request to reply to")
  @found.rounds += 1
  @found.bytes_exchanged += replies.size * request.size + replies.sum(reply => reply.size)

  batch = copy @batch()
  var stamps_by_site = List<List<Stamp>>()
  for site, reply in replies {
    stamps = wire.decode_reply(site, request, batch.size, reply) else fail BadReply { site }
    stamps_by_site.push(stamps)
  }

  @found.unfinished.truncate(@found.unfinished.size - batch.size)
  for index, blocks in batch {
    stamps = stamps_by_site.map(of_site => of_site[index])
    @found.record(blocks, verdict.judge(@layout.code, stamps), stamps[0].generation)
  }
}

pub fn Auditor.bytes_exchanged(self) -> Int { @found.bytes_exchanged }

// Returns what's been found so far, with each list in order of block.
pub fn Auditor.report(self) -> Report {
  var sorted = copy @found
  sorted.sort()
  sorted
}
