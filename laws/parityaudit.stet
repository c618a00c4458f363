// Steps of the proof that a round keeps an Auditor's claims.

part of parityaudit

proof fn a_round_adds_answers(before: Auditor, after: Auditor, request: [u8], replies: [List<u8>]) {
  require before.is_asked_by(request),
    evidence.add_round(
      before.search.judgments,
      after.search.judgments,
      before.search.batch(),
      replies,
    )
  claim every at in before.search.judgments.size..after.search.judgments.size {
    evidence.is_answer(
      after.search.judgments[at],
      before.layout,
      before.challenge,
      request,
      replies,
    )
  }
}

// Just the present sites reply, so counting the replies counts the requests.
proof fn a_good_round_is_counted(is_absent: [Bool], spans: Int, exchange: Exchange) {
  require spans >= 0, exchange.replies.size == is_absent.size
  require every site, reply in exchange.replies {
    reply.size == if is_absent[site] { 0 } else { wire.reply_size(spans) }
  }

  claim exchange.bytes()
    == is_absent.count(absent => not absent) * exchange.request_size
      + exchange.replies.sum(reply => reply.size)
}

// A round adds no more to the traffic than its ranges would in a round each.
proof fn a_round_costs_little(present: Int, sites: Int, judged: Int, spans: Int) {
  require 0 <= present <= sites, spans >= 1
  claim wire.exchange_size(1) * sites * judged + present * wire.exchange_size(spans)
    <= wire.exchange_size(1) * sites * (judged + spans)
}
