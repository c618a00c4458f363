#!/bin/sh
# A program can be released whichever public calls it uses. Run this from the package's folder after
# you change a claim or a proof. It takes several minutes.
#
# A release proves just the claims that its program reaches, so one program that passes doesn't
# speak for another. Each of these has a call or a few, and as little else as it can.
. test/helpers/importer.sh

failures=0

# Releases a program whose main has the statements $2, with any declarations $3 beside it.
try() {
  if release > "$scratch/log" 2>&1 <<END
import hospital/parityaudit { Auditor, BadReply, Blocks, ErasureCode, Layout, Report, Span }
import hospital/parityaudit/responder
import hospital/parityaudit/simulation { Cluster }
import tasks

$3

fn main() {
  $2
}
END
  then
    echo "released: $1"
  else
    echo "FAILED: $1: $(tail -n 1 "$scratch/log")"
    failures=$((failures + 1))
  fi
}

layout='layout = Layout { code: ErasureCode.cauchy(4, 2), shard_size: 1 << 20 }'
auditor="$layout; var auditor = Auditor(layout, 1)"
cluster="$layout; var cluster = Cluster(layout, 1)"

try "a code" 'code = ErasureCode.from_rows([[1, 1]])
  Console.print("{code.sites()} {code.parity_sites()} {code.weight(0, 1)}")
  Console.print("{code.parity_of([[1], [2]]).size}")'

try "a layout" "$layout"'
  blocks = Blocks { first: 0, end: layout.block_count() }
  Console.print("{blocks.has(1)} {blocks.count()}")
  Console.print("{layout.span_of(blocks).end} {layout.span_of_block(1).end}")'

try "a report's questions" 'report = Report {}
  Console.print("{report.is_clean()} {report.is_clean_in_range()}")
  Console.print("{report.rest_agree()} {report.rest_agree_in_range()}")'

try "Auditor.new" "$layout"'
  auditor = Auditor(layout, 1, absent: [1], range: Blocks { first: 1, end: 2 })
  Console.print("{auditor.bytes_exchanged()} {auditor.is_absent(1)}")'

try "Auditor.request" "$layout"'; Console.print("{Auditor(layout, 1).request() is none}")'
try "Auditor.report" "$layout"'; Console.print("{Auditor(layout, 1).report().rounds}")'
try "Auditor.receive" "$auditor; auditor.receive([])"
try "Auditor.drop_site" "$auditor; auditor.drop_site(1)"

try "audit, over a link that can't fail" "$layout; _ = parityaudit.audit(layout, 1, _ => [])"

try "audit, over a link that waits and fails" "$layout"'
  _ = parityaudit.audit(layout, 1, request => {
    _ = tasks.sleep(1ms)
    if Random.below(2) == 0 { fail BadReply { site: 0 } }
    [copy request]
  })'

try "generation_of" \
  'Console.print("{responder.generation_of(Span { start: 0, end: 9 }, [1, 2], 8)}")'

try "answer, from a reader that signs nothing" \
  '_ = responder.answer(Random.bytes(25), 0, 4096, (_, edit _signer) => 0)'

try "answer, from a reader that waits and fails" '
  _ = responder.answer(Random.bytes(25), 0, 4096, (span, edit signer) => {
    _ = tasks.sleep(1ms)
    if span.end > 4000 { fail responder.CantAnswer.outside_shard(span) }
    for chunk in Random.bytes(span.end - span.start).chunks(512) { signer.add(chunk) }
    0
  })'

try "a cluster's changes" "$cluster"'
  cluster.pause(0); cluster.write(1); cluster.lose_writes(0); cluster.resume(0)
  cluster.take_down(1); cluster.bring_back(1); cluster.damage(0, 0)
  Console.print("{cluster.shard(0)[0]}")'

try "Cluster.ask" "$layout; _ = Cluster(layout, 1).ask(0, Random.bytes(25))"
try "Cluster.ask_all" "$layout; _ = Cluster(layout, 1).ask_all(Random.bytes(25))"

try "a claim of the program's own, which relies on audit's" \
  "$layout; _ = audit_without(Cluster(layout, 1), 0)" '
fn audit_without(cluster: Cluster, site: Size) -> Report {
  claim if succeeds { result.absent.has(site) and not result.is_clean() }

  parityaudit.audit(cluster.layout, 1, request => cluster.ask_all(request), absent: [site])
}'

[ "$failures" -eq 0 ]
