// How refusals read when they're printed.

import parityaudit { Auditor, ErasureCode }
import ./helpers { cluster_with, run_rounds }

// Prints what the action fails with.
fn refusal_of<E: Shown>(action: fn() fails E) -> Text {
  action() catch refusal { return "{refusal}" }
  panic("it wasn't refused")
}

test "a bad reply's refusal names its site" {
  cluster = cluster_with(2)
  var auditor = Auditor(cluster.layout, 1)
  var replies = cluster.ask_all(auditor.request() else panic("no first round"))
  replies[2] = []
  expect refusal_of(() => auditor.receive(replies))
    == "site 2's reply is missing or garbled, or isn't its reply to this request"
}

test "a refusal to leave sites out gives its reason" {
  cluster = cluster_with(2)
  expect refusal_of(() => { _ = Auditor(cluster.layout, 1, absent: [6]) }) == "there's no site 6"
  expect refusal_of(() => { _ = Auditor(cluster.layout, 1, absent: [0, 5]) })
    == "no equation would remain to check the other sites by"

  var auditor = Auditor(cluster.layout, 1)
  run_rounds(edit auditor, cluster, 1)
  expect refusal_of(() => auditor.drop_site(1)) == "the audit has finished"
}

test "a code's refusal gives its reason" {
  expect refusal_of(() => { _ = ErasureCode.cauchy(250, 7) })
    == "a Cauchy code over GF(256) has at most 256 sites"
  expect refusal_of(() => { _ = ErasureCode.from_rows([[1, 0]]) })
    == "no parity depends on site 1, so its damage couldn't be seen"
}
