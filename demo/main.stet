// A recovery site audits six made-up shards of 4 MiB, as things go wrong at the sites.

import parityaudit { BlockSize, ErasureCode, Layout }
import parityaudit/simulation { Cluster }

const site_names = ["North", "South", "East", "West", "Parity A", "Parity B"]

fn print_audit(cluster: Cluster, title: Str) {
  seed = Random.bytes(8).load_le64(0)
  report = parityaudit.audit(cluster.layout, seed, request => cluster.ask_all(request))

  Console.print(title)
  if report.is_clean() { Console.print("  every block agrees") }
  for repair in report.repairs {
    Console.print("  block {repair.block}: repair it at {site_names[repair.site]}")
  }

  for block in report.inconsistent { Console.print("  block {block}: inconsistent, no culprit") }
  for mixed in report.mixed_generations {
    Console.print("  block {mixed.block}: not compared, since a write is on its way")
  }

  rounds = report.rounds.with_noun("round", "rounds")
  Console.print("  {report.bytes_exchanged.with_commas()} bytes exchanged in {rounds}")
}

fn tell_story(block_size: BlockSize) {
  layout = Layout { code: ErasureCode.cauchy(4, 2), shard_size: 1024 * block_size, block_size }
  var cluster = Cluster(layout, seed: 2027)
  stored = layout.code.sites() * layout.shard_size
  print_audit(cluster, "Six sites hold {stored.with_commas()} bytes.")

  cluster.damage(site: 2, offset: 700 * block_size + 5)
  print_audit(cluster, "One bit flips at East.")

  cluster.damage(site: 0, offset: 33 * block_size)
  cluster.damage(site: 5, offset: 33 * block_size + 1)
  print_audit(cluster, "North and Parity B are both damaged in block 33.")

  cluster.pause(site: 4)
  cluster.write(block: 700)
  print_audit(cluster, "Block 700 is rewritten, but Parity A has fallen behind.")

  cluster.resume(site: 4)
  cluster.write(block: 33)
  print_audit(cluster, "Parity A catches up, and block 33 is rewritten.")
}

fn main() { tell_story(block_size: 4096) }
