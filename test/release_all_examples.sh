#!/bin/sh
# A program that calls all of README.md's examples can be released, and they work in it.
. test/helpers/importer.sh
. test/helpers/readme.sh

release <<END
import hospital/parityaudit { Auditor, BadReply, Blocks, ErasureCode, Layout, Repair, Report }
import hospital/parityaudit/responder
import hospital/parityaudit/simulation { Cluster }

$(readme_blocks stet | sed '/^import /d; s/^fn main(/fn first_example(/')

fn main() {
  first_example()

  layout = Layout { code: ErasureCode.cauchy(4, 2), shard_size: 1 << 20 }
  var cluster = Cluster(layout, 1)
  cluster.damage(site: 3, offset: 500_000)
  report = audit_with_retries(layout, 1, (site, request) => {
    reply_to(request, site, cluster.shard(site), [0; 256]) catch _ { [] }
  })

  for repair in report.repairs {
    Console.print("site {repair.site}, before: {block_agrees_again(cluster, repair, 2)}")
    cluster.damage(repair.site, 500_000)  // This flips the bit back.
    Console.print("site {repair.site}, after: {block_agrees_again(cluster, repair, 3)}")
  }
}
END

expect_output <<END
$(readme_blocks text)
site 3, before: false
site 3, after: true
END
