#!/bin/sh
# A program that only starts an auditor and takes its report can be released.
. test/helpers/importer.sh

release <<'END'
import hospital/parityaudit { Auditor, ErasureCode, Layout }

fn main() {
  report = Auditor(Layout { code: ErasureCode.cauchy(4, 2), shard_size: 1 << 20 }, 1).report()
  for blocks in report.unfinished { Console.print("unfinished: {blocks.first}..{blocks.end}") }
}
END

echo 'unfinished: 0..256' | expect_output
