fn listing(blocks: [Size]) -> Report {
  Report {
    repairs: blocks.map(block => Repair { block, site: 9 - block, generation: u64(block % 2) }),
    inconsistent: blocks.map(block => 10 + block),
    mixed_generations: blocks.map(block => 20 + block),
    unsteady: [Unsteady { blocks: Blocks { first: 40, end: 42 }, site: none }],
    unfinished: blocks.map(block => Blocks { first: 30 + block, end: 31 + block }),
    bytes_exchanged: 270,
    rounds: 1,
  }
}

test "sorting puts each list in order of block, and changes nothing else" {
  var report = listing([2, 0, 3, 1])
  report.sort()
  expect report == listing([0, 1, 2, 3])
}

test "an entry in any one list means that a report isn't clean" {
  all = listing([0])
  expect Report { bytes_exchanged: 270, rounds: 1 }.is_clean()
  expect not Report { repairs: all.repairs }.is_clean()
  expect not Report { inconsistent: all.inconsistent }.is_clean()
  expect not Report { mixed_generations: all.mixed_generations }.is_clean()
  expect not Report { unsteady: all.unsteady }.is_clean()
  expect not Report { unfinished: all.unfinished }.is_clean()
}
