fn listing(blocks: [Size]) -> Report {
  Report {
    repairs: blocks.map(block => Repair { block, site: 9 - block, generation: u64(block % 2) }),
    inconsistent: blocks.map(block => 10 + block),
    mixed_generations: blocks.map(block => MixedBlock {
      block: 20 + block,
      generations: [u64(9 - block), none],
    }),
    unsteady: [Unsteady { blocks: Blocks { first: 40, end: 42 }, site: none }],
    unfinished: blocks.map(block => Blocks { first: 30 + block, end: 31 + block }),
    bytes_exchanged: 270,
    rounds: 1,
  }
}

test "sorting puts each list in order of block, and changes nothing else" {
  var report = listing([2, 0, 3, 1])
  report.sort()
  expect report == listing([0, 1, 2, 3])
}

test "an entry in any one list means that a report isn't clean, and the rest don't agree" {
  all = listing([0])
  report = each(
    Report { repairs: all.repairs },
    Report { inconsistent: all.inconsistent },
    Report { mixed_generations: all.mixed_generations },
    Report { unsteady: all.unsteady },
    Report { unfinished: all.unfinished },
    Report { unchecked: [1] },
  )

  expect not report.is_clean() and not report.rest_agree()
  expect not report.is_clean_in_range() and not report.rest_agree_in_range()
}

test "with nothing listed the rest agree, but a report is only clean if nobody is absent" {
  report = Report { bytes_exchanged: 270, rounds: 1 }
  expect report.is_clean() and report.rest_agree()
  expect not Report { absent: [1] }.is_clean() and Report { absent: [1] }.rest_agree()
}

test "a report that skipped blocks only vouches for its range" {
  found = Report { skipped: [Blocks { first: 4, end: 8 }] }
  expect found.is_clean_in_range() and found.rest_agree_in_range()
  expect not found.is_clean() and not found.rest_agree()

  without_a_site = Report { ..found, absent: [1] }
  expect without_a_site.rest_agree_in_range() and not without_a_site.is_clean_in_range()
}
