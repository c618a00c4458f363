test "RAID 6's parity is the one that's worked out by hand" {
  code = ErasureCode.from_rows([[1, 1, 1], [1, 2, 4]])
  expect code.data_sites == 3 and code.parity_sites() == 2 and code.sites() == 5
  expect code.parity_of([[0x01, 0x10], [0x80, 0x01], [0x02, 0x40]]) == [[0x83, 0x51], [0x14, 0x0f]]
}

test "a Cauchy code's factors are inverses" {
  expect ErasureCode.cauchy(2, 2).rows == [[0x8e, 0xf4], [0xf4, 0x8e]]
}

test "data and its parity satisfy every equation" (data: [u8; 5]) {
  code = ErasureCode.cauchy(5, 3)
  data_shards = data.map(byte => List.filled(1, byte))
  shards = data_shards + code.parity_of(data_shards)
  for equation in 0..3 {
    var sum: u8 = 0
    for site, shard in shards { sum ^= field.multiply(shard[0], code.weight(equation, site)) }
    expect sum == 0
  }
}

test "a code that couldn't be audited is refused" {
  expect ErasureCode.from_rows([]) fails :no_parity
  expect ErasureCode.from_rows([[]]) fails :no_data
  expect ErasureCode.from_rows([[1, 1], [1]]) fails :uneven_rows
  expect ErasureCode.from_rows([[1, 0, 1], [2, 0, 0]]) fails :unprotected_site(1)
  expect ErasureCode.cauchy(0, 2) fails :no_data
  expect ErasureCode.cauchy(2, 0) fails :no_parity
  expect ErasureCode.cauchy(250, 7) fails :too_many_sites
  expect ErasureCode.cauchy(250, 6).sites() == 256
}
