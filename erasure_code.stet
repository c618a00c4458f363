// The parity equations that a set of shards obeys.

import ./field

// Sites are numbered from 0, with the data sites first. Each parity site has a row, and its byte at
// any offset is the sum over the data sites of the row's factor times their byte at that offset.
pub type ErasureCode { pub readonly data_sites: Size, rows: List<List<u8>> }
  where data_sites >= 1 and rows.size >= 1 and every row in rows { row.size == data_sites }
  claim @protects_every_site()

pub type BadCode = no_data | no_parity | too_many_sites | uneven_rows | unprotected_site(Size)

BadCode is Shown {
  fn text(self) -> Text {
    match self {
      :no_data => "a code needs at least one data site"
      :no_parity => "a code needs at least one parity site"
      :too_many_sites => "a Cauchy code over GF(256) has at most 256 sites"
      :uneven_rows => "each row needs one factor for each data site"
      :unprotected_site(site) => "no parity depends on site {site}, so its damage couldn't be seen"
    }
  }
}

// The code that existing shards were written with. For example, RAID 5 is [[1, 1, 1]], and RAID 6
// is [[1, 1, 1], [1, 2, 4]].
pub fn ErasureCode.from_rows(take rows: List<List<u8>>) -> ErasureCode fails BadCode {
  claim if succeeds { result.rows == old rows and result.protects_every_site() }

  data_sites = rows.first()?.size else fail :no_parity
  if rows.any(row => row.size != data_sites) { fail :uneven_rows }
  if data_sites == 0 { fail :no_data }

  // An audit would call such a site clean whatever it held.
  for site in 0..data_sites {
    if rows.all(row => row[site] == 0) { fail :unprotected_site(site) }
  }

  ErasureCode { data_sites, rows }
}

// A Reed-Solomon code in which the factor of data site d at parity site p is 1 / (p ^ d).
pub fn ErasureCode.cauchy(data_sites: Size, parity_sites: Size) -> ErasureCode fails BadCode {
  if data_sites + parity_sites > 256 { fail :too_many_sites }

  ErasureCode.from_rows(List.filled_by(parity_sites, row => {
    List.filled_by(data_sites, site => field.inverse(u8(data_sites + row) ^ u8(site)))
  }))
}

pub fn ErasureCode.parity_sites(self) -> Size { @rows.size }

pub fn ErasureCode.sites(self) -> Int { @data_sites + @rows.size }

// There's an equation for each parity site, which says that the sum over all sites of this weight
// times the site's byte is zero.
pub fn ErasureCode.weight(self, equation: Size, site: Size) -> u8 {
  require equation < @parity_sites(), site < @sites()

  if site < @data_sites { return @rows[equation][site] }
  if site == @data_sites + equation { 1 } else { 0 }
}

// Returns the parity shards for some data shards, which must all have the same size.
pub fn ErasureCode.parity_of(self, data: [List<u8>]) -> List<List<u8>> {
  require data.size == @data_sites
  require every shard in data { shard.size == data[0].size }

  claim result.size == @parity_sites() and every shard in result { shard.size == data[0].size }
  claim every equation, shard in result {
    every offset, byte in shard { byte == @data_sum(data, equation, offset, @data_sites) }
  }

  List.filled_by(@rows.size, equation => {
    var parity = List.filled(data[0].size, u8(0))
    for site, shard in data {
      invariant every offset, byte in parity { byte == @data_sum(data, equation, offset, site) }

      field.add_scaled(edit parity, shard, @rows[equation][site])
    }

    parity
  })
}

pub spec fn ErasureCode.protects_every_site(self) -> Bool {
  every site in 0..@data_sites {
    any row in @rows { row[site] != 0 }
  }
}

// The sum over the first few data sites of a row's factor times their byte at this offset.
pub spec fn ErasureCode.data_sum(
  self,
  data: [List<u8>],
  equation: Int,
  offset: Int,
  sites: Int,
) -> u8 {
  require 0 <= equation < @parity_sites(), 0 <= sites <= data.size == @data_sites
  require every shard in data { 0 <= offset < shard.size }

  if sites == 0 { return 0 }
  last = sites - 1
  @data_sum(data, equation, offset, last)
    ^ field.multiply(data[last][offset], @rows[equation][last])
}
