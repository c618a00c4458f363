fn equations_without(rows: List<List<u8>>, absent: [Size]) -> Equations {
  Equations(ErasureCode.from_rows(rows)).without(absent)
}

test "a Cauchy code checks every present site until its parities are used up" {
  all = Equations(ErasureCode.cauchy(4, 3))
  (first, second, third) = (each(0..7), each(0..7), each(0..7))
  absent = Set.of<Size>([first, second, third]).keys().sorted()
  if absent.size == 3 {
    expect all.without([first, second, third]) fails :no_equation_left
  } else {
    rest = all.without([first, second, third])
    expect rest.absent() == absent and rest.unchecked().is_empty()
  }
}

test "RAID 6 without a data site has the equation that's worked out by hand" {
  expect equations_without([[1, 1, 1], [1, 2, 4]], [1]).rows == [[0, 0, 0, 0, 0], [3, 0, 6, 2, 1]]
}

test "a site that's only in an absent site's equations is unchecked" {
  pairs: List<List<u8>> = [[1, 1, 0, 0], [0, 0, 1, 1]]
  expect equations_without(pairs, []).unchecked().is_empty()
  expect equations_without(pairs, [0]).unchecked() == [1, 4]
  expect equations_without(pairs, [5]).unchecked() == [2, 3]

  // The equation that cancels site 0 also cancels site 1.
  expect equations_without([[1, 2, 0], [2, 4, 1]], [0]).unchecked() == [1]
}

test "an equation can remain with more sites absent than there are parities" {
  pairs: List<List<u8>> = [[1, 1, 0, 0], [0, 0, 1, 1]]
  expect equations_without(pairs, [4, 0, 1]).unchecked().is_empty()
  expect equations_without(pairs, [0, 2]) fails :no_equation_left
}

test "a site that doesn't exist is refused, before any other reason" {
  expect equations_without([[1, 1]], [0, 3, 4]) fails :no_such_site(3)
}
