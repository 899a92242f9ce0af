fn amounts(ordinary: i128, huge: [(PageSize, i128)]) -> Amounts {
  Amounts { ordinary, huge: Map.of_pairs(copy huge) }
}

test "each kind of page is added up by itself" {
  var sum = amounts(1, [(2, 4)]).plus(amounts(10, [(2, 6), (8, 16)]))
  sum.add(:ordinary, 100)
  sum.add(:huge(8), 8)
  expect sum == amounts(111, [(2, 10), (8, 24)]) and sum.total() == 145
  expect (sum.of(:ordinary), sum.of(:huge(8)), sum.of(:huge(4))) == (111, 24, 0)
}

test "more of one kind doesn't make up for less of another" {
  var ours = amounts(5, [(2, 4), (8, 8)])
  theirs = amounts(100, [(2, 2), (8, 16)])
  expect ours.beyond(theirs) == amounts(0, [(2, 2), (8, 0)])
  expect not ours.fits_in(theirs)

  ours.raise_to(theirs)
  expect ours == amounts(100, [(2, 4), (8, 16)]) and theirs.fits_in(ours)
}
