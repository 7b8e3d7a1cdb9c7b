test "a dip is shared evenly among dry bristles, down to the last unit" {
  offered = each(0, 1, 39, 40, 41, 12_345, 999_999, 1_000_000)
  var ink = Ink()
  ink.dip(offered)
  expect ink.left() == offered and ink.dipped == offered
  expect ink.loads.all(load => offered / 40 <= load <= offered / 40 + 1)
}

test "a dip counts only the ink that fits" {
  var ink = Ink()
  ink.dip(Int.max_value())
  expect ink.dipped == 1_000_000
  expect ink.lay(3, 70) == 70
  ink.dip(500)
  expect ink.dipped == 1_000_070
  expect ink.loads.all(load => load == 25_000)
}

test "a bristle runs dry while its neighbors are still wet" {
  var ink = Ink()
  ink.dip(400)
  expect ink.lay(7, 25) == 10
  expect ink.lay(7, 25) == 0
  expect ink.laid == 10 and ink.left() == 390
}
