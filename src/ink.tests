test "a dip is shared evenly among dry bristles, down to the last unit" {
  offered = each(0, 1, 39, 40, 41, 12_345, 999_999, 1_000_000)
  var ink = Ink()
  ink.dip(offered, :large)
  expect ink.left() == offered and ink.dipped == offered
  expect ink.loads.all(load => offered / 40 <= load <= offered / 40 + 1)
}

test "a dip counts only the ink that fits" {
  var ink = Ink()
  ink.dip(Int.max_value(), :large)
  expect ink.dipped == 1_000_000
  expect ink.lay(3, 70) == 70
  ink.dip(500, :large)
  expect ink.dipped == 1_000_070
  expect ink.loads.all(load => load == 25_000)
}

test "a bristle runs dry while its neighbors are still wet" {
  var ink = Ink()
  ink.dip(400, :large)
  expect ink.lay(7, 25) == 10
  expect ink.lay(7, 25) == 0
  expect ink.laid == 10 and ink.left() == 390
}

// A brush whose bristles hold these loads.
fn holding(loads: [Load]) -> Ink {
  var ink = Ink()
  ink.dip(full_dip, :large)
  for index, load in loads { _ = ink.lay(index, 25_000 - load) }
  ink
}

test "a dip into a used brush gives each bristle the same part of its room" {
  var ink = holding(List.filled_by(40, index => [5_000, 25_000, 0, 15_000][index % 4]))
  ink.dip(110_000, :large)  // a fifth of the room
  expect ink.loads == List.filled_by(40, index => [9_000, 25_000, 5_000, 17_000][index % 4])
}

test "a unit that can't be shared goes to the emptiest bristle" {
  emptiest = each(0, 17, 39)
  var ink = holding(List.filled_by(40, index => if index == emptiest { 0 } else { 20_000 }))
  ink.dip(1, :large)
  expect ink.loads[emptiest] == 1
}

test "many tiny dips wet the whole brush" {
  var ink = Ink()
  for _ in 0..400 { ink.dip(1, :large) }
  expect ink.loads.all(load => load == 10)
}

test "any dip favors the emptier bristles, and drains none" (loads: [Load; 40], offered: u16) {
  size = each(BrushSize.all)
  var ink = holding(loads)
  ink.give_back_spare(size)
  before = copy ink.loads
  ink.dip(offered, size)
  gains = List.filled_by(40, index => ink.loads[index] - before[index])
  expect gains.all(gain => gain >= 0)
  for emptier in 0..40 {
    for fuller in 0..40 {
      if before[emptier] < before[fuller] { expect gains[emptier] >= gains[fuller] }
    }
  }
}

test "a small brush takes 100,000 units" {
  var ink = Ink()
  ink.dip(30_000, :small)
  expect ink.loads.all(load => load == 750)
  ink.dip(each(70_000, 70_001, Int.max_value()), :small)
  expect ink.dipped == 100_000 and ink.loads.all(load => load == 2_500)
}

test "a small dip tops up the bristles that have room, and leaves the others alone" {
  var ink = holding(List.filled_by(40, index => [6_000, 2_500, 0, 500][index % 4]))
  ink.give_back_spare(:small)
  ink.dip(9_000, :small)  // a fifth of the room
  expect ink.loads == List.filled_by(40, index => [2_500, 2_500, 500, 900][index % 4])
  ink.dip(100_000, :small)
  expect ink.loads.all(load => load == 2_500)
}
